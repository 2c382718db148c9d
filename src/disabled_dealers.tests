import server/scenarios
import ./main { play }
import ./people
import ./testing/scenes { Scene, closed_scene }
import ./testing/users { disabling_call, id_of, invited }

test "a coordinator is told of just the season's own disabled dealers, and a dealer of none"
    with scenarios {
  play(() => {
    (Scene { cora, ann, id, .. }, _) = (closed_scene(), invited("di"))
    listing = Server.disabled_dealers.list(id)
    expect cora.send(listing).is_empty()
    for name in ["cy", "di", "bo"] { cora.send(disabling_call(cora, name)) }
    expect cora.send(listing).map(dealer => copy dealer.name) == ["bo", "cy"]
    cora.send(Server.people.enable(id_of(cora, "bo")))
    expect cora.send(listing) == [DisabledDealer { id: id_of(cora, "cy"), name: "cy" }]
    expect ann.send(listing) fails e and e.kind is :forbidden
  })
}
