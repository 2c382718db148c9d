import server/scenarios { Checkpoint, TestClient, checkpoint, set_peer, wait }
import ../share/terms { Terms }
import ./account { address_of }
import ./assigning { seen_holder }
import ./claiming { claim_of, holders }
import ./closing { closed_scene, closing_call }
import ./main { play }
import ./notices { subjects }
import ./people { id_of }
import ./seasons { Details, Scene, march, scoring_scene, wait_until, wheat }

with scenarios

// The figures are those of `closed_scene`, and the deal is at noon on this day in March.
pub fn wishing_scene(day: Int = 5, zone: Str = "UTC") -> Scene {
  scene = closed_scene(Details { ..wheat(), terms: Terms { ..wheat().terms, zone } }, march(day))
  wait(5s)  // for the close's mail
  scene
}

// Returns each mail that someone has been sent as one line, without its link.
fn mail(name: Str, since: Checkpoint) -> List<Text> {
  wait(5s)
  since.outgoing_calls("MAIL {address_of(name)}").map(sent => {
    sent.body.lines()
      .filter(line => not line.is_empty() and not line.starts_with("https:"))
      .join(" | ")
  })
}

// ## Setting a deal

test "a close is refused unless its deal's noon is to come, and isn't after the first night" {
  play(() => {
    Scene { cora, id, .. } = scoring_scene()
    for day in ["2027-02-28", "0000-01-01"] {
      expect cora.send(closing_call(cora, id, Date.parse(day))) fails e
        and e.message == "Noon on that day has already passed."
    }

    for day in ["2027-03-19", "9999-12-31"] {
      expect cora.send(closing_call(cora, id, Date.parse(day))) fails e
        and e.message == "The deal can't be later than Thu, Mar 18, the first night."
    }

    expect cora.send(Server.seasons.one(id)).season.phase is :scoring
    cora.send(closing_call(cora, id, march(each(1, 18))))
  })
}

test "a deal's noon is the season's own, whatever its clocks do that day" {
  (zone, day, noon) = each(
    ("UTC", 5, "2027-03-05T12:00:00Z"),
    ("America/Chicago", 13, "2027-03-13T18:00:00Z"),
    ("America/Chicago", 14, "2027-03-14T17:00:00Z"),
    ("Pacific/Kiritimati", 5, "2027-03-04T22:00:00Z"),
  )
  season = Season { name: "Wheat", note: "", terms: Terms { ..wheat().terms, zone } }
  at = time.parse(noon) else panic("not a time")
  expect deal_on(season, march(day), at - 1ms).at == at
  expect deal_on(season, march(day), at) fails _
  expect deal_on(season, Date.of(0, 1, 1) else never, at) fails _
}

test "the close's mail gives the deal's time and asks for a list" {
  play(() => {
    Scene { cora, id, .. } = scoring_scene()
    wait(5s)
    since = checkpoint()
    cora.send(closing_call(cora, id, march(5)))
    expect mail("ann", since) == [
      "Hand in your wish list for Wheat | You owe 25 credits. The nights will be dealt in turns at noon on Fri, Mar 5 (UTC). Before then, hand in a ranked list of the nights that you'd work.",
    ]
  })
}

test "until the deal, no dealer can claim an open night, even one who is a coordinator" {
  play(() => {
    Scene { cora, ann, bo, id, .. } = wishing_scene(18)
    cora.send(Server.people.set_role(id_of(cora, "ann"), :coordinator))
    wait_until(each(2, 18), "11:59:00")
    for dealer in [ann, bo] {
      expect dealer.send(claim_of(id, 19)) fails e
        and e.message
          == "Open nights can't be claimed until they've been dealt, at noon on Thu, Mar 18 (UTC)."
    }
  })
}

test "assigning, freeing, giving back and cover don't wait for the deal" {
  play(() => {
    Scene { cora, ann, bo, id, .. } = wishing_scene()
    for day in 18..=21 {
      cora.send(Server.assigning.assign(id, march(day), id_of(cora, "ann")))
    }

    cora.send(Server.assigning.free(id, march(18), seen_holder(cora, id, 18)))
    ann.send(Server.claiming.give_back(id, march(19)))
    ann.send(Server.claiming.set_wants_cover(id, march(20), true))
    bo.send(claim_of(id, 20))
    expect holders(bo, id) == ["", "", "bo", "ann", ""]
  })
}
