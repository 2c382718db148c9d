import test_tabs { css }
import server/scenarios
import ./main { play }
import ./nights
import ./people
import ./seasons
import ./standings
import ./testing/scenes { Scene, scored_scene, scoring_scene, wheat }
import ./testing/steps { closing_call, sales_edit, set_sales }
import ./testing/users { coordinator, id_of, invited }

with scenarios

test "a coordinator enters each dealer's sales, and sees their shares" with test_tabs {
  play(() => {
    (cora, _, _, _) = (coordinator(), invited("cy"), invited("ann"), invited("Bo"))
    tab = cora.open_tab("/seasons/{cora.send(Server.seasons.create(wheat()))}/dealers")
    expect tab.texts(css(".sales-line > span")) == ["ann", "Bo", "Coordinator", "cy", "Total"]
    tab.type("Machines sold by ann", "50")
    tab.type("Machines sold by Bo", "0")
    tab.type("Machines sold by cy", "30")
    tab.click("Save sales")
    expect tab.is_visible("Enter from 1 to 1,000,000 machines, or leave this blank.")
    tab.type("Machines sold by Bo", "")
    tab.click("Save sales")

    tab.reload()
    expect tab.texts(css(".sales-line output")) == ["62.5%", "–", "–", "37.5%"]
    expect tab.texts(css(".sales-line strong")) == ["80"]
  })
}

test "sales from a screen that's out of date don't overwrite newer ones" {
  play(() => {
    (cora, _) = (coordinator(), invited("ann"))
    id = cora.send(Server.seasons.create(wheat()))
    late = sales_edit(cora, id, [("ann", 5)])
    set_sales(cora, id, [("ann", 50)])
    expect cora.send(Server.sales.save(id, late)) fails e and e.code == "changed_elsewhere"
  })
}

test "a made-up dealer, a disabled one or a second line for one isn't put in a season" {
  play(() => {
    (cora, _, _) = (coordinator(), invited("ann"), invited("bo"))
    (ann_id, bo_id) = (id_of(cora, "ann"), id_of(cora, "bo"))
    cora.send(Server.people.disable(bo_id, 0))
    id = cora.send(Server.seasons.create(wheat()))
    typed = [ann_id, copy ann_id, bo_id, "nobody"].map(dealer_id => Line {
      dealer_id,
      name: "Forged",
      machines: 7,
    })

    saved = cora.send(Server.sales.save(id, Edit.of(cora.send(Server.sales.lines(id)), typed)))
    expect saved.map(line => "{line.name} {line.machines else 0}") == ["ann 7", "Coordinator 0"]
  })
}

test "an invitation can't be withdrawn while its dealer is in a season" {
  play(() => {
    cora = coordinator()
    _ = cora.send(Server.people.invite("ann", "ann@example.com", :dealer))
    id = cora.send(Server.seasons.create(wheat()))
    set_sales(cora, id, [("ann", 5)])
    withdrawing = Server.people.withdraw(cora.send(Server.sales.lines(id))[0].dealer_id)
    expect cora.send(withdrawing) fails e and e.message.starts_with("They're a dealer in Wheat.")
    set_sales(cora, id, [])
    cora.send(withdrawing)
  })
}

test "once scoring is open, a dealer can be taken off a season, but not the last one" {
  play(() => {
    Scene { cora, bo, id, .. } = scoring_scene()
    set_sales(cora, id, [("ann", 50)])
    expect bo.send(Server.seasons.one(id)) fails e and e.kind is :not_found
    expect set_sales(cora, id, []) fails e and e.message.contains("at least one dealer")
  })
}

test "a coordinator keeps their line when it's blank, and can be put in a season" with test_tabs {
  play(() => {
    Scene { cora, ann, id, .. } = scored_scene()
    cora.send(Server.people.set_role(id_of(cora, "ann"), :coordinator))
    everyone: List<Text> = ["ann", "bo", "Coordinator", "cy"]
    tab = ann.open_tab("/seasons/{id}/dealers")
    tab.type("Machines sold by ann", "")
    tab.click("Save sales")
    expect tab.texts(css(".sales-line > span")) == everyone + ["Total"]
    expect everyone.map(name => tab.value("Machines sold by {name}")) == ["", "30", "", "21"]

    tab.type("Machines sold by ann", "50")
    tab.type("Machines sold by Coordinator", "24")
    tab.click("Save sales")
    ann.send(closing_call(ann, id))
    expect ann.send(Server.nights.list(id)).map(night => night.credit) == [10, 30, 120, 65, 25]
    expect ann.send(Server.standings.list(id)).map(dealer => "{dealer.name} {dealer.obligation}")
      == ["ann 100", "bo 60", "Coordinator 48", "cy 42"]

    tab.visit("/seasons/{ann.send(Server.seasons.create(wheat()))}/dealers")
    expect everyone.map(name => tab.value("Machines sold by {name}")) == ["", "", "", ""]
  })
}
