import tasks
import test_tabs { css }
import server/scenarios { wait }
import ./claiming
import ./main { play }
import ./people
import ./testing/dates { march, wait_until }
import ./testing/scenes { Scene, another_season, closed_scene }
import ./testing/steps { claim_of, closing_call, holders, left_to_cover, open_night, seen_holder }
import ./testing/users { disabling_call, id_of, invited }

with scenarios

test "a coordinator assigns an open night, and frees it again" with test_tabs {
  play(() => {
    Scene { cora, ann, cy, id, .. } = closed_scene()
    ann.send(claim_of(id, 20))
    cy.send(claim_of(id, 21))
    tab = cora.open_tab("/seasons/{id}")
    open_night(tab, 19)
    expect tab.texts(css("option"))
      == ["Choose a dealer", "bo (74 left)", "ann (4 left)", "cy (13 extra)"]
    tab.type("Assign it to", "bo (74 left)")
    tab.click("Assign")
    expect left_to_cover(ann, id) == [4, 44, -13]

    open_night(tab, 19)
    tab.click("Free this night")
    tab.click("Free it")
    expect holders(ann, id) == ["", "", "ann", "cy", ""]
  })
}

test "a coordinator records who really worked a night that's over" {
  play(() => {
    Scene { cora, ann, id, .. } = closed_scene()
    ann.send(claim_of(id, 18))
    wait_until(26, "09:00")
    cora.send(Server.assigning.free(id, march(18), seen_holder(cora, id, 18)))
    cora.send(Server.assigning.assign(id, march(18), id_of(cora, "bo")))
    expect left_to_cover(ann, id) == [124, 64, 52]
  })
}

test "a coordinator whose screen is behind doesn't undo a dealer's claim" {
  play(() => {
    Scene { cora, ann, bo, id, .. } = closed_scene()
    ann.send(claim_of(id, 20))
    expect cora.send(Server.assigning.assign(id, march(20), id_of(cora, "cy"))) fails e
      and e.message == "ann already has that night."

    freeing = Server.assigning.free(id, march(20), seen_holder(cora, id, 20))
    ann.send(Server.claiming.give_back(id, march(20)))
    expect cora.send(freeing) fails e and e.message == "That night is already open."
    bo.send(claim_of(id, 20))
    expect cora.send(freeing) fails e and e.code == "changed_elsewhere"
  })
}

test "a dealer can't assign or free a night, and nobody can assign one to an outsider" {
  play(() => {
    (Scene { cora, ann, bo, id, .. }, _) = (closed_scene(), invited("di"))
    ann.send(claim_of(id, 20))
    expect bo.send(Server.assigning.free(id, march(20), seen_holder(cora, id, 20))) fails e
      and e.kind is :forbidden
    expect bo.send(Server.assigning.assign(id, march(19), id_of(cora, "cy"))) fails e
      and e.kind is :forbidden
    expect cora.send(Server.assigning.assign(id, march(19), id_of(cora, "di"))) fails e
      and e.message == "Choose one of this season's dealers."
  })
}

// ## When a dealer is disabled

test "disabling a dealer asks first, and frees their nights that haven't begun" with test_tabs {
  set_time_limit(2m)  // The table needs Chromium.
  play(() => {
    Scene { cora, ann, bo, id, .. } = closed_scene()
    for day in [18, 19, 21] { bo.send(claim_of(id, day)) }
    wait_until(19, "20:00")
    office = cora.open_tab("/people")
    office.click("Change bo")
    office.click("Disable")
    expect office.has_text(css("body"), "This frees 1 night that they hold.")
    office.click("Cancel")
    expect holders(bo, id) == ["bo", "bo", "", "bo", ""]

    office.click("Change bo")
    office.click("Disable")
    office.click("Disable and free")
    expect holders(ann, id) == ["bo", "bo", "", "", ""] and left_to_cover(ann, id) == [124, 34, 52]
    expect ann.open_tab("/seasons/{id}/activity").texts(css(".activity p"))[0]
      == "Coordinator freed Sun, Mar 21, which bo had"
    expect cora.send(Server.assigning.assign(id, march(22), id_of(cora, "bo"))) fails e
      and e.message == "bo is disabled, so can only be given a night that's over."

    office.click("Change bo")
    office.click("Enable")
    expect holders(ann, id) == ["bo", "bo", "", "", ""]
    cora.send(Server.assigning.assign(id, march(22), id_of(cora, "bo")))
  })
}

test "a dealer who is disabled loses their coming nights in every season, and nobody else does" {
  play(() => {
    Scene { cora, ann, bo, id, .. } = closed_scene()
    other_id = another_season(cora, [("ann", 5), ("bo", 5)])
    cora.send(closing_call(cora, other_id))
    for season_id in [copy id, copy other_id] {
      for day in [18, 22] { bo.send(claim_of(season_id, day)) }
      ann.send(claim_of(season_id, 19))
    }

    expect cora.send(Server.people.nights_to_free(id_of(cora, "bo"))) == 4
    cora.send(disabling_call(cora, "bo"))
    for season_id in [id, other_id] { expect holders(ann, season_id) == ["", "ann", "", "", ""] }
  })
}

test "a disabled dealer is only offered for a night that's over, and can be given that"
    with test_tabs {
  play(() => {
    Scene { cora, ann, id, .. } = closed_scene()
    cora.send(disabling_call(cora, "bo"))
    wait_until(19, "20:00")
    expect cora.send(Server.assigning.assign(id, march(19), id_of(cora, "bo"))) fails e
      and e.kind is :invalid

    tab = cora.open_tab("/seasons/{id}")
    open_night(tab, 19)
    expect tab.texts(css("option")) == ["Choose a dealer", "ann (124 left)", "cy (52 left)"]
    tab.click("Close")
    open_night(tab, 18)
    tab.type("Who worked it?", "bo (74 left)")
    tab.click("Assign")
    expect holders(ann, id) == ["bo", "", "", "", ""]
  })
}

test "a claim that races with disabling its dealer is refused, or else stops the disabling" {
  play(() => {
    Scene { cora, ann, bo, id, .. } = closed_scene()
    bo.send(claim_of(id, 18))
    wait(5s)  // The mail goes first, so that the simulation only has these two calls to reorder.
    both = [bo.new_call(claim_of(id, 19)), cora.new_call(disabling_call(cora, "bo"))]
    statuses = simulate(only: [], () => tasks.map_index(2, i => both[i].send().status()))
    expect statuses == [200, 400] or statuses == [401, 200]
    expect holders(ann, id).count(name => name == "bo") == if statuses[0] == 200 { 2 } else { 0 }
  })
}

test "a dealer isn't disabled if that would free more nights than the coordinator was told" {
  play(() => {
    Scene { cora, bo, id, .. } = closed_scene()
    disabling = disabling_call(cora, "bo")
    bo.send(claim_of(id, 18))
    expect cora.send(disabling) fails e
      and e.message == "They now hold more nights. Please try again."
    expect holders(bo, id) == ["bo", "", "", "", ""]
  })
}
