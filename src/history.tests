import test_tabs { css }
import server/scenarios { wait }
import ./assigning
import ./claiming
import ./main { play }
import ./people
import ./testing/dates { march }
import ./testing/scenes { Scene, closed_scene }
import ./testing/steps { claim_of, holders, seen_holder }
import ./testing/users { id_of }

with scenarios, test_tabs

test "every kind of change is listed, latest first, and a refused one isn't" {
  play(() => {
    Scene { cora, ann, bo, cy, id } = closed_scene()
    tab = cy.open_tab("/seasons/{id}")
    tab.click("Activity")
    expect tab.is_visible("Nobody has claimed a night yet.")

    ann.send(claim_of(id, 20))
    expect bo.send(claim_of(id, 20)) fails _
    for wants_cover in [true, false, true] {
      ann.send(Server.claiming.set_wants_cover(id, march(20), wants_cover))
    }

    bo.send(claim_of(id, 20))
    bo.send(Server.claiming.give_back(id, march(20)))
    cora.send(Server.assigning.assign(id, march(19), id_of(cora, "cy")))
    cora.send(Server.assigning.free(id, march(19), seen_holder(cora, id, 19)))
    wait(2s)
    expect tab.texts(css(".activity p")) == [
      "Coordinator freed Fri, Mar 19, which cy had",
      "Coordinator assigned Fri, Mar 19 to cy",
      "bo gave back Sat, Mar 20",
      "bo took over Sat, Mar 20 from ann",
      "ann asked for cover on Sat, Mar 20",
      "ann kept Sat, Mar 20 after all",
      "ann asked for cover on Sat, Mar 20",
      "ann claimed Sat, Mar 20",
    ]
  })
}

test "a coordinator's favors to themselves are listed as that, and their claims as claims" {
  play(() => {
    Scene { cora, ann, bo, id, .. } = closed_scene()
    ann_id = id_of(cora, "ann")
    cora.send(Server.people.set_role(ann_id, :coordinator))
    ann.send(Server.assigning.assign(id, march(19), ann_id))
    ann.send(claim_of(id, 18))
    ann.send(Server.assigning.free(id, march(19), seen_holder(ann, id, 19)))
    expect bo.open_tab("/seasons/{id}/activity").texts(css(".activity p")) == [
      "ann freed Fri, Mar 19, which ann had",
      "ann claimed Thu, Mar 18",
      "ann assigned Fri, Mar 19 to ann",
    ]
  })
}

test "lines that an earlier release saved read as they did" {
  var db = State {}
  for name in ["ann", "bo"] { db.names.put(name, name) }
  (anns, bos) = (Duty { dealer_id: "ann" }, Duty { dealer_id: "bo" })
  changes: List<(Duty?, Duty?)> = [(none, anns), (anns, none), (none, bos), (bos, none)]
  lines = changes.map(((was, became)) => {
    describe(db, Event { at: Moment.epoch(), user_id: "ann", night: march(18), was, became })
  })

  expect lines.map(((opening, ending)) => opening + ending)
    == ["claimed", "gave back", "assigned to bo", "freed, which bo had"]
}

test "the second page starts where the first one ends" {
  play(() => {
    Scene { ann, bo, id, .. } = closed_scene()
    bo.send(claim_of(id, 18))
    for _ in 0..25 {
      ann.send(claim_of(id, 20))
      ann.send(Server.claiming.give_back(id, march(20)))
    }

    tab = bo.open_tab("/seasons/{id}/activity")
    expect tab.count(css(".activity p")) == 50
    tab.click("Earlier")
    expect tab.texts(css(".activity p")) == ["bo claimed Thu, Mar 18"]
  })
}

test "a dealer can't bury the list by claiming a night and giving it back over and over" {
  play(() => {
    Scene { ann, id, .. } = closed_scene()
    for _ in 0..50 {
      ann.send(claim_of(id, 20))
      ann.send(Server.claiming.give_back(id, march(20)))
    }

    expect ann.send(claim_of(id, 20)) fails e and e.kind is :invalid
  })
}

test "a dealer at the limit keeps the night, and it stops nobody else, nor their other nights" {
  play(() => {
    Scene { cora, ann, bo, id, .. } = closed_scene()
    ann.send(claim_of(id, 20))
    for i in 1..100 {
      ann.send(Server.claiming.set_wants_cover(id, march(20), i % 2 == 1))
    }

    for call in [
      Server.claiming.set_wants_cover(id, march(20), false),
      Server.claiming.give_back(id, march(20)),
    ] {
      expect ann.send(call) fails e
        and e.message == "You've changed that night 100 times. Ask the coordinator."
    }

    expect holders(bo, id) == ["", "", "ann", "", ""]
    ann.send(claim_of(id, 21))
    bo.send(claim_of(id, 20))
    cora.send(Server.assigning.free(id, march(20), seen_holder(cora, id, 20)))
    cora.send(Server.assigning.assign(id, march(20), id_of(cora, "ann")))
    expect holders(bo, id) == ["", "", "ann", "ann", ""]
  })
}
