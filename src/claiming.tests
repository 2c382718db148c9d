import tasks
import test_tabs { css }
import server/scenarios { anonymous, becomes_true, wait }
import ./assigning
import ./main { play }
import ./people
import ./season { Deal, Entry, Event, Roster }
import ./settlement { Settlement }
import ./testing/dates { march, wait_until }
import ./testing/scenes { Scene, closed_scene, scoring_scene, wheat, wheat_in }
import ./testing/steps { claim_of, closing_call, holders, left_to_cover, open_night, set_sales }
import ./testing/users { id_of, invited }

with scenarios

test "each night that a dealer claims comes off what they owe, even past zero" {
  play(() => {
    Scene { ann, bo, cy, id, .. } = closed_scene()
    expect cy.send(Server.nights.list(id)).map(night => night.credit) == [10, 30, 120, 65, 25]
    ann.send(claim_of(id, 18))
    ann.send(claim_of(id, 21))
    cy.send(claim_of(id, 20))
    expect holders(bo, id) == ["ann", "", "cy", "ann", ""]
    expect left_to_cover(bo, id) == [49, 74, -68]
  })
}

test "of three dealers who claim one night at once, one gets it and the others are told who" {
  play(() => {
    Scene { ann, bo, cy, id, .. } = closed_scene()
    wait(5s)  // The mail goes first, so that the simulation only has the claims to reorder.
    (dealers, names) = ([copy ann, bo, cy], ["ann", "bo", "cy"])
    replies =
      simulate(only: [], () => tasks.map_index(3, i => dealers[i].post_call(claim_of(id, 20))))
    winner = names[replies.find_where(reply => reply.status() == 200) else panic("nobody won")]
    expect replies.count(reply => reply.contains("{winner} claimed that night first.")) == 2
    expect holders(ann, id) == ["", "", winner, "", ""]
  })
}

test "a claim that's sent again after a crash or a disk fault is saved once" {
  set_time_limit(2m)
  play(() => {
    Scene { ann, bo, id, .. } = closed_scene()
    wait(5s)  // The mail goes first, so that the faults fall on the claim.
    same_call = ann.with_header("idempotency-key", "first-claim")
    _ = simulate(() => same_call.post_call(claim_of(id, 20)))
    same_call.send(claim_of(id, 20))
    expect ann.send(claim_of(id, 20)) fails e and e.message == "That night is already yours."
    expect left_to_cover(bo, id) == [4, 74, 52]
  })
}

test "only a season's dealers can claim, and only its own nights" {
  play(() => {
    (Scene { cora, ann, id, .. }, di) = (closed_scene(), invited("di"))
    expect anonymous().send(claim_of(id, 20)) fails e and e.kind is :signed_out
    expect di.send(claim_of(id, 20)) fails e and e.kind is :not_found
    expect di.send(Server.nights.list(id)) fails e and e.kind is :not_found
    expect cora.send(claim_of(id, 20)) fails e and e.kind is :forbidden
    for day in [17, 23] {
      expect ann.send(claim_of(id, day)) fails e and e.message == "That night isn't in this season."
    }
  })
}

test "there are no credits to see or nights to claim until scoring closes" {
  play(() => {
    Scene { cora, ann, id, .. } = scoring_scene()
    expect cora.send(Server.nights.list(id)).is_empty()
    expect cora.send(Server.nights.contributions(id, march(20))) fails e and e.kind is :invalid
    expect ann.send(claim_of(id, 20)) fails e and e.message == "Scoring hasn't closed yet."
  })
}

test "tonight can still be claimed, but last night can't" {
  play(() => {
    Scene { ann, id, .. } = closed_scene()
    wait_until(19, "09:00")
    expect ann.send(claim_of(id, 18)) fails e and e.message == "That night is over."
    ann.send(claim_of(id, 19))
  })
}

// ## Changing one's mind

test "a night can be given back 7 days before, but not 6" with test_tabs {
  play(() => {
    Scene { ann, bo, id, .. } = closed_scene()
    for day in [19, 20] { ann.send(claim_of(id, day)) }
    wait_until(13, "09:00")
    expect ann.send(Server.claiming.give_back(id, march(19))) fails e
      and e.message == "That night is less than 7 days away. Ask for cover instead."

    tab = ann.open_tab("/seasons/{id}")
    open_night(tab, 20)
    tab.click("Give it back")
    expect holders(bo, id) == ["", "ann", "", "", ""] and left_to_cover(bo, id) == [94, 74, 52]
    open_night(tab, 19)
    expect tab.is_visible("Ask for cover") and not tab.is_visible("Give it back")
  })
}

test "a dealer who asks for cover keeps the night until someone takes it" with test_tabs {
  play(() => {
    Scene { ann, bo, cy, id, .. } = closed_scene()
    ann.send(claim_of(id, 21))
    wait_until(19, "09:00")
    (asker, other) = (ann.open_tab("/seasons/{id}"), bo.open_tab("/seasons/{id}"))
    open_night(asker, 21)
    asker.click("Ask for cover")
    wait(1s)
    asker.click("Keep it after all")
    expect bo.send(claim_of(id, 21)) fails e and e.message == "ann claimed that night first."
    wait(1s)
    asker.click("Ask for cover")
    expect left_to_cover(cy, id) == [59, 74, 52]

    expect becomes_true(
      5s,
      () => other.texts(css(".cover-wanted li")) == ["Sun, Mar 21 65 credits"],
    )
    wait(1s)
    open_night(other, 21)
    expect other.is_visible("ann has this night, and is asking for cover.")
    expect other.is_visible("It's less than 7 days away, so you couldn't give it back.")
    other.click("Claim this night")
    expect left_to_cover(cy, id) == [124, 9, 52]

    // Bo hasn't asked for cover, so the offer is gone.
    expect cy.send(claim_of(id, 21)) fails e and e.message == "bo claimed that night first."
  })
}

test "only its holder can give a night back or offer it, and not once it's over" {
  play(() => {
    Scene { ann, bo, id, .. } = closed_scene()
    ann.send(claim_of(id, 18))
    offering = Server.claiming.set_wants_cover(id, march(18), true)
    for call in [Server.claiming.give_back(id, march(18)), copy offering] {
      expect bo.send(call) fails e and e.message == "That night belongs to ann."
    }

    expect bo.send(Server.claiming.give_back(id, march(19))) fails e
      and e.message == "That night isn't yours."
    ann.send(offering)
    wait_until(19, "09:00")
    expect ann.send(offering) fails e and e.message == "That night is over."
    expect bo.send(claim_of(id, 18)) fails e and e.message == "That night is over."
  })
}

// The deal's job is too quick for a scene to be sure of getting in ahead of it.
test "from noon until the deal has run, even a night that's offered can't be claimed" {
  (noon, settled) =
    (march(5).start_of_day() + 12h, Settlement { credits: [2, 2, 2, 2, 2], obligations: [10] })
  roster = Roster.of([Entry { dealer_id: "bo", machines: 1 }].list()) else never
  season = Season { name: "Wheat", note: "", terms: wheat().terms, roster, stage: :closed(settled) }
  var db = State {}
  db.deals.put("wheat", Deal { day: march(5), at: noon })
  db.duties.put(("wheat", march(18)), Duty { dealer_id: "ann", wants_cover: true })
  check_claim(db, "wheat", season, march(18), "bo", noon - 1ms)
  expect check_claim(db, "wheat", season, march(each(18, 19)), "bo", noon) fails e
    and e.message == "The nights are being dealt. Try again in a moment."
}

test "a request's mail holds back the next one's for just under an hour" {
  var db = State {}
  nine = march(15).start_of_day() + 9h
  db.cover_mails.put(("wheat", march(18), "ann"), nine)
  expect was_just_mailed(db, "wheat", march(18), "ann", nine + 1h - 1ms)
  expect not was_just_mailed(db, "wheat", march(18), "ann", nine + 1h)
}

test "of the requests that an earlier release saved, only the first counts as mailed" {
  (nine, held) = (march(15).start_of_day() + 9h, Duty { dealer_id: "ann" })
  var db = State {}
  for i, (at, wants_cover) in [
    (nine - 3h, false),
    (nine, true),
    (nine + 5m, false),
    (nine + 2h, true),
  ] {
    event = Event {
      at,
      user_id: "ann",
      night: march(18),
      was: none,
      became: Duty { ..held, wants_cover },
    }

    db.history.put(("wheat", "{i}"), event)
  }

  expect was_just_mailed(db, "wheat", march(18), "ann", nine + 59m)
  expect not was_just_mailed(db, "wheat", march(18), "ann", nine + 2h + 10m)
}

// ## Once a night has begun

// Ann holds the 20th, and asks for cover that morning.
fn offered_scene() -> Scene {
  scene = closed_scene()
  scene.ann.send(claim_of(scene.id, 20))
  wait_until(20, "09:00")
  scene.ann.send(Server.claiming.set_wants_cover(scene.id, march(20), true))
  scene
}

test "a night can be taken over until the last second before 6 pm" {
  play(() => {
    Scene { bo, id, .. } = offered_scene()
    wait_until(20, "17:59:59")
    bo.send(claim_of(id, 20))
    expect left_to_cover(bo, id) == [124, -46, 52]
  })
}

test "from 6 pm a night stays with the dealer who works it, unless a coordinator moves it" {
  play(() => {
    Scene { cora, bo, id, .. } = offered_scene()
    (day, clock) = each((20, "18:00"), (21, "05:55"))
    wait_until(day, clock)
    expect bo.send(claim_of(id, 20)) fails e
      and e.message == "That night has begun. Ask the coordinator."
    expect left_to_cover(bo, id) == [4, 74, 52]
    cora.send(Server.assigning.assign(id, march(20), id_of(cora, "bo")))
    expect left_to_cover(bo, id) == [124, -46, 52]
  })
}

test "an open night can be claimed until 6 pm in the season's own zone" {
  play(() => {
    Scene { bo, id, .. } = closed_scene(wheat_in("America/Chicago"))
    (clock, holder) = each(("22:59", "bo"), ("23:00", ""))
    wait_until(20, clock)
    _ = bo.post_call(claim_of(id, 20))
    expect holders(bo, id) == ["", "", holder, "", ""]
  })
}

test "once a night has begun, its holder can't ask for cover, take that back or give it back" {
  play(() => {
    Scene { ann, id, .. } = offered_scene()
    wants_cover = each(true, false)
    ann.send(Server.claiming.set_wants_cover(id, march(20), wants_cover))
    wait_until(20, "18:00")
    for call in [
      Server.claiming.set_wants_cover(id, march(20), not wants_cover),
      Server.claiming.give_back(id, march(20)),
    ] {
      expect ann.send(call) fails e and e.message == "That night has begun. Ask the coordinator."
    }
  })
}

const ask_the_coordinator = "Once a night has begun, at 6 pm, ask the coordinator for any change."

test "at 6 pm the page stops offering a night to dealers, but not to a coordinator" with test_tabs {
  play(() => {
    Scene { cora, ann, bo, id, .. } = offered_scene()
    wait_until(20, "17:59:50")
    (asker, other) = (ann.open_tab("/seasons/{id}"), bo.open_tab("/seasons/{id}"))
    for tab in [copy asker, copy other] { open_night(tab, 20) }
    expect asker.is_visible("Keep it after all") and other.is_visible("Claim this night")
    wait_until(20, "18:00:05")
    for tab in [copy asker, copy other] {
      expect tab.is_visible(ask_the_coordinator) and tab.count(css("dialog button")) == 1
      expect tab.count(css(".cover-wanted")) == 0
    }

    expect asker.texts(css(".night small"))[2] == "You"
    expect other.texts(css(".night small"))[2] == "ann"

    office = cora.open_tab("/seasons/{id}")
    expect office.texts(css(".cover-wanted button")) == ["Sat, Mar 20"]
    open_night(office, 20)
    office.type("Assign it to", "bo (74 left)")
    office.click("Assign")
    expect holders(bo, id) == ["", "", "bo", "", ""]
  })
}

test "an open night that has begun is only left for a coordinator to fill" with test_tabs {
  play(() => {
    Scene { cora, ann, cy, id, .. } = closed_scene()
    cora.send(Server.people.set_role(id_of(cora, "ann"), :coordinator))
    wait_until(18, "18:00")
    tab = cy.open_tab("/seasons/{id}")
    expect tab.texts(css(".night small")) == ["No cover", "Open", "Open", "Open", "Open"]
    expect tab.texts(css(".suggestions button"))
      == ["Fri, Mar 19", "Mon, Mar 22", "Sun, Mar 21", "Sat, Mar 20"]
    open_night(tab, 18)
    expect tab.is_visible("Nobody claimed this night, and it has begun.")
    expect tab.is_visible(ask_the_coordinator) and not tab.is_visible("Claim this night")
    expect cora.open_tab("/seasons/{id}").texts(css(".gaps button"))[0] == "Thu, Mar 18"

    // A dealer who is also a coordinator can only assign it.
    both = ann.open_tab("/seasons/{id}")
    expect both.texts(css(".suggestions button")) == ["Mon, Mar 22"]
    open_night(both, 18)
    expect both.is_visible("Assign") and not both.is_visible("Claim this night")
    expect ann.send(claim_of(id, 18)) fails e and e.kind is :invalid
  })
}

// ## Once a dealer's share is covered

test "a dealer can go past their share with one night, and can't then claim another" {
  play(() => {
    Scene { cy, id, .. } = closed_scene()
    for day in [18, 19] { cy.send(claim_of(id, day)) }
    expect left_to_cover(cy, id)[2] == 12
    cy.send(claim_of(id, 22))
    expect left_to_cover(cy, id)[2] == -13
    expect cy.send(claim_of(id, 21)) fails e
      and e.message
        == "Your share is covered, so you can't claim that night until 6 am on Mon, Mar 15."
    cy.send(Server.claiming.give_back(id, march(22)))
    cy.send(claim_of(id, 21))
    expect left_to_cover(cy, id)[2] == -53
  })
}

test "of two claims at once that would each cover a dealer's share, one is accepted" {
  play(() => {
    Scene { cy, id, .. } = closed_scene()
    wait(5s)  // The mail goes first, so that the simulation only has the claims to reorder.
    statuses =
      simulate(only: [], () => tasks.map_index(2, i => cy.post_call(claim_of(id, 20 + i)).status()))
    expect statuses.count(status => status == 200) == 1
    expect left_to_cover(cy, id)[2] == if statuses[0] == 200 { -68 } else { -13 }
  })
}

test "a dealer whose share is covered can still have a night that's near, offered or assigned" {
  play(() => {
    Scene { cora, ann, cy, id, .. } = closed_scene()
    cy.send(claim_of(id, 20))
    ann.send(claim_of(id, 22))
    ann.send(Server.claiming.set_wants_cover(id, march(22), true))
    wait_until(12, "12:00")
    expect cy.send(claim_of(id, 19)) fails e and e.kind is :invalid
    cy.send(claim_of(id, 18))
    cy.send(claim_of(id, 22))
    cora.send(Server.assigning.assign(id, march(19), id_of(cora, "cy")))
    expect holders(cy, id) == ["cy", "cy", "cy", "", "cy"]
  })
}

test "the page tells a covered dealer when they can claim a night, and then lets them"
    with test_tabs {
  play(() => {
    Scene { cy, id, .. } = closed_scene()
    cy.send(claim_of(id, 20))
    wait_until(13, "05:59:50")
    tab = cy.open_tab("/seasons/{id}")
    open_night(tab, 19)
    expect tab.texts(css("dialog .alert")) == [
      "Your share is covered, so this night is kept for dealers who still owe. If it's still open, you can claim it from 6 am on Sat, Mar 13.",
    ]
    expect not tab.is_visible("Claim this night") and cy.send(claim_of(id, 19)) fails _
    wait_until(13, "06:00:05")
    tab.click("Claim this night")
    expect holders(cy, id) == ["", "cy", "cy", "", ""]
  })
}

test "a dealer with 1 credit left may claim any open night, and one with none may not"
    with test_tabs {
  play(() => {
    // Nobody scores, so each night is worth 10, and Cy owes as much as they've sold.
    Scene { cora, cy, id, .. } = scoring_scene()
    (owed, may_claim) = each((11, true), (10, false))
    set_sales(cora, id, [("ann", 50 - owed), ("cy", owed)])
    cora.send(closing_call(cora, id))
    cy.send(claim_of(id, 18))
    tab = cy.open_tab("/seasons/{id}")
    open_night(tab, 19)
    expect tab.has_text(css("dialog"), "This would take you 9 credits past") == may_claim
    expect tab.is_visible("Claim this night") == may_claim
    expect (cy.post_call(claim_of(id, 19)).status() == 200) == may_claim
  })
}

test "the limit also holds for the claims of a dealer who is a coordinator" {
  play(() => {
    Scene { cora, cy, id, .. } = closed_scene()
    cora.send(Server.people.set_role(id_of(cora, "cy"), :coordinator))
    cy.send(claim_of(id, 20))
    expect cy.send(claim_of(id, 21)) fails e and e.message.starts_with("Your share is covered")
  })
}
