// Each test plays a scene twice, with different scores or wishes from Ann, and fails if any route
// then sends an outsider something different. Unlike the proofs, these go through the whole server.
import server/scenarios { TestClient, anonymous, checkpoint, wait }
import server/two_worlds { Worlds }
import ./main { play }
import ./people
import ./season { Score }
import ./testing/dates { march, wait_until }
import ./testing/mailbox { address_of }
import ./testing/probes { try_a_night, try_coordinating, try_dealing }
import ./testing/scenes { Scene, another_season, scoring_scene, wishing_scene }
import ./testing/steps {
  closing_call, reminding_call, score, scoring_call, set_sales, wish, wishing_call,
}
import ./testing/users { id_of, invited }

with scenarios

fn score_secretly(edit worlds: Worlds, scene: Scene, outsiders: [TestClient]) {
  Scene { ann, id, .. } = scene
  _ = worlds.secretly_either(
    owner: ann,
    outsiders: outsiders,
    () => ann.post_call(scoring_call(ann, id, [100, 0, 0, 0, 0])),
    () => ann.post_call(scoring_call(ann, id, [0, 10, 20, 30, 40])),
  )

  _ = ann.send(Server.scoring.mine(id))  // The test wants to see that her own replies do differ.
}

test "while scoring is open, nobody else can tell where a dealer's points are" {
  set_time_limit(5m)
  two_worlds.run(play, worlds => {
    scene = scoring_scene()
    Scene { cora, bo, cy, id, .. } = scene
    score(bo, id, [0, 50, 50, 0, 0])

    // The test learns each call from one that has worked, and then aims it at the secret.
    closed_id = another_season(cora, [("bo", 5), ("cy", 5)])
    cora.send(closing_call(cora, closed_id, march(1)))
    cora.send(Server.dealing.put_off(closed_id, march(18)))
    cora.send(reminding_call(cora, closed_id, "bo"))
    for dealer in [copy bo, copy cy] { wish(dealer, closed_id, []) }
    cora.send(Server.dealing.deal_now(closed_id))
    try_a_night(bo, closed_id)
    try_coordinating(cora, closed_id)

    // Cy is now both one of the season's dealers and a coordinator.
    cora.send(Server.people.set_role(id_of(cora, "cy"), :coordinator))
    outsiders = [copy cora, copy bo, copy cy, anonymous()]
    score_secretly(edit worlds, scene, outsiders)
    score(cy, id, [0, 0, 0, 0, 100])

    // A coordinator's close is meant to tell, unless it's refused.
    _ = bo.post_call(closing_call(cora, id))
    _ = cy.post_call(Server.closing.close(id, Seen.of([]), none))
    for outsider in outsiders { try_a_night(outsider, id) }
  })
}

test "the scores of a dealer who was taken off a season stay hidden after the close" {
  set_time_limit(5m)
  two_worlds.run(play, worlds => {
    scene = scoring_scene()
    Scene { cora, bo, id, .. } = scene
    score(bo, id, [0, 50, 50, 0, 0])
    outsiders = [copy cora, copy bo, anonymous()]
    score_secretly(edit worlds, scene, outsiders)
    set_sales(cora, id, [("bo", 30), ("cy", 21)])
    cora.send(closing_call(cora, id))
    for outsider in outsiders { try_a_night(outsider, id) }
    try_coordinating(cora, id)
    try_dealing(cora, bo, "bo")
  })
}

test "after the close, a dealer from another season still can't tell what the scores were" {
  set_time_limit(5m)
  two_worlds.run(play, worlds => {
    (scene, di) = (scoring_scene(), invited("di"))
    Scene { cora, id, .. } = scene
    other_id = another_season(cora, [("ann", 5), ("di", 5)])
    score(di, other_id, [0, 50, 50, 0, 0])
    score_secretly(edit worlds, scene, [copy di])
    for season_id in [id, other_id] {
      cora.send(closing_call(cora, season_id))
      try_a_night(di, season_id)
    }

    try_dealing(cora, di, "di")
  })
}

// The tests above don't compare mail, so this one has every word that the others are sent.
test "nobody's mail depends on hidden scores" {
  play(() => {
    Scene { cora, ann, id, .. } = scoring_scene()
    wait(5s)
    since = checkpoint()
    scores: List<Score> = each([100, 0, 0, 0, 0], [0, 10, 20, 30, 40])
    score(ann, id, scores)
    set_sales(cora, id, [("bo", 30)])
    cora.send(closing_call(cora, id))
    wait(5s)
    expect since.outgoing_calls("MAIL").flat_map(sent => sent.body.lines().map(line => Text(line)))
      == [
        "Claim your nights for Wheat",
        "",
        "You owe 50 credits. Each night goes to whoever claims it first.",
        "",
        "https://app.example/seasons/{id}",
      ]
  })
}

// ## Wish lists

fn wish_secretly(
  edit worlds: Worlds,
  scene: Scene,
  outsiders: [TestClient],
  one: [Int],
  other: [Int],
) {
  Scene { ann, id, .. } = scene
  _ = worlds.secretly_either(
    owner: ann,
    outsiders: outsiders,
    () => ann.post_call(wishing_call(ann, id, one)),
    () => ann.post_call(wishing_call(ann, id, other)),
  )

  _ = ann.send(Server.wishes.mine(id))
}

test "before the deal, nobody else can tell a dealer's list from an empty one" {
  set_time_limit(5m)
  two_worlds.run(play, worlds => {
    scene = wishing_scene()
    Scene { cora, bo, id, .. } = scene
    try_dealing(cora, bo, "bo")
    outsiders = [copy cora, copy bo, anonymous()]
    wish_secretly(edit worlds, scene, outsiders, [20, 22, 18], [])

    // Cy has no list, so the deal can't be held early. That one is meant to tell.
    wish(bo, id, [20, 18])
    _ = cora.post_call(Server.dealing.deal_now(id))
    cora.send(reminding_call(cora, id, "ann"))
    cora.send(Server.dealing.put_off(id, march(6)))
    try_coordinating(cora, id)
    for outsider in outsiders { try_a_night(outsider, id) }
  })
}

// The 20th leaves Ann with 4 to cover, so nothing else fits her, and both lists give the same
// turns.
test "after the deal, nobody else can tell more of a list than its turns show" {
  set_time_limit(5m)
  two_worlds.run(play, worlds => {
    scene = wishing_scene(1)
    Scene { cora, bo, id, .. } = scene
    try_dealing(cora, bo, "bo")
    outsiders = [copy cora, copy bo, anonymous()]
    wish_secretly(edit worlds, scene, outsiders, [20, 22, 18], [20])
    wish(bo, id, [22])
    closed_id = another_season(cora, [("bo", 5)])
    cora.send(closing_call(cora, closed_id))
    try_coordinating(cora, closed_id)
    wait_until(1, "12:01")
    for outsider in outsiders { try_a_night(outsider, id) }
  })
}

test "nobody's mail before the deal depends on another's list" {
  play(() => {
    Scene { cora, ann, id, .. } = wishing_scene()
    since = checkpoint()
    days: List<Int> = each([20, 22, 18], [])
    wish(ann, id, days)
    cora.send(Server.dealing.put_off(id, march(6)))
    wait(5s)
    expect since.outgoing_calls("MAIL").size == 3
    expect since.outgoing_calls("MAIL bo@example.com")[0].body.lines() == [
      "The deal for Wheat has been put off",
      "",
      "You owe 74 credits. The nights will now be dealt at noon on Sat, Mar 6 (UTC). Until then, you can hand in or replace your ranked list of the nights that you'd work.",
      "",
      "https://app.example/seasons/{id}",
    ]
  })
}

test "a reminder's copy is the same whatever is on the dealer's list, even nothing" {
  play(() => {
    Scene { cora, ann, bo, id, .. } = wishing_scene()
    cora.send(Server.people.set_role(id_of(cora, "bo"), :coordinator))
    days: List<Int> = each([20, 22, 18], [19], [])
    wish(ann, id, days)
    (sender, name) = each((copy cora, "admin"), (copy bo, "bo"))
    since = checkpoint()
    sender.send(reminding_call(cora, id, "ann"))
    wait(5s)
    expect since.outgoing_calls("MAIL").size == 2
    expect since.outgoing_calls("MAIL {address_of(name)}")[0].body.lines() == [
      "Copy of reminder to ann for Wheat",
      "",
      "The nights will be dealt at noon on Fri, Mar 5 (UTC). You have 124 credits left to cover.",
      "",
      "[A list is in. Only its dealer may see it, so this copy leaves that part out.]",
      "",
      "You can hand in or replace your list until the deal. The page has any changes since this reminder.",
      "",
      "https://app.example/seasons/{id}",
    ]
  })
}
