// Each test plays a scene twice, with different scores from Ann, and fails if any route then sends
// an outsider something different. Unlike the proofs, these go through the whole server.
import server/scenarios { Reply, TestClient, anonymous, checkpoint, wait }
import server/two_worlds { Worlds }
import ./account { address_of, joined }
import ./assigning { seen_holder }
import ./claiming { claim_of }
import ./closing { closing_call }
import ./main { play }
import ./people { id_of }
import ./sales { set_sales }
import ./scoring { score, scoring_call }
import ./season { Score }
import ./seasons { Scene, march, scoring_scene, seen_season, wheat }

with scenarios

fn score_secretly(edit worlds: Worlds, scene: Scene, outsiders: [TestClient]) {
  Scene { ann, id, .. } = scene
  _ = worlds.secretly_either(
    owner: ann,
    outsiders: outsiders,
    () => ann.post_call(scoring_call(ann, id, [100, 0, 0, 0, 0])),
    () => ann.post_call(scoring_call(ann, id, [0, 10, 20, 30, 40])),
  )

  _ = ann.send(Server.scoring.mine(id))  // The test wants to see that her own replies do differ.
}

// Returns the id of a second season, with its scoring open.
pub fn another_season(cora: TestClient, sold: [(Str, Int)]) -> Text {
  id = cora.send(Server.seasons.create(wheat()))
  set_sales(cora, id, sold)
  cora.send(Server.seasons.open_scoring(seen_season(cora, id)))
  id
}

// The test can't make these calls up.
pub fn try_a_night(outsider: TestClient, season_id: Str) {
  _ = outsider.post_call(Server.nights.contributions(season_id, march(18)))
  _ = outsider.post_call(claim_of(season_id, 18))
  _ = outsider.post_call(Server.claiming.set_wants_cover(season_id, march(18), true))
  _ = outsider.post_call(Server.history.list(season_id, ""))
  _ = outsider.post_call(Server.claiming.give_back(season_id, march(18)))
}

// Nor these. A second night and a second invitation are left, for the test to try them on.
pub fn try_coordinating(cora: TestClient, season_id: Str) {
  bo_id = id_of(cora, "bo")
  for day in [19, 20] {
    cora.send(Server.assigning.assign(season_id, march(day), bo_id))
  }

  cora.send(Server.assigning.free(season_id, march(19), seen_holder(cora, season_id, 19)))
  for name in ["di", "ed"] {
    cora.send(Server.people.invite(name, address_of(name), :dealer))
  }

  cora.send(Server.people.withdraw(id_of(cora, "di")))
}

test "while scoring is open, nobody else can tell where a dealer's points are" {
  set_time_limit(5m)
  two_worlds.run(play, worlds => {
    scene = scoring_scene()
    Scene { cora, bo, cy, id, .. } = scene
    score(bo, id, [0, 50, 50, 0, 0])

    // The test learns each call from one that has worked, and then aims it at the secret.
    closed_id = another_season(cora, [("bo", 5), ("cy", 5)])
    cora.send(closing_call(cora, closed_id))
    try_a_night(bo, closed_id)
    try_coordinating(cora, closed_id)

    // Cy is now both one of the season's dealers and a coordinator.
    cora.send(Server.people.set_role(id_of(cora, "cy"), :coordinator))
    outsiders = [copy cora, copy bo, copy cy, anonymous()]
    score_secretly(edit worlds, scene, outsiders)
    score(cy, id, [0, 0, 0, 0, 100])

    // A coordinator's close is meant to tell, unless it's refused.
    _ = bo.post_call(closing_call(cora, id))
    _ = cy.post_call(Server.closing.close(id, Seen.of([]), none))
    for outsider in outsiders { try_a_night(outsider, id) }
  })
}

test "the scores of a dealer who was taken off a season stay hidden after the close" {
  set_time_limit(5m)
  two_worlds.run(play, worlds => {
    scene = scoring_scene()
    Scene { cora, bo, id, .. } = scene
    score(bo, id, [0, 50, 50, 0, 0])
    outsiders = [copy cora, copy bo, anonymous()]
    score_secretly(edit worlds, scene, outsiders)
    set_sales(cora, id, [("bo", 30), ("cy", 21)])
    cora.send(closing_call(cora, id))
    for outsider in outsiders { try_a_night(outsider, id) }
    try_coordinating(cora, id)
  })
}

test "after the close, a dealer from another season still can't tell what the scores were" {
  set_time_limit(5m)
  two_worlds.run(play, worlds => {
    (scene, di) = (scoring_scene(), joined("di"))
    Scene { cora, id, .. } = scene
    other_id = another_season(cora, [("ann", 5), ("di", 5)])
    score(di, other_id, [0, 50, 50, 0, 0])
    score_secretly(edit worlds, scene, [copy di])
    for season_id in [id, other_id] {
      cora.send(closing_call(cora, season_id))
      try_a_night(di, season_id)
    }
  })
}

// The tests above don't compare mail, so this one has every word that the others are sent.
test "nobody's mail depends on hidden scores" {
  play(() => {
    Scene { cora, ann, id, .. } = scoring_scene()
    wait(5s)
    since = checkpoint()
    scores: List<Score> = each([100, 0, 0, 0, 0], [0, 10, 20, 30, 40])
    score(ann, id, scores)
    set_sales(cora, id, [("bo", 30)])
    cora.send(closing_call(cora, id))
    wait(5s)
    expect since.outgoing_calls("MAIL").flat_map(sent => sent.body.lines().map(line => Text(line)))
      == [
        "Claim your nights for Wheat",
        "",
        "You owe 50 credits. Each night goes to whoever claims it first.",
        "",
        "https://app.example/seasons/{id}",
      ]
  })
}
