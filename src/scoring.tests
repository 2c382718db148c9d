import calls { ExportCall }
import server/scenarios { TestClient, kill, start }
import ./account { joined }
import ./main { play }
import ./seasons { Scene, draft_scene, scoring_scene, seen_season }

with scenarios

pub fn scoring_call(dealer: TestClient, season_id: Str, scores: List<Score>) -> ExportCall<Sheet> {
  Server.scoring.hand_in(
    season_id,
    Edit.of(dealer.send(Server.scoring.mine(season_id)), sheet_of(Ballot { scores })),
  )
}

pub fn score(dealer: TestClient, season_id: Str, scores: List<Score>) {
  _ = dealer.send(scoring_call(dealer, season_id, scores))
}

fn scores_of(dealer: TestClient, season_id: Str) -> List<Int> {
  dealer.send(Server.scoring.mine(season_id)).map(score => Int(score else 0))
}

test "a dealer's latest scores are kept through a restart, and are shown only to them" {
  play(() => {
    Scene { cora, ann, bo, id, .. } = scoring_scene()
    score(ann, id, [100, 0, 0, 0, 0])
    score(ann, id, [0, 10, 60, 30, 0])
    kill()
    start([])
    expect scores_of(ann, id) == [0, 10, 60, 30, 0]
    for other in [bo, cora] { expect scores_of(other, id) == [0, 0, 0, 0, 0] }
  })
}

test "scores are refused unless they spend exactly the points, on the season's nights" {
  play(() => {
    Scene { ann, id, .. } = scoring_scene()
    expect score(ann, id, [99, 0, 0, 0, 0]) fails e
      and e.message == "You've placed 99 points. Place exactly 100."
    expect score(ann, id, [99, 2, 0, 0, 0]) fails e and e.message.contains("placed 101 points")
    expect score(ann, id, [0, 0, 0, 0, 0, 100]) fails e
      and e.message == "Give one score for each night."

    // A negative score would pay for extra points on another night.
    forged = `{"season_id": "ID", "change": {"was": [0, 0, 0, 0, 0], "now": [150, -50, 0, 0, 0]}}`
    expect ann.post("/_calls/scoring/hand_in", forged.replace("ID", id)).contains("Enter from 0")
    expect scores_of(ann, id) == [0, 0, 0, 0, 0]
  })
}

test "only a season's dealers can score it, and not before scoring opens" {
  play(() => {
    (Scene { cora, ann, id, .. }, di) = (draft_scene(), joined("di"))
    handing_in = scoring_call(cora, id, [100, 0, 0, 0, 0])
    expect ann.send(handing_in) fails e and e.kind is :not_found
    cora.send(Server.seasons.open_scoring(seen_season(cora, id)))
    expect di.send(handing_in) fails e and e.kind is :not_found
    expect cora.send(handing_in) fails e and e.message == "Only this season's dealers can do that."
  })
}

test "a season that has scores can still be deleted" {
  play(() => {
    Scene { cora, ann, id, .. } = scoring_scene()
    score(ann, id, [100, 0, 0, 0, 0])
    cora.send(Server.seasons.delete(seen_season(cora, id)))
    expect ann.send(Server.scoring.mine(id)) fails e and e.kind is :not_found
  })
}
