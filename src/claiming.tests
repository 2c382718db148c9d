import calls { ExportCall }
import tasks
import server/scenarios { TestClient, anonymous, wait }
import ./account { joined }
import ./closing { closed_scene }
import ./main { play }
import ./nights
import ./seasons { Scene, march, scoring_scene }
import ./standings

with scenarios

pub fn claim_of(season_id: Str, day: Int) -> ExportCall<()> {
  Server.claiming.claim_night(season_id, march(day))
}

// Returns who has each night, with "" for one that's open.
pub fn holders(viewer: TestClient, season_id: Str) -> List<Text> {
  viewer.send(Server.nights.list(season_id)).map(night => night.holder?.name else "")
}

pub fn left_to_cover(viewer: TestClient, season_id: Str) -> List<Int> {
  viewer.send(Server.standings.list(season_id)).map(dealer => dealer.left)
}

test "each night that a dealer claims comes off what they owe, even past zero" {
  play(() => {
    Scene { ann, bo, cy, id, .. } = closed_scene()
    expect cy.send(Server.nights.list(id)).map(night => night.credit) == [10, 30, 120, 65, 25]
    ann.send(claim_of(id, 18))
    ann.send(claim_of(id, 21))
    cy.send(claim_of(id, 20))
    expect holders(bo, id) == ["ann", "", "cy", "ann", ""]
    expect left_to_cover(bo, id) == [49, 74, -68]
  })
}

test "of three dealers who claim one night at once, one gets it and the others are told who" {
  play(() => {
    simulate(only: [], () => {
      Scene { ann, bo, cy, id, .. } = closed_scene()
      (dealers, names) = ([copy ann, bo, cy], ["ann", "bo", "cy"])
      replies = tasks.map_index(3, i => dealers[i].post_call(claim_of(id, 20)))
      winner = names[replies.find_where(reply => reply.status() == 200) else panic("nobody won")]
      expect replies.count(reply => reply.contains("{winner} claimed that night first.")) == 2
      expect holders(ann, id) == ["", "", winner, "", ""]
    })
  })
}

test "a claim that's sent again after a crash or a disk fault is saved once" {
  play(() => {
    Scene { ann, bo, id, .. } = closed_scene()
    same_call = ann.with_header("idempotency-key", "first-claim")
    _ = simulate(() => same_call.post_call(claim_of(id, 20)))
    same_call.send(claim_of(id, 20))
    expect ann.send(claim_of(id, 20)) fails e and e.message == "That night is already yours."
    expect left_to_cover(bo, id) == [4, 74, 52]
  })
}

test "only a season's dealers can claim, and only its own nights" {
  play(() => {
    (Scene { cora, ann, id, .. }, di) = (closed_scene(), joined("di"))
    expect anonymous().send(claim_of(id, 20)) fails e and e.kind is :signed_out
    expect di.send(claim_of(id, 20)) fails e and e.kind is :not_found
    expect di.send(Server.nights.list(id)) fails e and e.kind is :not_found
    expect cora.send(claim_of(id, 20)) fails e and e.kind is :forbidden
    for day in [17, 23] {
      expect ann.send(claim_of(id, day)) fails e and e.message == "That night isn't in this season."
    }
  })
}

test "there are no credits to see or nights to claim until scoring closes" {
  play(() => {
    Scene { cora, ann, id, .. } = scoring_scene()
    expect cora.send(Server.nights.list(id)).is_empty()
    expect cora.send(Server.nights.contributions(id, march(20))) fails e and e.kind is :invalid
    expect ann.send(claim_of(id, 20)) fails e and e.message == "Scoring hasn't closed yet."
  })
}

test "tonight can still be claimed, but last night can't" {
  play(() => {
    Scene { ann, id, .. } = closed_scene()
    wait(24h * 18)  // It's now the morning of the 19th.
    expect ann.send(claim_of(id, 18)) fails e and e.message == "That night is over."
    ann.send(claim_of(id, 19))
  })
}
