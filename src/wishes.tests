import calls { ExportCall }
import server/scenarios { TestClient, kill, start }
import ./account { joined }
import ./closing { closed_scene }
import ./dealing { wishing_scene }
import ./main { play }
import ./seasons { Scene, march, scoring_scene, wait_until }
import ./standings

with scenarios

pub fn wishing_call(dealer: TestClient, season_id: Str, days: [Int]) -> ExportCall<List<Date>> {
  saved = dealer.send(Server.wishes.mine(season_id))
  Server.wishes.hand_in(season_id, Edit.of(saved, days.map(march)))
}

// Hands in a list of days in March.
pub fn wish(dealer: TestClient, season_id: Str, days: [Int]) {
  _ = dealer.send(wishing_call(dealer, season_id, days))
}

fn wishes_of(dealer: TestClient, season_id: Str) -> List<Int> {
  dealer.send(Server.wishes.mine(season_id)).map(night => Int(night.day))
}

test "a dealer's latest list is kept through a restart, and others only see that it's in" {
  play(() => {
    Scene { cora, ann, bo, cy, id } = wishing_scene()
    wish(ann, id, [18, 19])
    wish(ann, id, [22, 18, 20])
    wish(cy, id, [])
    kill()
    start([])
    expect wishes_of(ann, id) == [22, 18, 20]
    for other in [bo, cora] {
      expect wishes_of(other, id) == []
      expect other.send(Server.standings.list(id)).map(it => it.has_wish_list)
        == [true, false, true]
    }
  })
}

test "a list that repeats a night, or has one outside the season, is refused" {
  play(() => {
    Scene { cy, id, .. } = wishing_scene()
    wish(cy, id, [19])
    wrong: List<List<Int>> = [[19, 19], [19, 23], [17], [18, 20, 18]]
    for days in wrong {
      expect wish(cy, id, days) fails e
        and e.message == "List only this season's nights, and each of them just once."
    }

    expect wishes_of(cy, id) == [19]
  })
}

test "only a season's dealers can hand in a list" {
  play(() => {
    (Scene { cora, id, .. }, di) = (wishing_scene(), joined("di"))
    handing_in = wishing_call(cora, id, [19])
    expect cora.send(handing_in) fails e and e.kind is :forbidden
    expect di.send(handing_in) fails e and e.kind is :not_found
    expect wishes_of(di, id) fails e and e.kind is :not_found
  })
}

test "there are no lists before the close, or in a season without a deal" {
  play(() => {
    Scene { ann, id, .. } = if each(false, true) { closed_scene() } else { scoring_scene() }
    expect wish(ann, id, [19]) fails e and e.message == "This season has no deal."
  })
}

test "a list can be replaced until noon, and only its dealer sees it afterward" {
  play(() => {
    Scene { cora, bo, cy, id, .. } = wishing_scene(zone: "America/Chicago")
    wait_until(5, "17:59:59")
    wish(cy, id, [19, 18])
    wait_until(5, "18:00")
    expect wish(cy, id, [20]) fails e
      and e.message == "It's too late for the deal, so this list wasn't saved."
    expect [cy, bo, cora].map(viewer => wishes_of(viewer, id)) == [[19, 18], [], []]
  })
}

test "a form that's out of date doesn't overwrite a list from another device" {
  play(() => {
    Scene { ann, id, .. } = wishing_scene()
    stale = wishing_call(ann, id, [18])
    wish(ann, id, [19])
    expect ann.send(stale) fails e and e.code == "changed_elsewhere"
  })
}
