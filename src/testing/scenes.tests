// A season at each of its stages. Each scene goes on from an earlier one.
import time { Date }
import server/scenarios { TestClient, wait }
import ../../share/terms { Terms }
import ../season { SeasonName }
import ../seasons { Details }
import ./dates { march }
import ./steps { closing_call, score, seen_season, set_sales, wish }
import ./users { coordinator, invited }

// Five nights, from Thursday the 18th to Monday the 22nd.
pub fn wheat() -> Details {
  terms = Terms { first_night: march(18), last_night: march(22), zone: "UTC" }
  Details { name: "Wheat", note: "", terms }
}

pub fn wheat_in(zone: Str) -> Details {
  Details { ..wheat(), terms: Terms { ..wheat().terms, zone } }
}

pub fn named(name: Str, terms: Terms = wheat().terms) -> Details {
  Details { name: SeasonName.of(name) else panic("not a season's name"), note: "", terms }
}

// A coordinator, three dealers, and the id of their season.
pub data Scene { cora: TestClient, ann: TestClient, bo: TestClient, cy: TestClient, id: Text }

// Ann has sold 50 machines, Bo 30 and Cy 21.
pub fn draft_scene(details: Details = wheat()) -> Scene {
  (cora, ann, bo, cy) = (coordinator(), invited("ann"), invited("bo"), invited("cy"))
  id = cora.send(Server.seasons.create(details))
  set_sales(cora, id, [("ann", 50), ("bo", 30), ("cy", 21)])
  Scene { cora, ann, bo, cy, id }
}

pub fn scoring_scene(details: Details = wheat()) -> Scene {
  scene = draft_scene(details)
  scene.cora.send(Server.seasons.open_scoring(seen_season(scene.cora, scene.id)))
  scene
}

// Scoring is still open, and only Cy hasn't scored.
pub fn scored_scene(details: Details = wheat()) -> Scene {
  scene = scoring_scene(details)
  score(scene.ann, scene.id, [0, 20, 50, 30, 0])
  score(scene.bo, scene.id, [0, 0, 60, 25, 15])
  scene
}

// Cy doesn't score. The nights from March 18 are worth 10, 30, 120, 65 and 25, which makes 250.
// The exact shares of that are 123.76, 74.26 and 51.98, so Ann owes 124, Bo 74 and Cy 52.
pub fn closed_scene(details: Details = wheat(), deal_day: Date? = none) -> Scene {
  scene = scored_scene(details)
  scene.cora.send(closing_call(scene.cora, scene.id, deal_day))
  scene
}

// The figures are those of `closed_scene`, and the deal is at noon on this day in March.
pub fn wishing_scene(day: Int = 5, zone: Str = "UTC") -> Scene {
  scene = closed_scene(wheat_in(zone), march(day))
  wait(5s)  // for the close's mail
  scene
}

// Closed with other sales, Ann owes 125, Bo 60 and Cy 65, which is just what the 21st is worth.
pub fn exact_share_scene(deal_day: Date? = none) -> Scene {
  scene = scored_scene()
  set_sales(scene.cora, scene.id, [("ann", 25), ("bo", 12), ("cy", 13)])
  scene.cora.send(closing_call(scene.cora, scene.id, deal_day))
  scene
}

pub const favorites: List<Int> = [20, 21, 19, 22, 18]

pub fn all_wish_alike(scene: Scene) {
  for dealer in [copy scene.ann, copy scene.bo, copy scene.cy] { wish(dealer, scene.id, favorites) }
}

// Returns the id of a new season of just these dealers, with its scoring open.
pub fn another_season(cora: TestClient, sold: [(Str, Int)], details: Details = wheat()) -> Text {
  id = cora.send(Server.seasons.create(details))
  set_sales(cora, id, sold)
  cora.send(Server.seasons.open_scoring(seen_season(cora, id)))
  id
}
