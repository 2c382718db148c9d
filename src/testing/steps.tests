// What people do in a season, in the order that they do it, and what they can then read back. Days
// are in March. A helper that's named as a call returns it unsent, for a test to send or to race.
import calls { Edit, ExportCall, Seen }
import test_tabs { BrowserTab, css }
import time { Date }
import server/scenarios { TestClient }
import ../claiming
import ../closing
import ../nights { Holder }
import ../reminders
import ../sales { Line }
import ../scoring { Sheet }
import ../season { Entry, Machines, Score }
import ../seasons { Summary }
import ../standings
import ../wishes
import ./dates { march }
import ./users { id_of }

// Returns the edit that leaves just these dealers in the season, by name and machines sold.
pub fn sales_edit(cora: TestClient, season_id: Str, sold: [(Str, Int)]) -> Edit<List<Line>> {
  saved = cora.send(Server.sales.lines(season_id))
  typed = saved.map(line => Line {
    ..line,
    machines: Machines.of(sold.first_where(it => it.0 == line.name)?.1 else 0),
  })

  Edit.of(saved, typed)
}

pub fn set_sales(cora: TestClient, season_id: Str, sold: [(Str, Int)]) {
  _ = cora.send(Server.sales.save(season_id, sales_edit(cora, season_id, sold)))
}

pub fn seen_season(cora: TestClient, id: Str) -> Seen<Summary> {
  Seen.of(cora.send(Server.seasons.one(id)).season)
}

pub fn scoring_call(dealer: TestClient, season_id: Str, scores: List<Score>) -> ExportCall<Sheet> {
  saved = dealer.send(Server.scoring.mine(season_id))
  typed: Sheet = scores.map(points => if points > 0 { some(points) } else { none })
  Server.scoring.hand_in(season_id, Edit.of(saved, typed))
}

pub fn score(dealer: TestClient, season_id: Str, scores: List<Score>) {
  _ = dealer.send(scoring_call(dealer, season_id, scores))
}

pub fn closing_call(cora: TestClient, season_id: Str, deal_day: Date? = none) -> ExportCall<()> {
  dealers = cora.send(Server.standings.list(season_id))
  sales = dealers.map(dealer => Entry { dealer_id: dealer.id, machines: dealer.machines })
  Server.closing.close(season_id, Seen.of(sales), deal_day)
}

pub fn wishing_call(dealer: TestClient, season_id: Str, days: [Int]) -> ExportCall<List<Date>> {
  saved = dealer.send(Server.wishes.mine(season_id))
  Server.wishes.hand_in(season_id, Edit.of(saved, days.map(march)))
}

// Hands in a list of days in March.
pub fn wish(dealer: TestClient, season_id: Str, days: [Int]) {
  _ = dealer.send(wishing_call(dealer, season_id, days))
}

pub fn reminding_call(cora: TestClient, season_id: Str, name: Str) -> ExportCall<()> {
  Server.reminders.remind(season_id, id_of(cora, name))
}

pub fn claim_of(season_id: Str, day: Int) -> ExportCall<()> {
  Server.claiming.claim_night(season_id, march(day))
}

pub fn seen_holder(cora: TestClient, season_id: Str, day: Int) -> Seen<Holder> {
  night = cora.send(Server.nights.list(season_id)).first_where(it => it.date == march(day))
  Seen.of(night?.holder else panic("that night is open"))
}

pub fn scores_of(dealer: TestClient, season_id: Str) -> List<Int> {
  dealer.send(Server.scoring.mine(season_id)).map(score => Int(score else 0))
}

// Returns the days on their wish list.
pub fn wishes_of(dealer: TestClient, season_id: Str) -> List<Int> {
  dealer.send(Server.wishes.mine(season_id)).map(night => Int(night.day))
}

// Returns who has each night, with "" for one that's open.
pub fn holders(viewer: TestClient, season_id: Str) -> List<Text> {
  viewer.send(Server.nights.list(season_id)).map(night => night.holder?.name else "")
}

pub fn left_to_cover(viewer: TestClient, season_id: Str) -> List<Int> {
  viewer.send(Server.standings.list(season_id)).map(dealer => dealer.left)
}

pub fn open_night(tab: BrowserTab, day: Int) {
  tab.click(css(`.night time[datetime="` + "{march(day)}" + `"]`))
}
