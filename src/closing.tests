import calls
import tasks
import test_tabs { BrowserTab, css }
import server/scenarios { TestClient, becomes_true, wait }
import ./account { UserName }
import ./main { play }
import ./people
import ./sales { Line }
import ./seasons { Details }
import ./standings
import ./testing/dates { wait_until }
import ./testing/scenes {
  Scene, closed_scene, draft_scene, scored_scene, scoring_scene, wheat, wheat_in,
}
import ./testing/steps { claim_of, closing_call, score, scoring_call, seen_season, set_sales }
import ./testing/users { disabling_call, id_of }

with scenarios

fn obligations(viewer: TestClient, season_id: Str) -> List<Int> {
  viewer.send(Server.standings.list(season_id)).map(dealer => dealer.obligation)
}

fn question(tab: BrowserTab) -> Text { tab.texts(css("dialog")).join("") }

// Returns the last question that was agreed to, since it may be asked again.
fn agree_to_close(tab: BrowserTab) -> Text {
  var told = ""
  for _ in 0..2 {
    if not tab.is_visible("Close it") { break }
    told = question(tab)
    tab.click("Close it")
    wait(1s)
  }

  told
}

test "a coordinator sees who hasn't scored, and closes without them" with test_tabs {
  play(() => {
    Scene { cora, ann, bo, id, .. } = scoring_scene()
    tab = cora.open_tab("/seasons/{id}")
    score(bo, id, [0, 0, 60, 25, 15])
    expect becomes_true(5s, () => tab.is_visible("1 of 3 have scored"))
    expect tab.texts(css(".turnout li")) == [
      "ann 50 machines sold Waiting",
      "bo 30 machines sold Scored",
      "cy 21 machines sold Waiting",
    ]

    wait(1s)
    tab.click("Close scoring")
    expect tab.has_text(css("dialog"), "ann and cy haven't scored")
    expect not tab.has_text(css("dialog"), "The season has begun")
    tab.click("Close it")
    expect tab.texts(css(".phases [aria-current]")) == ["Claiming"]

    // The exact shares of 150 are 74.26, 44.55 and 31.19.
    expect obligations(ann, id) == [74, 45, 31]
  })
}

test "a coordinator who closes late is told that nights have already passed" with test_tabs {
  play(() => {
    Scene { cora, id, .. } = scoring_scene()
    wait_until(19, "09:00")
    tab = cora.open_tab("/seasons/{id}")
    tab.click("Close scoring")
    expect tab.has_text(
      css("dialog"),
      "The season has begun, and nights which have begun count too, though no dealer can claim them.",
    )
  })
}

test "from 6 pm on the first night, in its zone, a coordinator is told that the season has begun"
    with test_tabs {
  play(() => {
    (zone, day, clock, is_told) = each(
      ("UTC", 18, "17:59:59", false),
      ("UTC", 18, "18:00", true),
      ("UTC", 19, "05:59", true),
      ("UTC", 19, "06:01", true),
      ("America/Chicago", 18, "22:59:59", false),
      ("America/Chicago", 18, "23:00", true),
    )
    Scene { cora, id, .. } = scored_scene(wheat_in(zone))
    wait_until(day, clock)
    tab = cora.open_tab("/seasons/{id}")
    tab.click("Close scoring")
    expect question(tab).contains("The season has begun") == is_told
  })
}

table Place | zone: Str            | shortly_before: (Int, Str) {
  greenwich | "UTC"                | (18, "17:59")
  chicago   | "America/Chicago"    | (18, "22:59")
  kiribati  | "Pacific/Kiritimati" | (18, "03:59")
}

type Pause = Int where 0 <= it <= 2  // in steps of 35 seconds

test "a close is warned of exactly when no dealer can then claim the first night" (
  place: Place,
  before_opening: Pause,
  before_pressing: Pause,
  before_answering: Pause,
) with test_tabs {
  set_time_limit(2m)
  play(() => {
    Scene { cora, ann, id, .. } = scored_scene(wheat_in(place.zone))
    wait_until(place.shortly_before.0, place.shortly_before.1)
    wait(35s * before_opening)
    tab = cora.open_tab("/seasons/{id}")
    wait(35s * before_pressing)
    tab.click("Close scoring")
    wait(35s * before_answering)
    is_told = agree_to_close(tab).contains("The season has begun")
    expect cora.send(Server.seasons.one(id)).season.phase.is_closed
    expect is_told == (ann.post_call(claim_of(id, 18)).status() != 200)
  })
}

test "after the close, the scores, the sales and the season itself all stay as they are" {
  play(() => {
    Scene { cora, cy, id, .. } = closed_scene()
    expect score(cy, id, [100, 0, 0, 0, 0]) fails e
      and e.message == "Scoring has closed, so these scores weren't saved."
    expect set_sales(cora, id, [("ann", 1)]) fails e
      and e.message == "Scoring has closed, so the sales can't change."
    expect cora.send(closing_call(cora, id)) fails e
      and e.message == "Scoring has already been closed."
    expect cora.send(Server.seasons.open_scoring(seen_season(cora, id))) fails e
      and e.kind is :invalid
    expect cora.send(Server.seasons.delete(seen_season(cora, id))) fails e
      and e.message == "Scoring has closed, so this season can't be deleted."

    _ = cora.send(Server.seasons.update(id, calls.Edit.of(wheat(), Details {
      ..wheat(),
      name: "Rye",
    })))

    expect obligations(cy, id) == [124, 74, 52]
  })
}

test "only a coordinator closes, once scoring is open, and on the sales that they saw" {
  play(() => {
    Scene { cora, ann, id, .. } = draft_scene()
    closing = closing_call(cora, id)
    expect cora.send(closing) fails e and e.message == "Scoring hasn't been opened yet."
    cora.send(Server.seasons.open_scoring(seen_season(cora, id)))
    expect ann.send(closing) fails e and e.kind is :forbidden
    set_sales(cora, id, [("ann", 500), ("bo", 30), ("cy", 21)])
    expect cora.send(closing) fails e and e.code == "changed_elsewhere"
  })
}

test "the scores of a dealer who was taken off the season don't count" {
  play(() => {
    Scene { cora, ann, bo, id, .. } = scoring_scene()
    score(bo, id, [100, 0, 0, 0, 0])
    set_sales(cora, id, [("ann", 50)])
    cora.send(closing_call(cora, id))
    expect obligations(ann, id) == [50]
  })
}

test "a dealer who is taken off and put back before the close keeps their scores" {
  play(() => {
    Scene { cora, bo, id, .. } = scoring_scene()
    score(bo, id, [100, 0, 0, 0, 0])
    set_sales(cora, id, [("ann", 50)])
    set_sales(cora, id, [("ann", 50), ("bo", 25)])
    cora.send(closing_call(cora, id))
    expect obligations(bo, id) == [100, 50]
  })
}

test "a tie goes by the names when the sales were saved, however the lines were sent" {
  play(() => {
    Scene { cora, id, .. } = scoring_scene()
    rename(cora, "ann", "Zed")
    shown = cora.send(Server.sales.lines(id))
    typed = shown.reversed().map(line => Line { ..line, machines: line.machines.map(_ => 7) })
    _ = cora.send(Server.sales.save(id, calls.Edit.of(shown, typed)))
    rename(cora, "bo", "Zoe")
    cora.send(closing_call(cora, id))

    // Each exact share of 50 is 16.67, so there are two credits left over.
    expect cora.send(Server.standings.list(id)).map(dealer => "{dealer.name} {dealer.obligation}")
      == ["Zoe 17", "cy 17", "Zed 16"]
  })
}

fn rename(cora: TestClient, name: UserName, new_name: UserName) {
  _ = cora.send(Server.people.rename(id_of(cora, name), calls.Edit.of(name, new_name)))
}

test "scores that race with the close are either counted or refused" {
  play(() => {
    Scene { cora, ann, id, .. } = scoring_scene()
    wait(5s)  // The mail goes first, so that the simulation only has these two calls to reorder.
    both = [
      ann.new_call(scoring_call(ann, id, [100, 0, 0, 0, 0])),
      cora.new_call(closing_call(cora, id)),
    ]
    statuses = simulate(only: [], () => tasks.map_index(2, i => both[i].send().status()))
    expect statuses[1] == 200
    expect obligations(ann, id).sum() == if statuses[0] == 200 { 150 } else { 50 }
  })
}

test "the panel that closes scoring shows the sales that it would fix" with test_tabs {
  play(() => {
    Scene { cora, id, .. } = scoring_scene()
    tab = cora.open_tab("/seasons/{id}")
    set_sales(cora, id, [("ann", 500), ("bo", 30), ("cy", 21)])
    wait(3s)
    expect tab.texts(css(".turnout small"))
      == ["500 machines sold", "30 machines sold", "21 machines sold"]
  })
}

type When = before_opening | while_looking | while_confirming

test "whenever the sales change, a close only fixes those that were on screen" with test_tabs {
  set_time_limit(2m)
  play(() => {
    Scene { cora, id, .. } = scoring_scene()
    when = each(When.before_opening, When.while_looking, When.while_confirming)
    sold: [(Str, Int)] = each([("ann", 500), ("bo", 30), ("cy", 21)][..], [("cy", 1_200)][..])
    if when is :before_opening { set_sales(cora, id, sold) }
    tab = cora.open_tab("/seasons/{id}")
    if when is :while_looking { set_sales(cora, id, sold) }

    // A change may stop the first press, and the coordinator then looks again.
    var shown = List<Text>()
    for press in 0..2 {
      wait(3s)
      if not tab.is_visible("Close scoring") { break }
      shown = tab.texts(css(".turnout li > div"))
      tab.click("Close scoring")
      if when is :while_confirming and press == 0 { set_sales(cora, id, sold) }
      wait(3s)
      tab.click("Close it")
    }

    fixed = cora.send(Server.standings.list(id))
    expect fixed.sum(dealer => dealer.obligation) == 50
    expect shown == fixed.map(it => "{it.name} {it.machines.with_commas()} machines sold")
  })
}

// ## Disabled dealers

// Returns the names that are marked as disabled, in these rows.
fn marked(tab: BrowserTab, rows: Str) -> List<Text> {
  tab.texts(css(rows)).filter(row => row.contains("Disabled")).map(row => Text(row.cut(' ').0))
}

type Remedy = close_anyway | take_off | enable

test "a disabled dealer is marked, and named before a close that would count them" with test_tabs {
  set_time_limit(2m)
  play(() => {
    Scene { cora, cy, id, .. } = scored_scene()
    score(cy, id, [100, 0, 0, 0, 0])
    cora.send(disabling_call(cora, "cy"))
    tab = cora.open_tab("/seasons/{id}/dealers")
    expect marked(tab, ".sales-line") == ["cy"]
    remedy = each(Remedy.close_anyway, Remedy.take_off, Remedy.enable)
    if remedy is :enable { cora.send(Server.people.enable(id_of(cora, "cy"))) }
    if remedy is :take_off {
      tab.type("Machines sold by cy", "")
      tab.click("Save sales")
    }

    wait(3s)
    still_marked: List<Text> = if remedy is :close_anyway { ["cy"] } else { [] }
    expect marked(tab, ".sales-line") == still_marked
    tab.click("Nights")
    expect marked(tab, ".turnout li") == still_marked
    tab.click("Close scoring")
    if remedy is :close_anyway {
      expect question(tab).contains(
        "cy is disabled. They'll owe their share, and any scores of theirs will count, unless you take them off the season first."
      )
    } else {
      expect not question(tab).contains("cy") and not question(tab).contains("disabled")
    }

    tab.click("Close it")
    owed: List<Int> = if remedy is :take_off { [156, 94] } else { [173, 104, 73] }
    expect obligations(cora, id) == owed
  })
}

test "the question before a close has each of its warnings, in order" with test_tabs {
  play(() => {
    Scene { cora, id, .. } = scored_scene()
    for name in ["bo", "cy"] { cora.send(disabling_call(cora, name)) }
    wait_until(18, "18:00")
    tab = cora.open_tab("/seasons/{id}")
    tab.click("Close scoring")
    expect question(tab).contains(
      "bo and cy are disabled. They'll owe their share, and any scores of theirs will count, unless you take them off the season first. "
        + "cy hasn't scored, and will still owe their share. "
        + "The season has begun, and nights which have begun count too, though no dealer can claim them. "
        + "Credits and obligations are then fixed for good, and dealers can start claiming."
    )
  })
}

type Seat = Int where 0 <= it <= 2

// Each flip disables that dealer, or enables them if they're disabled.
data Flip { seat: Seat, when: When }

test "however dealers are disabled and enabled, nobody closes without being told of just those" (
  flips: [Flip; 3],
  is_bo_off: Bool,
) with test_tabs {
  set_time_limit(2m)
  play(() => {
    Scene { cora, id, .. } = scored_scene()
    if is_bo_off { set_sales(cora, id, [("ann", 50), ("cy", 21)]) }
    flip_dealers(cora, flips, :before_opening)
    form = cora.open_tab("/seasons/{id}/dealers", browser: "desk")
    panel = cora.open_tab("/seasons/{id}", browser: "laptop")
    flip_dealers(cora, flips, :while_looking)
    expect marked(form, ".sales-line") == disabled_in(cora, id)
    expect marked(panel, ".turnout li") == disabled_in(cora, id)
    form.close()  // After the close it would show a table, which needs Chromium.
    panel.click("Close scoring")
    flip_dealers(cora, flips, :while_confirming)

    told = agree_to_close(panel)
    expect cora.send(Server.seasons.one(id)).season.phase.is_closed
    sentence = told.replace("?", ".").split('.').list().first_where(it => it.ends_with("disabled"))
    expect ["ann", "bo", "cy"].filter(name => (sentence else "").contains(name)).join(" ")
      == disabled_in(cora, id).join(" ")
  })
}

fn flip_dealers(cora: TestClient, flips: [Flip], when: When) {
  for flip in flips.filter(it => it.when == when) {
    name = ["ann", "bo", "cy"][flip.seat]
    if cora.send(Server.people.list()).any(it => it.name == name and it.is_disabled) {
      cora.send(Server.people.enable(id_of(cora, name)))
    } else {
      cora.send(disabling_call(cora, name))
    }
  }

  wait(3s)
}

fn disabled_in(cora: TestClient, season_id: Str) -> List<Text> {
  disabled = cora.send(Server.people.list()).filter(person => person.is_disabled)
  dealers = cora.send(Server.standings.list(season_id))
  dealers.filter(dealer => disabled.any(it => it.id == dealer.id)).map(dealer => copy dealer.name)
}
