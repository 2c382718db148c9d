import calls { ExportCall }
import test_tabs { BrowserTab, css }
import server/scenarios { TestClient, kill, start, wait }
import ./main { play }
import ./seasons
import ./wishes { missed_close }
import ./testing/scenes { Scene, draft_scene, scoring_scene }
import ./testing/steps { closing_call, score, scoring_call, seen_season }
import ./testing/users { invited, sign_in_by_form }

with scenarios

fn scores_of(dealer: TestClient, season_id: Str) -> List<Int> {
  dealer.send(Server.scoring.mine(season_id)).map(score => Int(score else 0))
}

test "a dealer's latest scores are kept through a restart, and are shown only to them" {
  play(() => {
    Scene { cora, ann, bo, id, .. } = scoring_scene()
    score(ann, id, [100, 0, 0, 0, 0])
    score(ann, id, [0, 10, 60, 30, 0])
    kill()
    start([])
    expect scores_of(ann, id) == [0, 10, 60, 30, 0]
    for other in [bo, cora] { expect scores_of(other, id) == [0, 0, 0, 0, 0] }
  })
}

test "scores are refused unless they spend exactly the points, on the season's nights" {
  play(() => {
    Scene { ann, id, .. } = scoring_scene()
    expect score(ann, id, [99, 0, 0, 0, 0]) fails e
      and e.message == "You've placed 99 points. Place exactly 100."
    expect score(ann, id, [99, 2, 0, 0, 0]) fails e and e.message.contains("placed 101 points")
    expect score(ann, id, [0, 0, 0, 0, 0, 100]) fails e
      and e.message == "Give one score for each night."

    // A negative score would pay for extra points on another night.
    forged = `{"season_id": "ID", "change": {"was": [0, 0, 0, 0, 0], "now": [150, -50, 0, 0, 0]}}`
    expect ann.post("/_calls/scoring/hand_in", forged.replace("ID", id)).contains("Enter from 0")
    expect scores_of(ann, id) == [0, 0, 0, 0, 0]
  })
}

test "only a season's dealers can score it, and not before scoring opens" {
  play(() => {
    (Scene { cora, ann, id, .. }, di) = (draft_scene(), invited("di"))
    handing_in = scoring_call(cora, id, [100, 0, 0, 0, 0])
    expect ann.send(handing_in) fails e and e.kind is :not_found
    cora.send(Server.seasons.open_scoring(seen_season(cora, id)))
    expect di.send(handing_in) fails e and e.kind is :not_found
    expect cora.send(handing_in) fails e and e.message == "Only this season's dealers can do that."
  })
}

test "a season that has scores can still be deleted" {
  play(() => {
    Scene { cora, ann, id, .. } = scoring_scene()
    score(ann, id, [100, 0, 0, 0, 0])
    cora.send(Server.seasons.delete(seen_season(cora, id)))
    expect ann.send(Server.scoring.mine(id)) fails e and e.kind is :not_found
  })
}

// ## Through the page

test "a dealer can hand in their scores only when every point is placed" with test_tabs {
  play(() => {
    Scene { ann, id, .. } = scoring_scene()
    tab = ann.open_tab("/seasons/{id}")
    expect tab.is_visible("100 of 100 points left") and tab.is_disabled("Hand in scores")
    tab.type("Points for Sat, Mar 20", "120")
    expect tab.is_visible("20 too many") and tab.is_disabled("Hand in scores")
    tab.type("Points for Sat, Mar 20", "92")
    tab.click("More for Thu, Mar 18")
    expect tab.is_visible("3 of 100 points left")
    tab.click("More for Mon, Mar 22")
    expect tab.is_disabled("More for Mon, Mar 22")
    expect tab.is_visible("You haven't handed in your scores yet.")

    tab.click("Hand in scores")
    expect tab.is_visible("Handed in. You can change them until scoring closes.")
    expect scores_of(ann, id) == [5, 0, 92, 0, 3]
    tab.click("Fewer for Mon, Mar 22")
    expect tab.is_visible("3 of 100 points left")
    expect tab.is_visible("Your earlier scores count until you hand these in.")
    tab.click("Dealers")
    expect tab.browser_messages()
      .any(message => message.contains("You haven't handed these scores in."))
  })
}

test "the shortcuts spread what's left, and a lost reply does no harm" with test_tabs {
  play(() => {
    Scene { ann, id, .. } = scoring_scene()
    tab = ann.open_tab("/seasons/{id}")
    expect tab.is_disabled("The nights I've scored")
    tab.click("Every night")
    expect tab.value("Points for Fri, Mar 19") == "20"
    tab.click("Start again")
    tab.type("Points for Fri, Mar 19", "15")
    tab.click("Saturdays and Sundays")
    tab.set_network(:lost_reply(1))
    tab.click("Hand in scores")
    wait(45s)
    expect tab.is_visible("Handed in. You can change them until scoring closes.")
    expect scores_of(ann, id) == [0, 15, 43, 42, 0]
  })
}

test "scores from one device don't silently replace newer ones from another" with test_tabs {
  play(() => {
    Scene { ann, id, .. } = scoring_scene()
    tab = ann.open_tab("/seasons/{id}")
    tab.click("Every night")
    score(ann, id, [100, 0, 0, 0, 0])
    wait(2s)
    tab.click("Hand in scores")
    expect scores_of(ann, id) == [100, 0, 0, 0, 0]
    tab.click("Keep mine")
    tab.click("Hand in scores")
    expect scores_of(ann, id) == [20, 20, 20, 20, 20]
  })
}

test "a half-made sheet is still there after a reload" with test_tabs {
  play(() => {
    Scene { ann, id, .. } = scoring_scene()
    tab = ann.open_tab("/seasons/{id}")
    tab.type("Points for Sat, Mar 20", "37")
    tab.click("More for Thu, Mar 18")
    wait(2s)
    tab.reload()
    expect tab.value("Points for Sat, Mar 20") == "37"
      and tab.value("Points for Thu, Mar 18") == "5"
  })
}

type Day = Int where 18 <= it <= 22
type Typed = Int where 0 <= it <= 30

type Touch =
  | type_in(Day, Typed)
  | more(Day)
  | fewer(Day)
  | spread_over_weekends
  | start_again
  | hand_in

fn touch_sheet(tab: BrowserTab, touch: Touch) {
  button: Text = match touch {
    :type_in(day, points) => return tab.type("Points for {night_label(day)}", "{points}")
    :more(day) => "More for {night_label(day)}"
    :fewer(day) => "Fewer for {night_label(day)}"
    :spread_over_weekends => "Saturdays and Sundays"
    :start_again => "Start again"
    :hand_in => "Hand in scores"
  }

  if tab.is_enabled(button) { tab.click(button) }
}

fn night_label(day: Int) -> Text { "{["Thu", "Fri", "Sat", "Sun", "Mon"][day - 18]}, Mar {day}" }

fn sheet_on(tab: BrowserTab) -> List<Int> {
  List.filled_by(5, i => tab.value("Points for {night_label(18 + i)}").to_int() else 0)
}

test "however a sheet was made, its dealer finds it as they left it" (
  has_handed_in: Bool,
  touches: [Touch; 5],
  is_tab_closed: Bool,
) with test_tabs {
  set_time_limit(2m)
  play(() => {
    Scene { ann, id, .. } = scoring_scene()
    if has_handed_in { score(ann, id, [0, 10, 60, 30, 0]) }
    var tab = ann.open_tab("/seasons/{id}", browser: "shop")
    for touch in touches {
      touch_sheet(tab, touch)
      wait(1s)
    }

    (left_as, counted) = (sheet_on(tab), scores_of(ann, id))
    if is_tab_closed {
      tab.close()
      tab = ann.open_tab("/seasons/{id}", browser: "shop")
    } else {
      tab.reload()
    }

    wait(2s)
    expect sheet_on(tab) == left_as and scores_of(ann, id) == counted
  })
}

test "a dealer is told if scoring closes before they've handed their sheet in" with test_tabs {
  play(() => {
    Scene { cora, ann, id, .. } = scoring_scene()
    tab = ann.open_tab("/seasons/{id}")
    tab.click("Saturdays and Sundays")
    has_handed_in = each(false, true)
    if has_handed_in { tab.click("Hand in scores") }
    cora.send(closing_call(cora, id))
    wait(3s)
    expect tab.is_visible(missed_close) != has_handed_in
  })
}

test "a half-made sheet doesn't stay on the device once its dealer has signed out" with test_tabs {
  play(() => {
    Scene { ann, id, .. } = scoring_scene()
    tab = ann.open_tab("/seasons/{id}")
    tab.click("Saturdays and Sundays")
    wait(2s)
    tab.set_allowed(:dialogs, true)
    tab.click("Sign out")
    sign_in_by_form(tab, "ann", "a-password")
    tab.visit("/seasons/{id}")
    expect sheet_on(tab) == [0, 0, 0, 0, 0]
  })
}
