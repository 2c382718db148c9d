// Scores and wish lists that a dealer hasn't handed in: how the page keeps them, and what it says
// once it's too late for them.
import test_server { NetworkMode }
import test_tabs { BrowserTab, css }
import server/scenarios { wait }
import ./dealing
import ./main { play }
import ./people
import ./testing/dates { march, wait_until }
import ./testing/scenes { Scene, scored_scene, scoring_scene, wishing_scene }
import ./testing/steps { closing_call, holders, open_night, score, scores_of, wish, wishes_of }
import ./testing/users { id_of, sign_in_by_form }

with scenarios

// ## Until it's handed in

test "a half-made sheet is still there after a reload" with test_tabs {
  play(() => {
    Scene { ann, id, .. } = scoring_scene()
    tab = ann.open_tab("/seasons/{id}")
    tab.type("Points for Sat, Mar 20", "37")
    tab.click("More for Thu, Mar 18")
    wait(2s)
    tab.reload()
    expect tab.value("Points for Sat, Mar 20") == "37"
      and tab.value("Points for Thu, Mar 18") == "5"
  })
}

test "a list that hasn't been handed in outlasts a reload" with test_tabs {
  set_time_limit(2m)
  play(() => {
    Scene { cy, id, .. } = wishing_scene()
    tab = cy.open_tab("/seasons/{id}/deal")
    for day in [22, 19] { open_night(tab, day) }
    wait(2s)
    tab.set_allowed(:dialogs, true)
    tab.reload()
    expect tab.texts(css(".wish")) == ["1. Mon, Mar 22 25 credits", "2. Fri, Mar 19 30 credits"]
  })
}

type Day = Int where 18 <= it <= 22
type Typed = Int where 0 <= it <= 30

type Touch =
  | type_in(Day, Typed)
  | more(Day)
  | fewer(Day)
  | spread_over_weekends
  | start_again
  | hand_in

fn touch_sheet(tab: BrowserTab, touch: Touch) {
  button: Text = match touch {
    :type_in(day, points) => return tab.type("Points for {night_label(day)}", "{points}")
    :more(day) => "More for {night_label(day)}"
    :fewer(day) => "Fewer for {night_label(day)}"
    :spread_over_weekends => "Saturdays and Sundays"
    :start_again => "Start again"
    :hand_in => "Hand in scores"
  }

  if tab.is_enabled(button) { tab.click(button) }
}

fn night_label(day: Int) -> Text { "{["Thu", "Fri", "Sat", "Sun", "Mon"][day - 18]}, Mar {day}" }

fn sheet_on(tab: BrowserTab) -> List<Int> {
  List.filled_by(5, i => tab.value("Points for {night_label(18 + i)}").to_int() else 0)
}

test "however a sheet was made, its dealer finds it as they left it" (
  has_handed_in: Bool,
  touches: [Touch; 5],
  is_tab_closed: Bool,
) with test_tabs {
  set_time_limit(2m)
  play(() => {
    Scene { ann, id, .. } = scoring_scene()
    if has_handed_in { score(ann, id, [0, 10, 60, 30, 0]) }
    var tab = ann.open_tab("/seasons/{id}", browser: "shop")
    for touch in touches {
      touch_sheet(tab, touch)
      wait(1s)
    }

    (left_as, counted) = (sheet_on(tab), scores_of(ann, id))
    if is_tab_closed {
      tab.close()
      tab = ann.open_tab("/seasons/{id}", browser: "shop")
    } else {
      tab.reload()
    }

    wait(2s)
    expect sheet_on(tab) == left_as and scores_of(ann, id) == counted
  })
}

test "a half-made sheet doesn't stay on the device once its dealer has signed out" with test_tabs {
  play(() => {
    Scene { ann, id, .. } = scoring_scene()
    tab = ann.open_tab("/seasons/{id}")
    tab.click("Saturdays and Sundays")
    wait(2s)
    tab.set_allowed(:dialogs, true)
    tab.click("Sign out")
    sign_in_by_form(tab, "ann", "a-password")
    tab.visit("/seasons/{id}")
    expect sheet_on(tab) == [0, 0, 0, 0, 0]
  })
}

test "scores that may not have arrived are mentioned once on any other screen" with test_tabs {
  set_time_limit(2m)  // The table of people needs Chromium.
  play(() => {
    Scene { cora, cy, id, .. } = scoring_scene()
    cora.send(Server.people.set_role(id_of(cora, "cy"), :coordinator))
    tab = cy.open_tab("/seasons/{id}")
    tab.click("Every night")
    tab.set_network(:lost_request(100), only: "/_calls/scoring/hand_in")
    tab.click("Hand in scores")
    wait(1m)
    tab.set_allowed(:dialogs, true)
    tab.click(each("Seasons", "People", "Account", "Dealers", "Settings"))
    wait(3s)
    expect tab.texts(css("main > *")).filter(text => text.contains("sent earlier"))
      == ["Something that you sent earlier may not have been saved. See it"]
  })
}

// ## Once it's too late

const missed_close =
  "You made changes to your scores that weren't handed in before scoring closed, and didn't count."

const missed_deal =
  "You made changes to your wish list that weren't handed in before the deal, and didn't count."

fn notices_on(tab: BrowserTab) -> List<Text> {
  expect not tab.screen().contains("You typed this earlier")
  tab.texts(css(".draft > p"))
}

test "a dealer is told if scoring closes before they've handed their sheet in" with test_tabs {
  play(() => {
    Scene { cora, ann, id, .. } = scoring_scene()
    tab = ann.open_tab("/seasons/{id}")
    tab.click("Saturdays and Sundays")
    has_handed_in = each(false, true)
    if has_handed_in { tab.click("Hand in scores") }
    cora.send(closing_call(cora, id))
    wait(3s)
    expect tab.is_visible(missed_close) != has_handed_in
  })
}

test "dealers are told that the scores and the list which they didn't hand in didn't count"
    with test_tabs {
  set_time_limit(2m)
  play(() => {
    Scene { cora, ann, bo, cy, id } = scored_scene()
    sheet = cy.open_tab("/seasons/{id}")
    sheet.click("Saturdays and Sundays")
    cora.send(closing_call(cora, id, march(5)))
    wait(3s)
    expect notices_on(sheet) == [missed_close]
    expect sheet.texts(css(".draft dl > *"))
      == ["Points for Sat, Mar 20", "50", "Points for Sun, Mar 21", "50"]
    sheet.close()

    (anns, bos) = (ann.open_tab("/seasons/{id}/deal"), bo.open_tab("/seasons/{id}/deal"))
    for (list, day) in [(anns, 20), (bos, 21)] {
      open_night(list, day)
      list.click("Hand in list")
    }

    for day in [19, 22] { open_night(bos, day) }
    wait(2s)
    for list in [anns, bos] { list.close() }
    wait_until(5, "12:00:01")
    expect holders(cora, id) == ["", "", "ann", "bo", ""]
    for path in ["/seasons/{id}", "/seasons/{id}/deal"] {
      expect notices_on(ann.open_tab(path)) == []
    }

    tab = bo.open_tab("/seasons/{id}/deal")
    expect notices_on(tab) == [missed_deal]
    tab.reload()
    expect notices_on(tab) == [missed_deal]
    tab.click("Dismiss")
    expect notices_on(tab) == []
    tab.reload()
    expect notices_on(tab) == []
  })
}

// Each form that's kept on the device, and the button that hands it in.
table Work | button: Str      | missed: Str {
  scores   | "Hand in scores" | missed_close
  list     | "Hand in list"   | missed_deal
}

type Ending =
  | handed_in
  | undone
  | left_open
  | left_hidden
  | left_in_two_tabs
  | reply_lost
  | sent_late

fn begin(tab: BrowserTab, work: Work) {
  if work is :scores { tab.click("Every night") } else { open_night(tab, 22) }
  wait(2s)
}

test "however work was left, its dealer is told that it didn't count just if that's so" (
  work: Work,
  ending: Ending,
) with test_tabs {
  set_time_limit(2m)
  play(() => {
    Scene { cora, ann, bo, cy, id } = if work is :scores { scored_scene() } else { wishing_scene() }
    path: Text = if work is :scores { "/seasons/{id}" } else { "/seasons/{id}/deal" }
    if work is :list {
      for dealer in [copy ann, copy bo, copy cy] { wish(dealer, id, []) }
    }

    first = cy.open_tab(path, browser: "shop")
    begin(first, work)
    match ending {
      :handed_in => first.click(work.button)
      :undone => first.click("Start again")
      :left_open => {}
      :left_hidden => first.hide()
      :left_in_two_tabs => begin(cy.open_tab(path, browser: "shop"), work)
      :reply_lost | :sent_late => {
        trouble = if ending is :reply_lost {
          NetworkMode.lost_reply(100)
        } else {
          :late_request(10s)
        }

        first.set_network(
          trouble,
          only: "/_calls/{if work is :scores { "scoring" } else { "wishes" }}/hand_in",
        )
        first.click(work.button)
      }
    }

    wait(2s)
    cora.send(if work is :scores { closing_call(cora, id) } else { Server.dealing.deal_now(id) })
    wait(1m)
    has_counted = if work is :scores {
      scores_of(cy, id).any(points => points > 0)
    } else {
      not wishes_of(cy, id).is_empty()
    }

    expect has_counted == (ending is :handed_in | :reply_lost)
    tab = cy.open_tab(path, browser: "shop")
    told = notices_on(tab)
    match ending {
      :handed_in | :undone => expect told == []
      :reply_lost => expect told.size == 1 and told[0].contains("may not have arrived")
      else => expect told == [work.missed]
    }

    tab.set_allowed(:dialogs, true)
    tab.click("Sign out")
    sign_in_by_form(tab, "cy", "a-password")
    tab.visit(path)
    expect notices_on(tab) == []
  })
}
