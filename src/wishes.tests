import calls { ExportCall }
import test_server { NetworkMode }
import test_tabs { BrowserTab, css }
import server/scenarios { TestClient, kill, start, wait }
import ../share/terms { Terms }
import ./assigning
import ./dealing
import ./main { play }
import ./scoring
import ./season { Score }
import ./seasons { Details }
import ./standings
import ./testing/dates { march, wait_until }
import ./testing/scenes { Scene, closed_scene, scored_scene, scoring_scene, wheat, wishing_scene }
import ./testing/steps { closing_call, holders, open_night, score, wish, wishing_call }
import ./testing/users { id_of, invited, sign_in_by_form }

with scenarios

fn wishes_of(dealer: TestClient, season_id: Str) -> List<Int> {
  dealer.send(Server.wishes.mine(season_id)).map(night => Int(night.day))
}

test "a dealer's latest list is kept through a restart, and others only see that it's in" {
  play(() => {
    Scene { cora, ann, bo, cy, id } = wishing_scene()
    wish(ann, id, [18, 19])
    wish(ann, id, [22, 18, 20])
    wish(cy, id, [])
    kill()
    start([])
    expect wishes_of(ann, id) == [22, 18, 20]
    for other in [bo, cora] {
      expect wishes_of(other, id) == []
      expect other.send(Server.standings.list(id)).map(it => it.has_wish_list)
        == [true, false, true]
    }
  })
}

test "a list that repeats a night, or has one outside the season, is refused" {
  play(() => {
    Scene { cy, id, .. } = wishing_scene()
    wish(cy, id, [19])
    wrong: List<List<Int>> = [[19, 19], [19, 23], [17], [18, 20, 18]]
    for days in wrong {
      expect wish(cy, id, days) fails e
        and e.message == "List only this season's nights, and each of them just once."
    }

    expect wishes_of(cy, id) == [19]
  })
}

test "only a season's dealers can hand in a list" {
  play(() => {
    (Scene { cora, id, .. }, di) = (wishing_scene(), invited("di"))
    handing_in = wishing_call(cora, id, [19])
    expect cora.send(handing_in) fails e and e.kind is :forbidden
    expect di.send(handing_in) fails e and e.kind is :not_found
    expect wishes_of(di, id) fails e and e.kind is :not_found
  })
}

test "there are no lists before the close, or in a season without a deal" {
  play(() => {
    Scene { ann, id, .. } = if each(false, true) { closed_scene() } else { scoring_scene() }
    expect wish(ann, id, [19]) fails e and e.message == "This season has no deal."
  })
}

test "a list can be replaced until noon, and only its dealer sees it afterward" {
  play(() => {
    Scene { cora, bo, cy, id, .. } = wishing_scene(zone: "America/Chicago")
    wait_until(5, "17:59:59")
    wish(cy, id, [19, 18])
    wait_until(5, "18:00")
    expect wish(cy, id, [20]) fails e
      and e.message == "It's too late for the deal, so this list wasn't saved."
    expect [cy, bo, cora].map(viewer => wishes_of(viewer, id)) == [[19, 18], [], []]
  })
}

test "a form that's out of date doesn't overwrite a list from another device" {
  play(() => {
    Scene { ann, id, .. } = wishing_scene()
    stale = wishing_call(ann, id, [18])
    wish(ann, id, [19])
    expect ann.send(stale) fails e and e.code == "changed_elsewhere"
  })
}

// ## The page

fn rows(tab: BrowserTab) -> List<Text> { tab.texts(css(".wish")) }

fn totals(tab: BrowserTab) -> List<Text> { tab.texts(css(".wish-total .figure")) }

test "one button adds the nights that a dealer put no points on, and the total follows"
    with test_tabs {
  set_time_limit(2m)
  play(() => {
    Scene { ann, id, .. } = wishing_scene()
    tab = ann.open_tab("/seasons/{id}")
    tab.click("Make your wish list")
    open_night(tab, 20)
    tab.click("Add every night I put no points on")
    expect rows(tab)
      == ["1. Sat, Mar 20 120 credits", "2. Mon, Mar 22 25 credits", "3. Thu, Mar 18 10 credits"]
    expect totals(tab) == ["155 credits on your list", "124 left to cover"]
    expect tab.texts(css(".night small")) == ["#3", "Add", "#1", "Add", "#2"]
    expect tab.is_disabled("Add every night I put no points on")
    expect wishes_of(ann, id) == []

    tab.click("Hand in list")
    expect tab.is_visible("Handed in. You can change it until the deal.")
    expect wishes_of(ann, id) == [20, 22, 18]
  })
}

test "a dealer reorders their list, removes nights, and replaces what they handed in"
    with test_tabs {
  set_time_limit(2m)
  play(() => {
    Scene { cora, cy, id, .. } = wishing_scene()
    cora.send(Server.assigning.assign(id, march(21), id_of(cora, "cy")))
    wish(cy, id, [18, 19, 20, 21, 22])
    tab = cy.open_tab("/seasons/{id}/deal")
    expect tab.is_disabled("Hand in list")
    tab.click("Move Sun, Mar 21 to the top")
    tab.click("Remove Fri, Mar 19")
    open_night(tab, 20)
    tab.press_in(css(".wishes > li:last-child button:not(.ghost)"), "enter")
    tab.press("up")
    tab.press("enter")
    expect rows(tab) == [
      "1. Sun, Mar 21 65 credits, held by cy",
      "2. Mon, Mar 22 25 credits",
      "3. Thu, Mar 18 10 credits",
    ]
    expect totals(tab) == ["100 credits on your list", "13 extra already"]
    expect tab.is_visible("Your earlier list counts until you hand this one in.")
    tab.click("Hand in list")
    expect wishes_of(cy, id) == [21, 22, 18]

    tab.click("Start again")
    tab.click("Hand in an empty list")
    expect wishes_of(cy, id) == []
  })
}

test "a dealer who wants no nights hands in an empty list" with test_tabs {
  play(() => {
    Scene { cy, id, .. } = wishing_scene()
    tab = cy.open_tab("/seasons/{id}/deal")
    tab.click("Hand in an empty list")
    expect tab.texts(css(".turnout li")) == ["ann No list", "bo No list", "cy Handed in"]
  })
}

test "a list that hasn't been handed in outlasts a reload" with test_tabs {
  set_time_limit(2m)
  play(() => {
    Scene { cy, id, .. } = wishing_scene()
    tab = cy.open_tab("/seasons/{id}/deal")
    for day in [22, 19] { open_night(tab, day) }
    wait(2s)
    tab.set_allowed(:dialogs, true)
    tab.reload()
    expect rows(tab) == ["1. Mon, Mar 22 25 credits", "2. Fri, Mar 19 30 credits"]
  })
}

test "a dealer who has handed in another list meanwhile is asked which to keep" with test_tabs {
  set_time_limit(2m)
  play(() => {
    Scene { cy, id, .. } = wishing_scene()
    tab = cy.open_tab("/seasons/{id}/deal")
    open_night(tab, 22)
    wish(cy, id, [21, 18])
    wait(5s)
    tab.click("Hand in list")
    expect wishes_of(cy, id) == [21, 18]
    tab.click("Keep mine")
    tab.click("Hand in list")
    expect wishes_of(cy, id) == [22]
  })
}

// Sixty nights, from March 18. Ann puts her points on the first ten, and Bo on the last two.
fn long_scene() -> Scene {
  terms = Terms { ..wheat().terms, last_night: march(18).plus_days(59) else never }
  scene = scoring_scene(Details { ..wheat(), terms })
  score(scene.ann, scene.id, List.filled_by(60, i => if i < 10 { Score(10) } else { Score(0) }))
  score(scene.bo, scene.id, List.filled_by(60, i => if i >= 58 { Score(50) } else { Score(0) }))
  scene.cora.send(closing_call(scene.cora, scene.id, march(5)))
  scene
}

test "with 60 nights on a phone, the button goes by credit and then date, and a tap moves one"
    with test_tabs {
  set_time_limit(2m)
  play(() => {
    Scene { ann, id, .. } = long_scene()
    tab = ann.open_tab("/seasons/{id}/deal")
    tab.resize(390, 800)
    tab.click("Add every night I put no points on")
    expect rows(tab).size == 50
    expect rows(tab)[..4] == [
      "1. Sat, May 15 60 credits",
      "2. Sun, May 16 60 credits",
      "3. Sun, Mar 28 10 credits",
      "4. Mon, Mar 29 10 credits",
    ]

    expect not tab.overflows_horizontally(css("html"))

    tab.tap(css(".wishes > li:last-child button:not(.ghost)"))
    tab.scroll_by("Start again", 0.0, -2400.0)
    wait(2s)
    tab.tap(css(".wishes > li:nth-child(2)"))
    tab.tap("Hand in list")
    expect ann.send(Server.wishes.mine(id))[..4].map(night => "{night}")
      == ["2027-05-15", "2027-05-14", "2027-05-16", "2027-03-28"]
  })
}

test "after the deal, a dealer still sees their list, and nobody else does" with test_tabs {
  play(() => {
    Scene { cora, ann, bo, id, .. } = wishing_scene()
    wish(ann, id, [22, 20])
    wait_until(5, "12:00:01")
    lists =
      [ann, bo, cora].map(it => it.open_tab("/seasons/{id}/deal").texts(css(".final-wishes li")))
    expect lists == [["1. Mon, Mar 22 25 credits", "2. Sat, Mar 20 120 credits"], [], []]
  })
}

// ## Work that wasn't handed in

pub const missed_close =
  "You made changes to your scores that weren't handed in before scoring closed, and didn't count."

const missed_deal =
  "You made changes to your wish list that weren't handed in before the deal, and didn't count."

fn notices_on(tab: BrowserTab) -> List<Text> {
  expect not tab.screen().contains("You typed this earlier")
  tab.texts(css(".draft > p"))
}

test "dealers are told that the scores and the list which they didn't hand in didn't count"
    with test_tabs {
  set_time_limit(2m)
  play(() => {
    Scene { cora, ann, bo, cy, id } = scored_scene()
    sheet = cy.open_tab("/seasons/{id}")
    sheet.click("Saturdays and Sundays")
    cora.send(closing_call(cora, id, march(5)))
    wait(3s)
    expect notices_on(sheet) == [missed_close]
    expect sheet.texts(css(".draft dl > *"))
      == ["Points for Sat, Mar 20", "50", "Points for Sun, Mar 21", "50"]
    sheet.close()

    (anns, bos) = (ann.open_tab("/seasons/{id}/deal"), bo.open_tab("/seasons/{id}/deal"))
    for (list, day) in [(anns, 20), (bos, 21)] {
      open_night(list, day)
      list.click("Hand in list")
    }

    for day in [19, 22] { open_night(bos, day) }
    wait(2s)
    for list in [anns, bos] { list.close() }
    wait_until(5, "12:00:01")
    expect holders(cora, id) == ["", "", "ann", "bo", ""]
    for path in ["/seasons/{id}", "/seasons/{id}/deal"] {
      expect notices_on(ann.open_tab(path)) == []
    }

    tab = bo.open_tab("/seasons/{id}/deal")
    expect notices_on(tab) == [missed_deal]
    tab.reload()
    expect notices_on(tab) == [missed_deal]
    tab.click("Dismiss")
    expect notices_on(tab) == []
    tab.reload()
    expect notices_on(tab) == []
  })
}

// Each form that's kept on the device, and the button that hands it in.
table Work | button: Str      | missed: Str {
  scores   | "Hand in scores" | missed_close
  list     | "Hand in list"   | missed_deal
}

type Ending =
  | handed_in
  | undone
  | left_open
  | left_hidden
  | left_in_two_tabs
  | reply_lost
  | sent_late

fn begin(tab: BrowserTab, work: Work) {
  if work is :scores { tab.click("Every night") } else { open_night(tab, 22) }
  wait(2s)
}

test "however work was left, its dealer is told that it didn't count just if that's so" (
  work: Work,
  ending: Ending,
) with test_tabs {
  set_time_limit(2m)
  play(() => {
    Scene { cora, ann, bo, cy, id } = if work is :scores { scored_scene() } else { wishing_scene() }
    path: Text = if work is :scores { "/seasons/{id}" } else { "/seasons/{id}/deal" }
    if work is :list {
      for dealer in [copy ann, copy bo, copy cy] { wish(dealer, id, []) }
    }

    first = cy.open_tab(path, browser: "shop")
    begin(first, work)
    match ending {
      :handed_in => first.click(work.button)
      :undone => first.click("Start again")
      :left_open => {}
      :left_hidden => first.hide()
      :left_in_two_tabs => begin(cy.open_tab(path, browser: "shop"), work)
      :reply_lost | :sent_late => {
        trouble = if ending is :reply_lost {
          NetworkMode.lost_reply(100)
        } else {
          :late_request(10s)
        }

        first.set_network(
          trouble,
          only: "/_calls/{if work is :scores { "scoring" } else { "wishes" }}/hand_in",
        )
        first.click(work.button)
      }
    }

    wait(2s)
    cora.send(if work is :scores { closing_call(cora, id) } else { Server.dealing.deal_now(id) })
    wait(1m)
    has_counted = if work is :scores {
      cy.send(Server.scoring.mine(id)).any(points => points is not none)
    } else {
      not wishes_of(cy, id).is_empty()
    }

    expect has_counted == (ending is :handed_in | :reply_lost)
    tab = cy.open_tab(path, browser: "shop")
    told = notices_on(tab)
    match ending {
      :handed_in | :undone => expect told == []
      :reply_lost => expect told.size == 1 and told[0].contains("may not have arrived")
      else => expect told == [work.missed]
    }

    tab.set_allowed(:dialogs, true)
    tab.click("Sign out")
    sign_in_by_form(tab, "cy", "a-password")
    tab.visit(path)
    expect notices_on(tab) == []
  })
}
