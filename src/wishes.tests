import test_tabs { BrowserTab, css }
import server/scenarios { kill, start, wait }
import ../share/terms { Terms }
import ./assigning
import ./main { play }
import ./season { Score }
import ./seasons { Details }
import ./standings
import ./testing/dates { march, wait_until }
import ./testing/scenes { Scene, closed_scene, scoring_scene, wheat, wishing_scene }
import ./testing/steps { closing_call, open_night, score, wish, wishes_of, wishing_call }
import ./testing/users { id_of, invited }

with scenarios

test "a dealer's latest list is kept through a restart, and others only see that it's in" {
  play(() => {
    Scene { cora, ann, bo, cy, id } = wishing_scene()
    wish(ann, id, [18, 19])
    wish(ann, id, [22, 18, 20])
    wish(cy, id, [])
    kill()
    start([])
    expect wishes_of(ann, id) == [22, 18, 20]
    for other in [bo, cora] {
      expect wishes_of(other, id) == []
      expect other.send(Server.standings.list(id)).map(it => it.has_wish_list)
        == [true, false, true]
    }
  })
}

test "a list that repeats a night, or has one outside the season, is refused" {
  play(() => {
    Scene { cy, id, .. } = wishing_scene()
    wish(cy, id, [19])
    wrong: List<List<Int>> = [[19, 19], [19, 23], [17], [18, 20, 18]]
    for days in wrong {
      expect wish(cy, id, days) fails e
        and e.message == "List only this season's nights, and each of them just once."
    }

    expect wishes_of(cy, id) == [19]
  })
}

test "only a season's dealers can hand in a list" {
  play(() => {
    (Scene { cora, id, .. }, di) = (wishing_scene(), invited("di"))
    handing_in = wishing_call(cora, id, [19])
    expect cora.send(handing_in) fails e and e.kind is :forbidden
    expect di.send(handing_in) fails e and e.kind is :not_found
    expect wishes_of(di, id) fails e and e.kind is :not_found
  })
}

test "there are no lists before the close, or in a season without a deal" {
  play(() => {
    Scene { ann, id, .. } = if each(false, true) { closed_scene() } else { scoring_scene() }
    expect wish(ann, id, [19]) fails e and e.message == "This season has no deal."
  })
}

test "a list can be replaced until noon, and only its dealer sees it afterward" {
  play(() => {
    Scene { cora, bo, cy, id, .. } = wishing_scene(zone: "America/Chicago")
    wait_until(5, "17:59:59")
    wish(cy, id, [19, 18])
    wait_until(5, "18:00")
    expect wish(cy, id, [20]) fails e
      and e.message == "It's too late for the deal, so this list wasn't saved."
    expect [cy, bo, cora].map(viewer => wishes_of(viewer, id)) == [[19, 18], [], []]
  })
}

test "a form that's out of date doesn't overwrite a list from another device" {
  play(() => {
    Scene { ann, id, .. } = wishing_scene()
    stale = wishing_call(ann, id, [18])
    wish(ann, id, [19])
    expect ann.send(stale) fails e and e.code == "changed_elsewhere"
  })
}

// ## The page

fn rows(tab: BrowserTab) -> List<Text> { tab.texts(css(".wish")) }

fn totals(tab: BrowserTab) -> List<Text> { tab.texts(css(".wish-total .figure")) }

test "one button adds the nights that a dealer put no points on, and the total follows"
    with test_tabs {
  set_time_limit(2m)
  play(() => {
    Scene { ann, id, .. } = wishing_scene()
    tab = ann.open_tab("/seasons/{id}")
    tab.click("Make your wish list")
    open_night(tab, 20)
    tab.click("Add every night I put no points on")
    expect rows(tab)
      == ["1. Sat, Mar 20 120 credits", "2. Mon, Mar 22 25 credits", "3. Thu, Mar 18 10 credits"]
    expect totals(tab) == ["155 credits on your list", "124 left to cover"]
    expect tab.texts(css(".night small")) == ["#3", "Add", "#1", "Add", "#2"]
    expect tab.is_disabled("Add every night I put no points on")
    expect wishes_of(ann, id) == []

    tab.click("Hand in list")
    expect tab.is_visible("Handed in. You can change it until the deal.")
    expect wishes_of(ann, id) == [20, 22, 18]
  })
}

test "a dealer reorders their list, removes nights, and replaces what they handed in"
    with test_tabs {
  set_time_limit(2m)
  play(() => {
    Scene { cora, cy, id, .. } = wishing_scene()
    cora.send(Server.assigning.assign(id, march(21), id_of(cora, "cy")))
    wish(cy, id, [18, 19, 20, 21, 22])
    tab = cy.open_tab("/seasons/{id}/deal")
    expect tab.is_disabled("Hand in list")
    tab.click("Move Sun, Mar 21 to the top")
    tab.click("Remove Fri, Mar 19")
    open_night(tab, 20)
    tab.press_in(css(".wishes > li:last-child button:not(.ghost)"), "enter")
    tab.press("up")
    tab.press("enter")
    expect rows(tab) == [
      "1. Sun, Mar 21 65 credits, held by cy",
      "2. Mon, Mar 22 25 credits",
      "3. Thu, Mar 18 10 credits",
    ]
    expect totals(tab) == ["100 credits on your list", "13 extra already"]
    expect tab.is_visible("Your earlier list counts until you hand this one in.")
    tab.click("Hand in list")
    expect wishes_of(cy, id) == [21, 22, 18]

    tab.click("Start again")
    tab.click("Hand in an empty list")
    expect wishes_of(cy, id) == []
  })
}

test "a dealer who wants no nights hands in an empty list" with test_tabs {
  play(() => {
    Scene { cy, id, .. } = wishing_scene()
    tab = cy.open_tab("/seasons/{id}/deal")
    tab.click("Hand in an empty list")
    expect tab.texts(css(".turnout li")) == ["ann No list", "bo No list", "cy Handed in"]
  })
}

test "a dealer who has handed in another list meanwhile is asked which to keep" with test_tabs {
  set_time_limit(2m)
  play(() => {
    Scene { cy, id, .. } = wishing_scene()
    tab = cy.open_tab("/seasons/{id}/deal")
    open_night(tab, 22)
    wish(cy, id, [21, 18])
    wait(5s)
    tab.click("Hand in list")
    expect wishes_of(cy, id) == [21, 18]
    tab.click("Keep mine")
    tab.click("Hand in list")
    expect wishes_of(cy, id) == [22]
  })
}

// Sixty nights, from March 18. Ann puts her points on the first ten, and Bo on the last two.
fn long_scene() -> Scene {
  terms = Terms { ..wheat().terms, last_night: march(18).plus_days(59) else never }
  scene = scoring_scene(Details { ..wheat(), terms })
  score(scene.ann, scene.id, List.filled_by(60, i => if i < 10 { Score(10) } else { Score(0) }))
  score(scene.bo, scene.id, List.filled_by(60, i => if i >= 58 { Score(50) } else { Score(0) }))
  scene.cora.send(closing_call(scene.cora, scene.id, march(5)))
  scene
}

test "with 60 nights on a phone, the button goes by credit and then date, and a tap moves one"
    with test_tabs {
  set_time_limit(2m)
  play(() => {
    Scene { ann, id, .. } = long_scene()
    tab = ann.open_tab("/seasons/{id}/deal")
    tab.resize(390, 800)
    tab.click("Add every night I put no points on")
    expect rows(tab).size == 50
    expect rows(tab)[..4] == [
      "1. Sat, May 15 60 credits",
      "2. Sun, May 16 60 credits",
      "3. Sun, Mar 28 10 credits",
      "4. Mon, Mar 29 10 credits",
    ]

    expect not tab.overflows_horizontally(css("html"))

    tab.tap(css(".wishes > li:last-child button:not(.ghost)"))
    tab.scroll_by("Start again", 0.0, -2400.0)
    wait(2s)
    tab.tap(css(".wishes > li:nth-child(2)"))
    tab.tap("Hand in list")
    expect ann.send(Server.wishes.mine(id))[..4].map(night => "{night}")
      == ["2027-05-15", "2027-05-14", "2027-05-16", "2027-03-28"]
  })
}

test "after the deal, a dealer still sees their list, and nobody else does" with test_tabs {
  play(() => {
    Scene { cora, ann, bo, id, .. } = wishing_scene()
    wish(ann, id, [22, 20])
    wait_until(5, "12:00:01")
    lists =
      [ann, bo, cora].map(it => it.open_tab("/seasons/{id}/deal").texts(css(".final-wishes li")))
    expect lists == [["1. Mon, Mar 22 25 credits", "2. Sat, Mar 20 120 credits"], [], []]
  })
}
