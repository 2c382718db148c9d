import tasks
import test_tabs { css }
import server/scenarios { TestClient, checkpoint, kill, set_peer, start, wait }
import ./assigning
import ./claiming
import ./main { play }
import ./people
import ./seasons
import ./testing/dates { march, wait_until }
import ./testing/mailbox { mail, subjects }
import ./testing/scenes {
  Scene, all_wish_alike, closed_scene, favorites, scoring_scene, wheat_in, wishing_scene,
}
import ./testing/steps {
  claim_of, closing_call, holders, left_to_cover, open_night, score, seen_holder, set_sales, wish,
  wishing_call,
}
import ./testing/users { disabling_call, id_of }

with scenarios

// ## Setting a deal

test "a close is refused unless its deal's noon is to come, and isn't after the first night" {
  play(() => {
    Scene { cora, id, .. } = scoring_scene()
    for day in ["2027-02-28", "0000-01-01"] {
      expect cora.send(closing_call(cora, id, Date.parse(day))) fails e
        and e.message == "Noon on that day has already passed."
    }

    for day in ["2027-03-19", "9999-12-31"] {
      expect cora.send(closing_call(cora, id, Date.parse(day))) fails e
        and e.message == "The deal can't be later than Thu, Mar 18, the first night."
    }

    expect cora.send(Server.seasons.one(id)).season.phase is :scoring
    cora.send(closing_call(cora, id, march(each(1, 18))))
  })
}

test "a deal's noon is the season's own, whatever its clocks do that day" {
  (zone, day, noon) = each(
    ("UTC", 5, "2027-03-05T12:00:00Z"),
    ("America/Chicago", 13, "2027-03-13T18:00:00Z"),
    ("America/Chicago", 14, "2027-03-14T17:00:00Z"),
    ("Pacific/Kiritimati", 5, "2027-03-04T22:00:00Z"),
  )
  season = Season { name: "Wheat", note: "", terms: wheat_in(zone).terms }
  at = time.parse(noon) else panic("not a time")
  expect deal_on(season, march(day), at - 1ms).at == at
  expect deal_on(season, march(day), at) fails _
  expect deal_on(season, Date.of(0, 1, 1) else never, at) fails _
}

test "the close's mail gives the deal's time and asks for a list" {
  play(() => {
    Scene { cora, id, .. } = scoring_scene()
    wait(5s)
    since = checkpoint()
    cora.send(closing_call(cora, id, march(5)))
    expect mail("ann", since) == [
      "Hand in your wish list for Wheat | You owe 25 credits. The nights will be dealt in turns at noon on Fri, Mar 5 (UTC). Before then, hand in a ranked list of the nights that you'd work.",
    ]
  })
}

test "until the deal, no dealer can claim an open night, even one who is a coordinator" {
  play(() => {
    Scene { cora, ann, bo, id, .. } = wishing_scene(18)
    cora.send(Server.people.set_role(id_of(cora, "ann"), :coordinator))
    wait_until(each(2, 18), "11:59:00")
    for dealer in [ann, bo] {
      expect dealer.send(claim_of(id, 19)) fails e
        and e.message
          == "Open nights can't be claimed until they've been dealt, at noon on Thu, Mar 18 (UTC)."
    }
  })
}

test "assigning, freeing, giving back and cover don't wait for the deal" {
  play(() => {
    Scene { cora, ann, bo, id, .. } = wishing_scene()
    for day in 18..=21 {
      cora.send(Server.assigning.assign(id, march(day), id_of(cora, "ann")))
    }

    cora.send(Server.assigning.free(id, march(18), seen_holder(cora, id, 18)))
    ann.send(Server.claiming.give_back(id, march(19)))
    ann.send(Server.claiming.set_wants_cover(id, march(20), true))
    bo.send(claim_of(id, 20))
    expect holders(bo, id) == ["", "", "bo", "ann", ""]
  })
}

// ## The deal

// Returns the activity list's lines that are no person's doing, from the earliest, as in "ann 20".
fn turns_taken(viewer: TestClient, season_id: Str) -> List<Text> {
  lines = viewer.send(Server.history.list(season_id, "")).lines.filter(line => line.who is none)
  lines.reversed().map(line => "{line.ending.replace(" was dealt to ", "")} {line.night.day}")
}

fn deal_mail(nights: Str, balance: Str) -> Text {
  "The nights for Wheat have been dealt | {nights} | That left {balance}. "
    + "Any open night goes to whoever claims it first. The page has any changes since the deal."
}

test "at noon the nights are dealt in turns, and are then like claimed ones" {
  play(() => {
    scene = wishing_scene()
    Scene { ann, bo, cy, id, .. } = scene
    all_wish_alike(scene)
    since = checkpoint()
    wait_until(5, "11:59:59")
    expect turns_taken(cy, id) == []
    wait_until(5, "12:00:01")
    expect turns_taken(cy, id) == ["ann 20", "bo 21", "cy 19", "cy 22", "bo 18"]
    expect left_to_cover(cy, id) == [4, -1, -3]
    expect mail("ann", since)
      == [deal_mail("You were dealt: | Sat, Mar 20: 120 credits", "you 4 credits to cover")]
    expect mail("bo", since) == [
      deal_mail(
        "You were dealt: | Thu, Mar 18: 10 credits | Sun, Mar 21: 65 credits",
        "your share covered, with 1 credit extra",
      ),
    ]
    expect mail("cy", since).size == 1

    bo.send(Server.claiming.give_back(id, march(21)))
    wait(1h)
    expect holders(cy, id) == ["bo", "cy", "ann", "", "cy"]
    expect cy.send(claim_of(id, 21)) fails e and e.message.starts_with("Your share is covered")
    ann.send(claim_of(id, 21))
  })
}

test "a night that fits nobody stays open, and can then be claimed" {
  play(() => {
    Scene { ann, bo, cy, id, .. } = wishing_scene()
    wish(ann, id, [21, 22, 18])
    wish(bo, id, [19, 22, 18])
    wish(cy, id, [20])
    since = checkpoint()
    wait_until(5, "12:00:01")
    expect turns_taken(cy, id) == ["ann 21", "bo 19", "bo 22", "ann 18"]
    expect left_to_cover(cy, id) == [49, 19, 52]
    expect mail("cy", since) == [deal_mail("You were dealt no nights.", "you 52 credits to cover")]
    cy.send(claim_of(id, 20))
    expect left_to_cover(cy, id) == [49, 19, -68]
  })
}

test "nights that are already held count, and a disabled dealer gets no turns and no mail" {
  play(() => {
    scene = wishing_scene()
    Scene { cora, id, .. } = scene
    all_wish_alike(scene)
    cora.send(Server.assigning.assign(id, march(19), id_of(cora, "ann")))
    cora.send(disabling_call(cora, "bo"))
    since = checkpoint()
    wait_until(5, "12:00:01")
    expect turns_taken(cora, id) == ["cy 21", "ann 20"]
    expect holders(cora, id) == ["", "ann", "ann", "cy", ""]
    expect left_to_cover(cora, id) == [-26, 74, -13]
    expect mail("bo", since) == []
  })
}

test "a dealer with no list gets no turns, and a tie goes to the earlier dealer" {
  play(() => {
    Scene { cora, ann, bo, cy, id } = scoring_scene()
    score(ann, id, [0, 20, 50, 30, 0])
    score(bo, id, [0, 0, 60, 25, 15])
    set_sales(cora, id, [("ann", 13), ("bo", 6), ("cy", 6)])
    cora.send(closing_call(cora, id, march(5)))
    expect left_to_cover(cora, id) == [130, 60, 60]
    for dealer in [cy, bo] { wish(dealer, id, [20, 21]) }
    wait_until(5, "12:00:01")
    expect turns_taken(cora, id) == ["bo 21"]
  })
}

test "the deal is at noon in the season's zone" {
  play(() => {
    Scene { cora, cy, id, .. } = wishing_scene(zone: "America/Chicago")
    wait_until(5, "17:59:59")
    expect cy.send(claim_of(id, 19)) fails e and e.message.contains("(America/Chicago)")
    wish(cy, id, [19])
    expect wish(cy, id, [19, each(19, 23)]) fails e and e.kind is :invalid
    expect wish(cora, id, []) fails e and e.kind is :forbidden
    wait_until(5, "18:00")
    expect wish(cy, id, [18]) fails e and e.kind is :invalid
    wait(1s)
    expect turns_taken(cy, id) == ["cy 19"]
  })
}

test "a deal that's missed runs once the server is back, without a night that has begun" {
  play(() => {
    scene = wishing_scene(18)
    Scene { cora, cy, id, .. } = scene
    all_wish_alike(scene)
    wait_until(18, "11:00")
    kill()
    wait_until(18, "19:00")
    since = checkpoint()
    for _ in 0..2 {
      start([])
      expect cy.send(claim_of(id, 20)) fails e and e.kind is :invalid
      wait(5s)
      expect turns_taken(cora, id) == ["ann 20", "bo 21", "cy 19", "cy 22"]
      expect holders(cora, id) == ["", "cy", "ann", "bo", "cy"]
      expect left_to_cover(cora, id) == [4, 9, -3]
      kill()
    }

    expect mail("bo", since).size == 1
  })
}

test "the activity list shows the turns as no person's doing" with test_tabs {
  play(() => {
    Scene { cora, ann, bo, id, .. } = wishing_scene()
    cora.send(Server.assigning.assign(id, march(19), id_of(cora, "cy")))
    wish(ann, id, [22, 18])
    wait_until(5, "12:00:01")
    bo.send(claim_of(id, 21))
    expect bo.open_tab("/seasons/{id}/activity").texts(css(".activity p")) == [
      "bo claimed Sun, Mar 21",
      "Thu, Mar 18 was dealt to ann",
      "Mon, Mar 22 was dealt to ann",
      "Coordinator assigned Fri, Mar 19 to cy",
    ]
  })
}

// ## Putting it off, and dealing at once

fn put_off_to(cora: TestClient, season_id: Str, day: Int) {
  cora.send(Server.dealing.put_off(season_id, march(day)))
}

test "a deal can be put off, and held at once when every list is in, and then never again" {
  play(() => {
    Scene { cora, ann, bo, cy, id } = wishing_scene()
    put_off_to(cora, id, 8)
    expect put_off_to(cora, id, each(6, 8)) fails e
      and e.message == "Choose a day after Mon, Mar 8."
    expect put_off_to(cora, id, 19) fails e and e.message.contains("the first night")
    for dealer in [ann, bo] { wish(dealer, id, favorites) }
    expect cora.send(Server.dealing.deal_now(id)) fails e
      and e.message == "cy hasn't handed in a list yet."

    wish(cy, id, [])
    cora.send(Server.dealing.deal_now(id))
    expect turns_taken(cora, id) == ["ann 20", "bo 21", "bo 18"]
    expect wish(cy, id, [19]) fails e and e.kind is :invalid
    for call in [Server.dealing.deal_now(id), Server.dealing.put_off(id, march(9))] {
      expect cora.send(call) fails e and e.message == "The nights have already been dealt."
    }

    cora.send(Server.assigning.free(id, march(20), seen_holder(cora, id, 20)))
    wait(5s)
    since = checkpoint()
    wait_until(8, "13:00")
    expect holders(cora, id) == ["bo", "", "", "bo", ""]
    expect since.outgoing_calls("MAIL").is_empty()
  })
}

test "a deal that's put off is mailed, keeps its lists, and waits for its new day" {
  play(() => {
    Scene { cora, ann, bo, id, .. } = wishing_scene()
    wish(ann, id, [20])
    wait_until(5, "11:59:50")
    since = checkpoint()
    put_off_to(cora, id, 18)
    expect mail("cy", since) == [
      "The deal for Wheat has been put off | You owe 52 credits. The nights will now be dealt at noon on Thu, Mar 18 (UTC). Until then, you can hand in or replace your ranked list of the nights that you'd work.",
    ]

    wait_until(18, "11:59:59")
    wish(bo, id, [21])
    wait_until(18, "12:00:01")
    expect turns_taken(cora, id) == ["ann 20", "bo 21"]
  })
}

test "dealing at once doesn't wait for a disabled dealer" {
  play(() => {
    Scene { cora, ann, cy, id, .. } = wishing_scene()
    for dealer in [ann, cy] { wish(dealer, id, [21]) }
    cora.send(disabling_call(cora, "bo"))
    cora.send(Server.dealing.deal_now(id))
    expect turns_taken(cora, id) == ["ann 21"]
  })
}

test "a season that was closed without a deal can't be given one" {
  play(() => {
    Scene { cora, id, .. } = closed_scene()
    for call in [Server.dealing.deal_now(id), Server.dealing.put_off(id, march(9))] {
      expect cora.send(call) fails e and e.message == "This season has no deal."
    }
  })
}

test "a turn counts toward nobody's changes, even if its own dealer set the deal off" {
  play(() => {
    scene = wishing_scene()
    Scene { cora, ann, id, .. } = scene
    all_wish_alike(scene)
    cora.send(Server.people.set_role(id_of(cora, "ann"), :coordinator))
    ann.send(Server.dealing.deal_now(id))
    for i in 0..100 {
      ann.send(Server.claiming.set_wants_cover(id, march(20), i % 2 == 0))
    }

    expect ann.send(Server.claiming.give_back(id, march(20))) fails e
      and e.message.contains("100 times")
  })
}

test "held-up mail only gives a time that still stands, and the deal's own always goes" {
  play(() => {
    Scene { cora, ann, id, .. } = scoring_scene()
    wait(5s)
    since = checkpoint()
    set_peer("smtp", :down)
    cora.send(closing_call(cora, id, march(1)))
    wish(ann, id, [18])
    (new_days, comes_back, subject) = each(
      ([2, 3].list(), 1, "The deal for Wheat has been put off"),
      ([2].list(), 2, "The nights for Wheat have been dealt"),
      (List<Int>(), 1, "The nights for Wheat have been dealt"),
    )
    for day in new_days { put_off_to(cora, id, day) }
    wait_until(comes_back, "13:00")
    set_peer("smtp", :ok)
    wait(1h)
    expect subjects("ann", since) == [subject]
  })
}

// ## Races and crashes

test "from noon until the deal has run, nothing gets in ahead of it" {
  play(() => {
    scene = wishing_scene()
    Scene { cora, ann, bo, cy, id } = scene
    all_wish_alike(scene)
    cora.send(Server.assigning.assign(id, march(19), id_of(cora, "ann")))
    ann.send(Server.claiming.set_wants_cover(id, march(19), true))
    wait(5s)
    racers = [
      cy.new_call(claim_of(id, 19)),
      bo.new_call(claim_of(id, 20)),
      cy.new_call(wishing_call(cy, id, [])),
      cora.new_call(Server.dealing.put_off(id, march(9))),
    ]
    kill()
    wait_until(5, "13:00")
    statuses = simulate(only: [], () => {
      start([])
      tasks.map_index(racers.size, i => racers[i].send().status())
    })

    wait(1s)
    expect statuses[1..].all(status => status == 400)
    expect turns_taken(cora, id) == ["bo 20", "cy 21", "ann 22", "ann 18"]
  })
}

test "a new list and two early deals that race make one deal, from the list that was saved" {
  play(() => {
    scene = wishing_scene()
    Scene { cora, cy, id, .. } = scene
    all_wish_alike(scene)
    since = checkpoint()
    racers = [
      cy.new_call(wishing_call(cy, id, [])),
      cora.new_call(Server.dealing.deal_now(id)),
      cora.new_call(Server.dealing.deal_now(id)),
    ]
    statuses = simulate(only: [], () => tasks.map_index(3, i => racers[i].send().status()))
    expect statuses[1..].count(status => status == 200) == 1
    expect holders(cora, id)
      == if statuses[0] == 200 {
        ["bo", "", "ann", "bo", ""]
      } else {
        ["bo", "cy", "ann", "bo", "cy"]
      }

    expect mail("cy", since).size == 1
  })
}

test "a deal is saved whole and once, through a crash or a disk fault" {
  set_time_limit(2m)
  play(() => {
    scene = wishing_scene()
    Scene { cora, id, .. } = scene
    all_wish_alike(scene)
    wait_until(5, "11:59:59")
    since = checkpoint()
    simulate(() => wait(2s))
    expect holders(cora, id).count(name => name.is_empty()) is 0 | 5
    wait(1h)
    expect turns_taken(cora, id) == ["ann 20", "bo 21", "cy 19", "cy 22", "bo 18"]
    for name in ["ann", "bo", "cy"] { expect Set.of(mail(name, since)).size == 1 }
  })
}

// ## The page

test "a coordinator chooses a day for the deal as they close, and is told if it won't do"
    with test_tabs {
  play(() => {
    Scene { cora, id, .. } = scoring_scene()
    tab = cora.open_tab("/seasons/{id}")
    tab.click("Deal the nights in turns")
    tab.click("Close scoring")
    expect tab.count(css("dialog")) == 0

    tab.type("Day of the deal", "2027-03-19")
    tab.click("Close scoring")
    tab.click("Close it")
    expect tab.is_visible("The deal can't be later than Thu, Mar 18, the first night.")

    tab.type("Day of the deal", "2027-03-05")
    tab.click("Close scoring")
    expect tab.has_text(css("dialog"), "the nights will be dealt at noon on Fri, Mar 5 (UTC).")
    tab.click("Close it")
    expect tab.texts(css(".phases [aria-current]")) == ["Wish lists"]
    expect cora.send(Server.seasons.one(id)).deal_day == march(5)
  })
}

test "a coordinator who thinks better of a deal closes without one" with test_tabs {
  play(() => {
    Scene { cora, id, .. } = scoring_scene()
    tab = cora.open_tab("/seasons/{id}")
    tab.click("Deal the nights in turns")
    tab.type("Day of the deal", "2027-03-05")
    tab.click("Deal the nights in turns")
    tab.click("Close scoring")
    expect tab.has_text(css("dialog"), "and dealers can start claiming.")
    tab.click("Close it")
    expect tab.texts(css(".phases li")) == ["Setting up", "Scoring", "Claiming", "Over"]
  })
}

test "the page says when the deal is due, and offers open nights once it's done" with test_tabs {
  play(() => {
    Scene { ann, bo, id, .. } = wishing_scene(zone: "America/Chicago")
    due = "noon on Fri, Mar 5 (America/Chicago)"
    wait_until(5, "17:59")
    wish(bo, id, [18])
    expect bo.open_tab("/").texts(css(".season-card > p"))[0]
      == "Your wish list is in. The deal is at {due}."
    tab = ann.open_tab("/")
    expect tab.texts(css(".season-card > p"))
      == ["Hand in your wish list before {due}.", "1 of 3 dealers have handed in a wish list."]

    tab.click("Wheat")
    expect tab.has_text(css(".deal-due"), "The nights will be dealt at {due}.")
    expect tab.count(css(".suggestions")) == 0
    open_night(tab, 21)
    expect tab.is_visible("Open nights can't be claimed until they've been dealt, at {due}.")
    expect not tab.is_visible("Claim this night")

    wait_until(5, "18:00:05")
    tab.click("Claim this night")
    expect tab.count(css(".deal-due")) == 0
    expect tab.texts(css(".night small")) == ["bo", "Open", "Open", "You", "Open"]
  })
}

test "a coordinator sees whose list is in, puts the deal off, and holds it early" with test_tabs {
  play(() => {
    Scene { cora, ann, bo, id, .. } = wishing_scene()
    wish(ann, id, favorites)
    tab = cora.open_tab("/seasons/{id}")
    tab.click("Deal")
    expect tab.texts(css(".turnout li"))
      == ["ann Handed in Remind", "bo No list Remind", "cy No list Remind"]
    expect tab.is_disabled("Deal now")
    expect tab.is_visible("To deal early, you need a list from bo and cy.")

    for day in ["04", "18"] {
      tab.type("A later day", "2027-03-{day}")
      tab.click("Put the deal off")
      tab.click("Put it off")
      expect tab.is_visible("Choose a day after Fri, Mar 5.") == (day == "04")
    }

    expect tab.is_visible("The nights will be dealt at noon on Thu, Mar 18 (UTC)")
    expect not tab.is_visible("Put the deal off")

    wish(bo, id, [])
    cora.send(disabling_call(cora, "cy"))
    wait(5s)
    expect tab.is_visible("2 of 3 lists are in")
    tab.click("Deal now")
    tab.click("Deal them")
    expect tab.is_visible("The nights have been dealt") and not tab.is_visible("Deal now")
    expect turns_taken(cora, id) == ["ann 20"]
  })
}

test "a dealer is told how the deal works and whose list is in, but can't move it" with test_tabs {
  play(() => {
    Scene { ann, bo, id, .. } = wishing_scene()
    wish(ann, id, [])
    tab = bo.open_tab("/seasons/{id}/deal")
    expect tab.has_text(css(".deal-rules"), "less than twice what you have left")
    expect tab.texts(css(".turnout li")) == ["ann Handed in", "bo No list", "cy No list"]
    expect not tab.is_visible("Deal now") and not tab.is_visible("Put the deal off")
  })
}

test "the tab that's open is the one that's marked" with test_tabs {
  play(() => {
    Scene { cora, id, .. } = wishing_scene()
    tab = cora.open_tab("/seasons/{id}")
    for label in ["Deal", "Activity", "Settings", "Nights"] {
      tab.click(label)
      expect tab.texts(css(".season-tabs [aria-current]")) == [label]
    }
  })
}

test "a season without a deal has no tab for one" with test_tabs {
  play(() => {
    Scene { ann, id, .. } = closed_scene()
    tab = ann.open_tab("/seasons/{id}/deal")
    expect tab.texts(css(".season-tabs a")) == ["Nights", "Dealers", "Activity"]
    expect tab.is_visible("This season has no deal.")
  })
}
