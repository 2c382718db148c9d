import tasks
import test_tabs { css }
import server/scenarios { Checkpoint, TestClient, checkpoint, kill, set_peer, start, wait }
import ../share/terms { Terms }
import ./account { address_of }
import ./assigning { seen_holder }
import ./claiming { claim_of, holders, left_to_cover }
import ./closing { closed_scene, closing_call }
import ./main { play }
import ./notices { subjects }
import ./people { disabling_call, id_of }
import ./sales { set_sales }
import ./scoring { score }
import ./seasons { Details, Scene, march, scoring_scene, wait_until, wheat }
import ./wishes { wish, wishing_call }

with scenarios

// The figures are those of `closed_scene`, and the deal is at noon on this day in March.
pub fn wishing_scene(day: Int = 5, zone: Str = "UTC") -> Scene {
  scene = closed_scene(Details { ..wheat(), terms: Terms { ..wheat().terms, zone } }, march(day))
  wait(5s)  // for the close's mail
  scene
}

// Returns each mail that someone has been sent as one line, without its link.
fn mail(name: Str, since: Checkpoint) -> List<Text> {
  wait(5s)
  since.outgoing_calls("MAIL {address_of(name)}").map(sent => {
    sent.body.lines()
      .filter(line => not line.is_empty() and not line.starts_with("https:"))
      .join(" | ")
  })
}

// ## Setting a deal

test "a close is refused unless its deal's noon is to come, and isn't after the first night" {
  play(() => {
    Scene { cora, id, .. } = scoring_scene()
    for day in ["2027-02-28", "0000-01-01"] {
      expect cora.send(closing_call(cora, id, Date.parse(day))) fails e
        and e.message == "Noon on that day has already passed."
    }

    for day in ["2027-03-19", "9999-12-31"] {
      expect cora.send(closing_call(cora, id, Date.parse(day))) fails e
        and e.message == "The deal can't be later than Thu, Mar 18, the first night."
    }

    expect cora.send(Server.seasons.one(id)).season.phase is :scoring
    cora.send(closing_call(cora, id, march(each(1, 18))))
  })
}

test "a deal's noon is the season's own, whatever its clocks do that day" {
  (zone, day, noon) = each(
    ("UTC", 5, "2027-03-05T12:00:00Z"),
    ("America/Chicago", 13, "2027-03-13T18:00:00Z"),
    ("America/Chicago", 14, "2027-03-14T17:00:00Z"),
    ("Pacific/Kiritimati", 5, "2027-03-04T22:00:00Z"),
  )
  season = Season { name: "Wheat", note: "", terms: Terms { ..wheat().terms, zone } }
  at = time.parse(noon) else panic("not a time")
  expect deal_on(season, march(day), at - 1ms).at == at
  expect deal_on(season, march(day), at) fails _
  expect deal_on(season, Date.of(0, 1, 1) else never, at) fails _
}

test "the close's mail gives the deal's time and asks for a list" {
  play(() => {
    Scene { cora, id, .. } = scoring_scene()
    wait(5s)
    since = checkpoint()
    cora.send(closing_call(cora, id, march(5)))
    expect mail("ann", since) == [
      "Hand in your wish list for Wheat | You owe 25 credits. The nights will be dealt in turns at noon on Fri, Mar 5 (UTC). Before then, hand in a ranked list of the nights that you'd work.",
    ]
  })
}

test "until the deal, no dealer can claim an open night, even one who is a coordinator" {
  play(() => {
    Scene { cora, ann, bo, id, .. } = wishing_scene(18)
    cora.send(Server.people.set_role(id_of(cora, "ann"), :coordinator))
    wait_until(each(2, 18), "11:59:00")
    for dealer in [ann, bo] {
      expect dealer.send(claim_of(id, 19)) fails e
        and e.message
          == "Open nights can't be claimed until they've been dealt, at noon on Thu, Mar 18 (UTC)."
    }
  })
}

test "assigning, freeing, giving back and cover don't wait for the deal" {
  play(() => {
    Scene { cora, ann, bo, id, .. } = wishing_scene()
    for day in 18..=21 {
      cora.send(Server.assigning.assign(id, march(day), id_of(cora, "ann")))
    }

    cora.send(Server.assigning.free(id, march(18), seen_holder(cora, id, 18)))
    ann.send(Server.claiming.give_back(id, march(19)))
    ann.send(Server.claiming.set_wants_cover(id, march(20), true))
    bo.send(claim_of(id, 20))
    expect holders(bo, id) == ["", "", "bo", "ann", ""]
  })
}

// ## The deal

pub const favorites: List<Int> = [20, 21, 19, 22, 18]

pub fn all_wish_alike(scene: Scene) {
  for dealer in [copy scene.ann, copy scene.bo, copy scene.cy] { wish(dealer, scene.id, favorites) }
}

// Returns the activity list's lines that are no person's doing, from the earliest, as in "ann 20".
pub fn turns_taken(viewer: TestClient, season_id: Str) -> List<Text> {
  lines = viewer.send(Server.history.list(season_id, "")).lines.filter(line => line.who is none)
  lines.reversed().map(line => "{line.ending.replace(" was dealt to ", "")} {line.night.day}")
}

fn deal_mail(nights: Str, balance: Str) -> Text {
  "The nights for Wheat have been dealt | {nights} | That left {balance}. "
    + "Any open night goes to whoever claims it first. The page has any changes since the deal."
}

test "at noon the nights are dealt in turns, and are then like claimed ones" {
  play(() => {
    scene = wishing_scene()
    Scene { ann, bo, cy, id, .. } = scene
    all_wish_alike(scene)
    since = checkpoint()
    wait_until(5, "11:59:59")
    expect turns_taken(cy, id) == []
    wait_until(5, "12:00:01")
    expect turns_taken(cy, id) == ["ann 20", "bo 21", "cy 19", "cy 22", "bo 18"]
    expect left_to_cover(cy, id) == [4, -1, -3]
    expect mail("ann", since)
      == [deal_mail("You were dealt: | Sat, Mar 20: 120 credits", "you 4 credits to cover")]
    expect mail("bo", since) == [
      deal_mail(
        "You were dealt: | Thu, Mar 18: 10 credits | Sun, Mar 21: 65 credits",
        "your share covered, with 1 credit extra",
      ),
    ]
    expect mail("cy", since).size == 1

    bo.send(Server.claiming.give_back(id, march(21)))
    wait(1h)
    expect holders(cy, id) == ["bo", "cy", "ann", "", "cy"]
    expect cy.send(claim_of(id, 21)) fails e and e.message.starts_with("Your share is covered")
    ann.send(claim_of(id, 21))
  })
}

test "a night that fits nobody stays open, and can then be claimed" {
  play(() => {
    Scene { ann, bo, cy, id, .. } = wishing_scene()
    wish(ann, id, [21, 22, 18])
    wish(bo, id, [19, 22, 18])
    wish(cy, id, [20])
    since = checkpoint()
    wait_until(5, "12:00:01")
    expect turns_taken(cy, id) == ["ann 21", "bo 19", "bo 22", "ann 18"]
    expect left_to_cover(cy, id) == [49, 19, 52]
    expect mail("cy", since) == [deal_mail("You were dealt no nights.", "you 52 credits to cover")]
    cy.send(claim_of(id, 20))
    expect left_to_cover(cy, id) == [49, 19, -68]
  })
}

test "nights that are already held count, and a disabled dealer gets no turns and no mail" {
  play(() => {
    scene = wishing_scene()
    Scene { cora, id, .. } = scene
    all_wish_alike(scene)
    cora.send(Server.assigning.assign(id, march(19), id_of(cora, "ann")))
    cora.send(disabling_call(cora, "bo"))
    since = checkpoint()
    wait_until(5, "12:00:01")
    expect turns_taken(cora, id) == ["cy 21", "ann 20"]
    expect holders(cora, id) == ["", "ann", "ann", "cy", ""]
    expect left_to_cover(cora, id) == [-26, 74, -13]
    expect mail("bo", since) == []
  })
}

test "a dealer with no list gets no turns, and a tie goes to the earlier dealer" {
  play(() => {
    Scene { cora, ann, bo, cy, id } = scoring_scene()
    score(ann, id, [0, 20, 50, 30, 0])
    score(bo, id, [0, 0, 60, 25, 15])
    set_sales(cora, id, [("ann", 13), ("bo", 6), ("cy", 6)])
    cora.send(closing_call(cora, id, march(5)))
    expect left_to_cover(cora, id) == [130, 60, 60]
    for dealer in [cy, bo] { wish(dealer, id, [20, 21]) }
    wait_until(5, "12:00:01")
    expect turns_taken(cora, id) == ["bo 21"]
  })
}

test "the deal is at noon in the season's zone" {
  play(() => {
    Scene { cora, cy, id, .. } = wishing_scene(zone: "America/Chicago")
    wait_until(5, "17:59:59")
    expect cy.send(claim_of(id, 19)) fails e and e.message.contains("(America/Chicago)")
    wish(cy, id, [19])
    expect wish(cy, id, [19, each(19, 23)]) fails e and e.kind is :invalid
    expect wish(cora, id, []) fails e and e.kind is :forbidden
    wait_until(5, "18:00")
    expect wish(cy, id, [18]) fails e and e.kind is :invalid
    wait(1s)
    expect turns_taken(cy, id) == ["cy 19"]
  })
}

test "a deal that's missed runs once the server is back, without a night that has begun" {
  play(() => {
    scene = wishing_scene(18)
    Scene { cora, cy, id, .. } = scene
    all_wish_alike(scene)
    wait_until(18, "11:00")
    kill()
    wait_until(18, "19:00")
    since = checkpoint()
    for _ in 0..2 {
      start([])
      expect cy.send(claim_of(id, 20)) fails e and e.kind is :invalid
      wait(5s)
      expect turns_taken(cora, id) == ["ann 20", "bo 21", "cy 19", "cy 22"]
      expect holders(cora, id) == ["", "cy", "ann", "bo", "cy"]
      expect left_to_cover(cora, id) == [4, 9, -3]
      kill()
    }

    expect mail("bo", since).size == 1
  })
}

test "the activity list shows the turns as no person's doing" with test_tabs {
  play(() => {
    Scene { cora, ann, bo, id, .. } = wishing_scene()
    cora.send(Server.assigning.assign(id, march(19), id_of(cora, "cy")))
    wish(ann, id, [22, 18])
    wait_until(5, "12:00:01")
    bo.send(claim_of(id, 21))
    expect bo.open_tab("/seasons/{id}/activity").texts(css(".activity p")) == [
      "bo claimed Sun, Mar 21",
      "Thu, Mar 18 was dealt to ann",
      "Mon, Mar 22 was dealt to ann",
      "Coordinator assigned Fri, Mar 19 to cy",
    ]
  })
}
