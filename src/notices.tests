import server/saved_state
import server/scenarios {
  Behavior, PeerResponse, TestClient, checkpoint, kill, set_peer, set_peer_behavior, start,
  start_command, wait,
}
import ../share/terms { Terms }
import ./assigning
import ./claiming
import ./dealing
import ./main { play, play_beside }
import ./seasons
import ./testing/dates { march, wait_until }
import ./testing/mailbox { address_of, mail, subjects }
import ./testing/scenes {
  Scene, all_wish_alike, another_season, closed_scene, draft_scene, named, wheat, wishing_scene,
}
import ./testing/steps {
  claim_of, closing_call, left_to_cover, reminding_call, seen_holder, seen_season, set_sales, wish,
}
import ./testing/users { disabling_call, id_of, invited }

with scenarios

test "dealers are told when scoring opens to them, and what they owe when it closes" {
  play(() => {
    (Scene { cora, id, .. }, _) = (draft_scene(), invited("di"))
    since = checkpoint()
    cora.send(Server.seasons.open_scoring(seen_season(cora, id)))
    expect subjects("di", since).is_empty()
    set_sales(cora, id, [("ann", 40), ("di", 10)])
    expect subjects("di", since) == ["Scoring is open for Wheat"]
    cora.send(closing_call(cora, id))
    expect subjects("ann", since) == ["Scoring is open for Wheat", "Claim your nights for Wheat"]
    expect subjects("bo", since) == ["Scoring is open for Wheat"]

    last = copy since.outgoing_calls("MAIL di@example.com")[1].body
    expect last.contains("You owe 10 credits.")
      and last.contains("https://app.example/seasons/{id}")
  })
}

test "the others hear a wavering dealer once, and the holder hears when someone takes the night" {
  play(() => {
    Scene { cora, ann, bo, id, .. } = closed_scene()
    ann.send(claim_of(id, 20))
    cora.send(disabling_call(cora, "cy"))
    wait(5s)
    since = checkpoint()
    for wants_cover in [true, false, true] {
      ann.send(Server.claiming.set_wants_cover(id, march(20), wants_cover))
    }

    bo.send(claim_of(id, 20))
    expect subjects("bo", since) == ["Can you cover Sat, Mar 20?"]
    expect subjects("ann", since) == ["Sat, Mar 20 is no longer yours"]
    expect subjects("cy", since).is_empty()
  })
}

test "a dealer is told when a coordinator gives them a night, or takes one" {
  play(() => {
    Scene { cora, ann, id, .. } = closed_scene()
    ann.send(claim_of(id, 19))
    ann.send(Server.claiming.set_wants_cover(id, march(19), true))
    wait(5s)
    since = checkpoint()
    cora.send(Server.assigning.assign(id, march(19), id_of(cora, "bo")))
    expect subjects("ann", since) == ["Fri, Mar 19 is no longer yours"]
    cora.send(Server.assigning.free(id, march(19), seen_holder(cora, id, 19)))
    expect subjects("bo", since) == ["Fri, Mar 19 is yours", "Fri, Mar 19 is no longer yours"]
  })
}

test "mail about a night says who is asking for cover, and why a night is gone" {
  play(() => {
    Scene { cora, ann, bo, id, .. } = closed_scene()
    for day in [18, 19, 22] { ann.send(claim_of(id, day)) }
    wait(5s)
    since = checkpoint()
    for day in [18, 19] {
      ann.send(Server.claiming.set_wants_cover(id, march(day), true))
    }

    asking = "ann is asking for cover. Whoever takes the night gets its credit."
    expect mail("cy", since)
      == ["Can you cover Thu, Mar 18? | {asking}", "Can you cover Fri, Mar 19? | {asking}"]

    bo.send(claim_of(id, 18))
    wait(5s)
    cora.send(Server.assigning.assign(id, march(19), id_of(cora, "cy")))
    wait(5s)
    cora.send(Server.assigning.free(id, march(22), seen_holder(cora, id, 22)))
    loss = "Its credit no longer counts toward what you owe."
    expect mail("ann", since) == [
      "Thu, Mar 18 is no longer yours | bo has taken it over. {loss}",
      "Fri, Mar 19 is no longer yours | The coordinator has found cover. {loss}",
      "Mon, Mar 22 is no longer yours | The coordinator has freed it. {loss}",
    ]
    expect mail("cy", since)[2..]
      == ["Fri, Mar 19 is yours | The coordinator has put this night in your name."]
    expect left_to_cover(cora, id) == [124, 64, 22]
  })
}

test "a new request for cover is mailed once an hour has passed since the last one that was" {
  play(() => {
    Scene { ann, id, .. } = closed_scene()
    ann.send(claim_of(id, 18))
    for (clock, count) in [("09:00", 1), ("09:50", 0), ("10:05", 1)] {
      wait_until(15, clock)
      since = checkpoint()
      ann.send(Server.claiming.set_wants_cover(id, march(18), true))
      for name in ["bo", "cy"] {
        expect subjects(name, since) == List.filled(count, Text("Can you cover Thu, Mar 18?"))
      }

      ann.send(Server.claiming.set_wants_cover(id, march(18), false))
    }
  })
}

type Pause = Int where 0 <= it <= 3  // in half hours, so a gap is often just over an hour

// The rival takes the night if it's open or offered. If it's then theirs, they ask for cover, and
// may have kept it just before.
data Ask { after: Pause, rival: Rival, is_for_19th: Bool, keeps_it_first: Bool, restarts: Bool }

test "each new request is mailed, unless that dealer's last for that night was within the hour" (
  asks: [Ask; 12],
) {
  set_time_limit(2m)
  play(() => {
    scene = closed_scene()
    var askers = Map<Int, Rival>()              // by day
    var last_mailed = Map<(Rival, Int), Int>()  // in milliseconds
    wait_until(15, "00:00")
    for ask in asks {
      (dealer, day) = (client_of(scene, ask.rival), if ask.is_for_19th { 19 } else { 18 })
      if ask.restarts { start([]) }
      wait(30m * ask.after)
      since = checkpoint()
      is_new = askers.get(day) != ask.rival or ask.keeps_it_first
      if askers.get(day) != ask.rival { dealer.send(claim_of(scene.id, day)) }
      if ask.keeps_it_first {
        dealer.send(Server.claiming.set_wants_cover(scene.id, march(day), false))
      }

      dealer.send(Server.claiming.set_wants_cover(scene.id, march(day), true))
      askers[day] = ask.rival

      is_due = is_new and since.at - (last_mailed.get((ask.rival, day)) else 0) >= 1h.ms()
      if is_due { last_mailed[(ask.rival, day)] = since.at }
      expect subjects("cy", since).size == if is_due { 1 } else { 0 }
    }
  })
}

// ## When the relay is down

test "a dealer who has been given a night again isn't then told that they've lost it" {
  play(() => {
    Scene { cora, ann, id, .. } = closed_scene()
    ann.send(claim_of(id, 19))
    wait(5s)
    since = checkpoint()
    set_peer("smtp", :down)
    cora.send(Server.assigning.free(id, march(19), seen_holder(cora, id, 19)))
    wait(20m)
    set_peer("smtp", :ok)
    cora.send(Server.assigning.assign(id, march(19), id_of(cora, "ann")))
    wait(1h)
    expect subjects("ann", since) == ["Fri, Mar 19 is yours"]
  })
}

test "a dealer isn't asked to score once it has closed, or once they're off the season" {
  play(() => {
    Scene { cora, id, .. } = draft_scene()
    since = checkpoint()
    set_peer("smtp", :down)
    cora.send(Server.seasons.open_scoring(seen_season(cora, id)))
    set_sales(cora, id, [("ann", 50)])
    cora.send(closing_call(cora, id))
    set_peer("smtp", :ok)
    wait(1h)
    expect subjects("ann", since) == ["Claim your nights for Wheat"]
    expect subjects("bo", since).is_empty()
  })
}

test "held-up mail about scoring only goes to those who can still score" {
  play(() => {
    Scene { cora, id, .. } = draft_scene()
    since = checkpoint()
    set_peer("smtp", :down)
    cora.send(Server.seasons.open_scoring(seen_season(cora, id)))
    set_sales(cora, id, [("ann", 50)])
    is_deleted = each(false, true)
    if is_deleted { cora.send(Server.seasons.delete(seen_season(cora, id))) }
    set_peer("smtp", :ok)
    wait(1h)
    expect subjects("ann", since).size == if is_deleted { 0 } else { 1 }
    expect subjects("bo", since).is_empty()
  })
}

test "a held-up call for cover outlasts a change of mind, but not its night" {
  play(() => {
    Scene { ann, id, .. } = closed_scene()
    for day in [18, 19] { ann.send(claim_of(id, day)) }
    wait_until(18, "09:00")
    since = checkpoint()
    set_peer("smtp", :down)
    for day in [18, 19] {
      ann.send(Server.claiming.set_wants_cover(id, march(day), true))
    }

    ann.send(Server.claiming.set_wants_cover(id, march(19), false))
    wait(50m)
    ann.send(Server.claiming.set_wants_cover(id, march(19), true))
    wait(23h)
    set_peer("smtp", :ok)
    wait(1h)
    expect subjects("bo", since) == ["Can you cover Fri, Mar 19?"]
  })
}

test "a held-up call for cover is dropped once its night has begun" {
  play(() => {
    Scene { ann, id, .. } = closed_scene()
    ann.send(claim_of(id, 18))
    wait_until(18, "17:00")
    since = checkpoint()
    set_peer("smtp", :down)
    ann.send(Server.claiming.set_wants_cover(id, march(18), true))
    (relay_is_back, count) = each(("17:40", 1), ("18:00", 0))
    wait_until(18, relay_is_back)
    set_peer("smtp", :ok)
    wait(1h)
    expect subjects("bo", since).size == count
  })
}

test "dealers are told what they were dealt after ten days without a relay, and a restart" {
  play(() => {
    scene = wishing_scene()
    all_wish_alike(scene)
    wait_until(5, "11:59")
    since = checkpoint()
    set_peer("smtp", :down)
    wait_until(10, "12:00")
    start([])
    wait_until(15, "12:00")
    set_peer("smtp", :ok)
    wait(1h)
    for (name, nights) in [
      ("ann", "Sat, Mar 20: 120 credits"),
      ("bo", "Thu, Mar 18: 10 credits | Sun, Mar 21: 65 credits"),
      ("cy", "Fri, Mar 19: 30 credits | Mon, Mar 22: 25 credits"),
    ] {
      got = mail(name, since)
      expect got.size == 1 and got[0].contains("You were dealt: | {nights} | That left")
    }
  })
}

test "after five days without a relay, dealers get just the mail that's still true" {
  play(() => {
    Scene { cora, id, .. } = closed_scene()
    wait(5s)
    since = checkpoint()
    set_peer("smtp", :down)
    cora.send(Server.assigning.assign(id, march(19), id_of(cora, "ann")))
    cora.send(Server.assigning.assign(id, march(22), id_of(cora, "bo")))
    cora.send(Server.assigning.free(id, march(22), seen_holder(cora, id, 22)))
    wait_until(6, "09:00")
    set_peer("smtp", :ok)
    wait(1h)
    expect subjects("ann", since) == ["Fri, Mar 19 is yours"]
    expect subjects("bo", since) == ["Mon, Mar 22 is no longer yours"]
  })
}

// The year is 2100, so that what a mail says of such a night outlasts any outage below.
fn far_march(day: Int) -> Date { Date.of(2100, 3, day) else never }

// Causes every kind of mail about a season, and returns those of Ann's that are then still true.
fn cause_all_mail(scene: Scene) -> List<Text> {
  Scene { cora, ann, bo, .. } = scene
  terms = Terms { ..wheat().terms, first_night: far_march(18), last_night: far_march(22) }
  [_, barley, oats, rye, flax] = ["Corn", "Barley", "Oats", "Rye", "Flax"].map(
    name => another_season(cora, [("ann", 50), ("bo", 30)], named(name, terms))
  ) else never

  cora.send(closing_call(cora, barley))
  for day in [18, 19] {
    cora.send(Server.assigning.assign(barley, far_march(day), id_of(cora, "ann")))
  }

  ann.send(Server.claiming.set_wants_cover(barley, far_march(19), true))
  for day in [19, 20] { bo.send(Server.claiming.claim_night(barley, far_march(day))) }
  bo.send(Server.claiming.set_wants_cover(barley, far_march(20), true))
  for id in [copy oats, copy rye, copy flax] { cora.send(closing_call(cora, id, far_march(5))) }
  cora.send(reminding_call(cora, oats, "ann"))
  cora.send(Server.dealing.put_off(rye, far_march(6)))
  for dealer in [copy ann, copy bo] { wish(dealer, flax, []) }
  cora.send(Server.dealing.deal_now(flax))
  [
    "Scoring is open for Corn",
    "Claim your nights for Barley",
    "Thu, Mar 18 is yours",
    "Fri, Mar 19 is no longer yours",
    "Can you cover Sat, Mar 20?",
    "Hand in your wish list for Oats",
    "Reminder: your wish list for Oats",
    "The deal for Rye has been put off",
    "The nights for Flax have been dealt",
  ]
}

table Trouble | response: PeerResponse {
  down        | :down
  silent      | :stall
  hanging_up  | :drop
  busy        | :status(451)
  refusing    | :status(550)  // as a relay with a wrong setting or a sending limit may
}

type Doublings = Int where 0 <= it <= 15  // of an hour, so up to about four years

data Outage { trouble: Trouble, length: Doublings, ends_in_crash: Bool }

test "however long the relay fails, and in whatever way, all the mail that's still true then goes" (
  outages: [Outage; 2],
) {
  set_time_limit(2m)
  play(() => {
    scene = draft_scene()
    set_peer("smtp", :down)
    due = cause_all_mail(scene)
    for outage in outages {
      set_peer("smtp", outage.trouble.response, optional: true)
      wait(1h * 2.pow(outage.length), jumps: 20)
      if outage.ends_in_crash {
        kill()
        start([])
      }
    }

    since = checkpoint()
    set_peer("smtp", :ok)
    wait(1h)
    expect subjects("ann", since).sorted() == due.sorted()
    expect subjects("admin", since) == ["Copy of reminder to ann for Oats"]
  })
}

test "a mailbox that's always refused holds up nobody else's mail" {
  play(() => {
    scene = draft_scene()
    set_peer_behavior("smtp", Behavior { response: :status(550), path: "bo@example.com" })
    _ = cause_all_mail(scene)
    wait_until(6, "09:00")
    since = checkpoint()
    scene.cora.send(Server.seasons.open_scoring(seen_season(scene.cora, scene.id)))
    for name in ["ann", "cy"] {
      expect subjects(name, since) == ["Scoring is open for Wheat"]
    }
  })
}

// Stands in for an earlier release, by giving up on all the mail that's held up.
fn run_earlier_release(_name: Str) -> u8 {
  give_up_on_mail() catch _ { return 1 }
  0
}

fn give_up_on_mail() {
  with saved_state.Store = database.open(state.store_options) {
    Notices {}.run_calls(database, :exact, _ => fail jobs.give_up(error.other("too late")))
  }
}

test "mail that an earlier release gave up on still goes, if it's true" {
  play_beside(run_earlier_release, () => {
    scene = draft_scene()
    set_peer("smtp", :down)
    due = cause_all_mail(scene)
    kill()
    earlier = start_command("", program: "earlier")
    wait(1h)
    expect earlier.stderr().contains("too late")
    earlier.signal(:kill)
    since = checkpoint()
    set_peer("smtp", :ok)
    start([])
    wait(1h)
    expect subjects("ann", since).sorted() == due.sorted()
  })
}

test "a notice that an earlier release queued is read, and written back as it was" {
  saved = `{"dealer_id":"ann","season_id":"wheat","subject":"S","text":"T","premise":"may_score"}`
  notice = json.decode<Notice>(saved)
  expect notice.recipient_id == "ann" and json.encode(notice) == saved
}

type Rival = ann | bo

type Minutes = Int where 0 <= it <= 12  // The longest wait between two tries is ten.

// In each turn the rival gets the 19th, or loses it if it's theirs.
data Turn { is_relay_up: Bool, rival: Rival, is_by_coordinator: Bool, then_wait: Minutes }

fn take_turn(scene: Scene, turn: Turn, holder: Rival?) {
  Scene { cora, id, .. } = scene
  if holder is some(other) and other != turn.rival {
    client_of(scene, other).send(Server.claiming.set_wants_cover(id, march(19), true))
  }

  dealer = client_of(scene, turn.rival)
  match (turn.is_by_coordinator, holder == turn.rival) {
    (false, false) => dealer.send(claim_of(id, 19))
    (false, true) => dealer.send(Server.claiming.give_back(id, march(19)))
    (true, false) => cora.send(Server.assigning.assign(id, march(19), id_of(cora, turn.rival.name)))
    (true, true) => cora.send(Server.assigning.free(id, march(19), seen_holder(cora, id, 19)))
  }
}

fn client_of(scene: Scene, rival: Rival) -> TestClient {
  if rival is :ann { scene.ann } else { scene.bo }
}

fn the_truth(rival: Rival, holder: Rival?) -> Text {
  if holder == rival { "Fri, Mar 19 is yours" } else { "Fri, Mar 19 is no longer yours" }
}

// Lets time pass, and checks that all the mail that arrives meanwhile is true.
fn expect_true_mail(holder: Rival?, time: Duration) {
  wait(1s)  // for a mail that was already on its way
  since = checkpoint()
  wait(time)
  for rival in Rival.all {
    for sent in since.outgoing_calls("MAIL {address_of(rival.name)}") {
      expect sent.body.lines()[0] == the_truth(rival, holder)
        or (holder is some(asker) and sent.contains("{asker.name} is asking for cover."))
    }
  }
}

test "whenever the relay works, its mail is true, and a dealer's last one has their news" (
  turns: [Turn; 8],
) {
  set_time_limit(2m)
  play(() => {
    scene = closed_scene()
    wait(5s)
    since = checkpoint()
    var holder: Rival? = none
    var has_news = Map<Rival, Bool>()  // whether someone else last gave them the night, or took it
    for turn in turns {
      set_peer("smtp", if turn.is_relay_up { :ok } else { :down }, optional: true)
      take_turn(scene, turn, holder)
      if holder is some(loser) { has_news[loser] = true }
      has_news[turn.rival] = turn.is_by_coordinator
      holder = if holder == turn.rival { none } else { some(turn.rival) }
      expect_true_mail(holder, 1m * turn.then_wait)
    }

    set_peer("smtp", :ok, optional: true)
    expect_true_mail(holder, 1h)
    for rival in Rival.all {
      if has_news.get(rival) != true { continue }
      expect subjects(rival.name, since).last_where(subject => subject.ends_with("yours"))
        == the_truth(rival, holder)
    }
  })
}

// Otherwise a slow mail could be overtaken by the one that corrects it.
test "a dealer is sent one mail at a time" {
  play(() => {
    Scene { cora, id, .. } = closed_scene()
    wait(5s)
    since = checkpoint()
    set_peer("smtp", :slow(10s))
    cora.send(Server.assigning.assign(id, march(19), id_of(cora, "ann")))
    wait(1s)
    cora.send(Server.assigning.free(id, march(19), seen_holder(cora, id, 19)))
    wait(5m)
    [given, taken] = since.outgoing_calls("MAIL ann@example.com") else panic("two were due")
    expect taken.contains("no longer yours") and taken.at - given.at >= 10_000
  })
}
