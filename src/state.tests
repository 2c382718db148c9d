// These tests break each rule in `State.rules` on purpose. The mutations never do, so nothing else
// would notice if a rule were weakened or removed.
import ../share/terms { Terms }
import ./season { Entry, Machines, Score, Roster, Stage }
import ./settlement { Settlement }
import ./testing/dates { march }

// Returns whether the rules let `user_id` make this edit, at an hour of a day in March. The
// coordinator's id is "cora".
fn is_allowed(
  before: State,
  user_id: Str,
  day: Int = 1,
  hour: Int = 12,
  make_edit: fn(edit State),
) -> Bool {
  role = if user_id == "cora" { Role.coordinator } else { Role.dealer }
  var after = copy before
  var tx = saved_state.fake_tx(user_id, march(day).start_of_day() + 1h * hour, role.rank())
  make_edit(edit after)
  saved_state.run_rules(before, after, edit tx)
  tx.broken_rule is none
}

// Ann and Bo share two nights.
fn wheat(stage: Stage = :draft, sold: (Machines, Machines) = (3, 1)) -> Season {
  terms = Terms { first_night: march(20), last_night: march(21), zone: "UTC" }
  roster = [
    Entry { dealer_id: "ann", machines: sold.0 },
    Entry { dealer_id: "bo", machines: sold.1 },
  ].list()
  Season { name: "Wheat", note: "", terms, roster: Roster.of(roster) else never, stage }
}

fn closed() -> Stage {
  :closed(Settlement { credits: [10, 10], obligations: [15, 5] })
}

fn with_wheat(stage: Stage) -> State {
  var db = State {}
  db.seasons.put("wheat", wheat(stage))
  db
}

// Returns whether the rules let the coordinator save this in place of the season.
fn may_become(stage: Stage, season: Season) -> Bool {
  is_allowed(with_wheat(stage), "cora", db => db.seasons.put("wheat", season))
}

// ## Names

test "only a coordinator can set someone else's name" {
  expect is_allowed(State {}, each("ann", "cora"), db => db.names.put("ann", "Ann"))
  expect not is_allowed(State {}, "bo", db => db.names.put("ann", "Ann"))
}

test "nobody is given a name like another's" {
  var before = State {}
  before.names.put("ann", "Ann's Tractors")
  alike: UserName = each("Ann's Tractors", "ANN'S TRACTORS", " Ann's \t Trac\u{ad}tors")
  expect not is_allowed(before, "cora", db => db.names.put("bo", alike))
  expect is_allowed(before, "cora", db => db.names.put("ann", alike))
  expect is_allowed(before, "cora", db => db.names.put("bo", "Ann's Tractors II"))
}

// ## Seasons

test "only a coordinator can create or change a season" {
  expect is_allowed(State {}, "cora", db => db.seasons.put("wheat", wheat()))
  expect not is_allowed(State {}, each("ann", ""), db => db.seasons.put("wheat", wheat()))
}

test "a season's terms are fixed once scoring has opened" {
  richer = Terms { ..wheat().terms, points: 200 }
  expect may_become(:draft, Season { ..wheat(), terms: richer })
  expect may_become(:scoring, Season { ..wheat(:scoring), name: "Corn" })
  expect not may_become(:scoring, Season { ..wheat(:scoring), terms: richer })
  expect not may_become(:scoring, wheat(:draft))
}

test "credits, obligations and sales never change once scoring has closed" {
  expect may_become(closed(), Season { ..wheat(closed()), name: "Corn" })
  expect not may_become(closed(), wheat(:scoring))
  expect not may_become(
    closed(),
    wheat(:closed(Settlement { credits: [11, 9], obligations: [15, 5] })),
  )
  expect not may_become(
    closed(),
    wheat(:closed(Settlement { credits: [10, 10], obligations: [14, 6] })),
  )
  swapped = Roster.of(wheat().roster.reversed()) else never
  expect not may_become(closed(), Season { ..wheat(closed()), roster: swapped })
  expect not is_allowed(with_wheat(closed()), "cora", db => db.seasons.remove("wheat"))
}

fn hand_in(edit db: State, dealer_id: Str, scores: List<Score>) {
  db.ballots.put(("wheat", dealer_id), Private(dealer_id, Ballot { scores }))
}

// Returns whether the rules let scoring close with these figures, after Ann alone has scored.
fn may_close(
  credits: List<Int>,
  obligations: List<Int>,
  sold: (Machines, Machines) = (3, 1),
) -> Bool {
  var before = with_wheat(:scoring)
  hand_in(edit before, "ann", [60, 40])
  season = wheat(:closed(Settlement { credits, obligations }), sold)
  is_allowed(before, "cora", db => db.seasons.put("wheat", season))
}

test "a night's credit is the base credit plus its dealers' points" {
  expect may_close([70, 50], [90, 30])
  expect not may_close([50, 70], [90, 30])
  expect not may_close([60, 40], [75, 25])
  expect not may_close([10, 10], [15, 5])
}

test "the ballot of a dealer who was taken off the season can't be counted" {
  var before = with_wheat(:scoring)
  hand_in(edit before, "di", [60, 40])
  counted = Settlement { credits: [70, 50], obligations: [90, 30] }
  expect is_allowed(before, "cora", db => db.seasons.put("wheat", wheat(closed())))
  expect not is_allowed(before, "cora", db => db.seasons.put("wheat", wheat(:closed(counted))))
}

test "obligations add up to the credits, in proportion to sales" {
  expect not may_close([70, 50], [60, 60])
  expect not may_close([70, 50], [89, 31])
}

test "a leftover credit goes to whoever was rounded down the most, or the earlier of two" {
  // The exact shares of 120 are 34.29 and 85.71.
  expect may_close([70, 50], [34, 86], sold: (2, 5))
  expect not may_close([70, 50], [35, 85], sold: (2, 5))

  // Here they're 22.5 and 97.5.
  expect may_close([70, 50], [23, 97], sold: (3, 13))
  expect not may_close([70, 50], [22, 98], sold: (3, 13))
}

// ## Ballots

test "only a dealer sets their scores, and only while scoring is open" {
  var open = with_wheat(:scoring)
  expect is_allowed(open, "ann", db => hand_in(edit db, "ann", [60, 40]))
  expect not is_allowed(open, each("bo", "cora"), db => hand_in(edit db, "ann", [60, 40]))
  expect not is_allowed(open, "di", db => hand_in(edit db, "di", [60, 40]))
  expect not is_allowed(with_wheat(each(:draft, closed())), "ann", db => hand_in(edit db, "ann", [
    60, 40,
  ]))

  hand_in(edit open, "ann", [60, 40])
  expect not is_allowed(open, "cora", db => db.ballots.remove(("wheat", "ann")))
}

test "a deleted season's scores go with it" {
  var open = with_wheat(:scoring)
  hand_in(edit open, "ann", [60, 40])
  expect not is_allowed(open, "cora", db => db.seasons.remove("wheat"))
  expect is_allowed(open, "cora", db => {
    db.seasons.remove("wheat")
    db.ballots.remove(("wheat", "ann"))
  })
}

test "a dealer spends exactly the season's points" {
  wrong: List<List<Score>> = [[60, 39], [60, 41], [100], [60, 40, 0]]
  for scores in wrong {
    expect not is_allowed(with_wheat(:scoring), "ann", db => hand_in(edit db, "ann", scores))
  }
}

// ## Nights

fn give(edit db: State, day: Int, dealer_id: Str) {
  db.duties.put(("wheat", march(day)), Duty { dealer_id })
}

fn with_anns_night() -> State {
  var db = with_wheat(closed())
  give(edit db, 20, "ann")
  db
}

test "a night stays with its first claimer unless they want cover" {
  var offered = with_anns_night()
  offer(edit offered, 20, "ann")
  expect is_allowed(offered, "bo", db => give(edit db, 20, "bo"))
  expect is_allowed(with_anns_night(), "bo", db => give(edit db, 21, "bo"))
  expect not is_allowed(with_anns_night(), each("ann", "bo", "cora"), db => give(edit db, 20, "bo"))
}

fn offer(edit db: State, day: Int, dealer_id: Str) {
  db.duties.put(("wheat", march(day)), Duty { dealer_id, wants_cover: true })
}

test "only its holder can ask for cover on a night, or take the request back" {
  var db = with_anns_night()
  expect is_allowed(db, "ann", after => offer(edit after, 20, "ann"))
  expect not is_allowed(db, "cora", after => offer(edit after, each(20, 21), "ann"))

  offer(edit db, 20, "ann")
  expect is_allowed(db, "ann", after => give(edit after, 20, "ann"))
  expect not is_allowed(db, "cora", after => give(edit after, 20, "ann"))

  // A coordinator can find cover, but the request doesn't pass to the new holder.
  expect is_allowed(db, "cora", after => give(edit after, 20, "bo"))
  expect not is_allowed(db, "cora", after => offer(edit after, 20, "bo"))
}

test "a dealer only claims or frees their own nights" {
  expect is_allowed(with_anns_night(), "cora", db => give(edit db, 21, "bo"))
  expect not is_allowed(with_anns_night(), "bo", db => offer(edit db, 20, "ann"))
  expect not is_allowed(with_anns_night(), "ann", db => give(edit db, 21, "bo"))
  expect not is_allowed(with_anns_night(), "bo", db => db.duties.remove(("wheat", march(20))))
}

test "a dealer can't change a night that has begun, or drop one that's near" {
  expect is_allowed(with_anns_night(), "bo", day: 21, db => give(edit db, 21, "bo"))
  expect not is_allowed(with_anns_night(), "bo", day: 22, db => give(edit db, 21, "bo"))
  expect is_allowed(with_anns_night(), "ann", day: 13, db => db.duties.remove(("wheat", march(20))))
  expect not is_allowed(
    with_anns_night(),
    "ann",
    day: 14,
    db => db.duties.remove(("wheat", march(20))),
  )
}

test "from 6 pm on its date, a coordinator can change a night and a dealer can't" {
  var before = with_anns_night()
  offer(edit before, 20, "ann")
  (day, hour, has_begun) = each((20, 5, false), (20, 17, false), (20, 18, true), (21, 5, true))
  for dealer in ["ann", "bo"] {
    expect is_allowed(before, dealer, day: day, hour: hour, db => give(edit db, 20, dealer))
      == not has_begun
  }

  expect is_allowed(before, "cora", day: day, hour: hour, db => give(edit db, 20, "bo"))
}

// Returns a state in which Bo owes this much, and each of the two nights is worth 10.
fn with_bo_owing(owed: Int) -> State {
  with_wheat(:closed(Settlement { credits: [10, 10], obligations: [20 - owed, owed] }))
}

test "a dealer whose share is covered can't claim an open night that's far off" {
  (owed, is_covered) = each((9, true), (10, true), (11, false))
  var before = with_bo_owing(owed)
  expect is_allowed(before, "bo", db => for day in [20, 21] { give(edit db, day, "bo") })
    == not is_covered

  give(edit before, 20, "bo")
  expect is_allowed(before, "bo", day: 15, hour: 5, db => give(edit db, 21, "bo")) == not is_covered
  expect is_allowed(before, "bo", day: 15, hour: 6, db => give(edit db, 21, "bo"))
  expect is_allowed(before, "cora", db => give(edit db, 21, "bo"))
  offer(edit before, 21, "ann")
  expect is_allowed(before, "bo", db => give(edit db, 21, "bo"))
}

test "a dealer who owes nothing at all can't claim a night that's far off" {
  expect not is_allowed(with_bo_owing(0), "bo", db => give(edit db, 20, "bo"))
  expect is_allowed(with_bo_owing(1), "bo", db => give(edit db, 20, "bo"))
}

test "a disabled dealer is only given nights that are over" {
  (is_disabled, hour) = (each(false, true), each(5, 6))
  var tx =
    saved_state.fake_tx("cora", march(21).start_of_day() + 1h * hour, Role.coordinator.rank())
  dealer_id =
    copy members.add_account(edit tx, "di@example.com", members.no_password(), database).id
  if is_disabled {
    members.disable(edit tx, dealer_id, members.allowed_by_app(), database)
  }

  var before = State {}
  roster =
    Roster.of([Entry { dealer_id: "ann", machines: 3 }, Entry { dealer_id, machines: 1 }].list())
  before.seasons.put("wheat", Season { ..wheat(closed()), roster: roster else never })
  var after = copy before
  give(edit after, 20, dealer_id)
  saved_state.run_rules(before, after, edit tx)
  expect (tx.broken_rule is none) == (not is_disabled or hour == 6)
}

// ## Deals

fn deal_on(day: Int) -> Deal {
  Deal { day: march(day), at: march(day).start_of_day() + 12h }
}

fn with_deal(deal: Deal = deal_on(5)) -> State {
  var db = with_wheat(closed())
  db.deals.put("wheat", deal)
  db
}

// Returns whether the rules let scoring close with this deal, at noon on March 1.
fn may_close_with(deal: Deal) -> Bool {
  is_allowed(with_wheat(:scoring), "cora", db => {
    db.seasons.put("wheat", wheat(closed()))
    db.deals.put("wheat", deal)
  })
}

test "a deal is set at the close, for a noon that's to come and isn't after the first night" {
  expect may_close_with(deal_on(each(2, 20))) and not may_close_with(deal_on(each(1, 21)))
  expect not may_close_with(Deal { ..deal_on(5), at: deal_on(6).at })
  expect not may_close_with(Deal { ..deal_on(5), is_done: true })
  before = with_wheat(each(:scoring, closed()))
  expect not is_allowed(before, "cora", db => db.deals.put("wheat", deal_on(5)))
  expect not is_allowed(with_deal(), "cora", db => db.deals.remove("wheat"))
}

test "only a coordinator moves a deal, before its time and to a later day" {
  expect is_allowed(with_deal(), "cora", day: 5, hour: 11, db => db.deals.put("wheat", deal_on(20)))
  expect not is_allowed(with_deal(), "cora", day: 5, db => db.deals.put("wheat", deal_on(6)))
  expect not is_allowed(with_deal(), "cora", db => db.deals.put("wheat", deal_on(each(4, 21))))
  expect not is_allowed(with_deal(), each("", "ann"), db => db.deals.put("wheat", deal_on(6)))
}

test "a deal is ahead until its noon, and then due until it's done" {
  deal = deal_on(5)
  expect with_deal().deal_status("wheat", deal.at - 1ms) == :ahead(deal)
  expect with_deal().deal_status("wheat", deal.at) == :due(deal)
  now = each(deal.at - 1ms, deal.at)
  expect with_deal(Deal { ..deal, is_done: true }).deal_status("wheat", now) == :done
  expect with_wheat(closed()).deal_status("wheat", now) == :no_deal
}

fn wish(edit db: State, dealer_id: Str, days: [Int]) {
  db.wish_lists.put(("wheat", dealer_id), Private(dealer_id, WishList { nights: days.map(march) }))
}

fn finish_deal(edit db: State) { db.deals.put("wheat", Deal { ..deal_on(5), is_done: true }) }

test "a season is dealt at most once, and only a coordinator can deal it early" {
  expect is_allowed(with_deal(), "", day: 5, db => finish_deal(edit db))
  expect not is_allowed(with_deal(), each("", "ann"), day: 5, hour: 11, db => finish_deal(edit db))
  expect is_allowed(with_deal(), "cora", db => finish_deal(edit db))
  done = with_deal(Deal { ..deal_on(5), is_done: true })
  expect not is_allowed(done, "cora", db => db.deals.put("wheat", deal_on(each(5, 6))))
  expect not is_allowed(done, "cora", db => db.deals.remove("wheat"))
}

// Returns whether the rules let the deal make this edit, whether or not a coordinator sets it off.
fn may_deal(before: State, day: Int = 5, make_edit: fn(edit State)) -> Bool {
  is_allowed(before, each("", "cora"), day: day, db => {
    make_edit(edit db)
    finish_deal(edit db)
  })
}

test "the deal only gives a dealer open nights from their own list" {
  var before = with_deal()
  wish(edit before, "ann", [20])
  expect may_deal(before, db => give(edit db, 20, "ann"))
  expect not may_deal(before, db => give(edit db, 21, "ann"))
  expect not may_deal(before, day: 21, db => give(edit db, 20, "ann"))

  offer(edit before, 20, "bo")
  expect not may_deal(before, db => give(edit db, 20, "ann"))
  expect not may_deal(before, db => db.duties.remove(("wheat", march(20))))
}

test "a change with no author can only give a night out as the deal" {
  var before = with_deal(Deal { ..deal_on(5), is_done: each(false, true) })
  wish(edit before, "ann", [20])
  expect not is_allowed(before, "", day: 5, db => give(edit db, 20, "ann"))
}

test "each night that's dealt leaves its dealer nearer to zero" {
  (owed, most) = each((0, 0), (5, 0), (6, 1), (15, 1), (16, 2))
  var before = with_bo_owing(owed)
  before.deals.put("wheat", deal_on(5))
  wish(edit before, "bo", [20, 21])
  expect may_deal(before, db => give(edit db, 20, "bo")) == (most >= 1)
  expect may_deal(before, db => for day in [20, 21] { give(edit db, day, "bo") }) == (most == 2)
  give(edit before, 20, "bo")
  expect may_deal(before, db => give(edit db, 21, "bo")) == (most == 2)
}

test "no dealer can claim an open night until the deal is done" {
  expect not is_allowed(with_deal(), "ann", day: each(1, 6), db => give(edit db, 20, "ann"))
  expect is_allowed(with_deal(), "cora", db => give(edit db, 20, "ann"))
  done = with_deal(Deal { ..deal_on(5), is_done: true })
  expect is_allowed(done, "ann", db => give(edit db, 20, "ann"))
}

// ## Wish lists

test "only a dealer sets their wish list, and only before the deal's time" {
  var before = with_deal()
  expect is_allowed(before, "ann", day: 5, hour: 11, db => wish(edit db, "ann", [21, 20]))
  expect not is_allowed(before, "ann", day: 5, db => wish(edit db, "ann", [20]))
  expect not is_allowed(before, each("bo", "cora"), db => wish(edit db, "ann", [20]))
  expect not is_allowed(before, "di", db => wish(edit db, "di", [20]))
  for too_late in [with_wheat(closed()), with_deal(Deal { ..deal_on(5), is_done: true })] {
    expect not is_allowed(too_late, "ann", db => wish(edit db, "ann", [20]))
  }

  wish(edit before, "ann", [20])
  expect not is_allowed(before, "cora", db => db.wish_lists.remove(("wheat", "ann")))
}

test "a wish list has only its season's nights, and none twice" {
  expect is_allowed(with_deal(), "ann", db => wish(edit db, "ann", []))
  expect not is_allowed(with_deal(), "ann", db => wish(edit db, "ann", [20, each(19, 20, 22)]))
}

// ## Reminders

fn remind(edit db: State, at: Moment) { db.reminders.put(("wheat", "ann"), at) }

test "only a coordinator reminds a dealer, and not twice within an hour for one season" {
  noon = march(1).start_of_day() + 12h
  var before = with_deal()
  expect is_allowed(before, "cora", db => remind(edit db, noon))
  expect not is_allowed(before, each("", "ann", "bo"), db => remind(edit db, noon))
  expect not is_allowed(before, "cora", db => remind(edit db, noon - 1h))

  (last, is_due) = each((noon - 1h, true), (noon - 1h + 1ms, false), (noon + 2h, false))
  remind(edit before, last)
  expect is_allowed(before, "cora", db => remind(edit db, noon)) == is_due
  expect not is_allowed(before, "cora", db => db.reminders.remove(("wheat", "ann")))
}

// ## History

test "the history is only added to" {
  var before = with_anns_night()
  event = Event {
    at: Moment.epoch(),
    user_id: "ann",
    night: march(20),
    was: none,
    became: Duty { dealer_id: "ann" },
  }

  before.history.put(("wheat", "1"), event)
  expect not is_allowed(before, "cora", db => db.history.remove(("wheat", "1")))
}

// Returns whether the rules let `user_id` be listed this many times for one night.
fn may_be_listed(user_id: Str, times: Int) -> Bool {
  event = Event { at: Moment.epoch(), user_id, night: march(20), was: none, became: none }
  is_allowed(with_wheat(closed()), user_id, db => {
    for i in 0..times { db.history.put(("wheat", "{i}"), event) }
  })
}

test "a dealer only changes a night so many times" {
  expect may_be_listed("ann", 100) and not may_be_listed("ann", 101)
  expect may_be_listed("cora", 101)
}

// ## For `State.invariants`

test "only a closed season's dealers hold its nights" {
  expect not is_allowed(with_wheat(:scoring), "ann", db => give(edit db, 20, "ann"))
  expect not is_allowed(with_wheat(closed()), "ann", db => give(edit db, each(19, 22), "ann"))
  expect not is_allowed(with_wheat(closed()), "di", db => give(edit db, 20, "di"))
}
