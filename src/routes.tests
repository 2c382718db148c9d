// Plays generated seasons through the real routes and on a plain model, which is written from
// NOTES.md and shares no code with the server. This covers what lies between the proofs, such as
// the clock and restarts.
import calls { Seen }
import server/scenarios { Checkpoint, TestClient, checkpoint, kill, start, wait }
import ./main { play }
import ./nights { Holder }
import ./testing/dates { march, wait_until }
import ./testing/mailbox { mail }
import ./testing/scenes { Scene, scoring_scene }
import ./testing/steps { claim_of, closing_call, reminding_call, score, set_sales, wish }
import ./testing/users { disabling_call, id_of, signed_in }

type Dealer = ann | bo | cy
type Points = Int where 0 <= it <= 100
type Sold = Int where 1 <= it <= 4  // so that there are often ties

// A dealer who scores puts `points` on the 19th, and the rest on the 20th.
data Start { points: Points?, sold: Sold }

// In these seasons, Ann is a coordinator as well as a dealer.
table Boss | shown_as: Str {
  cora     | "Coordinator"
  ann      | "ann"
}

// With only two of the five nights in play, steps often meet on one.
type Day = Int where 19 <= it <= 20

// Days in March. The notice for those nights runs out after the 12th and the 13th.
type Today = Int where 12 <= it <= 21

// On each side of when a night ends, and of when one begins.
table Hour       | number: Int {
  last_of_night  | 5
  first_of_day   | 6
  last_of_day    | 17
  first_of_night | 18
}

// A deal can be on any of these days but the last.
type DealDay = Int where 15 <= it <= 19

// Each night is on a list if it has a rank, and the lowest rank comes first.
type Ranks = [u8?; 5]

fn days_by(ranks: Ranks) -> List<Int> {
  days: List<Int> = [18, 19, 20, 21, 22]
  days.filter(day => ranks[day - 18] is not none).sorted_by(day => ranks[day - 18] else 0)
}

type Step =
  | claim_night(Dealer, Day)
  | give_back(Dealer, Day)
  | want_cover(Dealer, Day, Bool)
  | assign(Boss, Dealer, Day)
  | free(Boss, Day)
  | disable(Dealer)
  | enable(Dealer)
  | wish(Dealer, Ranks)
  | put_off(Boss, DealDay)
  | deal_now(Boss)
  | remind(Boss, Dealer)
  | skip_to(Today, Hour)
  | be_down_until(Today, Hour)
  | restart

type Steps = List<Step> where it.size <= 30

data Held { by: Dealer, wants_cover: Bool = false }

data Model {
  dealers: List<Dealer>,
  credits: List<Int> = [10, 10, 10, 10, 10],  // from the 18th
  obligations: List<Int> = [],
  clock: (Int, Int) = (1, 9),    // the day and the hour
  held: Map<Int, Held> = Map(),  // by day
  disabled: Set<Dealer> = Set(),
  deal_day: Int? = none,  // until it's done
  lists: Map<Dealer, List<Int>> = Map(),
  reminded: Map<Dealer, Int> = Map(),  // when, in milliseconds
  step_began: Int = 0,                 // likewise
  activity: List<Text> = [],
}

fn Model.has_begun(self, day: Int) -> Bool { @clock >= (day, 18) }

fn Model.is_over(self, day: Int) -> Bool { @clock >= (day + 1, 6) }

// Until 6 in the morning, the days are counted from the evening before.
fn Model.is_far_off(self, day: Int) -> Bool { @clock < (day - 6, 6) }

fn Model.left(self, dealer: Dealer) -> Int {
  claimed = @held.map((day, held) => if held.by == dealer { @credits[day - 18] } else { 0 })
  @obligations[Int(dealer)] - claimed.sum()
}

fn Model.is_shut_out(self, step: Step) -> Bool {
  match step {
    :claim_night(dealer, _)
      | :give_back(dealer, _)
      | :want_cover(dealer, _, _)
      | :wish(dealer, _) => @disabled.has(dealer)
    :assign(:ann, _, _) | :free(:ann, _) | :put_off(:ann, _) | :deal_now(:ann) | :remind(:ann, _) =>
      @disabled.has(:ann)
    else => false
  }
}

fn Model.accepts(self, step: Step) -> Bool {
  match step {
    :claim_night(dealer, day) => @may_have(dealer, day)
      and not @has_begun(day)
      and (@left(dealer) > 0 or @held.has(day) or not @is_far_off(day))
      and (@deal_day is none or @held.has(day))
    :give_back(dealer, day) => @held.get(day)?.by == dealer and @is_far_off(day)
    :want_cover(dealer, day, _) => @held.get(day)?.by == dealer and not @has_begun(day)
    :assign(_, dealer, day) =>
      @may_have(dealer, day) and (@is_over(day) or not @disabled.has(dealer))
    :free(_, day) => @held.has(day)
    :wish(dealer, _) => @deal_day is not none and @dealers.has(dealer)
    :put_off(_, day) => @deal_day is some(planned) and planned < day <= 18
    :deal_now(_) =>
      @deal_day is not none and @dealers.all(it => @lists.has(it) or @disabled.has(it))
    :remind(_, dealer) => @deal_day is not none
      and @dealers.has(dealer)
      and not @disabled.has(dealer)
      and @step_began >= (@reminded.get(dealer) else 0) + 1h.ms()
    :disable(_) | :enable(_) | :skip_to(_, _) | :be_down_until(_, _) | :restart => true
  }
}

fn Model.may_have(self, dealer: Dealer, day: Int) -> Bool {
  if not @dealers.has(dealer) { return false }
  held = @held.get(day) else return true
  held.wants_cover and held.by != dealer
}

fn Model.apply(edit self, step: Step) {
  before = copy @held
  match step {
    :claim_night(by, day) | :assign(_, by, day) => @held[day] = Held { by }
    :want_cover(by, day, wants_cover) => @held[day] = Held { by, wants_cover }
    :give_back(_, day) | :free(_, day) => _ = @held.swap_remove(day)
    :disable(dealer) => {
      @disabled.add(dealer)
      for day, held in before {
        if held.by == dealer and not @has_begun(day) { _ = @held.swap_remove(day) }
      }
    }
    :enable(dealer) => _ = @disabled.swap_remove(dealer)
    :wish(dealer, ranks) => @lists[dealer] = days_by(ranks)
    :put_off(_, day) => @deal_day = day
    :deal_now(_) => return @deal()
    :remind(_, dealer) => @reminded[dealer] = @step_began
    :skip_to(day, hour) | :be_down_until(day, hour) => {
      if (day, hour.number) <= @clock { return }
      if @deal_day is some(due) and (day, hour.number) >= (due, 12) {
        @clock = if step is :skip_to(_, _) { (due, 12) } else { (day, hour.number) }
        @deal()
      }

      @clock = (day, hour.number)
      return
    }
    :restart => {}
  }

  for day in 18..=22 {
    if @held.get(day) != before.get(day) {
      @activity.push(line_for(step, day, before.get(day)?.by))
    }
  }
}

fn Model.deal(edit self) {
  @deal_day = none
  var whole = 1  // in so many parts that every dealer's fraction is a whole number of them
  for owed in @obligations { whole *= owed }
  loop {
    var choices = List<(Int, Int, Int, Int, Int)>()
    for i, dealer in @dealers {
      if @disabled.has(dealer) { continue }
      (left, owed) = (@left(dealer), @obligations[i])
      for rank, day in @lists.get(dealer) else [] {
        if not @held.has(day) and not @has_begun(day) and @credits[day - 18] < 2 * left {
          choices.push((-left * whole / owed, -owed, i, rank, day))
        }
      }
    }

    (_, _, i, _, day) = choices.min() else return
    @held[day] = Held { by: @dealers[i] }
    @activity.push("  {day} was dealt to {@dealers[i].name}")
  }
}

// What the activity list says of a step that changed this night.
fn line_for(step: Step, day: Int, last_holder: Dealer?) -> Text {
  had = last_holder?.name else ""
  match step {
    :claim_night(dealer, _) if last_holder is none => "{dealer.name} claimed {day}"
    :claim_night(dealer, _) => "{dealer.name} took over {day} from {had}"
    :give_back(dealer, _) => "{dealer.name} gave back {day}"
    :want_cover(dealer, _, true) => "{dealer.name} asked for cover on {day}"
    :want_cover(dealer, _, false) => "{dealer.name} kept {day} after all"
    :assign(boss, dealer, _) => "{boss.shown_as} assigned {day} to {dealer.name}"
    :free(boss, _) => "{boss.shown_as} freed {day}, which {had} had"
    :disable(_) => "Coordinator freed {day}, which {had} had"
    else => panic("that changes no night, unless by a deal")
  }
}

// Hands the credits out one at a time, each to whoever is furthest below their exact share.
fn shares_of(total: Int, sold: [Int]) -> List<Int> {
  var owed = List.filled(sold.size, 0)
  for _ in 0..total {
    behind = List.filled_by(sold.size, i => total * sold[i] - owed[i] * sold.sum())
    owed[behind.find(behind.max() else never) else never] += 1
  }

  owed
}

fn client_of(scene: Scene, dealer: Dealer) -> TestClient {
  match dealer {
    :ann => scene.ann
    :bo => scene.bo
    :cy => scene.cy
  }
}

fn client_of_boss(scene: Scene, boss: Boss) -> TestClient {
  if boss is :ann { scene.ann } else { scene.cora }
}

fn sign_in_again(edit scene: Scene, dealer: Dealer) {
  match dealer {
    :ann => scene.ann = signed_in("ann")
    :bo => scene.bo = signed_in("bo")
    :cy => scene.cy = signed_in("cy")
  }
}

fn take_step(scene: Scene, step: Step, model: Model) {
  Scene { cora, id, .. } = scene
  match step {
    :claim_night(dealer, day) => client_of(scene, dealer).send(claim_of(id, day))
    :give_back(dealer, day) =>
      client_of(scene, dealer).send(Server.claiming.give_back(id, march(day)))
    :want_cover(dealer, day, is_wanted) =>
      client_of(scene, dealer).send(Server.claiming.set_wants_cover(id, march(day), is_wanted))
    :assign(boss, dealer, day) => client_of_boss(scene, boss)
      .send(Server.assigning.assign(id, march(day), id_of(cora, dealer.name)))
    :free(boss, day) => {
      shown = cora.send(Server.nights.list(id))[day - 18].holder
      seen = Seen.of(shown else Holder { id: "", name: "", wants_cover: false })
      client_of_boss(scene, boss).send(Server.assigning.free(id, march(day), seen))
    }
    :disable(dealer) => cora.send(disabling_call(cora, dealer.name))
    :enable(dealer) => cora.send(Server.people.enable(id_of(cora, dealer.name)))
    :skip_to(day, hour) => if (day, hour.number) > model.clock {
      wait_until(day, "{hour.number.zero_pad(2)}:00")
    }
    :wish(dealer, ranks) => wish(client_of(scene, dealer), id, days_by(ranks))
    :put_off(boss, day) => client_of_boss(scene, boss).send(Server.dealing.put_off(id, march(day)))
    :deal_now(boss) => client_of_boss(scene, boss).send(Server.dealing.deal_now(id))
    :remind(boss, dealer) => client_of_boss(scene, boss).send(reminding_call(cora, id, dealer.name))
    :be_down_until(day, hour) => {
      kill()
      take_step(scene, :skip_to(day, hour), model)
      start([])
      wait(1s)
    }
    :restart => {
      kill()
      start([])
    }
  }
}

fn expect_to_match(scene: Scene, model: Model) {
  Scene { cora, id, .. } = scene
  listed = cora.send(Server.nights.list(id))
  expect listed.map(night => night.credit) == model.credits
  for i, night in listed {
    held = model.held.get(18 + i)
    expect night.date == march(18 + i) and night.holder?.name == held?.by.name
    expect night.holder?.wants_cover == held?.wants_cover
  }

  dealers = cora.send(Server.standings.list(id))
  expect dealers.map(dealer => dealer.obligation) == model.obligations
  for i, dealer in model.dealers {
    expect dealers[i].name == dealer.name and dealers[i].left == model.left(dealer)
    expect dealers[i].has_wish_list == model.lists.has(dealer)
  }

  open_nights = listed.filter(night => night.holder is none)
  expect dealers.sum(dealer => dealer.left) == open_nights.sum(night => night.credit)
  lines = cora.send(Server.history.list(id, "")).lines.reversed()
  expect lines.map(it => "{it.who else ""} {it.opening} {it.night.day}{it.ending}")
    == model.activity
}

// Returns the numbers in each of someone's mails whose subject begins this way.
fn numbers_mailed(name: Str, subject: Str, since: Checkpoint) -> List<List<Int>> {
  mail(name, since)
    .filter(text => text.starts_with(subject))
    .map(text => text.replace(":", "").words().list().filter_map(word => word.to_int()))
}

fn expect_reminder(model: Model, boss: Boss, dealer: Dealer, since: Checkpoint) {
  var heading: List<Int> = [model.deal_day else panic("there's no deal to come")]
  if model.left(dealer) != 0 { heading.push(model.left(dealer).abs()) }
  days = model.lists.get(dealer) else []
  var list = days.flat_map(day => [day, model.credits[day - 18]].list())
  if not days.is_empty() { list.push(days.sum(day => model.credits[day - 18])) }

  sender = if boss is :cora { "admin" } else { "ann" }
  expect numbers_mailed(dealer.name, "Reminder", since) == [heading + list]
  expect numbers_mailed(sender, "Copy", since) == if sender == dealer.name { [] } else { [heading] }
}

fn play_season(starts: [Start; 3], is_cy_taken_off: Bool, deal_day: Int?, steps: [Step]) {
  play(() => {
    var scene = scoring_scene()
    var model = Model { dealers: if is_cy_taken_off { [:ann, :bo] } else { [:ann, :bo, :cy] } }
    for dealer in Dealer.all {
      points = starts[Int(dealer)].points else continue
      score(client_of(scene, dealer), scene.id, [0, points, 100 - points, 0, 0])
      if model.dealers.has(dealer) {
        model.credits[1] += points
        model.credits[2] += 100 - points
      }
    }

    sold = model.dealers.map(dealer => (dealer.name, Int(starts[Int(dealer)].sold)))
    set_sales(scene.cora, scene.id, sold)
    scene.cora.send(closing_call(scene.cora, scene.id, deal_day.map(march)))
    scene.cora.send(Server.people.set_role(id_of(scene.cora, "ann"), :coordinator))
    model.obligations = shares_of(model.credits.sum(), sold.map(it => it.1))
    model.deal_day = deal_day
    expect_to_match(scene, model)
    for step in steps {
      since = checkpoint()
      model.step_began = since.at
      if model.is_shut_out(step) {
        expect take_step(scene, step, model) fails e and e.kind is :signed_out
      } else if model.accepts(step) {
        take_step(scene, step, model)
        if step is :enable(dealer) { sign_in_again(edit scene, dealer) }
        if step is :remind(boss, dealer) { expect_reminder(model, boss, dealer, since) }
        model.apply(step)
      } else {
        expect take_step(scene, step, model) fails e and e.kind is :invalid | :not_found
      }

      expect_to_match(scene, model)
    }
  })
}

test "a whole season agrees with a plain model" (
  starts: [Start; 3],
  is_cy_taken_off: Bool,
  first_day: Today,
  first_hour: Hour,
  steps: Steps,
) with scenarios {
  set_time_limit(2m)
  play_season(starts, is_cy_taken_off, none, [Step.skip_to(first_day, first_hour)] + steps)
}

test "a whole season with a deal agrees with a plain model" (
  starts: [Start; 3],
  is_cy_taken_off: Bool,
  deal_day: DealDay,
  lists: [Ranks; 3],
  steps: Steps,
) with scenarios {
  set_time_limit(2m)
  wishing = Dealer.all.map(dealer => Step.wish(dealer, lists[Int(dealer)]))
  to_the_end = [Step.skip_to(21, :first_of_day)]
  play_season(starts, is_cy_taken_off, min(deal_day, 18), wishing + steps + to_the_end)
}
