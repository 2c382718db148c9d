import ./testing/dates { march }

// A dealer's obligation, what they have left, and the days in March that they list.
type Player = (Int, Int, List<Int>)

// Returns each turn's dealer and day. `credits` starts with the 18th.
fn dealt(credits: [Int], players: [Player]) -> List<(Int, Int)> {
  var open = Map<Date, Int>()
  for i, credit in credits { open[march(18 + i)] = credit }
  hands = players.map(((obligation, left, days)) => {
    Hand { obligation, left, wishes: days.map(march) }
  })

  take_turns(hands, open).map(turn => (Int(turn.hand), Int(turn.night.day)))
}

test "a night only fits if its credit is less than twice what's left" {
  expect dealt([120, 119], [(60, 60, [18, 19])]) == [(0, 19)]
  expect dealt([1], [each((0, 0, [18].list()), (9, 0, [18].list()), (9, -5, [18].list()))]) == []
  expect dealt([1], []) == []
}

test "the turn goes to the largest fraction left, and not to the most left" {
  expect dealt([10], [(124, 59, [18]), (74, 44, [18])]) == [(1, 18)]
}

test "fractions that are too close for a float to tell apart are still compared exactly" {
  expect dealt([10], [(999_999_998, 999_999_997, [18]), (999_999_999, 999_999_998, [18])])
    == [(1, 18)]
  expect dealt([10], [(999_999_999, 499_999_999, [18]), (999_999_997, 499_999_998, [18])])
    == [(0, 18)]
  expect dealt([10], [(999_999_999, 500_000_000, [18]), (999_999_997, 499_999_999, [18])])
    == [(1, 18)]
}

test "a tie goes to the larger obligation, and then to the earlier dealer" {
  expect dealt([10], [(40, 20, [18]), (60, 30, [18]), (60, 30, [18])]) == [(1, 18)]
}

test "a dealer whom nothing fits is passed over, and the others go on" {
  expect dealt([10, 10, 500], [(200, 200, [20]), (30, 30, [19, 18])]) == [(1, 19), (1, 18)]
}

// These are small, so that there are often ties, and nights that only just fit.
type Amount = Int where 1 <= it <= 6
type Day = Int where 18 <= it <= 23  // The last of these can't be dealt.

type Held = Int where 0 <= it <= 6
data Entrant { obligation: Amount, held: Held, days: List<Day> }

// Every obligation divides 60, so the model can count in sixtieths.
fn by_the_book(credits: [Int], players: [Player]) -> List<(Int, Int)> {
  var turns = List<(Int, Int)>()
  loop {
    var choices = List<(Int, Int, Int, Int, Int)>()
    for i, (obligation, had_left, days) in players {
      left = had_left - turns.filter(turn => turn.0 == i).sum(turn => credits[turn.1 - 18])
      for rank, day in days {
        if day < 23 and not turns.any(turn => turn.1 == day) and credits[day - 18] < 2 * left {
          choices.push((-left * 60 / obligation, -obligation, i, rank, day))
        }
      }
    }

    (_, _, dealer, _, day) = choices.min() else return turns
    turns.push((dealer, day))
  }
}

test "the turns agree with a plain model" (amounts: [Amount; 5], entrants: [Entrant; 4]) {
  credits = amounts.map(amount => Int(amount))
  players: List<Player> = entrants.map(it => {
    (Int(it.obligation), it.obligation - it.held, it.days.map(day => Int(day)))
  })

  expect dealt(credits, players) == by_the_book(credits, players)
}
