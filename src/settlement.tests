import decimal
import ./season { Entry, Machines }
import ./testing/dates { march }

fn roster_of(sold: [Machines]) -> Roster {
  Roster.of(List.filled_by(sold.size, i => Entry { dealer_id: "{i}", machines: sold[i] }))
    else never
}

fn three_nights() -> Terms {
  Terms { first_night: march(1), last_night: march(3), zone: "UTC" }
}

test "credits and obligations match an example that was worked by hand" {
  ballots = [Ballot { scores: [70, 30, 0] }, Ballot { scores: [15, 85, 0] }]
  settled = settle(three_nights(), roster_of([50, 30, 21]), ballots)
  expect settled.credits == [95, 125, 10]

  // The exact shares of 230 are 113.86, 68.32 and 47.82.
  expect settled.obligations == [114, 68, 48]
}

test "with no scores every night has the base credit, and a tie goes to the earlier dealers" {
  settled = settle(three_nights(), roster_of([7, 7, 7, 7]), [])
  expect settled.credits == [10, 10, 10] and settled.obligations == [8, 8, 7, 7]
}

test "a tiny dealer beside a huge one may owe nothing" {
  expect settle(three_nights(), roster_of([1, 1_000_000]), []).obligations == [0, 30]
}

test "selling more never means owing less" (total: u16, first: Machines, rest: List<Machines>) {
  sold = ([first] + rest).map(machines => Int(machines))
  owed = apportion(total, sold)
  for i in 0..sold.size {
    for j in 0..sold.size { expect sold[i] <= sold[j] or owed[i] >= owed[j] }
  }
}

// With so few sizes of dealer, most inputs have a tie.
type FewMachines = Int where 1 <= it <= 4

test "shares match the standard library's, ties and all" (
  total: u16,
  small: List<FewMachines>,
  last: Machines,
) {
  sold = small.map(machines => Int(machines)) + [Int(last)]
  expect apportion(total, sold) == decimal.split_by_weights(total, sold)
}
