// Works out a deal: whose turn it is, and which night they get.
import time { Date }

// A dealer, as they stand before the first turn. Their favorite night comes first.
pub data Hand { obligation: Int, left: Int, wishes: List<Date> } where left <= obligation

// `hand` is the dealer's position among the hands.
pub data Turn { hand: Size, night: Date, credit: Int }

// `hands` is in the order of the season's dealers. `credits` has each night that can be dealt.
pub fn take_turns(hands: [Hand], credits: Map<Date, Int>) -> List<Turn> {
  require every _, credit in credits { credit > 0 }

  // Each turn is the one that the rules call for, and they go on until no night fits anyone.
  claim every t, turn in result { is_next(turn, hands, credits, result[..t]) }
  claim every i in 0..hands.size { first_that_fits(i, hands, credits, result) is none }

  // Nobody gets a night that they didn't ask for, or that's gone, or ends up further from zero.
  claim every turn in result {
    turn.hand < hands.size
      and hands[turn.hand].wishes.has(turn.night)
      and credits.get(turn.night) == turn.credit
  }

  claim result.all_distinct(turn => turn.night)
  claim every t, turn in result {
    had_left = left_after(result[..t], hands, turn.hand)
    -had_left < had_left - turn.credit < had_left
  }

  claim terminates

  var open = copy credits
  var left = hands.map(hand => hand.left)
  var turns = List<Turn>()
  loop {
    decreases open.size
    invariant left.size == hands.size
    invariant every i in 0..hands.size {
      left[i] == left_after(turns, hands, i) and left[i] <= hands[i].obligation
    }

    invariant every night: Date {
      open.get(night) == if turns.any(it => it.night == night) { none } else { credits.get(night) }
    }

    invariant every t, taken in turns { is_next(taken, hands, credits, turns[..t]) }

    prove every i in 0..hands.size {
      first_of_open(hands[i], left[i], open) == first_that_fits(i, hands, credits, turns)
    } by {
      same_first(i, hands, credits, turns, open)
    }

    turn = next_turn(hands, left, open) else return turns
    prove is_next(turn, hands, credits, turns)
    _ = open.swap_remove(turn.night)
    left[turn.hand] -= turn.credit
    turns.push(turn)
  }
}

fn next_turn(hands: [Hand], left: [Int], open: Map<Date, Int>) -> Turn? {
  require left.size == hands.size and every i, hand in hands { left[i] <= hand.obligation }
  require every _, credit in open { credit > 0 }
  claim is_best_of(hands.size, result, hands, left, open)

  var best: Turn? = none
  for i, hand in hands {
    invariant is_best_of(i, best, hands, left, open)

    night = hand.wishes.first_where(it => open.get(it) is some(credit) and credit < 2 * left[i])
      else continue
    if best is some(rival)
        and not is_needier(
          left[i],
          hand.obligation,
          left[rival.hand],
          hands[rival.hand].obligation,
        ) {
      continue
    }

    best = Turn { hand: i, night, credit: open.get(night) else never }
  }

  best
}

// Multiplying across compares the two fractions exactly.
fn is_needier(left: Int, obligation: Int, rival_left: Int, rival_obligation: Int) -> Bool {
  (left * rival_obligation, obligation) > (rival_left * obligation, rival_obligation)
}

// ## The rules, for the claims

pub spec fn left_after(earlier: [Turn], hands: [Hand], i: Int) -> Int {
  hands[i].left - earlier.sum(turn => if turn.hand == i { turn.credit } else { 0 })
}

spec fn fits(night: Date, i: Int, hands: [Hand], credits: Map<Date, Int>, earlier: [Turn]) -> Bool {
  credits.get(night) is some(credit)
    and not earlier.any(turn => turn.night == night)
    and credit < 2 * left_after(earlier, hands, i)
}

spec fn first_that_fits(i: Int, hands: [Hand], credits: Map<Date, Int>, earlier: [Turn]) -> Date? {
  hands[i].wishes.first_where(night => fits(night, i, hands, credits, earlier))
}

// Whether dealer i is first in line, of the two.
spec fn goes_before(i: Int, j: Int, hands: [Hand], own_left: Int, other_left: Int) -> Bool {
  (own, other) = (hands[i].obligation, hands[j].obligation)
  own_left * other > other_left * own
    or (own_left * other == other_left * own and (own > other or (own == other and i <= j)))
}

spec fn is_next(turn: Turn, hands: [Hand], credits: Map<Date, Int>, earlier: [Turn]) -> Bool {
  i = turn.hand
  i < hands.size
    and credits.get(turn.night) == turn.credit
    and first_that_fits(i, hands, credits, earlier) == turn.night
    and every j in 0..hands.size {
      if first_that_fits(j, hands, credits, earlier) is not none {
        goes_before(i, j, hands, left_after(earlier, hands, i), left_after(earlier, hands, j))
      }
    }
}

// ## The proof

// Whether this is the next turn, if only the first `count` dealers were playing.
spec fn is_best_of(
  count: Int,
  best: Turn?,
  hands: [Hand],
  left: [Int],
  open: Map<Date, Int>,
) -> Bool {
  turn = best else return every j in 0..count { first_of_open(hands[j], left[j], open) is none }
  i = turn.hand
  i < count
    and first_of_open(hands[i], left[i], open) == turn.night
    and open.get(turn.night) == turn.credit
    and every j in 0..count {
      first_of_open(hands[j], left[j], open) is none or goes_before(i, j, hands, left[i], left[j])
    }
}

spec fn first_of_open(hand: Hand, left: Int, open: Map<Date, Int>) -> Date? {
  hand.wishes.first_where(night => open.get(night) is some(credit) and credit < 2 * left)
}

proof fn same_first(
  i: Int,
  hands: [Hand],
  credits: Map<Date, Int>,
  earlier: [Turn],
  open: Map<Date, Int>,
) {
  require 0 <= i < hands.size
  require every night: Date {
    open.get(night) == if earlier.any(it => it.night == night) { none } else { credits.get(night) }
  }

  claim first_of_open(hands[i], left_after(earlier, hands, i), open)
    == first_that_fits(i, hands, credits, earlier)
}
