// Works out a deal: whose turn it is, and which night they get.
import time { Date }

// A dealer, as they stand before the first turn. Their favorite night comes first.
pub data Hand { obligation: Int, left: Int, wishes: List<Date> } where left <= obligation

// `hand` is the dealer's position among the hands.
pub data Turn { hand: Size, night: Date, credit: Int }

// `hands` is in the order of the season's dealers. `credits` has each night that can be dealt.
pub fn take_turns(hands: [Hand], credits: Map<Date, Int>) -> List<Turn> {
  require every _, credit in credits { credit > 0 }

  var open = copy credits
  var left = hands.map(hand => hand.left)
  var turns = List<Turn>()
  while next_turn(hands, left, open) is some(turn) {
    _ = open.swap_remove(turn.night)
    left[turn.hand] -= turn.credit
    turns.push(turn)
  }

  turns
}

fn next_turn(hands: [Hand], left: [Int], open: Map<Date, Int>) -> Turn? {
  var best: Turn? = none
  for i, hand in hands {
    if best is some(rival)
        and not is_needier(
          left[i],
          hand.obligation,
          left[rival.hand],
          hands[rival.hand].obligation,
        ) {
      continue
    }

    night = hand.wishes.first_where(it => open.get(it) is some(credit) and credit < 2 * left[i])
      else continue
    best = Turn { hand: i, night, credit: open.get(night) else never }
  }

  best
}

// Multiplying across compares the two fractions exactly.
fn is_needier(left: Int, obligation: Int, rival_left: Int, rival_obligation: Int) -> Bool {
  (left * rival_obligation, obligation) > (rival_left * obligation, rival_obligation)
}
