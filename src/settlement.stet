// Turns the dealers' scores into a credit for each night, and an obligation for each dealer.
import ../share/terms { Terms }
import ./season { Ballot, Roster }

// `credits` follows the order of the nights, and `obligations` that of the roster.
pub data Settlement { credits: List<Int>, obligations: List<Int> }
  where obligations.sum() == credits.sum()

pub fn settle(terms: Terms, roster: Roster, ballots: [Ballot]) -> Settlement {
  require not roster.is_empty() and every ballot in ballots { ballot.fits(terms) }
  spec total = result.credits.sum()
  spec all_sold = roster.sum(entry => entry.machines)

  // A night's credit is the base credit, plus every point that was put on it.
  claim result.credits.size == terms.night_count()
  claim every night, credit in result.credits {
    credit == terms.base_credit + ballots.sum(ballot => ballot.points_on(night))
  }

  // The obligations add up to the credits. Each is less than one credit from the dealer's exact
  // share, which is `total * machines / all_sold`.
  claim result.obligations.size == roster.size and result.obligations.sum() == total
  claim every i, owed in result.obligations {
    (owed - 1) * all_sold < total * roster[i].machines < (owed + 1) * all_sold
  }

  // A credit that's left over goes to whoever was rounded down the most, or to the earlier of two.
  claim is_best_rounding(result.obligations, total, roster.map(entry => Int(entry.machines)))

  // Selling more never means owing less.
  claim every i, more in roster {
    every j, fewer in roster {
      if more.machines > fewer.machines { result.obligations[i] >= result.obligations[j] }
    }
  }

  // Nobody works a night for nothing, and nobody starts the season in credit.
  claim every credit in result.credits { credit > 0 }
  claim every owed in result.obligations { owed >= 0 }

  credits = List.filled_by(terms.night_count(), night => {
    terms.base_credit + ballots.sum(ballot => Int(ballot.scores[night]))
  })

  Settlement {
    obligations: apportion(credits.sum(), roster.map(entry => Int(entry.machines))),
    credits,
  }
}

// How far a share is below the exact one, in parts of a credit. `weights.sum()` parts make one.
spec fn shortfall(shares: [Int], total: Int, weights: [Int], i: Int) -> Int {
  total * weights[i] - shares[i] * weights.sum()
}

// Take a credit back from anyone, and they'd be the furthest short, or tied with someone later.
pub spec fn is_best_rounding(shares: [Int], total: Int, weights: [Int]) -> Bool {
  shares.size == weights.size and every i in 0..shares.size {
    every j in 0..shares.size {
      own = shortfall(shares, total, weights, i) + weights.sum()
      other = shortfall(shares, total, weights, j)
      own > other or (own == other and i < j)
    }
  }
}

// Each share is rounded down, and what's left goes to those that lost the most.
// `decimal.split_by_weights` does the same, but its claims don't say who gets what's left.
fn apportion(total: Int, weights: [Int]) -> List<Int> {
  require total >= 0 and not weights.is_empty() and every weight in weights { weight > 0 }
  claim result.size == weights.size and result.sum() == total
  claim every i in 0..result.size {
    -weights.sum() < shortfall(result, total, weights, i) < weights.sum()
  }

  claim is_best_rounding(result, total, weights)

  whole = weights.sum()
  var shares = weights.map(weight => total * weight / whole)
  var losses = weights.map(weight => total * weight % whole)
  proof losses_add_up(shares, losses, total, weights, whole)
  while losses.max() is some(most) and shares.sum() < total {
    invariant shares.size == weights.size and losses.size == weights.size
    invariant every i in 0..shares.size {
      losses[i] == shortfall(shares, total, weights, i) and -whole < losses[i] < whole
    }

    invariant losses.sum() == (total - shares.sum()) * whole and shares.sum() <= total
    invariant every i in 0..losses.size {
      every j in 0..losses.size {
        losses[i] + whole > losses[j] or (losses[i] + whole == losses[j] and i < j)
      }
    }

    // A credit is still to be given out, so someone is short, and nobody is rounded up twice.
    prove most > 0
    next = losses.find(most) else never
    shares[next] += 1
    losses[next] -= whole
  }

  shares
}

proof fn losses_add_up(shares: [Int], losses: [Int], total: Int, weights: [Int], whole: Int) {
  require shares.size == weights.size and losses.size == weights.size
  require every i, weight in weights { losses[i] == total * weight - shares[i] * whole }
  claim losses.sum() == total * weights.sum() - shares.sum() * whole

  if weights.size > 0 {
    losses_add_up(shares[1..], losses[1..], total, weights[1..], whole)
  }
}
