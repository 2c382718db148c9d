// Turns the dealers' scores into a credit for each night, and an obligation for each dealer.
import ../share/terms { Terms }
import ./season { Ballot, Roster }

// `credits` follows the order of the nights, and `obligations` that of the roster.
pub data Settlement { credits: List<Int>, obligations: List<Int> }
  where obligations.sum() == credits.sum()

pub fn settle(terms: Terms, roster: Roster, ballots: [Ballot]) -> Settlement {
  require not roster.is_empty() and every ballot in ballots { ballot.fits(terms) }
  spec total = result.credits.sum()
  spec all_sold = roster.sum(entry => entry.machines)

  // A night's credit is the base credit, plus every point that was put on it.
  claim result.credits.size == terms.night_count()
  claim every night, credit in result.credits {
    credit == terms.base_credit + ballots.sum(ballot => ballot.points_on(night))
  }

  // The obligations add up to the credits. Each is less than one credit from the dealer's exact
  // share, which is `total * machines / all_sold`.
  claim result.obligations.size == roster.size and result.obligations.sum() == total
  claim every i, owed in result.obligations {
    (owed - 1) * all_sold < total * roster[i].machines < (owed + 1) * all_sold
  }

  // Nobody works a night for nothing, and nobody starts the season in credit.
  claim every credit in result.credits { credit > 0 }
  claim every owed in result.obligations { owed >= 0 }

  credits = List.filled_by(terms.night_count(), night => {
    terms.base_credit + ballots.sum(ballot => Int(ballot.scores[night]))
  })

  Settlement {
    obligations: apportion(credits.sum(), roster.map(entry => Int(entry.machines))),
    credits,
  }
}

type WholeCredits = Decimal(0)

// Each share is rounded down, and what's left goes to those that lost the most.
fn apportion(total: Int, weights: [Int]) -> List<Int> {
  shares = WholeCredits.units(total).split_by_weights(weights) else panic("someone sold a machine")
  shares.map(share => share.units)
}
