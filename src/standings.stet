// Where each of a season's dealers stands.
import fields
import server/backend { User }
import ./access
import ./account
import ./nights { Night }
import ./season { Entry, Machines, Season }
import ./state { State }

// The figures from `obligation` on are 0 until scoring has closed. `left` is negative for a dealer
// who has claimed more than they owe.
pub data Standing {
  key id: Text,
  name: Text,
  is_me: Bool,
  machines: Machines,
  has_scored: Bool,
  has_wish_list: Bool,
  obligation: Int,
  night_count: Int,
  claimed: Int,
  left: Int,
}

pub Standing is fields.Fields

// These are in the roster's order.
export query list(user: User, db: State, season_id: Text) -> List<Standing> {
  claim succeeds == access.opens_to(db, user, season_id)
  claim if succeeds {
    db.seasons.row(season_id) is some(season)
      and result == standings_of(db, user, season_id, season)
  }

  // Every saved state is valid, so all that's left always adds up to the credit of the open nights.
  claim if succeeds and db.is_valid() {
    result.sum(dealer => dealer.left) == nights.list(user, db, season_id).sum(open_credit)
  }

  standings_of(db, user, season_id, access.season(db, user, season_id))
}

pub fn standings_of(db: State, user: User, season_id: Str, season: Season) -> List<Standing> {
  spec listed = nights.nights_of(db, season_id, season)

  // Each dealer is listed once, with the obligation that was saved for them.
  claim result.size == season.roster.size
  claim every i, dealer in result {
    dealer.id == season.roster[i].dealer_id
      and dealer.name == account.name_of(db, dealer.id)
      and dealer.is_me == (dealer.id == user.id)
      and dealer.has_scored == (db.ballots.row((season_id, dealer.id)) is not none)
      and dealer.has_wish_list == (db.wish_lists.row((season_id, dealer.id)) is not none)
      and dealer.machines == season.roster[i].machines
      and dealer.obligation
        == if season.stage is :closed(settled) { settled.obligations[i] } else { 0 }
  }

  // What they have left is that, less the credit of the nights that the calendar shows as theirs.
  claim every dealer in result {
    dealer.night_count == listed.count(night => night.holder?.id == dealer.id)
      and dealer.claimed == listed.sum(night => credit_for(night, dealer.id))
      and dealer.left == dealer.obligation - dealer.claimed
  }

  // No credit is lost or counted twice: all that's left adds up to the credit of the open nights.
  claim if are_held_within(listed, season.roster) {
    result.sum(dealer => dealer.left) == listed.sum(open_credit)
  }

  holdings = holdings_in(db, season_id, season)
  standings = List.filled_by(season.roster.size, position => {
    Entry { dealer_id, machines } = season.roster[position]
    Balance { obligation, night_count, claimed, left } = balance_of(season, holdings, position)
    Standing {
      id: dealer_id,
      name: account.name_of(db, dealer_id),
      is_me: dealer_id == user.id,
      machines,
      has_scored: db.ballots.has((season_id, dealer_id)),
      has_wish_list: db.wish_lists.has((season_id, dealer_id)),
      obligation,
      night_count,
      claimed,
      left,
    }
  })

  proof what_is_left_adds_up(season, listed, standings)
  standings
}

// What the dealer at this position in the roster has left to cover.
pub fn left_of(db: State, season_id: Str, season: Season, position: Size) -> Int {
  claim if position < season.roster.size {
    every user: User {
      result == standings_of(db, user, season_id, season)[position].left
    }
  }

  claim if season.stage is :closed(settled) {
    result
      == settled.obligations[position] - nights.nights_of(db, season_id, season)
        .sum(night => credit_for(night, season.roster[position].dealer_id))
  }

  balance_of(season, holdings_in(db, season_id, season), position).left
}

data Balance { obligation: Int, night_count: Int, claimed: Int, left: Int }

// The standings, the limit on claims, the deal and the mail all get their figures from this.
fn balance_of(season: Season, holdings: [Holding], position: Size) -> Balance {
  dealer_id = season.roster[position].dealer_id
  held = holdings.filter(night => night.dealer_id == dealer_id)
  claimed = held.sum(night => night.credit)
  obligation = if season.stage is :closed(settled) { settled.obligations[position] } else { 0 }
  Balance { obligation, night_count: held.size, claimed, left: obligation - claimed }
}

data Holding { dealer_id: Text?, credit: Int }

// This has the calendar's nights, but saves looking up each holder's name.
fn holdings_in(db: State, season_id: Str, season: Season) -> List<Holding> {
  claim result == nights.nights_of(db, season_id, season).map(night => {
    Holding { dealer_id: night.holder?.id, credit: night.credit }
  })

  :closed(settled) = season.stage else return []
  dates = season.terms.nights()
  List.filled_by(dates.size, i => Holding {
    dealer_id: db.duties.get((season_id, dates[i]))?.dealer_id,
    credit: settled.credits[i],
  })
}

// ## For the claims

// Whether the standings show the user as having anything left to cover.
pub spec fn still_owes(db: State, user: User, season_id: Str, season: Season) -> Bool {
  any dealer in standings_of(db, user, season_id, season) { dealer.is_me and dealer.left > 0 }
}

pub spec fn credit_for(night: Night, dealer_id: Str) -> Int {
  if night.holder?.id == dealer_id { night.credit } else { 0 }
}

spec fn open_credit(night: Night) -> Int {
  if night.holder is none { night.credit } else { 0 }
}

spec fn are_held_within(listed: [Night], roster: [Entry]) -> Bool {
  every night in listed {
    if night.holder is some(holder) {
      any entry in roster { entry.dealer_id == holder.id }
    }
  }
}

// ## The proof

// What's claimed is the held nights' credit, and what's owed is that of all the nights.
proof fn what_is_left_adds_up(season: Season, listed: [Night], standings: [Standing]) {
  require match season.stage {
    :closed(settled) => listed.map(night => night.credit) == settled.credits
    else => listed.is_empty()
  }

  require standings.size == season.roster.size and every i, dealer in standings {
    dealer.id == season.roster[i].dealer_id
      and dealer.obligation
        == if season.stage is :closed(settled) { settled.obligations[i] } else { 0 }
  }

  require every dealer in standings {
    dealer.claimed == listed.sum(night => credit_for(night, dealer.id))
      and dealer.left == dealer.obligation - dealer.claimed
  }

  claim if are_held_within(listed, season.roster) {
    standings.sum(dealer => dealer.left) == listed.sum(open_credit)
  }

  if not are_held_within(listed, season.roster) { return }
  each_night_counts_once(listed, standings)
  prove if season.stage is :closed(settled) {
    standings.map(dealer => dealer.obligation) == settled.obligations
  }

  prove if season.stage is :closed(settled) {
    standings.sum(dealer => dealer.obligation) == settled.obligations.sum()
  }

  prove if season.stage is :closed(settled) {
    listed.sum(night => night.credit) == settled.credits.sum()
  }

  prove standings.sum(dealer => dealer.obligation) == listed.sum(night => night.credit)
  prove standings.sum(dealer => dealer.left)
    == standings.sum(dealer => dealer.obligation) - standings.sum(dealer => dealer.claimed)
}

// A held night has just one holder, so adding up by dealer gives the same as adding up by night.
proof fn each_night_counts_once(listed: [Night], standings: [Standing]) {
  require standings.all_distinct(dealer => dealer.id)
  require every night in listed {
    if night.holder is some(holder) {
      any dealer in standings { dealer.id == holder.id }
    }
  }

  require every dealer in standings {
    dealer.claimed == listed.sum(night => credit_for(night, dealer.id))
  }

  claim standings.sum(dealer => dealer.claimed)
    == listed.sum(night => night.credit - open_credit(night))

  sum_by_rows_or_columns(
    standings,
    listed,
    (dealer, night) => credit_for(night, dealer.id),
    dealer => dealer.claimed,
    night => night.credit - open_credit(night),
  )
}
