// Reminding a dealer of their wish list before the deal.
import calls
import time
import server/backend { Staff, Tx }
import ./access
import ./account
import ./dealing
import ./notices { Listed, Reminder }
import ./season { Deal, Season }
import ./standings
import ./state { State }

const time_between_reminders = 1h

export mutation remind(
  staff: Staff,
  edit db: State,
  edit tx: Tx,
  season_id: Text,
  dealer_id: Text,
) {
  season = access.season_to_manage(db, staff, season_id)
  deal = dealing.coming_deal(db, season_id, tx.now)
  position = season.roster.find_where(entry => entry.dealer_id == dealer_id)
    else fail calls.invalid("They aren't one of this season's dealers.")

  name = account.name_of(db, dealer_id)
  if tx.members.get(dealer_id)?.disabled == true {
    fail calls.invalid("{name}'s account is disabled.")
  }

  if db.reminders.get((season_id, dealer_id)) is some(last)
      and tx.now - last < time_between_reminders {
    fail calls.invalid("{name} was reminded less than an hour ago.")
  }

  db.reminders.put((season_id, dealer_id), tx.now)
  reminder = Reminder {
    dealer_id,
    season_id,
    season,
    deal,
    left: standings.left_of(db, season_id, season, position),
    has_list: db.wish_lists.has((season_id, dealer_id)),
  }

  notices.remind(edit tx, reminder, listed_by(db, season_id, season, dealer_id))
  if staff.id != dealer_id { notices.copy_reminder(edit tx, staff.id, name, reminder) }
}

// The nights on a dealer's list, in their order. Only that dealer may be shown these.
fn listed_by(db: State, season_id: Str, season: Season, dealer_id: Str) -> List<Listed> {
  :closed(settled) = season.stage else panic("a deal is only set by a close")
  dealing.wishes_of(db, season_id, dealer_id).map(night => Listed {
    night,
    credit: settled.credits[time.days_between(season.terms.first_night, night)],
  })
}
