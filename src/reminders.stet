// Reminding a dealer of their wish list before the deal.
import calls
import time
import server/backend { Staff, Tx }
import ./access
import ./account
import ./dealing
import ./notices
import ./season { Season }
import ./season_mail { Listed, Reminder }
import ./standings
import ./state { State }

const time_between_reminders = 1h

export mutation remind(
  staff: Staff,
  edit db: State,
  edit tx: Tx,
  season_id: Text,
  dealer_id: Text,
) {
  claim succeeds
    == (old db.seasons.row(season_id) is some(found)
      and found.has_dealer(dealer_id)
      and (old tx).members.get(dealer_id)?.disabled != true
      and old db.deals.row(season_id) is some(due)
      and not due.is_done
      and tx.now < due.at
      and if old db.reminders.row((season_id, dealer_id)) is some(last) { tx.now - last >= 1h })

  // It notes the time, which the rules keep an hour apart, and changes no list, night or figure.
  claim if succeeds {
    db.reminders.row((season_id, dealer_id)) == tx.now
      and db.reminders.differs_only_at(old db.reminders, (season_id, dealer_id))
  }

  claim identical(db, State { ..old db, reminders: db.reminders })

  // There's one mail, and one copy unless they're the same person. A refusal mails nobody.
  claim season_mail.remind.calls.size == if succeeds { 1 } else { 0 }
  claim season_mail.copy_reminder.calls.size
    == if succeeds and staff.id != dealer_id { 1 } else { 0 }
  claim never uses notices.queue except [season_mail.remind, season_mail.copy_reminder]

  // A list only goes in its own dealer's mail, and the copy is made from nothing that's secret.
  claim before season_mail.remind(_, told, listed) {
    is_true_to(told, old db, season_id, dealer_id)
      and listed == listed_by(old db, season_id, told.season, dealer_id)
  }

  claim before season_mail.copy_reminder(_, coordinator_id, named, told) {
    coordinator_id == staff.id
      and named == account.name_of(old db, dealer_id)
      and is_true_to(told, old db, season_id, dealer_id)
  }

  season = access.season_to_manage(db, staff, season_id)
  deal = dealing.coming_deal(db, season_id, tx.now)
  position = season.position_of(dealer_id)
    else fail calls.invalid("They aren't one of this season's dealers.")

  name = account.name_of(db, dealer_id)
  if account.is_disabled(tx.members, dealer_id) {
    fail calls.invalid("{name}'s account is disabled.")
  }

  if db.reminders.get((season_id, dealer_id)) is some(last)
      and tx.now - last < time_between_reminders {
    fail calls.invalid("{name} was reminded less than an hour ago.")
  }

  reminder = Reminder {
    dealer_id,
    season_id,
    season,
    deal,
    left: standings.left_of(db, season_id, season, position),
    has_list: db.wish_lists.has((season_id, dealer_id)),
  }

  season_mail.remind(edit tx, reminder, listed_by(db, season_id, season, dealer_id))
  if staff.id != dealer_id { season_mail.copy_reminder(edit tx, staff.id, name, reminder) }
  db.reminders.put((season_id, dealer_id), tx.now)
}

// This fixes every field, to something that a coordinator can already see.
spec fn is_true_to(reminder: Reminder, db: State, season_id: Str, dealer_id: Str) -> Bool {
  db.seasons.row(season_id) is some(season)
    and db.deals.row(season_id) is some(deal)
    and any i, entry in season.roster {
      entry.dealer_id == dealer_id
        and reminder == Reminder {
          dealer_id,
          season_id,
          season,
          deal,
          left: standings.left_of(db, season_id, season, i),
          has_list: db.wish_lists.row((season_id, dealer_id)) is not none,
        }
    }
}

// The nights on a dealer's list, in their order. Only that dealer may be shown these.
fn listed_by(db: State, season_id: Str, season: Season, dealer_id: Str) -> List<Listed> {
  claim match access.saved_wish_list(db.wish_lists, season_id, dealer_id) {
    some(list) => result.map(wish => wish.night) == list.nights
    none => result.is_empty()
  }

  claim season.stage is :closed(closed) and every wish in result {
    wish.credit == closed.credits[time.days_between(season.terms.first_night, wish.night)]
  }

  :closed(settled) = season.stage else panic("a deal is only set by a close")
  dealing.wishes_of(db, season_id, dealer_id).map(night => Listed {
    night,
    credit: settled.credits[time.days_between(season.terms.first_night, night)],
  })
}
