// What a coordinator can do with a night. These also work on one that has begun or is over, so that
// the record can say who really worked it.
import calls { Seen }
import time { Date }
import server/backend { Staff, Tx }
import ./access
import ./account
import ./history
import ./nights { check_night, holder_of, Holder }
import ./season { Duty }
import ./season_mail
import ./state { State }

export mutation assign(
  staff: Staff,
  edit db: State,
  edit tx: Tx,
  season_id: Text,
  date: Date,
  dealer_id: Text,
) {
  // The rules let a coordinator give any night to any of its dealers, so this says which.
  claim if succeeds {
    db.duties.row((season_id, date)) == Duty { dealer_id, wants_cover: false }
      and db.duties.differs_only_at(old db.duties, (season_id, date))
  }

  season = access.season_to_manage(db, staff, season_id)
  check_night(season, date)
  if not season.has_dealer(dealer_id) {
    fail calls.invalid("Choose one of this season's dealers.", field: "dealer_id")
  }

  if account.is_disabled(tx.members, dealer_id) and date >= season.tonight(tx.now) {
    name = account.name_of(db, dealer_id)
    fail calls.invalid(
      "{name} is disabled, so can only be given a night that's over.",
      field: "dealer_id",
    )
  }

  if db.duties.get((season_id, date)) is some(held) {
    if not held.wants_cover or held.dealer_id == dealer_id {
      fail calls.invalid("{account.name_of(db, held.dealer_id)} already has that night.")
    }

    season_mail.night_is_gone(
      edit tx,
      held.dealer_id,
      season_id,
      date,
      "The coordinator has found cover.",
    )
  }

  history.change_as_coordinator(edit db, edit tx, season_id, date, Duty { dealer_id })
  season_mail.night_is_assigned(edit tx, dealer_id, season_id, date)
}

export mutation free(
  staff: Staff,
  edit db: State,
  edit tx: Tx,
  season_id: Text,
  date: Date,
  seen: Seen<Holder>,
) {
  claim if succeeds {
    old db.duties.row((season_id, date))?.dealer_id == seen.value.id
      and db.duties.row((season_id, date)) is none
      and db.duties.differs_only_at(old db.duties, (season_id, date))
  }

  check_night(access.season_to_manage(db, staff, season_id), date)
  holder = holder_of(db, season_id, date) else fail calls.invalid("That night is already open.")
  seen.check_unchanged(holder)
  history.change_as_coordinator(edit db, edit tx, season_id, date, none)
  season_mail.night_is_gone(edit tx, holder.id, season_id, date, "The coordinator has freed it.")
}
