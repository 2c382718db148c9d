// Setting a season up, and opening it for scoring.
import calls { Edit, Seen }
import time { Date }
import tzdata
import server/backend { Now, Staff, Tx, User }
import ../share/terms { Terms }
import ./access
import ./season { night_at, Note, Season, SeasonName }
import ./season_mail
import ./state { State }

// What a coordinator fills in.
pub data Details { name: SeasonName, note: Note, terms: Terms }

pub table Phase | label: Str   | is_closed: Bool {
  setting_up    | "Setting up" | false
  scoring       | "Scoring"    | false
  wishing       | "Wish lists" | true
  claiming      | "Claiming"   | true
  over          | "Over"       | true
}

pub data Summary { key id: Text, details: Details, phase: Phase, dealer_count: Int }

// A season, and the user's part in it. It has a `deal_day` if it was closed with a deal.
pub data Overview {
  season: Summary,
  deal_day: Date?,
  tonight: Date,
  next_to_begin: Date,
  may_manage: Bool,
  is_dealer: Bool,
}

fn details_of(season: Season) -> Details {
  Details { name: season.name, note: season.note, terms: season.terms }
}

fn summary_of(db: State, id: Str, season: Season, now: Moment) -> Summary {
  phase: Phase = match season.stage {
    :draft => :setting_up
    :scoring => :scoring
    :closed(_) if db.deal_status(id, now) is :ahead(_) | :due(_) => :wishing
    :closed(_) if season.tonight(now) <= season.terms.last_night => :claiming
    :closed(_) => :over
  }

  Summary { id, details: details_of(season), phase, dealer_count: season.roster.size }
}

pub fn overview_of(db: State, user: User, id: Str, season: Season, now: Moment) -> Overview {
  Overview {
    season: summary_of(db, id, season, now),
    deal_day: db.deals.get(id)?.day,
    tonight: season.tonight(now),
    next_to_begin: season.next_to_begin(now),
    may_manage: access.is_coordinator(user),
    is_dealer: season.has_dealer(user.id),
  }
}

export query one(user: User, now: Now, db: State, id: Text) -> Overview {
  claim succeeds == access.opens_to(db, user, id)

  overview_of(db, user, id, access.season(db, user, id), now)
}

export query time_zones(_: Staff) -> List<Text> { tzdata.names() }

export mutation create(_: Staff, now: Now, edit db: State, edit tx: Tx, details: Details) -> Text {
  check_terms(details.terms, now)
  id = tx.new_id()
  db.seasons.insert(id, Season { name: details.name, note: details.note, terms: details.terms })
  id
}

export mutation update(
  staff: Staff,
  now: Now,
  edit db: State,
  id: Text,
  change: Edit<Details>,
) -> Details {
  saved = access.season_to_manage(db, staff, id)
  details = change.over(details_of(saved))
  if details.terms != saved.terms {
    if saved.stage is not :draft {
      fail calls.invalid("Scoring has opened, so only the name and the note can change.")
    }

    check_terms(details.terms, now)
  }

  db.seasons.put(id, Season {
    ..saved,
    name: details.name,
    note: details.note,
    terms: details.terms,
  })

  details
}

export mutation open_scoring(
  staff: Staff,
  now: Now,
  edit db: State,
  edit tx: Tx,
  seen: Seen<Summary>,
) {
  id = seen.value.id
  saved = access.season_to_manage(db, staff, id)
  if saved.stage is not :draft { fail calls.invalid("Scoring has already been opened.") }
  seen.check_unchanged(summary_of(db, id, saved, now))
  if saved.roster.is_empty() { fail calls.invalid("Enter the dealers' sales first.") }
  if saved.terms.first_night < saved.tonight(now) {
    fail calls.invalid("The first night has already passed. Change the dates under Settings.")
  }

  db.seasons.put(id, Season { ..saved, stage: :scoring })
  for entry in saved.roster {
    season_mail.scoring_is_open(edit tx, entry.dealer_id, id, saved)
  }
}

export mutation delete(staff: Staff, now: Now, edit db: State, seen: Seen<Summary>) {
  id = seen.value.id
  saved = access.season_to_manage(db, staff, id)
  if saved.stage is :closed(_) {
    fail calls.invalid("Scoring has closed, so this season can't be deleted.")
  }

  seen.check_unchanged(summary_of(db, id, saved, now))
  db.seasons.remove(id)
  _ = db.ballots.remove_range(:under(id))
}

fn check_terms(terms: Terms, now: Moment) {
  if tzdata.load(terms.zone) is none {
    fail calls.invalid("Choose a time zone from the list.", field: "terms.zone")
  }

  if terms.first_night < night_at(now, terms.zone) {
    fail calls.invalid("The first night has already passed.", field: "terms.first_night")
  }
}
