// The record of every change to who holds a night.
import calls
import time { Date }
import server/backend { User }
import server/saved_state
import ./access
import ./account
import ./season { Duty, Event }
import ./state { State }

// How often one dealer may change one night. Nothing is ever removed from the history, so without
// a limit one account could fill the server. Nobody who is only changing their mind comes near it.
pub const max_changes = 100

// Assigns or frees a night, and lists it as that. On a coordinator's own night, the rows alone
// couldn't tell that from a claim or a night given back.
pub fn change_as_coordinator(
  edit db: State,
  edit tx: saved_state.Tx,
  season_id: Str,
  night: Date,
  became: Duty?,
) {
  was = db.duties.get((season_id, night))
  event = Event { at: tx.now, user_id: tx.user_id, night, was, became, as_coordinator: true }
  db.history.put((season_id, tx.new_id()), event)
  match became {
    some(duty) => db.duties.put((season_id, night), duty)
    none => db.duties.remove((season_id, night))
  }
}

// Gives a dealer an open night as a turn of the deal. Nobody is named as its author, even if a
// coordinator set the deal off, so it counts toward nobody's changes.
pub fn deal_night(edit db: State, edit tx: saved_state.Tx, season_id: Str, night: Date, to: Str) {
  duty = Duty { dealer_id: to }
  event = Event { at: tx.now, user_id: "", night, was: none, became: duty, is_dealt: true }
  db.history.put((season_id, tx.new_id()), event)
  db.duties.put((season_id, night), duty)
}

// Lists every other change to a night. The store calls this, so no mutation can forget to.
pub fn record_changes(before: State, edit after: State, edit tx: saved_state.Tx) {
  var listed = Set<(Text, Date)>()
  _ = after.history.all_changes(before.history, ((season_id, _), _, new_event) => {
    if new_event is some(event) { listed.add((season_id, event.night)) }
    true
  })

  var events = List<(Text, Event)>()
  _ = after.duties.all_changes(before.duties, ((season_id, night), was, became) => {
    if listed.has((season_id, night)) { return true }
    events.push((season_id, Event { at: tx.now, user_id: tx.user_id, night, was, became }))
    true
  })

  for (season_id, event) in events { after.history.put((season_id, tx.new_id()), event) }
}

pub fn first_asked_for_cover(db: State, season_id: Str, night: Date, dealer_id: Str) -> Moment? {
  own_changes = db.history.all_with_key(it => it.by_author, (season_id, night, dealer_id))
  asking = Duty { dealer_id, wants_cover: true }
  own_changes.values().first_where(event => event.became == asking)?.at
}

pub spec fn has_changes_left(db: State, season_id: Str, night: Date, dealer_id: Str) -> Bool {
  db.history.rows_with(it => it.by_author, (season_id, night, dealer_id)).size() < 100
}

pub fn check_changes_left(db: State, season_id: Str, night: Date, dealer_id: Str) {
  claim succeeds == has_changes_left(db, season_id, night, dealer_id)

  if db.history.count_by(it => it.by_author, (season_id, night, dealer_id)) >= max_changes {
    fail calls.invalid("You've changed that night {max_changes} times. Ask the coordinator.")
  }
}

// A page puts the night's date between `opening` and `ending`, as the reader writes dates. `who` is
// none for a turn of the deal.
pub data Line { key id: Text, at: Moment, who: Text?, opening: Text, night: Date, ending: Text }

// `next` is what to pass as `cursor` for the following page, if there is one.
pub data Page { lines: List<Line>, next: Text? }

const page_size = 50

// The latest change comes first.
export query list(user: User, db: State, season_id: Text, cursor: Text) -> Page {
  claim if succeeds { access.opens_to(db, user, season_id) }

  _ = access.season(db, user, season_id)
  page = db.history.all().under(season_id).reversed().page(cursor, page_size, ((_, id), event) => {
    (opening, ending) = describe(db, event)
    Line {
      id,
      at: event.at,
      who: if event.is_dealt { none } else { some(account.name_of(db, event.user_id)) },
      opening,
      night: event.night,
      ending,
    }
  })

  Page { lines: page.items, next: page.next }
}

fn describe(db: State, event: Event) -> (Text, Text) {
  // Older events have no `as_coordinator`, but only a coordinator could act for someone else.
  match (event.was, event.became) {
    (_, some(duty)) if event.is_dealt => ("", " was dealt to {name_on(db, duty)}")
    (_, some(duty)) if event.as_coordinator or duty.dealer_id != event.user_id =>
      ("assigned", " to {name_on(db, duty)}")
    (none, _) => ("claimed", "")
    (some(was), none) if was.dealer_id == event.user_id and not event.as_coordinator =>
      ("gave back", "")
    (some(was), none) => ("freed", ", which {name_on(db, was)} had")
    (some(was), _) if was.dealer_id != event.user_id => ("took over", " from {name_on(db, was)}")
    (_, some(duty)) => if duty.wants_cover {
      ("asked for cover on", "")
    } else {
      ("kept", " after all")
    }
  }
}

fn name_on(db: State, duty: Duty) -> Text { account.name_of(db, duty.dealer_id) }
