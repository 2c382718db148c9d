// Which dealers are in a season, and how many machines each has sold.
import calls { Edit }
import unicode
import server/backend { Staff, Tx }
import server/members { Member }
import ./access
import ./account
import ./season { Entry, Machines, Roster, Season }
import ./season_mail
import ./state { database, State }

// A dealer whose `machines` is none isn't in the season.
pub data Line { key dealer_id: Text, name: Text, machines: Machines? }

// The form has a line for everyone who is in the season, or could be put in it.
fn lines_for(db: State, season: Season, accounts: [Member]) -> List<Line> {
  // Only being disabled keeps an account off the form, and not even that if it's in the season.
  claim every member in accounts {
    if not member.disabled or season.has_dealer(member.id) {
      any line in result { line.dealer_id == member.id }
    }
  }

  claim every j in 0..result.size {
    every i in 0..j {
      sort_name(db, result[i].dealer_id) <= sort_name(db, result[j].dealer_id)
    }
  }

  dealers = accounts.filter(member => season.has_dealer(member.id) or not member.disabled)

  lines = dealers.map(dealer => Line {
    dealer_id: dealer.id,
    name: account.name_of(db, dealer.id),
    machines: season.roster.first_where(entry => entry.dealer_id == dealer.id)?.machines,
  })

  lines.sorted_by(line => unicode.lower(line.name))
}

spec fn sort_name(db: State, dealer_id: Str) -> Text {
  unicode.lower(account.name_of(db, dealer_id))
}

export query lines(staff: Staff, season_id: Text) -> List<Line> {
  db = database.state()
  lines_for(db, access.season_to_manage(db, staff, season_id), database.members().list().items)
}

export mutation save(
  staff: Staff,
  edit db: State,
  edit tx: Tx,
  season_id: Text,
  change: Edit<List<Line>>,
) -> List<Line> {
  // The roster's order settles a tie in rounding, so it goes by name, whatever order was sent.
  claim if succeeds {
    db.seasons.row(season_id) is some(saved) and every j in 0..saved.roster.size {
      every i in 0..j {
        sort_name(old db, saved.roster[i].dealer_id) <= sort_name(old db, saved.roster[j].dealer_id)
      }
    }
  }

  // Whatever their role, anyone who isn't disabled is in the season if a number was typed for them.
  claim if succeeds {
    old db.seasons.row(season_id) is some(found)
      and db.seasons.row(season_id) is some(saved)
      and change.over(lines_for(old db, found, (old tx).members.list().items)) returns typed
      and every member in (old tx).members.list().items {
        if not member.disabled and typed_for(typed, member.id) is not none {
          saved.has_dealer(member.id)
        }
      }
  }

  season = access.season_to_manage(db, staff, season_id)
  if season.stage is :closed(_) {
    fail calls.invalid("Scoring has closed, so the sales can't change.")
  }

  accounts = tx.members.list().items
  offered = lines_for(db, season, accounts)
  roster = roster_from(offered, typed: change.over(offered))
  if roster.is_empty() and season.stage is not :draft {
    fail calls.invalid("Scoring has opened, so the season needs at least one dealer.")
  }

  changed = Season { ..season, roster }
  db.seasons.put(season_id, changed)
  for entry in roster {
    if season.stage is :scoring and not season.has_dealer(entry.dealer_id) {
      season_mail.scoring_is_open(edit tx, entry.dealer_id, season_id, season)
    }
  }

  lines_for(db, changed, accounts)
}

spec fn typed_for(typed: [Line], dealer_id: Str) -> Machines? {
  typed.first_where(line => line.dealer_id == dealer_id)?.machines
}

// Only the numbers are taken from what was typed, so a caller can't make up a dealer.
fn roster_from(offered: [Line], typed: [Line]) -> Roster {
  // Each dealer gets the number that was typed for them.
  claim every entry in result {
    any line in typed {
      line.dealer_id == entry.dealer_id and line.machines == entry.machines
    }
  }

  // Nobody who was offered and given a number is left out.
  claim every line in offered {
    if typed_for(typed, line.dealer_id) is not none {
      any entry in result { entry.dealer_id == line.dealer_id }
    }
  }

  // They stay in the order that they were offered in.
  claim every j in 0..result.size {
    any later in 0..offered.size {
      offered[later].dealer_id == result[j].dealer_id and every i in 0..j {
        any earlier in 0..later { offered[earlier].dealer_id == result[i].dealer_id }
      }
    }
  }

  entries = offered.filter_map(line => {
    machines = try typed.first_where(it => it.dealer_id == line.dealer_id)?.machines
    Entry { dealer_id: line.dealer_id, machines }
  })

  Roster.of(entries) else panic("each account has one line")
}
