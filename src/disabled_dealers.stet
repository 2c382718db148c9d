// Which of a season's dealers are disabled, for a coordinator's screens.
import server/backend { Staff }
import server/members { Members }
import ./access
import ./account
import ./season { Season }
import ./state { database, State }

pub data DisabledDealer { key id: Text, name: Text }

export query list(staff: Staff, season_id: Text) -> List<DisabledDealer> {
  db = database.state()
  in_season(db, database.members(), access.season_to_manage(db, staff, season_id))
}

// These are in the roster's order.
pub fn in_season(db: State, accounts: Members, season: Season) -> List<DisabledDealer> {
  // It names each of the season's dealers who is disabled, and nobody else.
  claim every dealer: DisabledDealer {
    result.has(dealer)
      == (season.has_dealer(dealer.id)
        and accounts.get(dealer.id)?.disabled == true
        and dealer.name == account.name_of(db, dealer.id))
  }

  disabled = season.roster.filter(entry => account.is_disabled(accounts, entry.dealer_id))
  disabled.map(it => DisabledDealer { id: it.dealer_id, name: account.name_of(db, it.dealer_id) })
}
