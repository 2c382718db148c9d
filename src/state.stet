// What the server saves, and the rules that it follows. Rows are held in memory, and each change is
// synced to a log on disk before the reply is sent.
import time { Date }
import server/members
import server/private_rows { Private }
import server/saved_state
import server/store
import ../share/limits { has_notice }
import ./roles { Role }
import ./season { Ballot, Duty, Season }

pub type UserName = Text
  where not it.is_blank() and it.char_count() <= 100, "Enter a name of up to 100 characters."

pub type State {
  // By account id. These are shown to others, and email addresses aren't.
  pub names: store.Table<Text, UserName> = store.Table(),
  pub seasons: store.Table<Text, Season> = store.Table(),  // by id

  // By season and dealer. Anyone can tell that a ballot is there, but only access.stet can open it.
  pub ballots: store.Table<(Text, Text), Private<Ballot>> = store.Table(),

  // By season and night, so a night can't have two holders. An open night has no row.
  pub duties: store.Table<(Text, Date), Duty> = store.Table(),
}

pub State is store.Tables

pub const database = saved_state.Database<State>.new()

// Users sign in with an email address that they've shown is theirs. Their session is in a cookie.
pub const store_options: saved_state.Options = saved_state.Options {
  members: members.Options {
    token_transport: :cookie,
    names: :confirmed_emails,
    top_role: Role.coordinator.rank(),  // so that a coordinator who leaves can be disabled
  },
}

pub State is saved_state.Stored {
  keeps_members = true
  keeps_jobs = true
  staff_role = Role.coordinator.rank()

  // This runs after every change, whichever mutation, job or sign-up made it. If a rule is broken,
  // nothing is saved. Each `proved require` also proves that no change in this program breaks it.
  fn rules(before: State, after: State, edit tx: saved_state.Tx) {
    State { names, seasons, ballots, duties } = after
    is_coordinator = tx.role >= Role.coordinator.rank()

    only_own_name = names.all_changes(before.names, (member_id, _, _) => member_id == tx.user_id)
    tx.guard_rule("only a coordinator can set someone else's name", only_own_name or is_coordinator)

    kept_coordinator = tx.keeps_rule(
      "only a coordinator can create or change a season",
      seasons.all_changes(before.seasons, (_, _, _) => is_coordinator),
    )
    proved require kept_coordinator

    kept_terms = tx.keeps_rule(
      "a season's terms are fixed once scoring has opened",
      seasons.all_changes(before.seasons, (_, was, now) => keeps_terms(was, now)),
    )
    proved require kept_terms

    kept_credits = tx.keeps_rule(
      "credits, obligations and sales never change once scoring has closed",
      seasons.all_changes(before.seasons, (_, was, now) => keeps_settlement(was, now)),
    )
    proved require kept_credits

    only_own_ballot = ballots.all_changes(before.ballots, ((season_id, dealer_id), _, ballot) => {
      // A ballot is only removed along with its season.
      season = seasons.get(season_id) else return ballot is none
      dealer_id == tx.user_id
        and season.stage is :scoring
        and season.has_dealer(dealer_id)
        and ballot is not none
    })

    kept_own_ballot = tx.keeps_rule(
      "only a dealer sets their scores, and only while scoring is open",
      only_own_ballot,
    )
    proved require kept_own_ballot

    spends_all = ballots.all_changes(before.ballots, ((season_id, dealer_id), _, new_ballot) => {
      sealed = new_ballot else return true
      sealed.read(private_rows.read_as(dealer_id)) is some(ballot)
        and seasons.get(season_id) is some(season)
        and season.terms.accepts(ballot)
    })

    kept_spends_all = tx.keeps_rule("a dealer spends exactly the season's points", spends_all)
    proved require kept_spends_all

    first_keeps_it = duties.all_changes(before.duties, (_, was, now) => {
      was is none or now is none or was?.dealer_id == now?.dealer_id or was?.wants_cover == true
    })

    kept_first =
      tx.keeps_rule("a night stays with its first claimer unless they want cover", first_keeps_it)
    proved require kept_first

    only_own_duties = duties.all_changes(before.duties, (_, was, now) => {
      (if now is some(duty) { duty.dealer_id == tx.user_id } else { was?.dealer_id == tx.user_id })
    })

    kept_own_duties = tx.keeps_rule(
      "a dealer only claims or frees their own nights",
      only_own_duties or is_coordinator,
    )
    proved require kept_own_duties

    in_season = duties.all_changes(before.duties, ((season_id, date), _, now) => {
      duty = now else return true
      seasons.get(season_id) is some(season)
        and season.stage is :closed(_)
        and season.terms.has_night(date)
        and season.has_dealer(duty.dealer_id)
    })

    kept_in_season = tx.keeps_rule("only a closed season's dealers hold its nights", in_season)
    proved require kept_in_season

    in_time = duties.all_changes(before.duties, ((season_id, date), _, now) => {
      season = seasons.get(season_id) else return false
      tonight = season.terms.tonight(tx.now)
      date >= tonight and (now is not none or has_notice(date, tonight))
    })

    kept_in_time = tx.keeps_rule(
      "a dealer can't change a night that's over, or drop one that's near",
      in_time or is_coordinator,
    )
    proved require kept_in_time
  }
}

fn keeps_terms(old_season: Season?, new_season: Season?) -> Bool {
  was = old_season else return true
  now = new_season else return true
  was.stage is :draft or (now.stage is not :draft and now.terms == was.terms)
}

fn keeps_settlement(old_season: Season?, new_season: Season?) -> Bool {
  was = old_season else return true
  if was.stage is not :closed(_) { return true }
  new_season is some(now) and now.stage == was.stage and now.roster == was.roster
}
