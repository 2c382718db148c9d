// What the server saves, and the rules that it follows. Rows are held in memory, and each change is
// synced to a log on disk before the reply is sent.
import time { Date }
import server/members
import server/private_rows { Private }
import server/saved_state
import server/store
import ./history
import ./roles { Role }
import ./rules
import ./season { Ballot, Deal, DealStatus, Duty, Event, Season, WishList }

pub type UserName = Text
  where not it.is_blank() and it.char_count() <= 100, "Enter a name of up to 100 characters."

pub type Ballots = store.Table<(Text, Text), Private<Ballot>>
pub type WishLists = store.Table<(Text, Text), Private<WishList>>
pub type Duties = store.Table<(Text, Date), Duty>

pub type State {
  // By account id. These are shown to others, and email addresses aren't.
  pub names: store.Table<Text, UserName> = store.Table(),
  pub seasons: store.Table<Text, Season> = store.Table(),  // by id

  // By season and dealer. Anyone can tell that a ballot is there, but only the functions that
  // main.stet lists can open it.
  pub ballots: store.Table<(Text, Text), Private<Ballot>> = store.Table(),

  // By season. One that was closed without a deal has no row.
  pub deals: store.Table<Text, Deal, store.InMemory, DealIndexes> = store.Table(),

  // By season and dealer. As with a ballot, anyone can tell that a list is there.
  pub wish_lists: store.Table<(Text, Text), Private<WishList>> = store.Table(),

  // By season and dealer: when they were last reminded of the deal.
  pub reminders: store.Table<(Text, Text), Moment> = store.Table(),

  // By season and night, so a night can't have two holders. An open night has no row.
  pub duties: store.Table<(Text, Date), Duty> = store.Table(),

  // By season, night and dealer: when their request for cover was last mailed.
  pub cover_mails: store.Table<(Text, Date, Text), Moment> = store.Table(),

  // By season, and then in the order that they happened.
  pub history: store.Table<(Text, Text), Event, store.InMemory, EventIndexes> = store.Table(),
}

pub State is store.Tables

// The rules and the claims read the row for themselves, so a slip here isn't repeated there.
pub fn State.deal_status(self, season_id: Str, now: Moment) -> DealStatus {
  deal = @deals.get(season_id) else return :no_deal
  if deal.is_done { return :done }
  if now < deal.at { :ahead(deal) } else { :due(deal) }
}

pub data DealIndexes { due: store.Due }

pub DealIndexes is store.Indexes<Text, Deal> {
  fn add_keys(edit self, _season_id: Text, deal: Deal) {
    if not deal.is_done { @due.add(deal.at) }
  }
}

// `by_author` is the season, the night and whoever changed it.
pub data EventIndexes { by_author: store.Index<(Text, Date, Text)> }

pub EventIndexes is store.Indexes<(Text, Text), Event> {
  fn add_keys(edit self, key: (Text, Text), event: Event) {
    @by_author.add((key.0, event.night, event.user_id))
  }
}

pub const database = saved_state.Database<State>.new()

// Users sign in with an email address that they've shown is theirs. Their session is in a cookie.
pub const store_options: saved_state.Options = saved_state.Options {
  members: members.Options {
    token_transport: :cookie,
    names: :confirmed_emails,
    top_role: Role.coordinator.rank(),  // so that a coordinator who leaves can be disabled
  },
}

pub State is saved_state.Stored {
  keeps_members = true
  keeps_jobs = true
  staff_role = Role.coordinator.rank()

  fn add_to_change(before: State, edit after: State, edit tx: saved_state.Tx) {
    history.record_changes(before, edit after, edit tx)
  }

  // This runs after every change, whichever mutation or job made it. If a rule is broken, nothing
  // is saved. Each `proved require` also proves that no change in this program breaks it.
  fn rules(before: State, after: State, edit tx: saved_state.Tx) {
    State {
      names,
      seasons,
      ballots: _,
      deals: _,
      wish_lists: _,
      reminders: _,
      duties: _,
      cover_mails: _,
      history: events,
    } = after

    is_coordinator = tx.role >= Role.coordinator.rank()

    // ## Names

    only_own_name = names.all_changes(before.names, (member_id, _, _) => member_id == tx.user_id)
    tx.guard_rule("only a coordinator can set someone else's name", only_own_name or is_coordinator)
    tx.guard_rule("nobody is given a name like another's", rules.names_are_distinct(before, after))

    // ## Seasons

    kept_coordinator = tx.keeps_rule(
      "only a coordinator can create or change a season",
      seasons.all_changes(before.seasons, (_, _, _) => is_coordinator),
    )
    proved require kept_coordinator

    kept_terms = tx.keeps_rule(
      "a season's terms are fixed once scoring has opened",
      rules.terms_are_kept(before, after),
    )
    proved require kept_terms

    kept_credits = tx.keeps_rule(
      "credits, obligations and sales never change once scoring has closed",
      rules.settlements_are_kept(before, after),
    )
    proved require kept_credits

    kept_scores = tx.keeps_rule(
      "a night's credit is the base credit plus its dealers' points",
      rules.credits_follow_scores(before, after),
    )
    proved require kept_scores

    kept_shares = tx.keeps_rule(
      "obligations add up to the credits, in proportion to sales",
      rules.obligations_follow_sales(before, after),
    )
    proved require kept_shares

    kept_rounding = tx.keeps_rule(
      "a leftover credit goes to whoever was rounded down the most, or the earlier of two",
      rules.leftovers_are_fair(before, after),
    )
    proved require kept_rounding

    // ## Ballots

    kept_own_ballot = tx.keeps_rule(
      "only a dealer sets their scores, and only while scoring is open",
      rules.ballots_are_own(before, after, tx.user_id),
    )
    proved require kept_own_ballot

    kept_no_strays = tx.keeps_rule(
      "a deleted season's scores go with it",
      rules.ballots_go_with_season(before, after),
    )
    proved require kept_no_strays

    kept_points = tx.keeps_rule(
      "a dealer spends exactly the season's points",
      rules.ballots_are_complete(before, after),
    )
    proved require kept_points

    // ## Nights

    kept_first = tx.keeps_rule(
      "a night stays with its first claimer unless they want cover",
      rules.first_claims_are_kept(before, after),
    )
    proved require kept_first

    kept_own_requests = tx.keeps_rule(
      "only its holder can ask for cover on a night, or take the request back",
      rules.cover_requests_are_own(before, after, tx.user_id),
    )
    proved require kept_own_requests

    kept_own_duties = tx.keeps_rule(
      "outside the deal, a dealer only claims or frees their own nights",
      rules.duties_are_own(before, after, tx.user_id) or is_coordinator,
    )
    proved require kept_own_duties

    kept_in_time = tx.keeps_rule(
      "a dealer can't change a night that has begun, or drop one that's near",
      rules.duties_change_in_time(before, after, tx.now) or is_coordinator,
    )
    proved require kept_in_time

    kept_within_share = tx.keeps_rule(
      "a dealer whose share is covered can't claim an open night that's far off",
      rules.far_nights_are_owed(before, after, tx.now) or is_coordinator,
    )
    proved require kept_within_share

    tx.guard_rule(
      "a disabled dealer is only given nights that are over",
      rules.disabled_get_no_nights(before, after, tx.members, tx.now),
    )

    // ## Deals

    kept_deal_time = tx.keeps_rule(
      "a deal is set at the close, for a noon that's to come and isn't after the first night",
      rules.deals_are_set_in_time(before, after, tx.now),
    )
    proved require kept_deal_time

    kept_put_off = tx.keeps_rule(
      "only a coordinator moves a deal, before its time and to a later day",
      rules.deals_are_only_put_off(before, after, tx.now, is_coordinator),
    )
    proved require kept_put_off

    kept_one_deal = tx.keeps_rule(
      "a season is dealt at most once, and only a coordinator can deal it early",
      rules.deals_are_held_once(before, after, tx.now, is_coordinator),
    )
    proved require kept_one_deal

    kept_to_wishes = tx.keeps_rule(
      "the deal only gives a dealer open nights from their own list",
      rules.deals_follow_wishes(before, after, tx.now),
    )
    proved require kept_to_wishes

    tx.guard_rule(
      "each night that's dealt leaves its dealer nearer to zero",
      rules.deals_lead_toward_zero(before, after),
    )

    kept_waiting = tx.keeps_rule(
      "no dealer can claim an open night until the deal is done",
      rules.claims_wait_for_deal(before, after) or is_coordinator,
    )
    proved require kept_waiting

    // ## Wish lists

    kept_own_wishes = tx.keeps_rule(
      "only a dealer sets their wish list, and only before the deal's time",
      rules.wish_lists_are_own(before, after, tx.user_id, tx.now),
    )
    proved require kept_own_wishes

    kept_wishes_in_season = tx.keeps_rule(
      "a wish list has only its season's nights, and none twice",
      rules.wish_lists_fit(before, after),
    )
    proved require kept_wishes_in_season

    // ## Reminders

    kept_reminders = tx.keeps_rule(
      "only a coordinator reminds a dealer, and not twice within an hour for one season",
      rules.reminders_are_spaced(before, after, tx.now, is_coordinator),
    )
    proved require kept_reminders

    // ## History

    tx.guard_rule("the history is only added to", events.all_old_rows(before.history, _ => false))
    tx.guard_rule(
      "a dealer only changes a night so many times",
      rules.history_is_bounded(before, after) or is_coordinator,
    )
  }

  // This runs after every change too, and on all the rows when another build may have saved them.
  fn invariants(before: State, after: State, edit checks: saved_state.Checks) {
    kept_in_season = checks.keeps_rule(
      "only a closed season's dealers hold its nights",
      rules.duties_are_in_season(before, after),
    )
    proved require kept_in_season

    proved require if before.is_valid() and checks.have_passed() { after.is_valid() }
  }
}

// What's true of the saved rows at all times, so that a claim about a query can rest on it.
pub spec fn State.is_valid(self) -> Bool {
  every key: (Text, Date) {
    if @duties.row(key) is some(duty) {
      @seasons.row(key.0) is some(season)
        and season.stage is :closed(_)
        and season.has_dealer(duty.dealer_id)
    }
  }
}

pub proof fn new_state_is_valid() { claim State {}.is_valid() }
