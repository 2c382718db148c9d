// Proves that no reply or refusal depends on scores or a wish list that its caller may not see.
// Each proof makes a call, swaps a hidden one for another, and makes the call again. Nothing runs
// this.
//
// Add a proof here for each export that the claims in main.stet let open either.
import calls { Edit, Seen }
import time { Date }
import server/backend { Now, Staff, Tx, User }
import server/private_rows { Private }
import ./access
import ./closing
import ./dealing
import ./history
import ./home
import ./nights
import ./reminders
import ./roles { Role }
import ./scoring { Sheet }
import ./season { Ballot, Entry, Season, WishList }
import ./seasons
import ./standings
import ./state { State }
import ./wishes

// Something to put in place of what a dealer has handed in.
pub data Swap { season_id: Text, dealer_id: Text, secret: Secret }
pub type Secret = ballot(Ballot) | wish_list(WishList)

// This doesn't call access.stet, or a slip there would change the rule along with the code.
fn Swap.is_hidden_from(self, user: User, db: State) -> Bool {
  if user.id == @dealer_id { return false }

  // It's no secret who has handed something in, so there has to be one to replace.
  if @secret is :wish_list(_) { return db.wish_lists.has((@season_id, @dealer_id)) }
  if not db.ballots.has((@season_id, @dealer_id)) { return false }
  season = db.seasons.get(@season_id) else return true
  is_outsider = user.role < Role.coordinator.rank() and not season.has_dealer(user.id)
  season.stage is not :closed(_) or not season.has_dealer(@dealer_id) or is_outsider
}

fn Swap.apply(self, edit db: State) {
  match @secret {
    :ballot(ballot) => db.ballots.put((@season_id, @dealer_id), Private(@dealer_id, ballot))
    :wish_list(list) => db.wish_lists.put((@season_id, @dealer_id), Private(@dealer_id, list))
  }
}

type Outcome<T, E> = replied(T) | refused(E)

fn outcome<T: Owned, E: Owned>(call: fn() -> T fails E) -> Outcome<T, E> {
  :replied(call() catch failure { return :refused(failure) })
}

// ## Queries

fn is_unmoved<T: Owned, E: Owned>(
  edit db: State,
  user: User,
  swap: Swap,
  ask: fn(State) -> T fails E,
) -> ProofOnly<Bool> {
  if not swap.is_hidden_from(user, db) { return proof_only(true) }
  before = outcome(() => ask(db))
  swap.apply(edit db)
  after = outcome(() => ask(db))
  proof_only(identical(before, after))
}

pub fn own_scores(edit db: State, user: User, swap: Swap, id: Text) -> ProofOnly<Bool>
    fails nothing {
  claim result

  is_unmoved(edit db, user, swap, it => scoring.mine(user, it, id))
}

pub fn own_wishes(edit db: State, user: User, swap: Swap, id: Text) -> ProofOnly<Bool>
    fails nothing {
  claim result

  is_unmoved(edit db, user, swap, it => wishes.mine(user, it, id))
}

pub fn contributions(
  edit db: State,
  user: User,
  swap: Swap,
  id: Text,
  date: Date,
) -> ProofOnly<Bool> fails nothing {
  claim result by {
    cases access.opens_to(old db, user, id)
    cases id == swap.season_id
  }

  is_unmoved(edit db, user, swap, it => nights.contributions(user, it, id, date))
}

pub fn calendar(edit db: State, user: User, swap: Swap, id: Text) -> ProofOnly<Bool> fails nothing {
  claim result

  is_unmoved(edit db, user, swap, it => nights.list(user, it, id))
}

pub fn dealers(edit db: State, user: User, swap: Swap, id: Text) -> ProofOnly<Bool> fails nothing {
  claim result by {
    cases access.opens_to(old db, user, id)
    cases id == swap.season_id
  }

  is_unmoved(edit db, user, swap, it => standings.list(user, it, id))
}

pub fn overview(edit db: State, user: User, swap: Swap, now: Now, id: Text) -> ProofOnly<Bool>
    fails nothing {
  claim result

  is_unmoved(edit db, user, swap, it => seasons.one(user, now, it, id))
}

pub fn activity(edit db: State, user: User, swap: Swap, id: Text, cursor: Text) -> ProofOnly<Bool>
    fails nothing {
  claim result

  is_unmoved(edit db, user, swap, it => history.list(user, it, id, cursor))
}

// The prover can't follow `home.cards` through its list of seasons, so this is about each card.
pub fn card(
  edit db: State,
  user: User,
  swap: Swap,
  now: Moment,
  id: Text,
  season: Season,
) -> ProofOnly<Bool> fails nothing {
  claim result

  is_unmoved(edit db, user, swap, it => home.card_of(it, user, id, season, now))
}

// ## Mutations

pub fn handing_in(
  edit db: State,
  user: User,
  swap: Swap,
  id: Text,
  change: Edit<Sheet>,
) -> ProofOnly<Bool> fails nothing {
  claim result

  if not swap.is_hidden_from(user, db) { return proof_only(true) }
  var other = copy db

  // allow(lost-edit): only the outcomes are compared
  swap.apply(edit other)
  one = outcome(() => scoring.hand_in(user, edit db, id, change))
  two = outcome(() => scoring.hand_in(user, edit other, id, change))
  proof_only(identical(one, two))
}

// A close that's refused tells the coordinator nothing about anyone's scores. The store's rules say
// which ballots show in the credits of one that's accepted.
pub fn closing_scoring(
  edit db: State,
  edit tx: Tx,
  staff: Staff,
  swap: Swap,
  id: Text,
  sales: Seen<List<Entry>>,
  deal_day: Date?,
) -> ProofOnly<Bool> fails nothing {
  claim result

  var other = copy db

  // allow(lost-edit): only the outcomes are compared
  swap.apply(edit other)
  one = outcome(() => closing.close(staff, edit db, edit tx, id, sales, deal_day))
  two = outcome(() => closing.close(staff, edit other, edit tx, id, sales, deal_day))
  proof_only(identical(one, two))
}

pub fn handing_in_wishes(
  edit db: State,
  edit tx: Tx,
  user: User,
  swap: Swap,
  id: Text,
  change: Edit<List<Date>>,
) -> ProofOnly<Bool> fails nothing {
  claim result

  if not swap.is_hidden_from(user, db) { return proof_only(true) }
  var other = copy db

  // allow(lost-edit): only the outcomes are compared
  swap.apply(edit other)
  one = outcome(() => wishes.hand_in(user, edit db, edit tx, id, change))
  two = outcome(() => wishes.hand_in(user, edit other, edit tx, id, change))
  proof_only(identical(one, two))
}

// The reply tells the coordinator nothing about what's on a list. The turns show in other replies.
pub fn dealing_at_once(
  edit db: State,
  edit tx: Tx,
  staff: Staff,
  swap: Swap,
  id: Text,
) -> ProofOnly<Bool> fails nothing {
  claim result

  if not db.wish_lists.has((swap.season_id, swap.dealer_id)) { return proof_only(true) }
  var other = copy db

  // allow(lost-edit): only the outcomes are compared
  swap.apply(edit other)
  one = outcome(() => dealing.deal_now(staff, edit db, edit tx, id))
  two = outcome(() => dealing.deal_now(staff, edit other, edit tx, id))
  proof_only(identical(one, two))
}

// This is about the reply. The claims on `reminders.remind` cover the coordinator's copy.
pub fn reminding(
  edit db: State,
  edit tx: Tx,
  staff: Staff,
  swap: Swap,
  id: Text,
  dealer_id: Text,
) -> ProofOnly<Bool> fails nothing {
  claim result

  if not db.wish_lists.has((swap.season_id, swap.dealer_id)) { return proof_only(true) }
  var other = copy db

  // allow(lost-edit): only the outcomes are compared
  swap.apply(edit other)
  one = outcome(() => reminders.remind(staff, edit db, edit tx, id, dealer_id))
  two = outcome(() => reminders.remind(staff, edit other, edit tx, id, dealer_id))
  proof_only(identical(one, two))
}
