// What each mail about a season says, and what has to stay true for it to be sent. notices.stet
// queues and sends them.
import time { Date }
import server/backend { Tx }
import ./nights { Holder }
import ./notices { Notice, Premise, queue }
import ./season { Deal, Season }
import ./turns
import ./words { credits, day, time_of }

// ## Scoring and claiming

pub fn scoring_is_open(edit tx: Tx, recipient_id: Str, season_id: Str, season: Season) {
  subject = "Scoring is open for {season.name}"
  text = "Spread your {season.terms.points} points over the nights that you'd least like to work."
  queue(edit tx, Notice { recipient_id, season_id, subject, text, premise: :may_score })
}

pub fn claiming_is_open(edit tx: Tx, recipient_id: Str, season_id: Str, season: Season, owed: Int) {
  subject = "Claim your nights for {season.name}"
  text = "You owe {credits(owed)}. Each night goes to whoever claims it first."
  queue(edit tx, Notice { recipient_id, season_id, subject, text })
}

pub fn cover_is_wanted(edit tx: Tx, recipient_id: Str, season_id: Str, date: Date, asker: Holder) {
  subject = "Can you cover {day(date)}?"
  text = "{asker.name} is asking for cover. Whoever takes the night gets its credit."
  premise = Premise.could_cover(date, asker.id)
  queue(edit tx, Notice { recipient_id, season_id, subject, text, premise })
}

pub fn night_is_assigned(edit tx: Tx, recipient_id: Str, season_id: Str, date: Date) {
  subject = "{day(date)} is yours"
  text = "The coordinator has put this night in your name."
  queue(edit tx, Notice { recipient_id, season_id, subject, text, premise: :holds(date) })
}

pub fn night_is_gone(edit tx: Tx, recipient_id: Str, season_id: Str, date: Date, reason: Str) {
  subject = "{day(date)} is no longer yours"
  text = "{reason} Its credit no longer counts toward what you owe."
  queue(edit tx, Notice { recipient_id, season_id, subject, text, premise: :has_lost(date) })
}

// ## The deal

pub type DealNews = set | put_off

// A deal that's put off is announced in full again, since the close's mail is dropped if it's still
// held up.
pub fn deal_is_ahead(
  edit tx: Tx,
  recipient_id: Str,
  season_id: Str,
  season: Season,
  deal: Deal,
  owed: Int,
  news: DealNews,
) {
  due = time_of(deal, season)
  (subject, plan): (Text, Text) = match news {
    :set => (
      "Hand in your wish list for {season.name}",
      "The nights will be dealt in turns at {due}. "
        + "Before then, hand in a ranked list of the nights that you'd work.",
    )
    :put_off => (
      "The deal for {season.name} has been put off",
      "The nights will now be dealt at {due}. "
        + "Until then, you can hand in or replace your ranked list of the nights that you'd work.",
    )
  }

  text = "You owe {credits(owed)}. {plan}"
  premise = Premise.deal_is_ahead(deal.day)
  queue(edit tx, Notice { recipient_id, season_id, subject, text, premise })
}

// This tells of the moment of the deal, so it stays true whatever has become of the nights since.
pub fn deal_is_done(
  edit tx: Tx,
  recipient_id: Str,
  season_id: Str,
  season: Season,
  dealt: [turns.Turn],
  left: Int,
) {
  subject = "The nights for {season.name} have been dealt"
  lines =
    dealt.sorted_by(turn => turn.night).map(turn => "{day(turn.night)}: {credits(turn.credit)}")
  news: Text = if lines.is_empty() {
    "You were dealt no nights."
  } else {
    "You were dealt:\n{lines.join("\n")}"
  }

  text = "{news}\n\n{balance(left, :past)} "
    + "Any open night goes to whoever claims it first. The page has any changes since the deal."
  queue(edit tx, Notice { recipient_id, season_id, subject, text })
}

type Tense = present | past

// Says what a dealer has left to cover, or what the deal left them.
table balance(left: Int, tense: Tense) -> Text {
  1.. | :present => "You have {credits(left)} left to cover."
  1.. | :past    => "That left you {credits(left)} to cover."
  0   | :present => "Your share is exactly covered."
  0   | :past    => "That left your share exactly covered."
  _   | :present => "Your share is covered, with {credits(-left)} extra."
  _   | :past    => "That left your share covered, with {credits(-left)} extra."
}

// ## Reminders

// All that a reminder says, apart from what's on the dealer's list.
pub data Reminder {
  dealer_id: Text,
  season_id: Text,
  season: Season,
  deal: Deal,
  left: Int,
  has_list: Bool,
}

pub data Listed { night: Date, credit: Int }

// This tells of when the button was pressed, so only the deal's time has to still stand.
pub fn remind(edit tx: Tx, reminder: Reminder, listed: [Listed]) {
  claim queue.calls.size == 1
  claim before queue(_, notice) { notice.recipient_id == reminder.dealer_id }

  queue(edit tx, Notice {
    recipient_id: reminder.dealer_id,
    season_id: reminder.season_id,
    subject: "Reminder: your wish list for {reminder.season.name}",
    text: reminder.wording(list_in_words(listed)),
    premise: :deal_is_ahead(reminder.deal.day),
  })
}

// Nobody but its dealer may see a list, or even tell that it's empty, so this isn't given one.
pub fn copy_reminder(edit tx: Tx, coordinator_id: Str, name: Str, reminder: Reminder) {
  claim queue.calls.size == 1
  claim before queue(_, notice) { notice.recipient_id == coordinator_id }

  withheld = "[A list is in. Only its dealer may see it, so this copy leaves that part out.]"
  queue(edit tx, Notice {
    recipient_id: coordinator_id,
    season_id: reminder.season_id,
    subject: "Copy of reminder to {name} for {reminder.season.name}",
    text: reminder.wording(withheld),
    premise: :deal_is_ahead(reminder.deal.day),
  })
}

// `list` is what to say of the dealer's list, if one is in.
fn Reminder.wording(self, list: Str) -> Text {
  news = if @has_list { list } else { "You haven't handed in a list." }
  "The nights will be dealt at {time_of(@deal, @season)}. {balance(@left, :present)}\n\n{news}\n\n"
    + "You can hand in or replace your list until the deal. "
    + "The page has any changes since this reminder."
}

fn list_in_words(listed: [Listed]) -> Text {
  if listed.is_empty() { return "Your list is empty." }
  var text = "Your list so far:\n"
  for i, wish in listed {
    text.add("{i + 1}. {day(wish.night)}: {credits(wish.credit)}\n")
  }

  "{text}Total: {credits(listed.sum(wish => wish.credit))}"
}
