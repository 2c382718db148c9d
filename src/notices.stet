// Email that tells dealers what has happened. Each is queued in the change that causes it, so a
// crash can't lose it, and a change that's refused sends none.
import error
import json { Json }
import smtp
import time { Date }
import zone
import server/backend { Tx }
import server/jobs
import server/mail
import ./mail_settings { Mailer }
import ./season { Season }
import ./state { database }

// The address is looked up at each try, so a dealer who has been disabled gets no more mail.
data Notice { dealer_id: Text, season_id: Text, subject: Text, text: Text }

Notice is Json { is_saved = true }

data Notices {}

Notices is jobs.Queue {
  name = "notices"
  Value = Notice
}

fn queue(edit tx: Tx, dealer_id: Str, season_id: Str, subject: Str, text: Str) {
  Notices {}.add(edit tx, season_id, Notice { dealer_id, season_id, subject, text })
}

fn day(date: Date) -> Text { zone.format("%a, %b %-d", date.start_of_day()) }

pub fn scoring_is_open(edit tx: Tx, dealer_id: Str, season_id: Str, season: Season) {
  text = "Spread your {season.terms.points} points over the nights that you'd least like to work."
  queue(edit tx, dealer_id, season_id, "Scoring is open for {season.name}", text)
}

pub fn claiming_is_open(edit tx: Tx, dealer_id: Str, season_id: Str, season: Season, owed: Int) {
  text =
    "You owe {owed.with_noun("credit", "credits")}. Each night goes to whoever claims it first."
  queue(edit tx, dealer_id, season_id, "Claim your nights for {season.name}", text)
}

pub fn cover_is_wanted(edit tx: Tx, dealer_id: Str, season_id: Str, date: Date, asker: Str) {
  text = "{asker} is asking for cover. Whoever takes the night gets its credit."
  queue(edit tx, dealer_id, season_id, "Can you cover {day(date)}?", text)
}

pub fn night_is_assigned(edit tx: Tx, dealer_id: Str, season_id: Str, date: Date) {
  text = "The coordinator has put this night in your name."
  queue(edit tx, dealer_id, season_id, "{day(date)} is yours", text)
}

pub fn night_is_gone(edit tx: Tx, dealer_id: Str, season_id: Str, date: Date, reason: Str) {
  text = "{reason} Its credit no longer counts toward what you owe."
  queue(edit tx, dealer_id, season_id, "{day(date)} is no longer yours", text)
}

// Sends the notices until the server stops. account_mail logs what's wrong with the settings.
pub fn send_all() {
  (mailer, site_url) = (mail_settings.mailer(), mail_settings.site_url()) catch _ { return }
  Notices {}.run_calls(database, :one_peer, job => send(mailer, site_url, job))
}

fn send(mailer: Mailer, site_url: Href, job: jobs.Job<Notice>) {
  dealer = database.members().get(job.value.dealer_id) else return
  if dealer.disabled { return }
  address = smtp.Address.parse_international(dealer.name)
    else fail jobs.give_up(error.other("a dealer's address can't be mailed"))

  link: Href = "{site_url}/seasons/{job.value.season_id}"
  message = smtp.Mail {
    sender: smtp.Mailbox { name: "Hotline Nights", address: mailer.sender },
    to: [smtp.Mailbox { name: "", address }],
    subject: job.value.subject,
    text: "{job.value.subject}\n\n{job.value.text}\n\n{link}\n",
  }

  jobs.require_sent(mail.try_send_smtp(mailer.relay, job.idempotency_key, message))
}
