// The queue for mail about a season, which season_mail.stet writes. Each notice is queued in the
// change that causes it, so a crash can't lose it, and a change that's refused sends none.
import error
import json { Json }
import smtp
import time { Date }
import server/backend { Tx }
import server/jobs
import server/mail
import server/rules
import ./mail_settings { Mailer }
import ./state { database, State }

// The recipient's address is looked up at each try, so one who has been disabled gets no more mail.
pub data Notice {
  recipient_id: Text,
  season_id: Text,
  subject: Text,
  text: Text,
  premise: Premise? = none,
}

// The saved name stays "dealer_id", so that mail which is already queued still goes.
Notice is Json {
  is_saved = true
  recipient_id as "dealer_id"
}

// What a notice takes for granted about its recipient. Tries can be days late and in any order, so
// each one tests this again. A notice with no premise stays true for good.
pub type Premise =
  | may_score
  | holds(Date)
  | has_lost(Date)
  | could_cover(night: Date, asker_id: Text)
  | deal_is_ahead(Date)

Premise is Json

fn Notice.is_still_true(self, db: State, now: Moment) -> Bool {
  premise = @premise else return true
  season = db.seasons.get(@season_id) else return false
  match premise {
    :may_score => season.stage is :scoring and season.has_dealer(@recipient_id)
    :holds(night) => db.duties.get((@season_id, night))?.dealer_id == @recipient_id
    :has_lost(night) => db.duties.get((@season_id, night))?.dealer_id != @recipient_id

    // It still goes if the request has been taken back, since another in that hour isn't mailed.
    :could_cover(night, asker_id) => db.duties.get((@season_id, night))?.dealer_id == asker_id
      and night >= season.next_to_begin(now)
    :deal_is_ahead(date) => db.deal_status(@season_id, now) is :ahead(deal) and deal.day == date
  }
}

data Notices {}

Notices is jobs.Queue {
  name = "notices"
  Value = Notice
}

pub fn queue(edit tx: Tx, notice: Notice) { Notices {}.add(edit tx, notice.recipient_id, notice) }

// Sends the notices until the server stops. account_mail logs what's wrong with the settings.
pub fn send_all() {
  (mailer, site_url) = (mail_settings.mailer(), mail_settings.site_url()) catch _ { return }

  // Earlier releases gave up on a notice after three days, and the store keeps those for a month.
  if database.jobs().count_given_up(Notices {}) > 0 {
    database.change(rules.no_caller(), (_, tx) => Notices {}.retry_all_now(edit tx))
  }

  // Each recipient's go one at a time, so that a slow mail isn't overtaken by its correction.
  // Even a refused one is tried again, since a relay that's at fault can blame the mailbox.
  options = jobs.Options { max_concurrent_per_owner: 1, give_up: :not_ever }
  Notices {}.run_calls(database, :one_peer, job => send(mailer, site_url, job), options: options)
}

fn send(mailer: Mailer, site_url: Href, job: jobs.Job<Notice>) {
  recipient = database.members().get(job.value.recipient_id) else return
  if recipient.disabled or not job.value.is_still_true(database.state(), Clock.now()) { return }
  address = smtp.Address.parse_international(recipient.name)
    else fail jobs.give_up(error.other("a dealer's address can't be mailed"))

  link: Href = "{site_url}/seasons/{job.value.season_id}"
  message = smtp.Mail {
    sender: smtp.Mailbox { name: "Hotline Nights", address: mailer.sender },
    to: [smtp.Mailbox { name: "", address }],
    subject: job.value.subject,
    text: "{job.value.subject}\n\n{job.value.text}\n\n{link}\n",
  }

  jobs.require_sent(mail.try_send_smtp(mailer.relay, job.idempotency_key, message))
}
