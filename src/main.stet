// Starts the server, which embeds the built page. Its settings are HOST, PORT, HOSTS, DATA,
// STET_BEHIND_PROXY, ADMIN_EMAIL, ADMIN_PASSWORD and those in mail_settings.stet.

import cores
import settings
import system
import server/backend
import server/built_page
import server/compression
import server/config
import server/earlier_pages
import server/http
import server/members
import server/password_reset
import server/private_rows
import server/saved_state
import ./access
import ./closing
import ./dealing
import ./nights
import ./notices
import ./people
import ./privacy
import ./reminders
import ./routes
import ./scoring
import ./season_mail
import ./state { database }
import ./wishes

// Only these can look inside a saved ballot or wish list. The rules return nothing.
claim never uses private_rows.read_as except [
  access.ballot,
  closing.ballots_of,
  access.own_wish_list,
  dealing.wishes_of,
  state.State.rules,
]

// Four exports can open a ballot, and privacy.stet proves that none gives a hidden one away.
claim never uses access.ballot except [nights.contributions, scoring.hand_in, scoring.mine]
claim never uses closing.ballots_of except [closing.close]

// A wish list is only opened for its own dealer, on the page or in a reminder, and by the deal.
claim never uses access.own_wish_list except [wishes.hand_in, wishes.mine]
claim never uses dealing.wishes_of except [dealing.hold_deal, reminders.listed_by]
claim never uses reminders.listed_by except [reminders.remind]
claim never uses dealing.hold_deal except [dealing.deal_at_noon, dealing.deal_now]

// All mail about a season is written in one file.
claim never uses notices.queue except [
  season_mail.scoring_is_open,
  season_mail.claiming_is_open,
  season_mail.cover_is_wanted,
  season_mail.night_is_assigned,
  season_mail.night_is_gone,
  season_mail.deal_is_ahead,
  season_mail.deal_is_done,
  season_mail.remind,
  season_mail.copy_reminder,
]

// Nothing else mails a reminder, so none gets past the limit of one an hour.
claim never uses season_mail.remind except [reminders.remind]
claim never uses season_mail.copy_reminder except [reminders.remind]

// Only an invitee's address can be changed, and nothing makes someone an invitee again.
claim never uses members.set_name except [people.set_address]
claim never uses members.change_name
claim never uses members.set_password

// Nothing else invites anyone, so no invitation changes an account that exists.
claim never uses password_reset.invite except [people.Invitation.save]

fn main() {
  system.private_file_modes()  // so that this machine's other users can't read what it saves
  host = settings.host("HOST") else "127.0.0.1"
  port = settings.port("PORT") else 8080
  routes.config().validate(host)  // so that a bad setting stops it before it upgrades the data
  var page = built_page.load()
  with saved_state.Store = database.open(state.store_options) {
    // After a deploy, a returning visitor then downloads only what has changed in the scripts.
    earlier_pages.remember(edit page, database.upload_folder().path)
    people.add_first_coordinator()

    // Up to four cores serve requests. They share what's provided above, and each has its own
    // copy of anything that's created inside this call (stet doc SERVICE.cores).
    cores.each(config.core_count(port), _ => {
      http.serve(
        host,
        port,
        routes.config(),
        routes.identify,
        backend.error_response,
        store: database.upkeep(),
        router => {
          routes.add(edit router)

          router.public_page("GET /*", page)
          router.health("/healthz", () => true)
        },
        order: compression.Gzipped(),
      )
    })
  }
}
