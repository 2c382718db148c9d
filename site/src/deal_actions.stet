// What a coordinator can do with a deal that's still to come.
import locale
import time { Date }
import widgets/dialog
import widgets/toasts
import ../../src/dealing
import ../../src/disabled_dealers
import ../../src/reminders
import ../../src/seasons { Summary }
import ../../src/standings { Standing }
import ./disabled { is_disabled }
import ./layout { Field }
import ./words

pub view DealActions(season: Summary, day: Date, dealers: List<Standing>) {
  <DealNow season_id={season.id} dealers={dealers}/>
  if day < season.details.terms.first_night { <PutOff season={season}/> }
}

pub view RemindButton(season_id: Text, dealer: Standing) {
  fn remind() {
    await Server.reminders.remind(season_id, dealer.id)
    toasts.show("A reminder is on its way to {dealer.name}.", kind: :success)
  }

  <button class="small" aria-label="Remind {dealer.name}" on.click={await remind()}>
    "Remind"
  </button>
}

view DealNow(season_id: Text, dealers: List<Standing>) {
  live disabled = Server.disabled_dealers.list(season_id)
  live waiting = dealers.filter(dealer => {
    not dealer.has_wish_list and not is_disabled(@disabled else [], dealer.id)
  })

  fn deal() {
    detail = "Nobody can change their list after this, and a season is only dealt once."
    if await dialog.confirm("Deal the nights now?", detail: detail, accept: "Deal them") {
      await Server.dealing.deal_now(season_id)
    }
  }

  <div class="card stack">
    <button
      class.primary={@waiting.is_empty()}
      disabled={not @waiting.is_empty()}
      on.click={await deal()}
    >
      "Deal now"
    </button>
    if not @waiting.is_empty() {
      <p class="muted">
        "To deal early, you need a list from {locale.list(@waiting.map(dealer => copy dealer.name))}."
      </p>
    }
  </div>
}

view PutOff(season: Summary) {
  live terms = season.details.terms

  fn put_off(deal_day: Date) {
    question = "Put the deal off to {words.noon(deal_day, @terms)}?"
    detail = "The dealers get an email. You can't move it back, except by dealing now once every list is in."
    if await dialog.confirm(question, detail: detail, accept: "Put it off") {
      await Server.dealing.put_off(season.id, deal_day)
      toasts.show("The deal has been put off.", kind: :success)
    }
  }

  <div class="card">
    <form on.submit={await put_off(form)}>
      <Field
        label="A later day"
        hint="{words.night(@terms.first_night)} at the latest."
        name="deal_day"
        type="date"
        required
      />
      <button>"Put the deal off"</button>
    </form>
  </div>
}
