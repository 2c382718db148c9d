// Who has scored so far, the sales that a close would fix, and the coordinator's button to close.
import calls
import locale
import time { Date }
import widgets/dialog
import ../../src/closing { Cautions }
import ../../src/disabled_dealers
import ../../src/season { Entry }
import ../../src/seasons { Overview }
import ../../src/standings { Standing }
import ./disabled { DisabledMark }
import ./layout { Field }
import ./words

pub view CloseScoring(overview: Overview, dealers: List<Standing>) {
  var wants_deal = false
  live waiting = dealers.filter(dealer => not dealer.has_scored).map(dealer => copy dealer.name)
  live disabled = Server.disabled_dealers.list(overview.season.id)
  live terms = overview.season.details.terms
  live decision =
    calls.deciding_on(dealers.map(it => Entry { dealer_id: it.id, machines: it.machines }))

  // The screen isn't redrawn when 6 pm comes, so this asks the server. If the cautions change while
  // the question is up, it's asked again.
  fn close(deal_day: Date?) {
    var told: Cautions? = none
    loop {
      latest = await Server.closing.cautions(overview.season.id)
      if latest == told { break }
      detail = warnings(overview, @waiting, latest, deal_day)
      if not await dialog.confirm("Close scoring?", detail: detail, accept: "Close it") { return }
      told = latest
    }

    await Server.closing.close(overview.season.id, @decision.seen, deal_day)
  }

  marked = @disabled else return

  <aside class="card stack">
    <p class="figure">
      <strong>{dealers.size - @waiting.size}</strong>" of {dealers.size} have scored"
    </p>
    <ul class="list turnout">
      for dealer in dealers {
        <li>
          <div>
            "{dealer.name} "
            <DisabledMark disabled={marked} dealer_id={dealer.id}/>
            <small class="hint">"{dealer.machines.with_noun("machine", "machines")} sold"</small>
          </div>
          <ScoredStatus has_scored={dealer.has_scored}/>
        </li>
      }
    </ul>
    <form on.submit={await close(form)}>
      <label>
        <input type="checkbox" checked={edit @wants_deal}/>
        "Deal the nights in turns"
      </label>
      if @wants_deal {
        <Field
          label="Day of the deal"
          hint="It's at noon, on {words.night(@terms.first_night)} at the latest. Dealers hand in wish lists until then."
          name="deal_day"
          type="date"
          required
        />
      }
      <button class.primary={@waiting.is_empty()}>"Close scoring"</button>
    </form>
    <p class="muted">"The scores are hidden until then, even from you."</p>
  </aside>
}

pub view ScoredStatus(has_scored: Bool) {
  if has_scored {
    <span class="status success">"Scored"</span>
  } else {
    <span class="status warning">"Waiting"</span>
  }
}

fn warnings(overview: Overview, waiting: [Text], cautions: Cautions, deal_day: Date?) -> Text {
  var text = ""
  if not cautions.disabled.is_empty() {
    names = cautions.disabled.map(dealer => copy dealer.name)
    text.add("{locale.list(names)} {if names.size == 1 { "is" } else { "are" }} disabled. ")
    text.add("They'll owe their share, and any scores of theirs will count, ")
    text.add("unless you take them off the season first. ")
  }

  if not waiting.is_empty() {
    verb = if waiting.size == 1 { "hasn't" } else { "haven't" }
    text.add("{locale.list(waiting)} {verb} scored, and will still owe their share. ")
  }

  if cautions.has_begun {
    text.add("The season has begun, and nights which have begun count too, ")
    text.add("though no dealer can claim them. ")
  }

  next: Text = match deal_day {
    some(day) => "the nights will be dealt at {words.noon(day, overview.season.details.terms)}"
    none => "dealers can start claiming"
  }

  text + "Credits and obligations are then fixed for good, and {next}."
}
