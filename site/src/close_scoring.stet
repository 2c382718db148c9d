// Who has scored so far, the sales that a close would fix, and the coordinator's button to close.
import calls
import locale
import widgets/dialog
import ../../src/closing
import ../../src/season { Entry }
import ../../src/seasons { Overview }
import ../../src/standings { Standing }

pub view CloseScoring(overview: Overview, dealers: List<Standing>) {
  live waiting = dealers.filter(dealer => not dealer.has_scored).map(dealer => copy dealer.name)
  live decision =
    calls.deciding_on(dealers.map(it => Entry { dealer_id: it.id, machines: it.machines }))

  fn close() {
    if await dialog.confirm(
      "Close scoring?",
      detail: warnings(overview, @waiting),
      accept: "Close it",
    ) {
      await Server.closing.close(overview.season.id, @decision.seen, none)
    }
  }

  <aside class="card stack">
    <p class="figure">
      <strong>{dealers.size - @waiting.size}</strong>" of {dealers.size} have scored"
    </p>
    <ul class="list turnout">
      for dealer in dealers {
        <li>
          <div>
            "{dealer.name} "
            <small class="hint">"{dealer.machines.with_noun("machine", "machines")} sold"</small>
          </div>
          <ScoredStatus has_scored={dealer.has_scored}/>
        </li>
      }
    </ul>
    <button class.primary={@waiting.is_empty()} on.click={await close()}>"Close scoring"</button>
    <p class="muted">"The scores are hidden until then, even from you."</p>
  </aside>
}

pub view ScoredStatus(has_scored: Bool) {
  if has_scored {
    <span class="status success">"Scored"</span>
  } else {
    <span class="status warning">"Waiting"</span>
  }
}

fn warnings(overview: Overview, waiting: [Text]) -> Text {
  var text = ""
  if not waiting.is_empty() {
    verb = if waiting.size == 1 { "hasn't" } else { "haven't" }
    text.add("{locale.list(waiting)} {verb} scored, and will still owe their share. ")
  }

  if overview.tonight > overview.season.details.terms.first_night {
    text.add("The season has begun, and the nights that are over will count too. ")
  }

  text + "Credits and obligations are then fixed for good, and dealers can start claiming."
}
