// Where a coordinator says who is in a season, by entering what each dealer has sold.
import editing { Draft }
import widgets/toasts
import ../../src/disabled_dealers { DisabledDealer }
import ../../src/sales { Line }
import ./disabled { DisabledMark }
import ./words

pub view SalesForm(season_id: Text, lines: List<Line>, disabled: List<DisabledDealer>) {
  var draft = Draft.of(lines)
  live total = @draft.sum(line => line.machines.value() else 0)

  <form
    class="card compact"
    edits={edit @draft}
    key={season_id}
    on.submit={
      await Server.sales.save(season_id, form)
      toasts.show("The sales are saved.", kind: :success)
    }
  >
    <hgroup>
      <h2>"Machines sold"</h2>
      <p>"Each dealer owes this share of the season. Leave a dealer blank to leave them out."</p>
    </hgroup>
    for i, line in @draft {
      <div class="sales-line">
        <span>
          "{line.name.text()} "
          <DisabledMark disabled={disabled} dealer_id={line.dealer_id.text()}/>
        </span>
        <input
          aria-label="Machines sold by {line.name.text()}"
          inputmode="numeric"
          value={edit @draft[i].machines}
        />
        <output class="muted">
          if line.machines.value() is some(machines) {
            {words.share(machines, @total)}
          } else {
            "–"
          }
        </output>
      </div>
    }
    <div class="sales-line"><span>"Total"</span><strong>{@total.with_commas()}</strong></div>
    <footer>
      <a href="/people">"Invite a dealer"</a>
      <button class="primary">"Save sales"</button>
    </footer>
  </form>
}
