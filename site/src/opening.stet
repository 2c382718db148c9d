// The coordinator's last look at a season before its dealers see it.
import calls
import widgets/dialog
import ../../src/seasons { Summary }

pub view OpenScoring(season: Summary) {
  live terms = season.details.terms
  live decision = calls.deciding_on(season)

  fn open() {
    detail = "The dealers get an email. The nights, the points and the base credit can't be changed afterward."
    if await dialog.confirm("Open scoring?", detail: detail, accept: "Open it") {
      await Server.seasons.open_scoring(@decision.seen)
    }
  }

  <aside class="card stack">
    <h2>"Ready for scoring?"</h2>
    if season.dealer_count == 0 {
      <p>"This season has no dealers yet."</p>
      <a class="button primary" href="/seasons/{season.id}/dealers">"Enter their sales"</a>
    } else {
      <p>
        "{season.dealer_count.with_noun("dealer", "dealers")} will get {@terms.points} points each. "
        "A night will be worth {@terms.base_credit}, plus every point that they put on it."
      </p>
      <p>"Each night will be over at 6 the next morning, in {@terms.zone}."</p>
      <button class="primary" on.click={await open()}>"Open scoring"</button>
    }
  </aside>
}
