// Where a dealer spreads their points over the nights that they'd least like to work.
import drafts
import editing { Draft }
import icons { Icon }
import locale
import router
import time { Date }
import ../../src/scoring { Sheet }
import ../../share/terms { Terms }
import ../../src/season { Score }
import ./calendar { Calendar, DayLabel, heat }
import ./spreading { spread }
import ./words

pub view ScoreSheet(season_id: Text, terms: Terms, saved: Sheet) {
  var draft = Draft.of(saved)
  live scores = @draft.map(score => Int(score.value() else 0))
  live left = terms.points - @scores.sum()
  live is_saved = @scores == saved.map(score => Int(score else 0))
  live has_handed_in = saved.any(score => score is not none)

  task guard_unsaved_scores {
    run while not @is_saved

    await router.ask_before_leaving("You haven't handed these scores in. Leave anyway?")
  }

  fn set_score(position: Size, score: Int) {
    @draft[position].set(if score > 0 { Score.of(score) } else { none })
  }

  fn set_scores(changed: [Int]) {
    for position, score in changed { set_score(position, score) }
  }

  <form
    class="with-panel"
    edits={edit @draft}
    key={season_id}
    on.submit={await Server.scoring.hand_in(season_id, form)}
  >
    <Calendar terms={terms}>
      view night(position, date) {
        score = @scores.get(position) else return
        <div
          class="night scored"
          style.--heat="{heat(score, 0, max(@scores.max() else 0, terms.points / 5))}%"
        >
          <DayLabel position={position} date={date}/>
          <Stepper
            date={date}
            score={score}
            left={@left}
            step={max(1, terms.points / 20)}
            on.step={set_score(position, value)}
          >
            <input
              aria-label="Points for {words.night(date)}"
              inputmode="numeric"
              autocomplete="off"
              placeholder="0"
              value={edit @draft[position]}
            />
          </Stepper>
        </div>
      }
    </Calendar>
    <aside class="stack">
      <div class="card stack purse">
        <PointsLeft left={@left} points={terms.points}/>
        <button class="primary" disabled={@left != 0 or @is_saved}>"Hand in scores"</button>
        <p role="status" class="muted">
          if not @has_handed_in {
            "You haven't handed in your scores yet."
          } else if @is_saved {
            <span class="success">"Handed in. You can change them until scoring closes."</span>
          } else {
            "Your earlier scores count until you hand these in."
          }
        </p>
        <drafts.Autosave name="scores"/>
      </div>
      <Shortcuts terms={terms} scores={@scores} left={@left} on.fill={set_scores(value)}/>
    </aside>
  </form>
}

// Puts a button on each side of a night's field. The keyboard skips them, since typing is quicker.
view Stepper(date: Date, score: Int, left: Int, step: Int, on.step: Int, children: view()) {
  <div class="stepper">
    <button
      type="button"
      class="ghost icon small"
      tabindex="-1"
      aria-label="Fewer for {words.night(date)}"
      disabled={score == 0}
      on.click={on.step(max(0, score - step))}
    >
      <Icon name={icons.minus}/>
    </button>
    children()
    <button
      type="button"
      class="ghost icon small"
      tabindex="-1"
      aria-label="More for {words.night(date)}"
      disabled={left <= 0}
      on.click={on.step(score + min(step, left))}
    >
      <Icon name={icons.plus}/>
    </button>
  </div>
}

view PointsLeft(left: Int, points: Int) {
  <div>
    <p class="figure" class.danger={left < 0}>
      <strong>{locale.number(left.abs())}</strong>
      if left < 0 { " too many" } else { " of {locale.number(points)} points left" }
    </p>
    <progress aria-label="Points placed" max={points} value={points - left}></progress>
  </div>
}

view Shortcuts(terms: Terms, scores: List<Int>, left: Int, on.fill: List<Int>) {
  live targets: List<(Text, List<Bool>)> = [
    ("The nights I've scored", scores.map(score => score > 0)),
    ("Saturdays and Sundays", terms.nights().map(night => night.weekday() >= 6)),
    ("Every night", scores.map(_ => true)),
  ]

  <div class="card stack shortcuts">
    <h3>"Spread what's left over"</h3>
    for (label, chosen) in @targets key label {
      <button
        type="button"
        disabled={left <= 0 or not chosen.has(true)}
        on.click={on.fill(spread(scores, max(0, left), chosen))}
      >
        {label}
      </button>
    }
    <button type="button" class="ghost" on.click={on.fill(scores.map(_ => 0))}>
      "Start again"
    </button>
  </div>
}
