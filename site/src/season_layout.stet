// The heading and the tabs that a season's screens share.
import ../../src/seasons { Phase }
import ./layout { Shell }
import ./season_tabs { current_tab, SeasonTabs }
import ./unsent_work { passed_deadline, UnsentWork }
import ./words

pub view SeasonLayout(id: Text, children: view()) at "/seasons/{id}" in Shell {
  live overview = await Server.seasons.one(id)
  live details = @overview.season.details
  live phases = Phase.all.filter(phase => phase is not :wishing or @overview.deal_day is not none)

  <title>{@details.name}</title>
  <header>
    <hgroup>
      <h1>{@details.name}</h1>
      <p>{words.span(@details.terms)}</p>
    </hgroup>
    <ol class="phases" aria-label="Progress">
      for phase in @phases key phase {
        <li aria-current={if phase == @overview.season.phase { "step" }}>
          {phase.label}
        </li>
      }
    </ol>
  </header>
  if not @details.note.is_blank() {
    <p class="note">{@details.note}</p>
  }
  <SeasonTabs overview={@overview}/>
  <UnsentWork passed={passed_deadline(@overview.season.phase, current_tab())}/>
  children()
}
