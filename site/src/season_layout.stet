// The heading and the tabs that a season's screens share.
import router
import ../../src/seasons { Phase }
import ./layout { Shell }
import ./unsent_work { UnsentWork }
import ./words

pub view SeasonLayout(id: Text, children: view()) at "/seasons/{id}" in Shell {
  live overview = await Server.seasons.one(id)
  live details = @overview.season.details
  live phases = Phase.all.filter(phase => phase is not :wishing or @overview.deal_day is not none)
  live tab = router.segments().get(2) else ""

  <title>{@details.name}</title>
  <header>
    <hgroup>
      <h1>{@details.name}</h1>
      <p>{words.span(@details.terms)}</p>
    </hgroup>
    <ol class="phases" aria-label="Progress">
      for phase in @phases key phase {
        <li aria-current={if phase == @overview.season.phase { "step" }}>
          {phase.label}
        </li>
      }
    </ol>
  </header>
  if not @details.note.is_blank() {
    <p class="note">{@details.note}</p>
  }
  <nav class="season-tabs" aria-label="Season">
    <Tab label="Nights" to="/seasons/{id}" is_current={@tab == ""}/>
    if @overview.deal_day is not none {
      <Tab label="Deal" to="/seasons/{id}/deal" is_current={@tab == "deal"}/>
    }
    <Tab label="Dealers" to="/seasons/{id}/dealers" is_current={@tab == "dealers"}/>
    if @overview.season.phase.is_closed {
      <Tab label="Activity" to="/seasons/{id}/activity" is_current={@tab == "activity"}/>
    }
    if @overview.may_manage {
      <Tab label="Settings" to="/seasons/{id}/settings" is_current={@tab == "settings"}/>
    }
  </nav>
  <UnsentWork season={@overview.season} tab={@tab}/>
  children()
}

view Tab(label: Str, to: Href, is_current: Bool) {
  <a href={to} aria-current={if is_current { "page" }}>
    {label}
  </a>
}
