// The heading and the tabs that a season's screens share.
import router
import ../../src/seasons { Phase }
import ./layout { Shell }
import ./words

pub view SeasonLayout(id: Text, children: view()) at "/seasons/{id}" in Shell {
  live overview = await Server.seasons.one(id)
  live details = @overview.season.details
  live tab = router.segments().get(2) else ""

  <title>{@details.name}</title>
  <header>
    <hgroup>
      <h1>{@details.name}</h1>
      <p>{words.span(@details.terms)}</p>
    </hgroup>
    <ol class="phases" aria-label="Progress">
      for phase in Phase.all key phase {
        <li aria-current={if phase == @overview.season.phase { "step" }}>
          {phase.label}
        </li>
      }
    </ol>
  </header>
  if not @details.note.is_blank() {
    <p class="note">{@details.note}</p>
  }
  <nav class="season-tabs" aria-label="Season">
    <a href="/seasons/{id}" aria-current={if @tab == "" { "page" }}>
      "Nights"
    </a>
    <a href="/seasons/{id}/dealers" aria-current={if @tab == "dealers" { "page" }}>
      "Dealers"
    </a>
    if @overview.may_manage {
      <a href="/seasons/{id}/settings" aria-current={if @tab == "settings" { "page" }}>
        "Settings"
      </a>
    }
  </nav>
  children()
}
