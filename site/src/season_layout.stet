// The heading and the tabs that a season's screens share.
import router
import ../../src/seasons
import ./layout { Shell }
import ./words

pub view SeasonLayout(id: Text, children: view()) at "/seasons/{id}" in Shell {
  live season = await Server.seasons.one(id)
  live tab = router.segments().get(2) else ""

  <title>{@season.details.name}</title>
  <header>
    <hgroup>
      <h1>{@season.details.name}</h1>
      <p>{words.span(@season.details.terms)}</p>
    </hgroup>
  </header>
  if not @season.details.note.is_blank() {
    <p class="note">{@season.details.note}</p>
  }
  <nav class="season-tabs" aria-label="Season">
    <a href="/seasons/{id}/dealers" aria-current={if @tab == "dealers" { "page" }}>
      "Dealers"
    </a>
  </nav>
  children()
}
