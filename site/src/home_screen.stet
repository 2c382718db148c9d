// The seasons that someone is in, or all of them for a coordinator.
import icons { Icon }
import ../../src/account
import ../../src/seasons { Overview }
import ./layout { Shell }
import ./words

view HomeScreen() at "/" in Shell {
  live me = await Server.account.me()
  live overviews = await Server.seasons.list()

  <title>"Seasons"</title>
  <header>
    <h1>"Seasons"</h1>
    if @me.is_coordinator {
      <a class="button primary" href="/new-season"><Icon name={icons.plus}/>"New season"</a>
    }
  </header>
  if @overviews.is_empty() {
    <div class="empty">
      <Icon name={icons.wheat}/>
      <h2>"No seasons yet"</h2>
      if @me.is_coordinator {
        <p>"Invite your dealers under People, and then set up the harvest's nights."</p>
      } else {
        <p>"A season will appear here when the coordinator opens it for scoring."</p>
      }
    </div>
  }
  for overview in @overviews key overview.season.id { <SeasonCard overview={overview}/> }
}

view SeasonCard(overview: Overview) {
  live season = overview.season

  <article class="card season-card">
    <header class="row">
      <hgroup>
        <h2><a href="/seasons/{@season.id}">{@season.details.name}</a></h2>
        <p>{words.span(@season.details.terms)}</p>
      </hgroup>
      <span class="badge end" class.warning={@season.phase is :scoring}>{@season.phase.label}</span>
    </header>
  </article>
}
