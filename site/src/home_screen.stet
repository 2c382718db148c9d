// The seasons that someone is in, or all of them for a coordinator.
import icons { Icon }
import ../../src/account
import ../../src/seasons { Summary }
import ./layout { Shell }
import ./words

view HomeScreen() at "/" in Shell {
  live me = await Server.account.me()
  live summaries = await Server.seasons.list()

  <title>"Seasons"</title>
  <header>
    <h1>"Seasons"</h1>
    if @me.is_coordinator {
      <a class="button primary" href="/new-season"><Icon name={icons.plus}/>"New season"</a>
    }
  </header>
  if @summaries.is_empty() {
    <div class="empty">
      <Icon name={icons.wheat}/>
      <h2>"No seasons yet"</h2>
      if @me.is_coordinator {
        <p>"Invite your dealers under People, and then set up the harvest's nights."</p>
      } else {
        <p>"A season will appear here when the coordinator opens it for scoring."</p>
      }
    </div>
  }
  for summary in @summaries { <SeasonCard summary={summary}/> }
}

view SeasonCard(summary: Summary) {
  <article class="card season-card">
    <hgroup>
      <h2><a href="/seasons/{summary.id}/dealers">{summary.details.name}</a></h2>
      <p>{words.span(summary.details.terms)}</p>
    </hgroup>
  </article>
}
