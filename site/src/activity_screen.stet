// Who has claimed, given back, assigned or been dealt which night, and when.
import avatar { Avatar }
import icons { Icon }
import widgets/relative_time { RelativeTime }
import ../../src/history
import ./season_layout { SeasonLayout }
import ./words

view ActivityScreen(id: Text, cursor: Text = "") at "/seasons/{id}/activity" in SeasonLayout {
  live page = await Server.history.list(id, cursor)

  if @page.lines.is_empty() {
    <p class="empty">"Nobody has claimed a night yet."</p>
  }
  <ul class="list activity">
    for line in @page.lines {
      <li>
        if line.who is some(who) {
          <Avatar name={who}/>
          <p><strong>{who}</strong>" {line.opening} {words.night(line.night)}{line.ending}"</p>
        } else {
          <span class="avatar"><Icon name={icons.list_ordered}/></span>
          <p>"{words.night(line.night)}{line.ending}"</p>
        }
        <RelativeTime at={line.at} is_past={true} class="muted end"/>
      </li>
    }
  </ul>
  <nav class="row activity" aria-label="Pages">
    if not cursor.is_empty() { <a href="/seasons/{id}/activity">"Latest"</a> }
    if @page.next is some(next) {
      <a class="end" href="/seasons/{id}/activity?cursor={next}">"Earlier"</a>
    }
  </nav>
}
