// A season's main screen, which shows whatever there is to do in its phase.
import ../../src/seasons
import ./calendar { BlankCalendar }
import ./opening { OpenScoring }
import ./season_layout { SeasonLayout }

view NightsScreen(id: Text) at "/seasons/{id}" in SeasonLayout {
  live overview = await Server.seasons.one(id)
  live season = @overview.season

  <div class="with-panel">
    <BlankCalendar terms={@season.details.terms}/>
    if @season.phase is :setting_up { <OpenScoring season={@season}/> }
  </div>
}
