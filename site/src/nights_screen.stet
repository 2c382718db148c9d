// A season's main screen, which shows whatever there is to do in its phase.
import icons { Icon }
import ../../src/nights
import ../../src/scoring
import ../../src/seasons
import ../../src/standings
import ./board { Board }
import ./calendar { BlankCalendar }
import ./claiming_board { ClaimingBoard }
import ./close_scoring { CloseScoring }
import ./opening { OpenScoring }
import ./score_sheet { ScoreSheet }
import ./season_layout { SeasonLayout }

view NightsScreen(id: Text) at "/seasons/{id}" in SeasonLayout {
  live overview = await Server.seasons.one(id)
  live sheet = await Server.scoring.mine(id)
  live dealers = await Server.standings.list(id)
  live nights = await Server.nights.list(id)
  live season = @overview.season
  live terms = @season.details.terms

  if not @nights.is_empty() {
    <ClaimingBoard
      board={Board { overview: @overview, nights: @nights, dealers: @dealers, my_scores: @sheet }}
    />
  } else if @season.phase is :scoring and @overview.is_dealer {
    <hgroup>
      <h2>"Which nights would you least like to work?"</h2>
      <p>
        "Each point raises a night's credit by one, from a base of {@terms.base_credit}, so someone else has more reason to take it."
      </p>
      <p>
        <Icon name={icons.lock}/>
        " Nobody sees your scores until scoring closes, not even the coordinator. Then everyone in the season does."
      </p>
    </hgroup>
    <ScoreSheet season_id={id} terms={@terms} saved={@sheet}/>

    // A dealer can be made a coordinator too.
    if @overview.may_manage { <CloseScoring overview={@overview} dealers={@dealers}/> }
  } else {
    <div class="with-panel">
      <BlankCalendar terms={@terms}/>
      if @season.phase is :setting_up { <OpenScoring season={@season}/> }
      if @season.phase is :scoring { <CloseScoring overview={@overview} dealers={@dealers}/> }
    </div>
  }
}
