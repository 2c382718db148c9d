// A season's deal: when it is, how it works, who has handed in a wish list, and the user's own.
import icons { Icon }
import ../../src/nights
import ../../src/scoring
import ../../src/seasons
import ../../src/standings { Standing }
import ../../src/wishes
import ./board { Board }
import ./deal_actions { DealActions, RemindButton }
import ./season_layout { SeasonLayout }
import ./wish_list { FinalWishList, WishListForm }
import ./words

view DealScreen(id: Text) at "/seasons/{id}/deal" in SeasonLayout {
  live overview = await Server.seasons.one(id)
  live dealers = await Server.standings.list(id)
  live nights = await Server.nights.list(id)
  live my_scores = await Server.scoring.mine(id)
  live saved = await Server.wishes.mine(id)
  live board = Board {
    overview: @overview,
    nights: @nights,
    dealers: @dealers,
    my_scores: @my_scores,
  }

  live terms = @overview.season.details.terms
  live is_coming = @overview.season.phase is :wishing
  live may_act = @is_coming and @overview.may_manage

  if @overview.deal_day is none { <p class="empty">"This season has no deal."</p> }

  day = @overview.deal_day else return

  if @is_coming {
    <hgroup>
      <h2>"The nights will be dealt at {words.noon(day, @terms)}"</h2>
      <p>
        "The coordinator can deal sooner, once every list is in. "
        <a href="#how-it-works">"See how the deal works."</a>
      </p>
      if @overview.is_dealer {
        <p>
          <Icon name={icons.lock}/>
          " Nobody else ever sees your list, not even the coordinator. Everyone in the season sees the turns, which can hint at it."
        </p>
      }
    </hgroup>
    if @board.me() is some(me) { <WishListForm board={@board} me={me} saved={@saved}/> }
  } else {
    <hgroup>
      <h2>"The nights have been dealt"</h2>
      <p>"The turns are under " <a href="/seasons/{id}/activity">"Activity"</a> "."</p>
    </hgroup>
  }
  <div class="with-panel">
    <HowItWorks/>
    <aside class="stack">
      <Turnout season_id={id} dealers={@dealers} may_remind={@may_act}/>
      if @may_act {
        <DealActions season={@overview.season} day={day} dealers={@dealers}/>
      }
      if not @is_coming and @board.me()?.has_wish_list == true {
        <FinalWishList board={@board} saved={@saved}/>
      }
    </aside>
  </div>
}

view HowItWorks() {
  <div class="card stack deal-rules" id="how-it-works">
    <h2>"How the deal works"</h2>
    <ol>
      <li>
        <strong>"Each dealer lists the nights that they'd work, best first. "</strong>
        "You're never dealt a night that isn't on your list. With no list, or a disabled account, you get no turns."
      </li>
      <li>
        <strong>"A night fits you if it brings you nearer to zero. "</strong>
        "Its credit has to be less than twice what you have left at that turn, counting any nights that you already hold. With 50 left, a night worth 99 fits, and one worth 100 doesn't. It also has to be on your list, be open, and not have begun."
      </li>
      <li>
        <strong>"Each turn goes to whoever has the largest part of their obligation left, "</strong>
        "among the dealers whom some night fits. So 40 left of 50 goes before 60 left of 100. A tie goes to the larger obligation, and then to whoever is earlier in the list of dealers on this page."
      </li>
      <li>
        <strong>"On your turn, you get the first night on your list that fits. "</strong>
        "The turns go on until no night fits anyone."
      </li>
      <li>
        <strong>"Afterward, a dealt night is like one that you claimed. "</strong>
        "Any that are still open go to whoever claims first."
      </li>
    </ol>
  </div>
}

// The dealers are in the season's own order, which is the one that settles a tie.
view Turnout(season_id: Text, dealers: List<Standing>, may_remind: Bool) {
  <div class="card stack">
    <p class="figure">
      <strong>{dealers.count(dealer => dealer.has_wish_list)}</strong>
      " of {dealers.size} lists are in"
    </p>
    <ul class="list turnout">
      for dealer in dealers {
        <li>
          <div>{dealer.name}</div>
          if dealer.has_wish_list {
            <span class="status success">"Handed in"</span>
          } else {
            <span class="status warning">"No list"</span>
          }
          if may_remind { <RemindButton season_id={season_id} dealer={dealer}/> }
        </li>
      }
    </ul>
  </div>
}
