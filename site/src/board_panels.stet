// The figures above a closed season's calendar, and the lists beside it.
import icons { Icon }
import locale
import time { Date }
import ../../src/nights { Night }
import ../../src/standings { Standing }
import ./board { Board }
import ./words

pub view Figures(board: Board) {
  live open = board.open_nights()
  live covered = board.nights.count(night => night.holder is not none)

  <dl class="card stats figures">
    if board.me() is some(me) {
      <MyFigures me={me} all_sold={board.dealers.sum(dealer => dealer.machines)}/>
    } else {
      <div>
        <dt>"Nights covered"</dt>
        <dd>"{@covered} of {board.nights.size}"</dd>
        <dd>
          <progress aria-label="Nights covered" max={board.nights.size} value={@covered}></progress>
        </dd>
      </div>
      <div>
        <dt>"Dealers who still owe"</dt>
        <dd>"{board.dealers.count(dealer => dealer.left > 0)} of {board.dealers.size}"</dd>
      </div>
    }
    <div>
      <dt>"Open nights"</dt>
      <dd>{@open.size}</dd>
      <dd>"Worth {words.credits(@open.sum(night => night.credit))}"</dd>
    </div>
    if board.nights.first_where(night => night.date == board.overview.tonight) is some(tonight) {
      <div>
        <dt>"On duty tonight"</dt>
        <dd class="name" class.danger={tonight.holder is none}>
          {tonight.holder?.name else "Nobody yet"}
        </dd>
      </div>
    }
  </dl>
}

view MyFigures(me: Standing, all_sold: Int) {
  <div>
    <dt>"Left to cover"</dt>
    <dd>{locale.number(max(0, me.left))}</dd>
    if me.left > 0 {
      <dd>
        <progress aria-label="Covered so far" max={me.obligation} value={me.claimed}></progress>
      </dd>
    } else if me.left == 0 {
      <dd class="success">"Your share is covered"</dd>
    } else {
      <dd class="success">"Covered, with {locale.number(-me.left)} extra"</dd>
    }
  </div>
  <div>
    <dt>"Your obligation"</dt>
    <dd>{locale.number(me.obligation)}</dd>
    <dd>"For {locale.number(me.machines)} of {locale.number(all_sold)} machines sold"</dd>
  </div>
  <div>
    <dt>"You've claimed"</dt>
    <dd>{locale.number(me.claimed)}</dd>
    <dd>"In {words.nights(me.night_count)}"</dd>
  </div>
}

const gap_count = 8

pub view NightLists(board: Board, on.choose: Date) {
  live season_id = board.overview.season.id
  live mine = board.nights.filter(night => board.is_mine(night))
  live suggestions = board.suggestions()
  live open = board.open_nights()
  live offered = board.nights.filter(night => board.status(night) is :offered)

  <aside class="stack">
    if not @offered.is_empty() {
      <div class="card stack cover-wanted">
        <h2>"Cover wanted"</h2>
        <NightList nights={@offered} on.choose={on.choose(value)}/>
      </div>
    }
    if board.overview.is_dealer {
      if not @suggestions.is_empty() {
        <div class="card stack suggestions">
          <hgroup>
            <h2>"Good nights for you"</h2>
            <p>"You put no points on these, and they go furthest toward what you owe."</p>
          </hgroup>
          <NightList nights={@suggestions} on.choose={on.choose(value)}/>
        </div>
      }
      <div class="card stack my-nights">
        <h2>"Your nights"</h2>
        <NightList
          nights={@mine}
          empty={
            if board.coming_deal() is not none {
              "None yet."
            } else if @open.is_empty() {
              "None."
            } else {
              "None yet. Pick an open night on the calendar."
            }
          }
          on.choose={on.choose(value)}
        />
        if not @mine.is_empty() {
          <a class="button" href="/downloads/{@season_id}/my-nights.ics" download="">
            <Icon name={icons.calendar_plus}/>
            "Add to my calendar"
          </a>
        }
      </div>
    } else {
      <div class="card stack gaps">
        <h2>"Next nights to fill"</h2>
        <NightList
          nights={@open[..min(gap_count, @open.size)]}
          empty="There's nothing left to fill."
          on.choose={on.choose(value)}
        />
      </div>
    }
    <a class="button ghost" href="/downloads/{@season_id}/nights.csv" download="">
      <Icon name={icons.download}/>
      "Download all nights (CSV)"
    </a>
  </aside>
}

view NightList(nights: [Night], empty: Str = "", on.choose: Date) {
  if nights.is_empty() {
    <p class="muted">{empty}</p>
    return
  }

  <ul class="list">
    for night in nights {
      <li>
        <button class="link" on.click={on.choose(night.date)}>{words.night(night.date)}</button>
        <span class="end number">{words.credits(night.credit)}</span>
      </li>
    }
  </ul>
}
