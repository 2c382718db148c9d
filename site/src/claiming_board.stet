// A closed season's calendar, with each night's credit and who has it.
import locale
import time { Date }
import ../../src/nights { Night }
import ./board { Board }
import ./board_panels { Figures, NightLists }
import ./calendar { Calendar, DayLabel, heat }
import ./night_dialog { NightDialog }
import ./words

pub view ClaimingBoard(board: Board) {
  var chosen: Date? = none
  live terms = board.overview.season.details.terms
  live top_credit = board.nights.map(night => night.credit).max() else 0

  if board.coming_deal() is some(due) {
    <div class="alert deal-due">
      <p>"The nights will be dealt at {due}. Until then, nobody can claim an open one."</p>
      <a
        class="button"
        class.primary={board.me()?.has_wish_list == false}
        href="/seasons/{board.overview.season.id}/deal"
      >
        match board.me() {
          some(me) => if me.has_wish_list { "Change your wish list" } else { "Make your wish list" }
          none => "See whose list is in"
        }
      </a>
    </div>
  }
  <Figures board={board}/>
  <div class="with-panel">
    <div class="stack">
      <Calendar terms={@terms}>
        view night(position, date) {
          shown = board.nights.get(position) else return
          <NightButton
            board={board}
            night={shown}
            position={position}
            style.--heat="{heat(shown.credit, @terms.base_credit, @top_credit)}%"
            on.click={@chosen = date}
          />
        }
      </Calendar>
      <p class="legend muted">
        <span class="open">"Open, from least to most credit"</span>
        if board.overview.is_dealer { <span class="mine">"Yours"</span> }
        <span class="taken">"Claimed"</span>
        <span class="offered">"Cover wanted"</span>
      </p>
    </div>
    <NightLists board={board} on.choose={@chosen = value}/>
  </div>
  if board.nights.first_where(night => night.date == @chosen) is some(night) {
    <NightDialog board={board} night={night} on.close={@chosen = none}/>
  }
}

view NightButton(board: Board, night: Night, position: Size, ...button) {
  live status = board.status(night)
  live caption: Text = match @status {
    :open => "Open"
    :mine => if board.wants_cover(night) { "You, for now" } else { "You" }
    :offered => "Cover wanted"
    :taken => night.holder?.name else ""
    :missed => "No cover"
  }

  <button
    class="plain night {@status.name}"
    class.over={board.is_over(night)}
    aria-current={if night.date == board.overview.tonight { "date" }}
    aria-label="{words.night(night.date)}, {words.credits(night.credit)}, {@caption}"
    ...
  >
    <DayLabel position={position} date={night.date}/>
    <strong>{locale.number(night.credit)}</strong>
    <small>{@caption}</small>
  </button>
}
