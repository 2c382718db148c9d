// Where a dealer ranks the nights that they'd work.
import drafts
import editing { Draft }
import icons { Icon }
import locale
import router
import time { Date }
import extra/sortable { Sortable }
import ../../src/nights { Night }
import ../../src/standings { Standing }
import ../../src/wishes
import ./board { Board }
import ./calendar { Calendar, DayLabel, heat }
import ./words

pub view WishListForm(board: Board, me: Standing, saved: List<Date>) {
  var draft = Draft.of(saved)
  live season_id = board.overview.season.id
  live dates = @draft.filter_map(date => date.value())
  live listed = board.nights_on(@dates)
  live missing = board.unscored_nights().filter(date => not @dates.has(date))
  live is_changed = @dates != saved

  task guard_unsaved_list {
    run while @is_changed

    await router.ask_before_leaving("You haven't handed this list in. Leave anyway?")
  }

  fn toggle(date: Date) {
    @draft.set(if @dates.has(date) { @dates.filter(it => it != date) } else { @dates + [date] })
  }

  <form
    class="wishing"
    edits={edit @draft}
    key={@season_id}
    on.submit={await Server.wishes.hand_in(@season_id, form)}
  >
    <div class="card wish-total">
      <p class="figure">
        <strong>{locale.number(@listed.sum(night => night.credit))}</strong>
        " credits on your list"
      </p>
      <p class="figure">
        <strong>{locale.number(me.left.abs())}</strong>
        if me.left < 0 { " extra already" } else { " left to cover" }
      </p>
      <button class="primary" disabled={me.has_wish_list and not @is_changed}>
        if @dates.is_empty() { "Hand in an empty list" } else { "Hand in list" }
      </button>
      <p role="status" class="muted">
        if not me.has_wish_list {
          "You haven't handed in a list yet."
        } else if @is_changed {
          "Your earlier list counts until you hand this one in."
        } else {
          <span class="success">"Handed in. You can change it until the deal."</span>
        }
      </p>
      <drafts.Autosave name="wish list"/>
    </div>
    <div class="stack">
      <p>"Pick the nights that you'd work, best first. Pick one again to take it off."</p>
      <button type="button" disabled={@missing.is_empty()} on.click={@draft.set(@dates + @missing)}>
        "Add every night I put no points on"
      </button>
      <NightPicker board={board} dates={@dates} on.toggle={toggle(value)}/>
    </div>
    <div class="stack">
      if @listed.is_empty() {
        <p class="empty">"Your list is empty, so you'd be dealt no nights."</p>
      } else {
        <p>"To move a night, drag it, or tap its handle and then its new place."</p>
        <Ranking listed={@listed} on.change={@draft.set(value)}/>
        <button type="button" class="ghost" on.click={@draft.set([])}>"Start again"</button>
      }
    </div>
  </form>
}

view NightPicker(board: Board, dates: List<Date>, on.toggle: Date) {
  live terms = board.overview.season.details.terms
  live top_credit = board.nights.map(night => night.credit).max() else 0

  <Calendar terms={@terms}>
    view night(position, date) {
      shown = board.nights.get(position) else return
      rank = dates.find(date)
      <button
        type="button"
        class="plain night"
        class.mine={rank is not none}
        class.open={rank is none and shown.holder is none}
        class.taken={rank is none and shown.holder is not none}
        style.--heat="{heat(shown.credit, @terms.base_credit, @top_credit)}%"
        aria-pressed={rank is not none}
        aria-label="{words.night(date)}, {words.credits(shown.credit)}"
        on.click={on.toggle(date)}
      >
        <DayLabel position={position} date={date}/>
        <strong>{locale.number(shown.credit)}</strong>
        <small>
          if rank is some(place) { "#{place + 1}" } else { {shown.holder?.name else "Add"} }
        </small>
      </button>
    }
  </Calendar>
}

view Ranking(listed: List<Night>, on.change: List<Date>) {
  live dates = listed.map(night => night.date)

  fn move(moved: sortable.Move<Date>) {
    var reordered = copy @dates
    moved.apply(edit reordered, date => date)
    on.change(reordered)
  }

  <Sortable
    class="wishes"
    items={listed}
    id={night => night.date}
    name={night => words.night(night.date)}
    label="Your wish list"
    on.move={move(value)}
  >
    view row(night) {
      place = @dates.find(night.date) else return
      others = @dates.filter(date => date != night.date)
      <div class="wish">
        <span class="muted number">"{place + 1}."</span>
        <span>
          "{words.night(night.date)} "
          <small class="muted">
            {words.credits(night.credit)}
            if night.holder is some(holder) { ", held by {holder.name}" }
          </small>
        </span>
        <button
          type="button"
          class="ghost icon"
          aria-label="Move {words.night(night.date)} to the top"
          disabled={place == 0}
          on.click={on.change([night.date] + others)}
        >
          <Icon name={icons.arrow_up_to_line}/>
        </button>
        <button
          type="button"
          class="ghost icon"
          aria-label="Remove {words.night(night.date)}"
          on.click={on.change(others)}
        >
          <Icon name={icons.x}/>
        </button>
      </div>
    }
  </Sortable>
}

// The list as it went into the deal.
pub view FinalWishList(board: Board, saved: List<Date>) {
  <div class="card stack final-wishes">
    <h2>"Your wish list"</h2>
    if saved.is_empty() { <p class="muted">"It was empty."</p> }
    <ul class="list">
      for i, night in board.nights_on(saved) {
        <li>
          <span>"{i + 1}. {words.night(night.date)}"</span>
          <span class="end number">{words.credits(night.credit)}</span>
        </li>
      }
    </ul>
  </div>
}
