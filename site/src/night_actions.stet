// What a dealer can do with a night, in its dialog.
import widgets/toasts
import ../../share/terms { days_of_notice, first_day_without_notice, has_notice }
import ../../src/claiming
import ../../src/nights { Night }
import ./board { Board }
import ./words

pub view DealerActions(board: Board, night: Night, on.done) {
  live season_id = board.overview.season.id
  live is_near = not has_notice(night.date, board.overview.tonight)

  me = board.me() else return

  if board.has_begun(night) {
    if not board.overview.may_manage {
      <p class="muted">"Once a night has begun, at 6 pm, ask the coordinator for any change."</p>
    }
    return
  }

  match board.status(night) {
    :open if board.coming_deal() is some(due) => <p class="alert">
      "Open nights can't be claimed until they've been dealt, at {due}."
    </p>
    :open if me.left <= 0 and not @is_near => <KeptForOthers night={night}/>
    :open | :offered => <Claim
      season_id={@season_id}
      night={night}
      left={me.left}
      is_near={@is_near}
      on.done={on.done()}
    />
    :mine if board.wants_cover(night) => <StopAsking season_id={@season_id} night={night}/>
    :mine if not @is_near => <GiveBack season_id={@season_id} night={night} on.done={on.done()}/>
    :mine => <AskForCover season_id={@season_id} night={night}/>
    :taken | :missed => {}
  }
}

view Claim(season_id: Text, night: Night, left: Int, is_near: Bool, on.done) {
  live left_after = left - night.credit

  if @left_after > 0 {
    <p>"You'd have {words.credits(@left_after)} left to cover."</p>
  } else if @left_after == 0 {
    <p>"This would cover your share exactly."</p>
  } else {
    <p class="alert warning">
      "This would take you {words.credits(-@left_after)} past what you owe. Extra credit isn't carried over."
    </p>
  }
  if is_near {
    <p class="muted">"It's less than {days_of_notice} days away, so you couldn't give it back."</p>
  }
  <button
    class="primary"
    on.click={
      await Server.claiming.claim_night(season_id, night.date)
      toasts.show("{words.night(night.date)} is yours.", kind: :success)
      await on.done()
    }
  >
    "Claim this night"
  </button>
}

view KeptForOthers(night: Night) {
  live day = words.night(first_day_without_notice(night.date))

  <p class="alert">
    "Your share is covered, so this night is kept for dealers who still owe. If it's still open, you can claim it from 6 am on {@day}."
  </p>
}

view GiveBack(season_id: Text, night: Night, on.done) {
  <p>"You can give it back until {days_of_notice} days before. Anyone can then claim it."</p>
  <button
    on.click={
      await Server.claiming.give_back(season_id, night.date)
      toasts.show("{words.night(night.date)} is open again.")
      await on.done()
    }
  >
    "Give it back"
  </button>
}

view AskForCover(season_id: Text, night: Night) {
  <p>
    "It's too close to give back, but you can ask another dealer to take it, along with its credit."
  </p>
  <button on.click={await Server.claiming.set_wants_cover(season_id, night.date, true)}>
    "Ask for cover"
  </button>
}

view StopAsking(season_id: Text, night: Night) {
  <p class="alert warning">
    "You've asked for cover. The night is still yours until someone takes it."
  </p>
  <button on.click={await Server.claiming.set_wants_cover(season_id, night.date, false)}>
    "Keep it after all"
  </button>
}
