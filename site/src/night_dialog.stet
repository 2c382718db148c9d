// One night: why it's worth what it is, who has it, and what the user can do about that.
import locale
import widgets/dialog
import widgets/toasts
import ../../src/claiming
import ../../src/nights { Night }
import ./board { Board }
import ./words

pub view NightDialog(board: Board, night: Night, on.close) {
  <dialog.Dialog class="night-dialog" aria-label={words.night(night.date)} on.close={on.close()}>
    <div class="stack">
      <hgroup>
        <h2>{locale.date(night.date, :full)}</h2>
        <p>{who_has(board, night)}</p>
      </hgroup>
      <Breakdown board={board} night={night}/>
      if board.me() is some(me) and board.status(night) is :open {
        <ClaimButton
          season_id={board.overview.season.id}
          night={night}
          left={me.left}
          on.done={on.close()}
        />
      }
      <button class="ghost" on.click={on.close()}>"Close"</button>
    </div>
  </dialog.Dialog>
}

fn who_has(board: Board, night: Night) -> Text {
  verb = if board.is_over(night) { "had" } else { "has" }
  match board.status(night) {
    :open => "Nobody has claimed this night yet."
    :missed => "Nobody claimed this night, and it's over."
    :mine => if board.is_over(night) { "You had this night." } else { "This night is yours." }
    :taken => "{night.holder?.name else ""} {verb} this night."
  }
}

view Breakdown(board: Board, night: Night) {
  live season = board.overview.season
  live contributions = Server.nights.contributions(@season.id, night.date)

  <ul class="breakdown" aria-label="How the credit adds up">
    <li><span>"Base credit"</span> <span>{@season.details.terms.base_credit}</span></li>
    for part in @contributions else [] {
      <li><span>"Points from {part.name}"</span> <span>"+{part.points}"</span></li>
    }
    <li><strong>"Credit"</strong> <strong>{locale.number(night.credit)}</strong></li>
  </ul>
}

view ClaimButton(season_id: Text, night: Night, left: Int, on.done) {
  live left_after = left - night.credit

  if @left_after > 0 {
    <p>"You'd have {words.credits(@left_after)} left to cover."</p>
  } else if @left_after == 0 {
    <p>"This would cover your share exactly."</p>
  } else {
    <p class="alert warning">
      "This would take you {words.credits(-@left_after)} past what you owe. Extra credit isn't carried over."
    </p>
  }
  <button
    class="primary"
    on.click={
      await Server.claiming.claim_night(season_id, night.date)
      toasts.show("{words.night(night.date)} is yours.", kind: :success)
      await on.done()
    }
  >
    "Claim this night"
  </button>
}
