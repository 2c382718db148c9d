// One night: why it's worth what it is, who has it, and what the user can do about that.
import icons { Icon }
import locale
import widgets/dialog
import ../../src/nights { Night }
import ./assign_actions { CoordinatorActions }
import ./board { Board }
import ./night_actions { DealerActions }
import ./words

pub view NightDialog(board: Board, night: Night, on.close) {
  <dialog.Dialog class="night-dialog" aria-label={words.night(night.date)} on.close={on.close()}>
    <div class="stack">
      <header>
        <hgroup>
          <h2>{locale.date(night.date, :full)}</h2>
          <p>{who_has(board, night)}</p>
        </hgroup>
        <button class="ghost icon" aria-label="Close" on.click={on.close()}>
          <Icon name={icons.x}/>
        </button>
      </header>
      <p class="figure">
        <strong>{locale.number(night.credit)}</strong>
        if night.credit == 1 { " credit" } else { " credits" }
      </p>
      <DealerActions board={board} night={night} on.done={on.close()}/>
      if board.overview.may_manage {
        <CoordinatorActions board={board} night={night} on.done={on.close()}/>
      }

      // This comes last, so that no button moves when it has loaded.
      <Breakdown board={board} night={night}/>
    </div>
  </dialog.Dialog>
}

fn who_has(board: Board, night: Night) -> Text {
  verb = if board.is_over(night) { "had" } else { "has" }
  match board.status(night) {
    :open => "Nobody has claimed this night yet."
    :missed if board.is_over(night) => "Nobody claimed this night, and it's over."
    :missed => "Nobody claimed this night, and it has begun."
    :mine => if board.is_over(night) { "You had this night." } else { "This night is yours." }
    :offered => "{night.holder?.name else ""} has this night, and is asking for cover."
    :taken => "{night.holder?.name else ""} {verb} this night."
  }
}

view Breakdown(board: Board, night: Night) {
  live season = board.overview.season
  live contributions = Server.nights.contributions(@season.id, night.date)

  <ul class="breakdown" aria-label="How the credit adds up">
    <li><span>"Base credit"</span> <span>{@season.details.terms.base_credit}</span></li>
    for part in @contributions else [] {
      <li><span>"Points from {part.name}"</span> <span>"+{part.points}"</span></li>
    }
    <li><strong>"Credit"</strong> <strong>{locale.number(night.credit)}</strong></li>
  </ul>
}
