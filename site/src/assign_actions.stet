// What a coordinator can do with a night, in its dialog.
import calls
import widgets/dialog
import widgets/toasts
import ../../src/assigning
import ../../src/disabled_dealers
import ../../src/nights { Holder, Night }
import ./board { Board }
import ./disabled { is_disabled }
import ./words

pub view CoordinatorActions(board: Board, night: Night, on.done) {
  live season_id = board.overview.season.id

  if night.holder is none or board.wants_cover(night) {
    <AssignForm board={board} night={night} on.done={on.done()}/>
  }
  if night.holder is some(holder) {
    <Free season_id={@season_id} night={night} holder={holder}/>
  }
}

view AssignForm(board: Board, night: Night, on.done) {
  live disabled = Server.disabled_dealers.list(board.overview.season.id)
  live others = board.dealers.filter(dealer => {
    dealer.id != night.holder?.id
      and (board.is_over(night) or not is_disabled(@disabled else [], dealer.id))
  })

  <form
    on.submit={
      await Server.assigning.assign(board.overview.season.id, night.date, form)
      toasts.show("{words.night(night.date)} is assigned.", kind: :success)
      await on.done()
    }
  >
    <label>
      if board.is_over(night) { "Who worked it?" } else { "Assign it to" }
      <select name="dealer_id" required>
        <option value="">"Choose a dealer"</option>

        // Whoever owes the most comes first.
        for dealer in @others.sorted_by(it => -it.left) {
          <option value={dealer.id}>"{dealer.name} ({words.balance(dealer.left)})"</option>
        }
      </select>
    </label>
    <button class="primary">"Assign"</button>
  </form>
}

view Free(season_id: Text, night: Night, holder: Holder) {
  live decision = calls.deciding_on(holder)

  fn free() {
    question = "Take {words.night(night.date)} from {holder.name}?"
    detail = "Its {words.credits(night.credit)} will no longer count toward what they owe."
    if await dialog.confirm(question, detail: detail, accept: "Free it", is_destructive: true) {
      await Server.assigning.free(season_id, night.date, @decision.seen)
    }
  }

  <button on.click={await free()}>"Free this night"</button>
}
