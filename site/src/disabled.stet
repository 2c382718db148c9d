// Which of a season's dealers are disabled, given what `Server.disabled_dealers.list` returned.
import ../../src/disabled_dealers { DisabledDealer }

pub fn is_disabled(disabled: [DisabledDealer], dealer_id: Str) -> Bool {
  disabled.any(dealer => dealer.id == dealer_id)
}

pub view DisabledMark(disabled: List<DisabledDealer>, dealer_id: Text) {
  if is_disabled(disabled, dealer_id) { <span class="badge danger">"Disabled"</span> }
}
