// These tests break each rule in `State.rules` on purpose. The mutations never do, so nothing else
// would notice if a rule were weakened or removed.
import ./season { Terms }
import ./seasons { march }

// Returns whether the rules let `user_id` make this edit. The coordinator's id is "cora".
fn is_allowed(before: State, user_id: Str, make_edit: fn(edit State)) -> Bool {
  role = if user_id == "cora" { Role.coordinator } else { Role.dealer }
  var after = copy before, tx = saved_state.fake_tx(user_id, march(1).start_of_day(), role.rank())
  make_edit(edit after)
  saved_state.run_rules(before, after, edit tx)
  tx.broken_rule is none
}

fn wheat() -> Season {
  terms = Terms { first_night: march(20), last_night: march(21), zone: "UTC" }
  Season { name: "Wheat", note: "", terms }
}

test "only a coordinator can set someone else's name" {
  expect is_allowed(State {}, each("ann", "cora"), db => db.names.put("ann", "Ann"))
  expect not is_allowed(State {}, "bo", db => db.names.put("ann", "Ann"))
}

test "only a coordinator can create or change a season" {
  expect is_allowed(State {}, "cora", db => db.seasons.put("wheat", wheat()))
  expect not is_allowed(State {}, each("ann", ""), db => db.seasons.put("wheat", wheat()))
}
