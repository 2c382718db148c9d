// Calls that a search for leaks can't make up by itself. It learns each from one that has worked.
import server/scenarios { TestClient }
import ../assigning
import ../claiming
import ../dealing
import ../history
import ../nights
import ../people
import ./dates { march }
import ./mailbox { address_of }
import ./scenes { another_season }
import ./steps { claim_of, closing_call, reminding_call, seen_holder, wish }
import ./users { id_of }

pub fn try_a_night(outsider: TestClient, season_id: Str) {
  _ = outsider.post_call(Server.nights.contributions(season_id, march(18)))
  _ = outsider.post_call(claim_of(season_id, 18))
  _ = outsider.post_call(Server.claiming.set_wants_cover(season_id, march(18), true))
  _ = outsider.post_call(Server.history.list(season_id, ""))
  _ = outsider.post_call(Server.claiming.give_back(season_id, march(18)))
}

// A second night and a second invitation are left, for the search to try these on.
pub fn try_coordinating(cora: TestClient, season_id: Str) {
  bo_id = id_of(cora, "bo")
  for day in [19, 20] {
    cora.send(Server.assigning.assign(season_id, march(day), bo_id))
  }

  cora.send(Server.assigning.free(season_id, march(19), seen_holder(cora, season_id, 19)))
  for name in ["di", "ed"] {
    _ = cora.send(Server.people.invite(name, address_of(name), :dealer))
  }

  cora.send(Server.people.withdraw(id_of(cora, "di")))
}

// These get two seasons of their own, and one's deal is left for the search.
pub fn try_dealing(cora: TestClient, dealer: TestClient, name: Str) {
  for is_held in [true, false] {
    id = another_season(cora, [(name, 5)])
    cora.send(closing_call(cora, id, march(10)))
    cora.send(Server.dealing.put_off(id, march(11)))
    wish(dealer, id, [19, 18])
    if is_held {
      cora.send(reminding_call(cora, id, name))
      cora.send(Server.dealing.deal_now(id))
      dealer.send(claim_of(id, 22))
    }
  }
}
