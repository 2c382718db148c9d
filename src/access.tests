import server/access_test { Customer }
import server/scenarios { anonymous }
import server/two_worlds
import ./assigning
import ./dealing
import ./main { play }
import ./nights
import ./people
import ./seasons
import ./wishes
import ./testing/dates { march }
import ./testing/probes { try_a_night, try_coordinating, try_dealing }
import ./testing/scenes { Scene, all_wish_alike, another_season, draft_scene, named, wishing_scene }
import ./testing/steps { claim_of, closing_call, reminding_call, score, seen_season, wish }
import ./testing/users { coordinator, disabling_call, id_of, invited, signed_in }

// This fails if a dealer can see or change what's another's, or use what's only for coordinators.
// It finds each export by itself.
test "each route keeps users apart" with scenarios {
  set_time_limit(5m)
  access_test.run(play_with_dealers, set_up_users, [
    :shared("/_calls/account/join"),
    :shared("/_calls/reset/*"),
  ])
}

// The test above can't have a dealer try these two, since its set-up has to go on past them.
test "only someone who is still a coordinator can open or close scoring" with scenarios {
  play(() => {
    (Scene { cora, ann, id, .. }, di) = (draft_scene(), invited("di"))
    (demoted, gone) = (invited("ed", :coordinator), invited("flo", :coordinator))
    cora.send(Server.people.set_role(id_of(cora, "ed"), :dealer))
    cora.send(disabling_call(cora, "flo"))
    for call in [Server.seasons.open_scoring(seen_season(cora, id)), closing_call(cora, id)] {
      for dealer in [copy ann, copy di, copy demoted] {
        expect dealer.send(call) fails e and e.kind is :forbidden
      }

      for visitor in [copy gone, anonymous()] {
        expect visitor.send(call) fails e and e.kind is :signed_out
      }

      // It only works once, so this also shows that none of those did.
      cora.send(call)
    }
  })
}

test "only a coordinator can put a deal off, or hold it early" with scenarios {
  play(() => {
    (scene, di) = (wishing_scene(), invited("di"))
    Scene { cora, ann, id, .. } = scene
    all_wish_alike(scene)
    for call in [Server.dealing.put_off(id, march(9)), Server.dealing.deal_now(id)] {
      for dealer in [copy ann, copy di] {
        expect dealer.send(call) fails e and e.kind is :forbidden
      }

      expect anonymous().send(call) fails e and e.kind is :signed_out
      cora.send(call)
    }
  })
}

// This plays a scene twice, changing only a secret, and fails if any route then sends an outsider
// something different.
test "only a coordinator can tell what a dealer's email address is" with scenarios {
  set_time_limit(5m)
  two_worlds.run(play, worlds => {
    (admin, bo) = (coordinator(), invited("bo"))

    // With a season to use, the calls on nights have something to answer.
    id = another_season(admin, [("bo", 5)], named("bo"))
    score(bo, id, [100, 0, 0, 0, 0])
    admin.send(closing_call(admin, id))
    try_coordinating(admin, id)
    try_dealing(admin, bo, "bo")
    _ = worlds.secretly_either(
      owner: admin,
      outsiders: [bo, anonymous()],
      () => admin.post_call(Server.people.invite("Ann", "ann@example.com", :dealer)),
      () => admin.post_call(Server.people.invite("Ann", "amy@example.com", :dealer)),
    )

    try_a_night(bo, id)
  })
}

// What a dealer may use is listed after `except`, so that a route that's added later is refused
// too.
const only_for_coordinators: List<Text> = [
  "/_calls/assigning/*",
  "/_calls/closing/*",
  "/_calls/dealing/*",
  "/_calls/disabled_dealers/*",
  "/_calls/people/*",
  "/_calls/reminders/*",
  "/_calls/sales/*",
  "/_calls/seasons/* except /_calls/seasons/one",
]

// Everyone is invited first, so that the sales form has the same lines for each one's season.
fn play_with_dealers(scene: fn()) {
  play(() => {
    for name in access_test.names {
      _ = invited(name)
      _ = invited("gone-{name}", :coordinator)
    }

    scene()
  })
}

// This is called for each of two users, on one server. Each gets a season of their own.
fn set_up_users(name: Str) -> Customer {
  (user, signed_out, admin) = (signed_in(name), signed_in(name), coordinator())
  expect signed_out.post("/_calls/sign_out", "").status() == 204

  // The one to be disabled comes first, so they're there to try the calls that only work once.
  (gone, gone_id) = (signed_in("gone-{name}"), id_of(admin, "gone-{name}"))
  id = another_season(admin, [(name, 5)], named(name))
  _ = user.send(Server.seasons.one(id))
  score(user, id, [100, 0, 0, 0, 0])
  admin.send(closing_call(admin, id))
  user.send(claim_of(id, 20))
  _ = user.send(Server.nights.contributions(id, march(18)))
  dealt_id = another_season(admin, [(name, 5)], named(name))
  admin.send(closing_call(admin, dealt_id, march(10)))
  admin.send(Server.assigning.assign(dealt_id, march(20), id_of(admin, name)))
  wish(user, dealt_id, [19, 18])
  _ = user.send(Server.wishes.mine(dealt_id))
  admin.send(reminding_call(admin, dealt_id, name))
  admin.send(Server.dealing.put_off(dealt_id, march(11)))
  Customer {
    people: [user],
    staff: [copy admin],
    staff_only: only_for_coordinators,
    refused: [(signed_out, "/_calls/account/me")],
    leavers: [(gone, admin.new_call(Server.people.disable(gone_id, 0)))],
  }
}
