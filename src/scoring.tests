import test_tabs
import server/scenarios { kill, start, wait }
import ./main { play }
import ./seasons
import ./testing/scenes { Scene, draft_scene, scoring_scene }
import ./testing/steps { score, scores_of, scoring_call, seen_season }
import ./testing/users { invited }

with scenarios

test "a dealer's latest scores are kept through a restart, and are shown only to them" {
  play(() => {
    Scene { cora, ann, bo, id, .. } = scoring_scene()
    score(ann, id, [100, 0, 0, 0, 0])
    score(ann, id, [0, 10, 60, 30, 0])
    kill()
    start([])
    expect scores_of(ann, id) == [0, 10, 60, 30, 0]
    for other in [bo, cora] { expect scores_of(other, id) == [0, 0, 0, 0, 0] }
  })
}

test "scores are refused unless they spend exactly the points, on the season's nights" {
  play(() => {
    Scene { ann, id, .. } = scoring_scene()
    expect score(ann, id, [99, 0, 0, 0, 0]) fails e
      and e.message == "You've placed 99 points. Place exactly 100."
    expect score(ann, id, [99, 2, 0, 0, 0]) fails e and e.message.contains("placed 101 points")
    expect score(ann, id, [0, 0, 0, 0, 0, 100]) fails e
      and e.message == "Give one score for each night."

    // A negative score would pay for extra points on another night.
    forged = `{"season_id": "ID", "change": {"was": [0, 0, 0, 0, 0], "now": [150, -50, 0, 0, 0]}}`
    expect ann.post("/_calls/scoring/hand_in", forged.replace("ID", id)).contains("Enter from 0")
    expect scores_of(ann, id) == [0, 0, 0, 0, 0]
  })
}

test "only a season's dealers can score it, and not before scoring opens" {
  play(() => {
    (Scene { cora, ann, id, .. }, di) = (draft_scene(), invited("di"))
    handing_in = scoring_call(cora, id, [100, 0, 0, 0, 0])
    expect ann.send(handing_in) fails e and e.kind is :not_found
    cora.send(Server.seasons.open_scoring(seen_season(cora, id)))
    expect di.send(handing_in) fails e and e.kind is :not_found
    expect cora.send(handing_in) fails e and e.message == "Only this season's dealers can do that."
  })
}

test "a season that has scores can still be deleted" {
  play(() => {
    Scene { cora, ann, id, .. } = scoring_scene()
    score(ann, id, [100, 0, 0, 0, 0])
    cora.send(Server.seasons.delete(seen_season(cora, id)))
    expect ann.send(Server.scoring.mine(id)) fails e and e.kind is :not_found
  })
}

// ## Through the page

test "a dealer can hand in their scores only when every point is placed" with test_tabs {
  play(() => {
    Scene { ann, id, .. } = scoring_scene()
    tab = ann.open_tab("/seasons/{id}")
    expect tab.is_visible("100 of 100 points left") and tab.is_disabled("Hand in scores")
    tab.type("Points for Sat, Mar 20", "120")
    expect tab.is_visible("20 too many") and tab.is_disabled("Hand in scores")
    tab.type("Points for Sat, Mar 20", "92")
    tab.click("More for Thu, Mar 18")
    expect tab.is_visible("3 of 100 points left")
    tab.click("More for Mon, Mar 22")
    expect tab.is_disabled("More for Mon, Mar 22")
    expect tab.is_visible("You haven't handed in your scores yet.")

    tab.click("Hand in scores")
    expect tab.is_visible("Handed in. You can change them until scoring closes.")
    expect scores_of(ann, id) == [5, 0, 92, 0, 3]
    tab.click("Fewer for Mon, Mar 22")
    expect tab.is_visible("3 of 100 points left")
    expect tab.is_visible("Your earlier scores count until you hand these in.")
    tab.click("Dealers")
    expect tab.browser_messages()
      .any(message => message.contains("You haven't handed these scores in."))
  })
}

test "the shortcuts spread what's left, and a lost reply does no harm" with test_tabs {
  play(() => {
    Scene { ann, id, .. } = scoring_scene()
    tab = ann.open_tab("/seasons/{id}")
    expect tab.is_disabled("The nights I've scored")
    tab.click("Every night")
    expect tab.value("Points for Fri, Mar 19") == "20"
    tab.click("Start again")
    tab.type("Points for Fri, Mar 19", "15")
    tab.click("Saturdays and Sundays")
    tab.set_network(:lost_reply(1))
    tab.click("Hand in scores")
    wait(45s)
    expect tab.is_visible("Handed in. You can change them until scoring closes.")
    expect scores_of(ann, id) == [0, 15, 43, 42, 0]
  })
}

test "scores from one device don't silently replace newer ones from another" with test_tabs {
  play(() => {
    Scene { ann, id, .. } = scoring_scene()
    tab = ann.open_tab("/seasons/{id}")
    tab.click("Every night")
    score(ann, id, [100, 0, 0, 0, 0])
    wait(2s)
    tab.click("Hand in scores")
    expect scores_of(ann, id) == [100, 0, 0, 0, 0]
    tab.click("Keep mine")
    tab.click("Hand in scores")
    expect scores_of(ann, id) == [20, 20, 20, 20, 20]
  })
}
