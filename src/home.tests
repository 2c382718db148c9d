import test_tabs { css }
import server/scenarios { TestClient }
import ../share/terms { Terms }
import ./main { play }
import ./seasons
import ./testing/dates { march, wait_until }
import ./testing/scenes { Scene, closed_scene, named, scoring_scene, wheat }
import ./testing/steps { claim_of, score }

with scenarios, test_tabs

// The tab is closed afterward, or it would go on polling through the days that a test skips.
fn first_screen(viewer: TestClient, selector: Str) -> List<Text> {
  tab = viewer.open_tab("/")
  texts = tab.texts(css(selector))
  tab.close()
  texts
}

fn news(viewer: TestClient) -> List<Text> { first_screen(viewer, ".season-card > p") }

test "while scoring is open, the first screen says who has yet to score" {
  play(() => {
    Scene { cora, ann, bo, id, .. } = scoring_scene()
    score(bo, id, [0, 0, 60, 25, 15])
    terms = Terms { ..wheat().terms, first_night: march(19) }
    _ = cora.send(Server.seasons.create(named("Corn", terms)))
    expect news(ann) == ["You have 100 points to spread.", "1 of 3 dealers have scored."]
    expect news(bo) == ["Your scores are in.", "1 of 3 dealers have scored."]
    expect news(cora) == ["Dealers can't see this yet.", "1 of 3 dealers have scored."]
  })
}

test "during the season, the first screen has a dealer's next night, and what they have left" {
  play(() => {
    Scene { cora, ann, cy, id, .. } = closed_scene()
    for day in [18, 21] { ann.send(claim_of(id, day)) }
    cy.send(claim_of(id, 20))
    wait_until(20, "09:00")
    expect news(ann) == [
      "You have 49 credits left to cover. Your next night is Sun, Mar 21.",
      "3 of 5 nights are covered.",
    ]
    expect news(cy)[0] == "Your share is covered. You're on tonight."

    wait_until(22, "09:00")
    expect first_screen(cora, ".badge") == ["Claiming"]
    wait_until(23, "09:00")
    expect first_screen(cora, ".badge") == ["Over"]
    expect news(ann) == ["You ended 49 credits short.", "3 of 5 nights were covered."]
  })
}
