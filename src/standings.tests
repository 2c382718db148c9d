import test_tabs { BrowserTab, css }
import server/scenarios
import ./main { play }
import ./testing/scenes { Scene, closed_scene, scoring_scene }
import ./testing/steps { claim_of, score }

with scenarios, test_tabs

fn rows(tab: BrowserTab) -> List<Text> { tab.texts(css("tbody tr:has(td span)")) }

test "while scoring is open, a dealer sees each one's share, and who has scored" {
  set_time_limit(2m)  // The table needs Chromium.
  play(() => {
    Scene { bo, cy, id, .. } = scoring_scene()
    score(bo, id, [0, 0, 60, 25, 15])
    tab = cy.open_tab("/seasons/{id}/dealers")
    expect rows(tab) == ["ann 50 49.5% Waiting", "bo 30 29.7% Scored", "cy 21 20.8% Waiting"]
    expect tab.texts(css(".is-me")) == ["cy"]
  })
}

test "after the close, everyone sees what each dealer owes, has claimed and has left" {
  set_time_limit(2m)  // The table needs Chromium.
  play(() => {
    Scene { cora, ann, cy, id, .. } = closed_scene()
    for day in [18, 19] { ann.send(claim_of(id, day)) }
    cy.send(claim_of(id, 21))
    for viewer in [cora, ann] {
      tab = viewer.open_tab("/seasons/{id}/dealers")
      expect rows(tab) == [
        "ann 50 49.5% 124 2 40 84 left",
        "bo 30 29.7% 74 0 0 74 left",
        "cy 21 20.8% 52 1 65 13 extra",
      ]
      expect tab.attribute(css("[aria-label='Covered by ann']"), "value") == "40"
      expect tab.has_text(css(".summing-up"), "The obligations add up to 250 credits")
    }
  })
}
