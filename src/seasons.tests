import test_tabs { css }
import server/scenarios { anonymous, becomes_true, wait }
import ./home
import ./main { play }
import ./testing/dates { march, wait_until }
import ./testing/scenes { Scene, draft_scene, scoring_scene, wheat }
import ./testing/steps { seen_season }
import ./testing/users { coordinator, invited }

with scenarios

test "a coordinator sets up a season, and is told about each mistake" with test_tabs {
  set_time_limit(2m)  // The list of zones needs Chromium.
  play(() => {
    tab = coordinator().open_tab("/")
    expect tab.is_visible("No seasons yet")
    tab.click("New season")
    tab.type("Name", "Wheat")
    tab.type("Time zone", "America/Chicago")
    tab.type("First night", "2027-02-27")
    tab.type("Last night", "2027-02-26")
    tab.click("Create season")
    expect tab.is_visible("The last night can't be before the first.")
    tab.type("Last night", "2028-02-28")
    tab.click("Create season")
    expect tab.is_visible("A season can have at most 366 nights.")
    tab.type("Last night", "2027-03-22")
    tab.click("Create season")
    expect tab.is_visible("The first night has already passed.")
    tab.type("First night", "2027-03-18")
    tab.type("Time zone", "Prairie")
    tab.click("Create season")
    expect tab.is_visible("Choose a time zone from the list.")
    tab.type("Time zone", "America/Chicago")
    tab.click("Create season")

    tab.visit("/")
    expect tab.texts(css(".season-card hgroup > *"))
      == ["Wheat", "Mar 18 – Mar 22, 2027 · 5 nights"]
  })
}

test "dealers see a season from when scoring opens, and only if they're in it" with test_tabs {
  play(() => {
    (Scene { cora, ann, id, .. }, di) = (draft_scene(), invited("di"))
    (office, shop) = (cora.open_tab("/seasons/{id}"), ann.open_tab("/"))
    expect shop.is_visible("No seasons yet")
    expect ann.send(Server.seasons.one(id)) fails e and e.kind is :not_found
    expect office.texts(css(".night time")) == ["Mar 18", "19", "20", "21", "22"]
    expect office.count(css(".calendar .blank")) == 3  // The 18th is a Thursday.

    expect office.has_text(
      css("aside"),
      "3 dealers will get 100 points each. A night will be worth 10,",
    )
    expect office.is_visible("Each night will be over at 6 the next morning, in UTC.")
    office.click("Open scoring")
    office.click("Open it")
    expect office.texts(css(".phases [aria-current]")) == ["Scoring"]
    expect becomes_true(5s, () => shop.is_visible("Wheat"))
    expect di.send(Server.home.cards()).is_empty()
    expect di.open_tab("/seasons/{id}")
      .is_visible("That season doesn't exist, or you aren't in it.")
    expect anonymous().send(Server.home.cards()) fails e and e.kind is :signed_out
  })
}

test "a dealer can't create, change, open or delete a season" {
  play(() => {
    Scene { cora, ann, id, .. } = scoring_scene()
    seen = seen_season(cora, id)
    expect ann.send(Server.seasons.create(wheat())) fails e and e.kind is :forbidden
    expect ann.send(Server.seasons.update(id, Edit.of(wheat(), wheat()))) fails e
      and e.kind is :forbidden
    expect ann.send(Server.seasons.open_scoring(seen)) fails e and e.kind is :forbidden
    expect ann.send(Server.seasons.delete(seen)) fails e and e.kind is :forbidden
  })
}

test "scoring doesn't open with no dealers, on terms that weren't seen, or too late" {
  play(() => {
    Scene { cora, id, .. } = draft_scene()
    empty = seen_season(cora, cora.send(Server.seasons.create(wheat())))
    expect cora.send(Server.seasons.open_scoring(empty)) fails e
      and e.message == "Enter the dealers' sales first."

    earlier = seen_season(cora, id)
    sooner = Details { ..wheat(), terms: Terms { ..wheat().terms, first_night: march(1) } }
    _ = cora.send(Server.seasons.update(id, Edit.of(wheat(), sooner)))
    expect cora.send(Server.seasons.open_scoring(earlier)) fails e and e.code == "changed_elsewhere"

    wait_until(2, "09:00")
    expect cora.send(Server.seasons.open_scoring(seen_season(cora, id))) fails e
      and e.message.starts_with("The first night has already passed.")
  })
}

test "once scoring is open, a season can be renamed or deleted, but its terms are fixed"
    with test_tabs {
  play(() => {
    Scene { cora, ann, id, .. } = scoring_scene()
    richer = Details { ..wheat(), terms: Terms { ..wheat().terms, points: 200 } }
    expect cora.send(Server.seasons.update(id, Edit.of(wheat(), richer))) fails e
      and e.message == "Scoring has opened, so only the name and the note can change."

    tab = cora.open_tab("/seasons/{id}/settings")
    expect tab.is_disabled("Base credit")
    tab.type("Name", "Barley")
    tab.type("Note to dealers", "Scores by Friday, please.")
    tab.click("Save")
    expect ann.open_tab("/seasons/{id}").texts(css("h1, .note"))
      == ["Barley", "Scores by Friday, please."]

    tab.click("Delete season")
    tab.click("Delete it")
    expect tab.address() == "/" and tab.is_visible("No seasons yet")
  })
}

test "a note can still be saved if scoring opens while the base credit is being changed"
    with test_tabs {
  set_time_limit(2m)
  play(() => {
    Scene { cora, id, .. } = draft_scene()
    tab = cora.open_tab("/seasons/{id}/settings")
    tab.type("Base credit", "50")
    tab.type("Note to dealers", "Scores by Friday, please.")
    cora.send(Server.seasons.open_scoring(seen_season(cora, id)))
    wait(3s)
    expect tab.is_disabled("Base credit") and tab.value("Base credit") == "10"
    tab.click("Save")
    expect cora.send(Server.seasons.one(id)).season.details
      == Details { ..wheat(), note: "Scores by Friday, please." }
  })
}

const term_labels = [
  "First night",
  "Last night",
  "Time zone",
  "Points for each dealer",
  "Base credit",
]

test "whatever was typed in them, fixed terms show what's saved and don't hold up a save"
    with test_tabs {
  set_time_limit(5m)
  play(() => {
    Scene { cora, id, .. } = draft_scene()
    tab = cora.open_tab("/seasons/{id}/settings")
    saved = term_labels.map(label => tab.value(label))
    typed = each(
      ["2027-03-19", "2027-03-25", "America/Chicago", "200", "50"],
      ["2027-03-19", "2027-03-02", "Prairie", "lots", "0"],
      ["", "", "", "", ""],
    )

    for i, label in term_labels { tab.type(label, typed[i]) }
    is_away = each(false, true)
    if is_away { tab.click("Nights") }
    cora.send(Server.seasons.open_scoring(seen_season(cora, id)))
    wait(3s)
    if is_away { tab.back() }

    expect term_labels.map(label => tab.value(label)) == saved
    tab.type("Name", "Barley")
    tab.click("Save")
    expect cora.send(Server.seasons.one(id)).season.details == Details { ..wheat(), name: "Barley" }
  })
}
