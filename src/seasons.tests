import test_tabs { css }
import time { Date }
import server/scenarios { anonymous }
import ./account { coordinator, joined }
import ./main { play }

with scenarios

// A scene starts on Monday, March 1, 2027.
pub fn march(day: Int) -> Date { Date.of(2027, 3, day) else panic("March has no such day") }

// Five nights, from Thursday the 18th to Monday the 22nd.
pub fn wheat() -> Details {
  terms = Terms { first_night: march(18), last_night: march(22), zone: "UTC" }
  Details { name: "Wheat", note: "", terms }
}

test "a coordinator sets up a season, and is told about each mistake" with test_tabs {
  play(() => {
    tab = coordinator().open_tab("/")
    expect tab.is_visible("No seasons yet")
    tab.click("New season")
    tab.type("Name", "Wheat")
    tab.type("Time zone", "America/Chicago")
    tab.type("First night", "2027-02-27")
    tab.type("Last night", "2027-02-26")
    tab.click("Create season")
    expect tab.is_visible("The last night can't be before the first.")
    tab.type("Last night", "2028-02-28")
    tab.click("Create season")
    expect tab.is_visible("A season can have at most 366 nights.")
    tab.type("Last night", "2027-03-22")
    tab.click("Create season")
    expect tab.is_visible("The first night has already passed.")
    tab.type("First night", "2027-03-18")
    tab.type("Time zone", "Prairie")
    tab.click("Create season")
    expect tab.is_visible("Choose a time zone from the list.")
    tab.type("Time zone", "America/Chicago")
    tab.click("Create season")

    tab.visit("/")
    expect tab.texts(css(".season-card hgroup > *"))
      == ["Wheat", "Mar 18 – Mar 22, 2027 · 5 nights"]
  })
}

test "only a coordinator can set up a season, or see it before it opens" {
  play(() => {
    ann = joined("ann")
    expect ann.send(Server.seasons.create(wheat())) fails e and e.kind is :forbidden
    _ = coordinator().send(Server.seasons.create(wheat()))
    expect ann.send(Server.seasons.list()).is_empty()
    expect anonymous().send(Server.seasons.list()) fails e and e.kind is :signed_out
  })
}
