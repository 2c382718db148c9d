// Follows the example in README.md, a step at a time, in one browser.
import test_tabs { BrowserTab, css, open_tab }
import server/scenarios { checkpoint }
import ./main { play }
import ./testing/mailbox { address_of, mailed_code }
import ./testing/steps { open_night }
import ./testing/users { sign_in_by_form }

fn open_wheat_as(tab: BrowserTab, name: Str) {
  sign_in_by_form(tab, name, "a-password")
  tab.click("Wheat")
}

test "the example gives the figures that README.md says" with scenarios, test_tabs {
  set_time_limit(3m)  // The tables need Chromium.
  play(() => {
    (tab, since) = (open_tab("/"), checkpoint())
    sign_in_by_form(tab, "admin", "a-password")

    tab.click("People")
    for name in ["Ann", "Bo"] {
      tab.type("Their name", name)
      tab.type("Their email", address_of(name))
      tab.click("Invite")
    }

    codes = ["Ann", "Bo"].map(name => mailed_code(name, since))

    tab.click("Seasons")
    tab.click("New season")
    tab.type("Name", "Wheat")
    tab.type("First night", "2027-03-02")
    tab.type("Last night", "2027-03-04")
    tab.click("Create season")

    tab.type("Machines sold by Ann", "30")
    tab.type("Machines sold by Bo", "20")
    tab.click("Save sales")
    expect tab.texts(css(".sales-line output")) == ["60.0%", "40.0%", "–"]
    tab.click("Nights")
    tab.click("Open scoring")
    tab.click("Open it")

    for i, (name, scores) in [("Ann", [0, 40, 60]), ("Bo", [20, 0, 80])] {
      tab.visit("/reset#{codes[i]}")
      tab.type("Password", "a-password")
      tab.click("Set password")
      tab.click("Sign in with it")
      open_wheat_as(tab, name)
      for n, night in ["Tue, Mar 2", "Wed, Mar 3", "Thu, Mar 4"] {
        tab.type("Points for {night}", "{scores[n]}")
      }

      tab.click("Hand in scores")
    }

    tab.click("Sign out")
    open_wheat_as(tab, "admin")
    tab.click("Close scoring")
    tab.click("Close it")
    expect tab.texts(css(".night strong")) == ["30", "50", "150"]
    tab.click("Dealers")
    expect tab.texts(css("tbody tr:has(td span)"))
      == ["Ann 30 60.0% 138 0 0 138 left", "Bo 20 40.0% 92 0 0 92 left"]

    tab.click("Sign out")
    open_wheat_as(tab, "Ann")
    open_night(tab, 3)
    tab.click("Claim this night")
    expect tab.texts(css(".night small")) == ["Open", "You", "Open"]
    expect tab.texts(css(".figures > div"))[0] == "Left to cover 88"
  })
}
