import test_tabs
import server/scenarios { anonymous }
import ./main { play }
import ./testing/scenes { Scene, closed_scene }
import ./testing/steps { claim_of }
import ./testing/users { invited }

with scenarios

test "the spreadsheet has every night, and the calendar file only the dealer's own" with test_tabs {
  play(() => {
    Scene { ann, bo, id, .. } = closed_scene()
    ann.send(claim_of(id, 19))
    bo.send(claim_of(id, 20))
    tab = ann.open_tab("/seasons/{id}")

    sheet = ann.get(tab.attribute("Download all nights (CSV)", "href") else "").body
    expect sheet.lines()[1..] == [
      "2027-03-18,10,", "2027-03-19,30,ann", "2027-03-20,120,bo", "2027-03-21,65,",
      "2027-03-22,25,",
    ]

    calendar = ann.get(tab.attribute("Add to my calendar", "href") else "").body
    expect calendar.lines()
        .filter(line => line.starts_with("DTSTART") or line.starts_with("SUMMARY"))
      == ["DTSTART;VALUE=DATE:20270319", "SUMMARY:Hotline night duty"]
    expect calendar.lines().all(line => line.size <= 75)
  })
}

test "nobody outside a season can download it" {
  play(() => {
    (Scene { id, .. }, di) = (closed_scene(), invited("di"))
    for file in ["nights.csv", "my-nights.ics"] {
      expect di.get("/downloads/{id}/{file}").status() == 404
      expect anonymous().get("/downloads/{id}/{file}").status() == 401
    }
  })
}
