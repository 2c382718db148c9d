// These read back what the calendar and its panels show. `closed_scene` has the season's figures.
import test_tabs { BrowserTab, css }
import server/scenarios { becomes_true, wait }
import ../share/terms { Terms }
import ./claiming
import ./main { play }
import ./seasons { Details }
import ./testing/dates { march, wait_until }
import ./testing/scenes { Scene, closed_scene, exact_share_scene, scoring_scene, wheat }
import ./testing/steps { claim_of, closing_call, holders, left_to_cover, open_night, score }

with scenarios, test_tabs

fn figures(tab: BrowserTab) -> List<Text> { tab.texts(css(".figures > div")) }

test "a dealer sees how a credit adds up, claims the night, and sees what's left" {
  play(() => {
    Scene { ann, cy, id, .. } = closed_scene()
    cy.send(claim_of(id, 22))
    tab = ann.open_tab("/seasons/{id}")
    open_night(tab, 21)
    expect tab.texts(css(".breakdown li"))
      == ["Base credit 10", "Points from ann +30", "Points from bo +25", "Credit 65"]
    expect tab.is_visible("You'd have 59 credits left to cover.")
    tab.click("Claim this night")

    expect tab.count(css("dialog")) == 0
    expect tab.texts(css(".night"))
      == ["Mar 18 10 Open", "19 30 Open", "20 120 Open", "21 65 You", "22 25 cy"]
    bar = css("[aria-label='Covered so far']")
    expect tab.attribute(bar, "value") == "65" and tab.attribute(bar, "max") == "124"
    expect tab.texts(css(".my-nights li")) == ["Sun, Mar 21 65 credits"]
    expect figures(tab) == [
      "Left to cover 59",
      "Your obligation 124 For 50 of 101 machines sold",
      "You've claimed 65 In 1 night",
      "Open nights 3 Worth 160 credits",
    ]
  })
}

test "a dealer is offered nights that they didn't score, and is warned before going over" {
  play(() => {
    Scene { bo, cy, id, .. } = closed_scene()
    expect bo.open_tab("/seasons/{id}").texts(css(".suggestions button"))
      == ["Fri, Mar 19", "Thu, Mar 18"]

    // Cy owes 52, so 30, 25 and 10 all fit, and 65 goes over by less than 120 does.
    tab = cy.open_tab("/seasons/{id}")
    expect tab.texts(css(".suggestions .number"))
      == ["30 credits", "25 credits", "10 credits", "65 credits"]
    tab.click("Sun, Mar 21")
    expect tab.has_text(css("dialog"), "This would take you 13 credits past what you owe.")
    tab.click("Claim this night")
    expect figures(tab)[0] == "Left to cover 0 Covered, with 13 extra"
    expect tab.count(css(".suggestions")) == 0
  })
}

test "a dealer is told when a night would cover their share exactly, and that it has" {
  play(() => {
    Scene { cy, id, .. } = exact_share_scene()
    expect left_to_cover(cy, id) == [125, 60, 65]
    tab = cy.open_tab("/seasons/{id}")
    open_night(tab, 21)
    expect tab.is_visible("This would cover your share exactly.")
    tab.click("Claim this night")
    expect figures(tab)[0] == "Left to cover 0 Your share is covered"
    expect cy.send(claim_of(id, 18)) fails e
      and e.message
        == "Your share is covered, so you can't claim that night until 6 am on Fri, Mar 12."
  })
}

test "a dealer whose claim arrives second is told who was first" {
  play(() => {
    Scene { ann, bo, id, .. } = closed_scene()
    (slow, quick) = (ann.open_tab("/seasons/{id}"), bo.open_tab("/seasons/{id}"))
    for tab in [copy slow, copy quick] { open_night(tab, 20) }
    slow.set_network(:late_request(2s))
    slow.click("Claim this night")
    quick.click("Claim this night")
    expect becomes_true(10s, () => slow.is_visible("bo claimed that night first."))
    expect slow.is_visible("bo has this night.") and not slow.is_visible("Claim this night")
    expect figures(slow)[0] == "Left to cover 124"
  })
}

test "a claim is made once, whatever the network does" {
  play(() => {
    Scene { ann, id, .. } = closed_scene()
    tab = ann.open_tab("/seasons/{id}")
    open_night(tab, 20)
    tab.set_network(each(:lost_request(1), :lost_reply(1), :repeat(5s)))
    tab.click("Claim this night")
    wait(45s)
    expect holders(ann, id) == ["", "", "ann", "", ""] and figures(tab)[0] == "Left to cover 4"
    expect not tab.has_text(css("body"), "already yours")
  })
}

test "a dealer's score sheet turns into the credits when scoring closes" {
  play(() => {
    Scene { cora, ann, bo, id, .. } = scoring_scene()
    tab = ann.open_tab("/seasons/{id}")
    score(bo, id, [0, 0, 60, 25, 15])
    cora.send(closing_call(cora, id))
    expect becomes_true(5s, () => tab.texts(css(".night strong")) == ["10", "10", "70", "35", "25"])
  })
}

test "during the season, a coordinator sees who is on tonight, and what's still to fill" {
  play(() => {
    Scene { cora, bo, cy, id, .. } = closed_scene()
    bo.send(claim_of(id, 19))
    cy.send(claim_of(id, 21))
    wait_until(19, "09:00")
    tab = cora.open_tab("/seasons/{id}")
    expect tab.texts(css(".night small")) == ["No cover", "bo", "Open", "cy", "Open"]
    expect tab.texts(css(".gaps button")) == ["Sat, Mar 20", "Mon, Mar 22"]
    expect figures(tab) == [
      "Nights covered 2 of 5",
      "Dealers who still owe 2 of 3",
      "Open nights 2 Worth 145 credits",
      "On duty tonight bo",
    ]
  })
}

test "during the season, a dealer's calendar shows what they had, have offered and have missed" {
  play(() => {
    Scene { ann, id, .. } = closed_scene()
    for day in [18, 21] { ann.send(claim_of(id, day)) }
    ann.send(Server.claiming.set_wants_cover(id, march(21), true))
    wait_until(20, "09:00")
    tab = ann.open_tab("/seasons/{id}")
    expect tab.texts(css(".night small")) == ["You", "No cover", "Open", "You, for now", "Open"]
    open_night(tab, 18)
    expect tab.is_visible("You had this night.")
    tab.click("Close")
    open_night(tab, 19)
    expect tab.is_visible("Nobody claimed this night, and it's over.")
  })
}

test "a night is tinted by its credit, from none at the base to full at the highest" {
  play(() => {
    Scene { ann, id, .. } = closed_scene()
    tab = ann.open_tab("/seasons/{id}")
    tints = [
      "Thu, Mar 18, 10 credits, Open",
      "Sat, Mar 20, 120 credits, Open",
      "Sun, Mar 21, 65 credits, Open",
    ].map(label => (tab.attribute(label, "style") else "").replace(" ", "").replace(";", ""))
    expect tints == ["--heat:0%", "--heat:100%", "--heat:50%"]
  })
}

test "the page lets a dealer claim tonight, but not answer a call for cover that's over" {
  play(() => {
    Scene { ann, bo, id, .. } = closed_scene()
    bo.send(claim_of(id, 18))
    bo.send(Server.claiming.set_wants_cover(id, march(18), true))
    wait_until(19, "09:00")
    tab = ann.open_tab("/seasons/{id}")
    expect tab.texts(css(".night small")) == ["bo", "Open", "Open", "Open", "Open"]
    expect figures(tab)[4] == "On duty tonight Nobody yet"
    open_night(tab, 18)
    expect tab.is_visible("bo had this night.") and not tab.is_visible("Claim this night")
    tab.click("Close")
    open_night(tab, 19)
    tab.click("Claim this night")
    expect figures(tab)[4] == "On duty tonight ann"
  })
}

test "the calendar names each month as it begins" {
  play(() => {
    last_night = march(31).plus_days(2) else never
    terms = Terms { ..wheat().terms, first_night: march(30), last_night }
    Scene { ann, id, .. } = scoring_scene(Details { ..wheat(), terms })
    expect ann.open_tab("/seasons/{id}").texts(css(".night time")) == ["Mar 30", "31", "Apr 1", "2"]
  })
}
