import test_tabs { css, open_tab }
import server/scenarios { anonymous, becomes_true, checkpoint }
import ./main { play }
import ./people
import ./testing/mailbox { mail }
import ./testing/scenes { Scene, closed_scene, scored_scene }
import ./testing/users { disabling_call, id_of, invited, sign_in_by_form }

test "signing in takes the right password, which its owner can change" with scenarios, test_tabs {
  play(() => {
    (_, tab) = (invited("ann"), open_tab("/"))
    sign_in_by_form(tab, "ann", "a-wrong-one")
    expect tab.is_visible("Those details don't match an account.")
    sign_in_by_form(tab, "ann", "a-password")
    tab.visit("/account")
    tab.type("Current password", "a-password")
    tab.type("New password", "another-password")
    tab.click("Change password")
    expect tab.is_visible("Your password has been changed.")
  })
}

test "a visitor is told to ask for an invitation, and their request to join is refused"
    with scenarios, test_tabs {
  play(() => {
    Scene { cora, .. } = scored_scene()
    (tab, since) = (open_tab("/"), checkpoint())
    expect tab.is_visible("New here? Ask the hotline's coordinator for an invitation.")
    expect tab.texts(css("button, a")) == ["Sign in", "Forgot your password?"]

    // No page sends this, so it's written out, where a renamed parameter can't change it.
    fields = `"name": "Di", "email": "di@example.com", "password": "a-password"`
    code = each("", `, "code": ""`, `, "code": "k7qm-2x9d-ht4b"`)
    reply = anonymous().post("/_calls/account/join", "\{{fields}{code}}")
    expect reply.status() == 403 and reply.contains("You need an invitation to join.")
    expect mail("di", since).is_empty() and cora.send(Server.people.list()).size == 4
    expect anonymous().send(Server.account.sign_in("di@example.com", "a-password")) fails _
  })
}

test "a dealer whose session ends signs in again, and is on the same screen"
    with scenarios, test_tabs {
  play(() => {
    Scene { cora, bo, id, .. } = closed_scene()
    tab = bo.open_tab("/seasons/{id}")
    cora.send(disabling_call(cora, "bo"))
    expect becomes_true(1m, () => tab.is_visible("Your session has ended."))

    cora.send(Server.people.enable(id_of(cora, "bo")))
    sign_in_by_form(tab, "bo", "a-password")
    expect not tab.is_visible("Your session has ended.") and not tab.is_visible("Sign in")
    expect tab.address() == "/seasons/{id}"
    expect tab.texts(css(".figures > div"))[0] == "Left to cover 74"
  })
}
