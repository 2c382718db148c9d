import calls { ExportCall }
import tasks
import test_tabs { css }
import server/scenarios { TestClient, anonymous, checkpoint, set_peer, start, wait }
import ./assigning
import ./main { play }
import ./people
import ./reset
import ./roles { Role }
import ./seasons
import ./standings
import ./testing/dates { march }
import ./testing/mailbox { code_sent_to, mailed_code }
import ./testing/scenes { Scene, another_season, scored_scene, wheat }
import ./testing/steps { closing_call, holders, score, seen_season, set_sales }
import ./testing/users { coordinator, disabling_call, id_of, invited, signed_in }

test "a coordinator invites another, demotes them, and disables them" with scenarios, test_tabs {
  set_time_limit(2m)  // The table needs Chromium.
  play(() => {
    (office, since) = (coordinator().open_tab("/"), checkpoint())
    office.click("People")
    office.type("Their name", "ann")
    office.type("Their email", "ann@example.com")
    office.type("Their role", "Coordinator")
    office.click("Invite")
    anonymous().send(Server.reset.set_password(mailed_code("ann", since), "a-password"))

    ann = signed_in("ann")
    expect ann.send(Server.people.list()).size == 2
    office.click("Change ann")
    office.click("Make dealer")
    office.click("Change role")
    expect ann.send(Server.people.list()) fails e and e.kind is :forbidden
    office.click("Change ann")
    office.click("Disable")
    expect office.texts(css("tbody .status")) == ["Disabled", "Active"]
    expect ann.send(Server.people.list()) fails e and e.kind is :signed_out
  })
}

test "a dealer can't invite anyone, give a role or disable an account" with scenarios {
  play(() => {
    (ann, _) = (invited("ann"), invited("bo"))
    inviting = Server.people.invite("cy", "cy@example.com", :dealer)
    expect ann.send(inviting) fails e and e.kind is :forbidden
    for person in coordinator().send(Server.people.list()) {
      expect ann.send(Server.people.set_role(person.id, :coordinator)) fails e
        and e.kind is :forbidden
      expect ann.send(Server.people.disable(person.id, 0)) fails e and e.kind is :forbidden
      expect ann.send(Server.people.enable(person.id)) fails e and e.kind is :forbidden
    }
  })
}

test "a coordinator can disable another, even the first, but not themselves" with scenarios {
  play(() => {
    (ann, first) = (invited("ann", :coordinator), coordinator())
    ann.send(disabling_call(ann, "admin"))
    expect first.send(Server.people.list()) fails e and e.kind is :signed_out
    expect ann.send(disabling_call(ann, "ann")) fails e and e.kind is :forbidden
  })
}

test "of two coordinators who remove each other at once, one is left" with scenarios {
  play(() => {
    (ann, cora) = (invited("ann", :coordinator), coordinator())
    (ann_id, cora_id) = (id_of(cora, "ann"), id_of(cora, "admin"))
    removal = each(Server.people.set_role(ann_id, :dealer), Server.people.disable(ann_id, 0))
    both = [ann.new_call(Server.people.set_role(cora_id, :dealer)), cora.new_call(removal)]
    statuses = simulate(only: [], () => tasks.map_index(2, i => both[i].send().status()))
    expect statuses.count(status => status == 200) == 1
    expect [ann, cora].count(client => client.post_call(Server.people.list()).status() == 200) == 1
  })
}

test "a coordinator corrects a name, but not to one that's taken" with scenarios, test_tabs {
  set_time_limit(2m)  // The table needs Chromium.
  play(() => {
    (ann, _, cora) = (invited("ann"), invited("bo"), coordinator())
    expect cora.send(Server.people.invite("BO", "other@example.com", :dealer)) fails e
      and e.message == "Someone else already has that name."

    office = cora.open_tab("/people")
    office.click("Change ann")
    office.click("Rename")
    office.type("Name for ann@example.com", "Bo")
    office.click("Save")
    expect office.is_visible("Someone else already has that name.")
    office.type("Name for ann@example.com", "Ann's Tractors")
    office.click("Save")
    expect ann.send(Server.account.me()).name == "Ann's Tractors"
  })
}

test "a coordinator that the settings add later gets a name of their own" with scenarios {
  play(() => {
    start(["ADMIN_EMAIL=second@example.com"])
    start(["ADMIN_EMAIL=third@example.com"])
    expect signed_in("third").send(Server.people.list()).map(person => Text(person.name)).sorted()
      == ["Coordinator", "Coordinator 2", "Coordinator 3"]
  })
}

test "a name is taken if it only differs from another in ways that don't show" with scenarios {
  play(() => {
    _ = invited("Hansen Implement")
    name: UserName = each("Hansen  Implement", "Hansen\u{a0}Implement", "Hansen Implement\u{200b}")
    expect coordinator().send(Server.people.invite(name, "other@example.com", :dealer)) fails e
      and e.message == "Someone else already has that name."
  })
}

test "an invisible character that Unicode doesn't call ignorable makes a name differ"
    with scenarios {
  play(() => {
    (cora, _) = (coordinator(), invited("bo"))
    expect cora.send(Server.people.invite("bo\u{200b}", "other@example.com", :dealer)) fails e
      and e.message == "Someone else already has that name."
    _ = cora.send(Server.people.invite("bo\u{2800}", "other@example.com", :dealer))
  })
}

test "withdrawing an invitation ends its link, and frees its name and its address"
    with scenarios, test_tabs {
  set_time_limit(2m)  // The table needs Chromium.
  play(() => {
    (Scene { cora, id, .. }, since) = (scored_scene(), checkpoint())
    _ = cora.send(Server.people.invite("Hansen", "office@example.com", :dealer))
    code = code_sent_to("office@example.com", since)
    office = cora.open_tab("/people")
    office.click("Change Hansen")
    office.click("Withdraw invitation")
    expect office.count(css("tbody tr")) == 4 and not office.has_text(css("tbody"), "Hansen")
    office.visit("/seasons/{id}/dealers")
    expect office.texts(css(".sales-line > span")) == ["ann", "bo", "Coordinator", "cy", "Total"]
    expect anonymous().send(accepting(code)) fails e and e.code == "bad-link"

    _ = cora.send(Server.people.invite("Olsen", "office@example.com", :dealer))
    _ = cora.send(Server.people.invite("Hansen", "hansen@example.com", :dealer))
  })
}

// ## Inviting at an invitee's address

test "an invitation at another invitee's address is refused, and says whose it is" with scenarios {
  play(() => {
    (Scene { cora, id, .. }, first) = (scored_scene(), checkpoint())
    _ = cora.send(Server.people.invite("Hansen", "office@example.com", :dealer))
    code = code_sent_to("office@example.com", first)
    set_sales(cora, id, [("ann", 50), ("bo", 30), ("cy", 21), ("Hansen", 24)])
    cora.send(closing_call(cora, id))
    cora.send(Server.assigning.assign(id, march(19), id_of(cora, "office")))
    wait(5s)

    since = checkpoint()
    for email in ["office@example.com", "OFFICE@example.com"] {
      expect cora.send(Server.people.invite("Olsen", email, :dealer)) fails e
        and e.message == "Hansen has already been invited at that address."
    }

    wait(1h)
    expect since.outgoing_calls("MAIL").is_empty()
    anonymous().send(accepting(code))
    me = signed_in("office").send(Server.standings.list(id)).first_where(dealer => dealer.is_me)
    expect me?.name == "Hansen" and me?.obligation == 48 and me?.left == 18
    expect not cora.send(Server.people.list()).any(person => person.name == "Olsen")
  })
}

test "inviting someone again only sends a new link, and the page says that their role stays"
    with scenarios, test_tabs {
  set_time_limit(2m)  // The table needs Chromium.
  play(() => {
    office = coordinator().open_tab("/people")
    office.type("Their name", "Di")
    office.type("Their email", "di@example.com")
    office.type("Their role", "Coordinator")
    office.click("Invite")
    expect office.is_visible("The invitation is on its way.")
    wait(10s)

    since = checkpoint()
    office.type("Their name", "di")
    office.type("Their email", "di@example.com")
    office.click("Invite")
    expect office.texts(css("tbody tr")) == [
      "Coordinator admin@example.com Coordinator Active",
      "Di di@example.com Coordinator Invited",
    ]
    expect office.is_visible(
      "A new link is on its way. Their role is unchanged, so they're still a coordinator."
    )
    anonymous().send(accepting(mailed_code("di", since)))
  })
}

// The first spelling of each is the plain one.
table Firm | names: List<UserName>                            | emails: List<Text> {
  hansen   | ["Hansen Co", "HANSEN  co", "Hansen\u{200b} Co"] | ["zoë@example.com", "ZOË@example.com", "zoe\u{308}@example.com"]
  olsen    | ["Olsen", "olsen", " Olsen "]                    | ["office@example.com", "OFFICE@example.com", "office@Example.com"]
}

type Spelling = Int where 0 <= it <= 2
type Holding = nobody | invited | disabled | accepted
data Try { name_of: Firm, email_of: Firm, spelling: Spelling, role: Role }

test "an invitation adds an account, sends a new link or is refused, and changes nobody" (
  holding: Holding,
  first_role: Role,
  tries: [Try; 3],
) with scenarios {
  set_time_limit(2m)
  play(() => {
    (cora, first) = (coordinator(), checkpoint())
    var holders = Map<Firm, Firm>()  // whose name the account at each address has
    if holding is not :nobody {
      _ = cora.send(Server.people.invite("Olsen", "office@example.com", first_role))
      code = code_sent_to("office@example.com", first)
      if holding is :accepted { anonymous().send(accepting(code)) }
      if holding is :disabled { cora.send(disabling_call(cora, "office")) }
      holders[:olsen] = :olsen
    }

    for it in tries {
      (name, email) = (it.name_of.names[it.spelling], it.email_of.emails[it.spelling])
      (before, since) = (cora.send(Server.people.list()), checkpoint())
      reply = cora.post_call(Server.people.invite(name, email, it.role))
      wait(5s)
      after = cora.send(Server.people.list())
      expect after[..before.size] == before

      holder = holders.get(it.email_of)
      state = if it.email_of is :olsen and holding is not :nobody { holding } else { :invited }
      is_new = holder is none and not holders.values().has(it.name_of)
      is_mailed = is_new or (holder == it.name_of and state is :invited)
      expect (reply.status() == 200) == is_mailed
      expect since.outgoing_calls("MAIL").size == if is_mailed { 1 } else { 0 }
      expect after[before.size..].map(person => (person.name, person.role))
        == if is_new { [(name, it.role)].list() } else { [] }
      if holder is some(other) and other != it.name_of and state is not :accepted {
        expect before.any(person => reply.contains("{person.name} has already been invited"))
      }

      if is_new { holders[it.email_of] = it.name_of }
    }
  })
}

// ## Correcting an address

// Returns Cy's id, and the code that went astray.
fn invite_mistyped(cora: TestClient) -> (Text, Text) {
  since = checkpoint()
  _ = cora.send(Server.people.invite("cy", "cy@exmaple.com", :dealer))
  cy = cora.send(Server.people.list()).first_where(it => it.name == "cy") else panic("not listed")
  (cy.id, code_sent_to("cy@exmaple.com", since))
}

fn accepting(code: Str) -> ExportCall<()> { Server.reset.set_password(code, "a-password") }

test "a dealer whose address was mistyped gets in once it's corrected" with scenarios, test_tabs {
  set_time_limit(2m)  // The table needs Chromium.
  play(() => {
    (cora, ann, bo) = (coordinator(), invited("ann"), invited("bo"))
    (cy_id, first_code) = invite_mistyped(cora)
    id = cora.send(Server.seasons.create(wheat()))
    set_sales(cora, id, [("ann", 50), ("bo", 30), ("cy", 21)])
    cora.send(Server.seasons.open_scoring(seen_season(cora, id)))
    score(ann, id, [0, 20, 50, 30, 0])
    score(bo, id, [0, 0, 60, 25, 15])
    cora.send(closing_call(cora, id))
    wait(5s)  // The season's own mail goes first.

    (office, since) = (cora.open_tab("/people"), checkpoint())
    office.click("Change cy")
    office.click("Correct address")
    office.type("Email for cy", "ann@example.com")
    office.click("Save and invite")
    expect office.is_visible("That name or email address already has an account.")
    office.type("Email for cy", "cy@example.com")
    office.click("Save and invite")
    expect office.is_visible("A new invitation is on its way.")

    expect anonymous().send(accepting(first_code)) fails e and e.code == "bad-link"
    anonymous().send(accepting(mailed_code("cy", since)))
    me = signed_in("cy").send(Server.standings.list(id)).first_where(dealer => dealer.is_me)
    expect me?.name == "cy" and me?.left == 52
    office.reload()
    office.click("Change cy")
    expect office.is_visible("Rename") and not office.is_visible("Correct address")
    expect cora.send(correcting_call(cora, cy_id, "cy2@example.com")) fails e
      and e.message == "They've accepted their invitation, so their address can't be changed."
  })
}

table Address | email: Str          | is_free: Bool {
  mistyped    | "cy@exmaple.com"    | true
  right       | "cy@example.com"    | true
  taken       | "Admin@example.com" | false
  invalid     | "cy at example.com" | false
}

type Age = Int where 0 <= it <= 2  // how many links have been mailed since this one
type Turn = correct(Address) | open_link(Age) | invite_again | let_link_expire

fn account_of(cora: TestClient, id: Str) -> Person {
  cora.send(Server.people.list()).first_where(it => it.id == id) else panic("not listed")
}

fn correcting_call(cora: TestClient, id: Str, email: Str) -> ExportCall<Text> {
  Server.people.correct_address(id, Edit.of(account_of(cora, id).email, Text(email)))
}

test "an address can be corrected until its invitation is accepted, and only the last link works" (
  turns: [Turn; 4],
) with scenarios {
  set_time_limit(2m)
  play(() => {
    cora = coordinator()
    (id, first_code) = invite_mistyped(cora)
    var codes: List<Text> = [first_code]
    var email: Str = Address.mistyped.email, has_expired = false, has_accepted = false

    // Whatever came before, the last three turns get Cy in, and then try to take the account.
    for turn in turns.list() + [Turn.correct(:right), :open_link(0), :correct(:mistyped)] {
      since = checkpoint()
      var is_mailed = false
      match turn {
        :correct(address) => {
          is_mailed = address.is_free and not has_accepted
          expect (cora.post_call(correcting_call(cora, id, address.email)).status() == 200)
            == is_mailed
          if is_mailed { email = address.email }
        }
        :invite_again => {
          is_mailed = not has_accepted
          expect (cora.post_call(Server.people.invite("cy", email, :dealer)).status() == 200)
            == is_mailed
        }
        :open_link(age) => if codes.get(codes.size - 1 - age) is some(code) {
          works = age == 0 and not has_expired and not has_accepted
          expect (anonymous().post_call(accepting(code)).status() == 200) == works
          if works { has_accepted = true }
        }
        :let_link_expire => {
          wait(24h * 7 + 1m)
          has_expired = true
        }
      }

      wait(5s)
      expect since.outgoing_calls("MAIL").size == if is_mailed { 1 } else { 0 }
      if is_mailed {
        codes.push(code_sent_to(email, since))
        has_expired = false
      }

      cy = account_of(cora, id)
      expect cy.email == email and cy.name == "cy" and cy.is_invited == not has_accepted
    }

    anonymous().send(Server.account.sign_in(email, "a-password"))
  })
}

test "of a correction and an acceptance at once, just one goes through" with scenarios {
  play(() => {
    cora = coordinator()
    (id, code) = invite_mistyped(cora)
    both = [
      anonymous().new_call(accepting(code)),
      cora.new_call(correcting_call(cora, id, "cy@example.com")),
    ]
    statuses = simulate(only: [], () => tasks.map_index(2, i => both[i].send().status()))
    cy = account_of(cora, id)
    expect (statuses, cy.email, cy.is_invited) == ([200, 400], "cy@exmaple.com", false)
      or (statuses, cy.email, cy.is_invited) == ([400, 200], "cy@example.com", true)
  })
}

test "a correction ends the old link at once, and held-up mail goes to the new address"
    with scenarios {
  play(() => {
    cora = coordinator()
    (id, first_code) = invite_mistyped(cora)
    set_peer("smtp", :down)
    _ = another_season(cora, [("cy", 5)])
    email = each("cy@example.com", "cy@exmaple.com")
    _ = cora.send(correcting_call(cora, id, "typo@example.com"))
    _ = cora.send(correcting_call(cora, id, email))
    expect anonymous().send(accepting(first_code)) fails e and e.code == "bad-link"
    since = checkpoint()
    set_peer("smtp", :ok)
    wait(2h)
    expect since.outgoing_calls("MAIL").size == 2 and since.outgoing_calls("MAIL {email}").size == 2
  })
}

test "a correction leaves their role and nights, and a lost link can be asked for" with scenarios {
  play(() => {
    cora = coordinator()
    (id, _) = invite_mistyped(cora)
    season_id = another_season(cora, [("cy", 5)])
    cora.send(closing_call(cora, season_id))
    cora.send(Server.assigning.assign(season_id, march(19), id))
    cora.send(Server.people.set_role(id, :coordinator))
    _ = cora.send(correcting_call(cora, id, "cy@example.com"))
    wait(1h)
    since = checkpoint()
    anonymous().send(Server.reset.send_link("cy@example.com"))
    anonymous().send(accepting(mailed_code("cy", since)))
    cy = signed_in("cy")
    expect cy.send(Server.account.me()).is_coordinator and holders(cy, season_id)[1] == "cy"
  })
}

test "a disabled invitee's address can be corrected, and the page says what's left to do"
    with scenarios, test_tabs {
  set_time_limit(2m)  // The table needs Chromium.
  play(() => {
    cora = coordinator()
    (id, _) = invite_mistyped(cora)
    cora.send(Server.people.disable(id, 0))
    (office, since) = (cora.open_tab("/people"), checkpoint())
    office.click("Change cy")
    office.click("Correct address")
    expect office.has_text(css("dialog"), "until you enable them and invite them again")
    office.type("Email for cy", "cy@example.com")
    office.click("Save")
    wait(5s)
    expect since.outgoing_calls("MAIL").is_empty()
    cora.send(Server.people.enable(id))
    _ = invited("cy")
    expect id_of(cora, "cy") == id
  })
}
