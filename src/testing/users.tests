// The people in a scene. `Server.FILE.NAME(…)` makes the call that the page would. A client's
// `send` sends it and returns the result, or fails as it would on the page. `post_call` returns the
// whole reply.
import calls { ExportCall }
import test_tabs { BrowserTab }
import server/scenarios { TestClient, anonymous, as_user, checkpoint }
import ../account
import ../people
import ../reset
import ../roles { Role }
import ./mailbox { address_of, mailed_code }

// The settings in `play` add this account.
pub fn coordinator() -> TestClient { signed_in("admin") }

// Returns someone whom the coordinator has invited, and who has accepted and signed in.
pub fn invited(name: Str, role: Role = :dealer) -> TestClient {
  (cora, since) = (coordinator(), checkpoint())
  _ = cora.send(Server.people.invite(name, address_of(name), role))
  anonymous().send(Server.reset.set_password(mailed_code(name, since), "a-password"))
  signed_in(name)
}

pub fn signed_in(name: Str) -> TestClient {
  signing_in = Server.account.sign_in(address_of(name), "a-password")
  as_user(name).with_login(anonymous().post_call(signing_in))
}

pub fn sign_in_by_form(tab: BrowserTab, name: Str, password: Str) {
  tab.type("Email", address_of(name))
  tab.type("Password", password)
  tab.click("Sign in")
}

pub fn id_of(staff: TestClient, name: Str) -> Text {
  everyone = staff.send(Server.people.list())
  copy (everyone.first_where(it => it.email == address_of(name)) else panic("not listed")).id
}

pub fn disabling_call(staff: TestClient, name: Str) -> ExportCall<()> {
  id = id_of(staff, name)
  Server.people.disable(id, staff.send(Server.people.nights_to_free(id)))
}
