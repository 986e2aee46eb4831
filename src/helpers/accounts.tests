// Adding people and signing them in, for any scene. Every password is "a-password".
import calls { ExportCall, Seen }
import test_tabs { BrowserTab, css }
import server/scenarios { TestClient, anonymous, as_user }
import ../account
import ../people { Details, Person }
import ../roles { Role }
import ../waits

// The settings in `play` add an admin, who is `signed_in("admin")`.
pub fn signed_in(username: Str) -> TestClient {
  signing_in = Server.account.sign_in(username, "a-password")
  as_user(username).with_login(anonymous().post_call(signing_in))
}

pub fn sign_in_by_form(tab: BrowserTab, username: Str, password: Str) {
  tab.type("Mine number or username", username)
  tab.type("Password", password)
  tab.click(css("button", text: "Sign in"))
}

pub fn using_slip(code: Str) -> ExportCall<()> { Server.account.use_slip(code, "a-password") }

pub fn use_slip(code: Str) { anonymous().send(using_slip(code)) }

pub fn signed_in_by_slip(code: Str, username: Str) -> TestClient {
  use_slip(code)
  signed_in(username)
}

// Returns someone whom `staff` has added, once they've signed in.
pub fn added_by(staff: TestClient, username: Str, details: Details) -> TestClient {
  signed_in_by_slip(staff.send(Server.people.add(username, details)), username)
}

// Returns someone whom the admin has added, and their account's id.
pub fn added(name: Str, role: Role = :miner, area_id: Text? = none) -> (TestClient, Text) {
  admin = signed_in("admin")
  (added_by(admin, name, Details { name, role, area_id }), id_of(admin, name))
}

// The officer makes this miner a new slip, and signs in with it.
pub fn taken_over(officer: TestClient, username: Str) -> TestClient {
  signed_in_by_slip(officer.send(Server.people.new_slip(id_of(officer, username))), username)
}

pub fn person(staff: TestClient, username: Str) -> Person {
  everyone = staff.send(Server.people.list())
  copy (everyone.first_where(it => it.username == username) else panic("not listed"))
}

pub fn id_of(staff: TestClient, username: Str) -> Text { person(staff, username).id }

// Returns the call that would confirm everyone who is waiting, as this person sees them now.
pub fn confirmation(staff: TestClient) -> ExportCall<()> {
  Server.waits.confirm(Seen.of(staff.send(Server.waits.list())))
}

pub fn confirm_all(staff: TestClient) { staff.send(confirmation(staff)) }

// A phone that sends every call under one retry key, as if it had never heard back.
pub fn with_kept_key(phone: TestClient) -> TestClient {
  phone.with_header("idempotency-key", "5e8f4e39-7a1d-4e1b-b705-048544fc53fe")
}
