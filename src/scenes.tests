// The helpers that scenes share. A scene runs inside `play`, which is in main.tests because no
// other file can call main.
//
// `Server.FILE.NAME(…)` makes the call that the page would. `send` sends it and returns the result,
// or fails as it would on the page. `post_call` returns the whole reply.
import calls { Edit, ExportCall, Seen }
import test_tabs { BrowserTab }
import time
import server/scenarios {
  Call, Checkpoint, Reply, TestClient, anonymous, as_user, becomes_true, checkpoint, last_as_reply,
  move_clock, wait,
}
import ./account
import ./balances
import ./business { Business, Trade, WantedTrade }
import ./customer { Customer, CustomerName }
import ./directory
import ./late
import ./lifecycle { Status }
import ./people { Candidate }
import ./progress { Terms }
import ./referrals { Due, Summary }
import ./reset
import ./sending
import ./state { Note, Standing, UserName }

// ## People

// Someone who is signed in. `name` is what the scene calls them, and starts their email address.
pub data Actor { name: Text, id: Text, client: TestClient }

// `login` is the reply to their joining or signing in.
fn Actor.new(name: Str, login: Reply) -> Actor {
  Actor { name, id: login.header("stet-signed-in"), client: as_user(name).with_login(login) }
}

pub fn Actor.send<T: Owned>(self, call: ExportCall<T>) -> T { @client.send(call) }
pub fn Actor.post_call<T: Owned>(self, call: ExportCall<T>) -> Reply { @client.post_call(call) }
pub fn Actor.new_call<T: Owned>(self, call: ExportCall<T>) -> Call { @client.new_call(call) }

pub fn Actor.open_tab(self, address: Str, browser: Str = "") -> BrowserTab {
  @client.open_tab(address, browser: browser)
}

// The settings in `play` add the chair, who is `signed_in("chair")`.
pub fn signed_in(name: Str) -> Actor {
  Actor(name, anonymous().post_call(Server.account.sign_in("{name}@example.com", "a-password")))
}

pub fn sign_in_by_form(tab: BrowserTab, name: Str, password: Str) {
  tab.type("Email", "{name}@example.com")
  tab.type("Password", password)
  tab.click("Sign in")
}

// Returns someone who has applied, and is waiting for the chair.
pub fn joined(name: Str) -> Actor {
  since = checkpoint()
  _ = post_join(name, none)
  Actor(name, post_join(name, mailed_code(name, since)))
}

pub fn post_join(name: Str, code: Text?) -> Reply {
  anonymous().post_call(Server.account.join(name, "{name}@example.com", "a-password", code))
}

// Returns someone whom the chair has invited, and who has chosen a password.
pub fn invited(name: Str) -> Actor {
  (chair, since) = (signed_in("chair"), checkpoint())
  _ = chair.send(Server.people.invite(name, "{name}@example.com"))
  anonymous().send(Server.reset.set_password(mailed_code(name, since), "a-password"))
  signed_in(name)
}

// Returns a member who has a business in this trade.
pub fn trader(name: Str, trade: Trade) -> Actor {
  member = invited(name)
  theirs = Business { name: "{name} & Co", trades: [trade] }
  _ = member.send(Server.directory.describe(Edit.of(none, some(theirs))))
  member
}

// Most scenes have these two.
pub fn ann_and_bo() -> (Actor, Actor) { (trader("ann", "Plumber"), trader("bo", "Tiler")) }

// What an admission sends back from the chair's screen.
pub fn seen_as(name: UserName, standing: Standing) -> Seen<Candidate> {
  Seen.of(Candidate { name, standing })
}

// The first chair does each of these three.

pub fn admit(person: Actor, standing: Standing) {
  signed_in("chair").send(Server.people.admit(person.id, seen_as(person.name, standing)))
}

pub fn make_chair(member: Actor) {
  signed_in("chair").send(Server.people.set_role(member.id, :chair))
}

pub fn remove(member: Actor) { signed_in("chair").send(removing(member.id)) }

pub fn removing(id: Str) -> ExportCall<()> { Server.people.remove(id, Seen.of(:admitted)) }

// ## Referrals

pub fn lead(name: CustomerName) -> Customer {
  Customer { name, phone: "555 0142", job: "Retile the bathroom" }
}

pub const private_note = "The key is under the mat"

// What would give away Mrs Patel's `lead`, or that note.
pub const secrets: List<Text> = ["Patel", "555 0142", "Retile", "under the mat"]

// Those that have reached a mail, the log or the metrics.
pub fn leaked_secrets(since: Checkpoint) -> List<Text> {
  secrets.filter(it => not since.places_reached(it).is_empty())
}

// Returns the new referral's id.
pub fn refer(
  sender: Actor,
  receiver: Actor,
  trade: WantedTrade,
  name: CustomerName = "Mrs Patel",
) -> Text {
  sender.send(Server.sending.send(receiver.id, trade, lead(name)))
}

// The call that the page would make, if it showed the referral as it is now.
pub fn moving(party: Actor, id: Str, to: Status, note: Note? = none) -> ExportCall<()> {
  Summary { status, customer, times_reopened, .. } = party.send(Server.referrals.one(id)).summary
  Server.progress.move(id, Seen.of(Terms { status, customer, times_reopened }), to, note: note)
}

pub fn move_through(party: Actor, id: Str, statuses: [Status]) {
  for status in statuses { party.send(moving(party, id, status)) }
}

// Has `count` referrals from one member to another become paid work.
pub fn win(sender: Actor, receiver: Actor, count: Int) {
  theirs = receiver.send(Server.directory.my_business()) else panic("they have no business")
  for _ in 0..count {
    move_through(receiver, refer(sender, receiver, theirs.trades[0]), [:accepted, :won])
  }
}

// Each is a partner's name, and how many the member owes them, as in "ann 1".
pub fn debts_of(member: Actor) -> List<Text> {
  member.send(Server.balances.mine()).map(it => "{it.partner} {it.debt}")
}

// ## Dates
// A scene starts on 1 March 2027. A session lasts 30 days, so people sign in again after a skip.

// A day in 2027, such as "04-02".
pub fn on(day: Str) -> time.Date { time.Date.parse("2027-{day}") else panic("not a date") }

// Sets the server's clock, and gives its jobs time to notice.
pub fn skip_to(day: Str, time_of_day: Duration = 9h) {
  move_clock(Duration.from_ms((on(day).start_of_day() + time_of_day).ms() - checkpoint().at))
  wait(3s)
}

pub data Scene { id: Text, ann: Actor, bo: Actor }

// Ann sends Bo a referral on 1 March, and he accepts it on 3 March.
pub fn accepted_in_march() -> Scene {
  (ann, bo) = ann_and_bo()
  id = refer(ann, bo, "Tiler")
  expect due_of(id) is none
  skip_to("03-03")
  move_through(bo, id, [:accepted])
  Scene { id, ann, bo }
}

pub fn putting_off(id: Str, shown: Str, day: Str) -> ExportCall<()> {
  Server.progress.put_off(id, Seen.of(on(shown)), on(day))
}

pub fn due_of(id: Str, reader: Str = "ann") -> Due? {
  signed_in(reader).send(Server.referrals.one(id)).summary.due
}

pub fn late_ids() -> List<Text> { signed_in("chair").send(Server.late.list()).map(it => it.id) }

// ## Mail

// The first line of each mail that they've been sent.
pub fn mail_to(name: Str, since: Checkpoint) -> List<Text> {
  wait(20s)
  since.outgoing_calls("MAIL {name}@example.com").map(sent => Text(sent.body.lines()[0]))
}

// Returns the code in the newest mail to them, which starts with that or with a link that ends in
// it.
pub fn mailed_code(name: Str, since: Checkpoint) -> Text {
  to_them: Text = "MAIL {name.lower_ascii()}@example.com"
  expect becomes_true(20s, () => not since.outgoing_calls(to_them).is_empty())
  line = copy last_as_reply(since.outgoing_calls(to_them)).body.lines()[0]
  Text(line.cut('#').1 else line)
}

// How each mail starts, when Ann has sent the referral to Bo.
pub const admitted_mail: Text =
  "The chair has admitted you, so you can now give and receive referrals."

pub const sent_mail: Text = "ann has referred a customer to you. Please accept or decline."

pub const withdrawn_mail: Text =
  "ann has withdrawn a referral, so please don't contact that customer."

pub const declined_mail: Text = "bo can't take on your referral. You can pass it to someone else."

pub const won_mail: Text =
  "bo has confirmed that your referral became paid work. You have the credit."

pub const reopened_mail: Text = "bo has reopened your referral."

pub const late_mail: Text =
  "The referral from ann is late. Please record its outcome, or set a new date."

pub const answer_reminder: Text = "The chair asks you to accept or decline the referral from ann."

pub const outcome_reminder: Text =
  "ann reminds you that their referral is late. Please record its outcome, or set a new date."
