// The helpers that scenes share. A scene runs inside `play`, which is in main.tests because no
// other file can call main.
//
// `Server.FILE.NAME(…)` makes the call that the page would. `send` sends it and returns the result,
// or fails as it would on the page. `post_call` returns the whole reply.
import calls { Edit, Seen }
import test_tabs { BrowserTab }
import time
import server/scenarios {
  Checkpoint, Reply, TestClient, anonymous, as_user, becomes_true, checkpoint, last_as_reply,
  move_clock, wait,
}
import ./account
import ./business { Business, Trade, WantedTrade }
import ./customer { Customer, CustomerName }
import ./directory
import ./late
import ./lifecycle { Status }
import ./people { Candidate }
import ./progress { Terms }
import ./referrals { Due, Summary }
import ./reset
import ./sending
import ./state { Note, Standing, UserName }

// ## People

// The settings in `play` add the chair, who is `signed_in("chair")`.
pub fn signed_in(name: Str) -> TestClient {
  signing_in = Server.account.sign_in("{name}@example.com", "a-password")
  as_user(name).with_login(anonymous().post_call(signing_in))
}

pub fn sign_in_by_form(tab: BrowserTab, name: Str, password: Str) {
  tab.type("Email", "{name}@example.com")
  tab.type("Password", password)
  tab.click("Sign in")
}

// Returns someone who has applied, and is waiting for the chair.
pub fn joined(name: Str) -> TestClient {
  since = checkpoint()
  _ = post_join(name, none)
  as_user(name).with_login(post_join(name, mailed_code(name, since)))
}

pub fn post_join(name: Str, code: Text?) -> Reply {
  anonymous().post_call(Server.account.join(name, "{name}@example.com", "a-password", code))
}

// Returns someone whom the chair has invited, and their account's id.
pub fn invited(name: Str) -> (TestClient, Text) {
  (chair, since) = (signed_in("chair"), checkpoint())
  id = chair.send(Server.people.invite(name, "{name}@example.com"))
  anonymous().send(Server.reset.set_password(mailed_code(name, since), "a-password"))
  (signed_in(name), id)
}

// Returns a member who has a business in this trade, and their id.
pub fn trader(name: Str, trade: Trade) -> (TestClient, Text) {
  (client, id) = invited(name)
  theirs = Business { name: "{name} & Co", trades: [trade] }
  _ = client.send(Server.directory.describe(Edit.of(none, some(theirs))))
  (client, id)
}

pub fn id_of(chair: TestClient, name: Str) -> Text {
  everyone = chair.send(Server.people.list())
  copy (everyone.first_where(it => it.email == "{name}@example.com") else panic("not listed")).id
}

// What an admission sends back from the chair's screen.
pub fn seen_as(name: UserName, standing: Standing) -> Seen<Candidate> {
  Seen.of(Candidate { name, standing })
}

// ## Referrals

pub fn lead(name: CustomerName) -> Customer {
  Customer { name, phone: "555 0142", job: "Retile the bathroom" }
}

// Returns the new referral's id.
pub fn refer(
  sender: TestClient,
  receiver_id: Str,
  trade: WantedTrade,
  name: CustomerName = "Mrs Patel",
) -> Text {
  sender.send(Server.sending.send(receiver_id, trade, lead(name)))
}

// The call that the page would make, if it showed the referral as it is now.
pub fn moving(party: TestClient, id: Str, to: Status, note: Note? = none) -> calls.ExportCall<()> {
  Summary { status, customer, times_reopened, .. } = party.send(Server.referrals.one(id)).summary
  Server.progress.move(id, Seen.of(Terms { status, customer, times_reopened }), to, note: note)
}

pub fn move_through(party: TestClient, id: Str, statuses: [Status]) {
  for status in statuses { party.send(moving(party, id, status)) }
}

// Has `count` referrals from one member to another become paid work.
pub fn win(sender: (TestClient, Text), receiver: (TestClient, Text), count: Int) {
  theirs = receiver.0.send(Server.directory.my_business()) else panic("they have no business")
  for _ in 0..count {
    move_through(receiver.0, refer(sender.0, receiver.1, theirs.trades[0]), [:accepted, :won])
  }
}

// ## Dates
// A scene starts on 1 March 2027. A session lasts 30 days, so people sign in again after a skip.

// A day in 2027, such as "04-02".
pub fn on(day: Str) -> time.Date { time.Date.parse("2027-{day}") else panic("not a date") }

// Sets the server's clock, and gives its jobs time to notice.
pub fn skip_to(day: Str, time_of_day: Duration = 9h) {
  move_clock(Duration.from_ms((on(day).start_of_day() + time_of_day).ms() - checkpoint().at))
  wait(3s)
}

pub data Scene { id: Text, ann_id: Text, bo_id: Text }

// Ann sends Bo a referral on 1 March, and he accepts it on 3 March.
pub fn accepted_in_march() -> Scene {
  ((ann, ann_id), (bo, bo_id)) = (trader("ann", "Plumber"), trader("bo", "Tiler"))
  id = refer(ann, bo_id, "Tiler")
  expect due_of(id) is none
  skip_to("03-03")
  move_through(bo, id, [:accepted])
  Scene { id, ann_id, bo_id }
}

pub fn putting_off(id: Str, shown: Str, day: Str) -> calls.ExportCall<()> {
  Server.progress.put_off(id, Seen.of(on(shown)), on(day))
}

pub fn due_of(id: Str, reader: Str = "ann") -> Due? {
  signed_in(reader).send(Server.referrals.one(id)).summary.due
}

pub fn late_ids() -> List<Text> { signed_in("chair").send(Server.late.list()).map(it => it.id) }

// ## Mail

// The first line of each mail that they've been sent.
pub fn mail_to(name: Str, since: Checkpoint) -> List<Text> {
  wait(20s)
  since.outgoing_calls("MAIL {name}@example.com").map(sent => Text(sent.body.lines()[0]))
}

// Returns the code in the newest mail to them, which starts with that or with a link that ends in
// it.
pub fn mailed_code(name: Str, since: Checkpoint) -> Text {
  to_them: Text = "MAIL {name.lower_ascii()}@example.com"
  expect becomes_true(20s, () => not since.outgoing_calls(to_them).is_empty())
  line = copy last_as_reply(since.outgoing_calls(to_them)).body.lines()[0]
  Text(line.cut('#').1 else line)
}

pub const late_mail = "The referral from ann is late. Please record its outcome, or set a new date."
