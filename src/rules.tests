// These tests break each rule on purpose. The mutations never do, so nothing else would notice if
// one were weakened. A bad change often breaks several, so each test names the rule that has to
// refuse it.
import server/password_reset
import server/private_rows { Private }
import server/saved_state
import ./business { Business }
import ./customer { Customer, CustomerName }
import ./lifecycle { Status }
import ./roles { Role }
import ./state { database, Entry, Event, Person, Standing, UserName }

// Ann, Bo, Cy and the chair are members, and Di has applied.
fn circle() -> State {
  var db = State {}
  for id in ["ann", "bo", "cy", "chair"] { set_standing(edit db, id, :admitted) }
  set_standing(edit db, "di", :applied)
  db
}

fn set_standing(edit db: State, id: Str, standing: Standing) {
  db.people.put(id, Person { name: "Someone", standing })
}

// Returns the name of the first rule that the edit breaks, or none if it would be saved.
fn broken_by(before: State, actor: Str, make_edit: fn(edit State)) -> Text? {
  role: Role = if actor == "chair" { :chair } else { :member }
  var after = copy before, tx = saved_state.fake_tx(actor, Moment.epoch(), role.rank())
  make_edit(edit after)
  saved_state.run_rules(before, after, edit tx)
  tx.broken_rule.map(it => Text(it.text()))
}

fn unless(is_allowed: Bool, rule: Str) -> Text? {
  if is_allowed { none } else { Text(rule) }
}

// ## The circle

test "only the chair decides who is in the circle" {
  rule = "only the chair decides who is in the circle"
  expect broken_by(circle(), "ed", db => set_standing(edit db, "ed", :applied)) is none
  expect broken_by(circle(), "ed", db => set_standing(edit db, "ed", :admitted)) == rule

  actor = each("ann", "di", "chair")
  expected = unless(actor == "chair", rule)
  expect broken_by(circle(), actor, db => set_standing(edit db, "di", :admitted)) == expected
  expect broken_by(circle(), actor, db => set_standing(edit db, "bo", :removed)) == expected
  expect broken_by(circle(), actor, db => db.people.remove("di")) == expected
}

test "nobody takes themselves out of the circle" {
  rule = "nobody takes themselves out of the circle"
  expect broken_by(circle(), "chair", db => db.people.remove("chair")) == rule
  for standing in Standing.all {
    expect broken_by(circle(), "chair", db => set_standing(edit db, "chair", standing))
      == unless(standing is :admitted, rule)
  }
}

fn renaming(standing: Standing, actor: Str, name: UserName) -> Text? {
  var before = circle()
  set_standing(edit before, "di", standing)
  broken_by(before, actor, db => db.people.put("di", Person { name, standing }))
}

test "only the chair renames a past or present member, and only an applicant themselves" {
  rule = "only the chair renames a past or present member, and only an applicant themselves"
  actor = each("di", "chair")
  expect renaming(each(:admitted, :removed), actor, "Bo") == unless(actor == "chair", rule)
  expect renaming(each(:applied, :turned_down), actor, "Bo") == unless(actor == "di", rule)
  for standing in Standing.all {
    expect renaming(standing, "bo", "Bo") == "only the chair decides who is in the circle"
  }
}

test "nobody who has been in the circle is an applicant again" {
  var before = circle()
  set_standing(edit before, "bo", each(:admitted, :removed))
  for to in Standing.all {
    expect broken_by(before, "chair", db => set_standing(edit db, "bo", to)) == unless(
      to is :admitted | :removed,
      "nobody who has been in the circle is an applicant again",
    )
  }
}

test "nobody is given a name with a line break, but one that's saved can stay" {
  rule = "nobody is given a name with a line break or another control character"
  expect renaming(:applied, "di", "Di\nLee") == rule
  expect renaming(:admitted, "chair", "Di\nLee") == rule

  ed = Person { name: "Ed\nLee", standing: :applied }
  var before = circle()
  expect broken_by(before, "ed", db => db.people.put("ed", ed)) == rule
  before.people.put("ed", ed)
  expect broken_by(before, "chair", db => db.people.put("ed", Person { ..ed, standing: :admitted }))
    is none
}

test "a person is only deleted along with their account" {
  var before = circle(), tx = saved_state.fake_tx("chair", Moment.epoch(), Role.chair.rank())
  invitee = password_reset.invite(edit tx, "ed@example.com", members.allowed_by_app(), database)
  set_standing(edit before, invitee.id, :admitted)
  var after = copy before
  after.people.remove(invitee.id)

  is_closed = each(true, false)
  if is_closed {
    members.withdraw_invitation(edit tx, invitee.id, members.allowed_by_app(), database)
  }

  saved_state.run_rules(before, after, edit tx)
  expect tx.broken_rule.map(it => Text(it.text()))
    == unless(is_closed, "a person is only deleted along with their account")
}

test "only its owner describes a business" {
  (actor, pipes) = (each("ann", "bo", "chair"), Business { name: "Pipes", trades: ["Plumber"] })
  expect broken_by(circle(), actor, db => db.businesses.put("ann", pipes))
    == unless(actor == "ann", "only its owner describes a business")
}

// ## Referrals and their customers

fn referral(sender_id: Str, receiver_id: Str, status: Status = :unanswered) -> Referral {
  Referral { sender_id, receiver_id, trade: "Tiler", sent_at: Moment.epoch(), status }
}

// The tests' time is the start of day 0.
fn day(number: time.DayNumber) -> time.Date { time.Date.from_day_number(number) }

fn customer_row(owner: Str, name: CustomerName) -> Private<Customer> {
  Private(owner, Customer { name, phone: "555 0142", job: "Tiles" })
}

fn entry(author_id: Str, event: Event) -> Entry { Entry { author_id, at: Moment.epoch(), event } }

// Ann has sent Bo the referral "1".
fn with_referral(status: Status) -> State {
  var db = circle()
  db.referrals.put("1", referral("ann", "bo", status))
  db.customers.put("1", customer_row("1", "Mrs Patel"))
  if status is :won { db.wins.put(("ann", "bo"), 1) }
  db
}

// Each of these makes a whole change to referral "1", and returns the rule that it breaks.

fn sending(actor: Str, new: Referral) -> Text? {
  broken_by(circle(), actor, db => {
    db.referrals.put("1", new)
    db.customers.put("1", customer_row("1", "Mrs Patel"))
    db.history.put(("1", "a"), Private("1", entry(actor, :moved(new.status))))
  })
}

fn moving(before: State, actor: Str, to: Status) -> Text? {
  is_reopening = before.referrals.get("1")?.status == :lost and to is :accepted
  event: Event = if is_reopening { :reopened } else { :moved(to) }
  deadline = if event is :moved(:accepted) { some(day(30)) } else { none }
  times_reopened: Size = if is_reopening { 1 } else { 0 }
  broken_by(before, actor, db => {
    db.referrals.put("1", Referral { ..referral("ann", "bo", to), deadline, times_reopened })
    db.wins = with_referral(to).wins
    db.history.put(("1", "a"), Private("1", entry(actor, event)))
  })
}

fn correcting(before: State, actor: Str, owner: Str = "1") -> Text? {
  broken_by(before, actor, db => {
    db.customers.put("1", customer_row(owner, "Ms Patel"))
    db.history.put(("1", "a"), Private("1", entry(actor, :corrected)))
  })
}

fn recording(before: State, actor: Str, new: Entry, owner: Str = "1") -> Text? {
  broken_by(before, actor, db => db.history.put(("1", "a"), Private(owner, new)))
}

test "a referral is sent by a member, in their own name, to another member" {
  rule = "a referral is sent by a member, in their own name, to another member"
  expect sending("ann", referral("ann", "bo")) is none
  expect sending(each("bo", "chair"), referral("ann", "bo")) == rule
  expect sending("ann", referral("ann", each("ann", "di", "nobody"))) == rule
  expect sending("di", referral("di", "bo")) == rule
  expect sending("ann", referral("ann", "bo", :accepted)) == rule
}

test "only someone who is still a member changes a referral, its customer or its history" {
  rule = "only a member changes a referral, its customer or its history"
  for standing in Standing.all {
    var before = with_referral(:unanswered)
    for id in ["ann", "bo"] { set_standing(edit before, id, standing) }
    expected = unless(standing is :admitted, rule)
    expect moving(before, "bo", :accepted) == expected
    expect moving(before, "ann", :withdrawn) == expected
    expect correcting(before, "ann") == expected
    expect recording(before, "bo", entry("bo", :noted("Hello"))) == expected
  }
}

test "a referral is never deleted, and only its status and follow-up change" {
  rule = "a referral is never deleted, and only its status and follow-up change"
  (before, actor) = (with_referral(:unanswered), each("ann", "bo", "chair"))
  expect broken_by(before, actor, db => db.referrals.remove("1")) == rule
  changed = each(
    referral("ann", "cy"),
    referral("cy", "bo"),
    Referral { ..referral("ann", "bo"), trade: "Roofer" },
    Referral { ..referral("ann", "bo"), sent_at: Moment.epoch() + 1h },
  )
  expect broken_by(before, actor, db => db.referrals.put("1", changed)) == rule
}

test "only the sender changes a customer's details, and only until the referral is closed" {
  (actor, owner) = (each("ann", "bo", "chair"), each("1", "2"))
  expect correcting(with_referral(:unanswered), actor, owner: owner)
    == unless(actor == "ann" and owner == "1", "only the sender changes a customer's details")
  for status in Status.all {
    expect correcting(with_referral(status), "ann")
      == unless(status is :unanswered | :accepted, "a closed referral's customer never changes")
  }
}

test "a new or corrected customer has a usable email address, or none" {
  email = each("", "p@example.com", "@")
  row = Private("1", Customer { name: "Mrs Patel", phone: "ask at the shop", email, job: "Tiles" })
  expected = unless(email != "@", "a new or corrected customer has a usable email address, or none")
  for before in [circle(), with_referral(:unanswered)] {
    broken = broken_by(before, "ann", db => {
      db.referrals.put("1", referral("ann", "bo"))
      db.customers.put("1", row)
      db.history.put(("1", "a"), Private("1", entry("ann", :corrected)))
    })

    expect broken == expected
  }

  var saved = with_referral(:unanswered)
  saved.customers.put("1", row)
  expect moving(saved, "bo", :accepted) is none
}

// ## Moves

const right_side = "only the receiver answers or records an outcome, and only the sender withdraws"
const in_order = "a referral moves in order, and isn't taken back from a member who accepted it"

test "only the receiver answers or records an outcome, and only the sender withdraws" {
  actor = each("ann", "bo", "cy", "chair")
  (unanswered, accepted) = (with_referral(:unanswered), with_referral(:accepted))
  expect moving(unanswered, actor, each(:accepted, :declined)) == unless(actor == "bo", right_side)
  expect moving(accepted, actor, each(:won, :lost)) == unless(actor == "bo", right_side)
  expect moving(unanswered, actor, :withdrawn) == unless(actor == "ann", right_side)
}

test "an outcome follows acceptance, and won, declined and withdrawn are final" {
  allowed: List<(Status, Status)> = [
    (:unanswered, :accepted),
    (:unanswered, :declined),
    (:unanswered, :withdrawn),
    (:accepted, :won),
    (:accepted, :lost),
    (:lost, :won),
    (:lost, :accepted),
  ]
  for from in Status.all {
    before = with_referral(from)
    expect broken_by(before, "bo", db => { db = with_referral(from) }) is none
    for to in Status.all.filter(it => it != from) {
      actor = if to is :withdrawn { "ann" } else { "bo" }
      expect moving(before, actor, to) == unless(allowed.has((from, to)), in_order)
      for other in ["ann", "bo", "cy", "chair"].filter(it => it != actor) {
        expect moving(before, other, to) == right_side
      }
    }
  }
}

test "an accepted referral is withdrawn only once its receiver has been removed" {
  (from, standing) = (each(Status.accepted, :lost, :declined), each(Standing.admitted, :removed))
  var before = with_referral(from)
  set_standing(edit before, "bo", standing)
  expect moving(before, "ann", :withdrawn)
    == unless(from is :accepted and standing is :removed, in_order)
  expect moving(before, each("cy", "chair"), :withdrawn) == right_side
}

test "each reopening is counted, and nothing else is" {
  rule = "each reopening is counted, and nothing else is"
  times_reopened: Size = each(0, 1, 2)
  for (to, event, expected) in [(Status.accepted, Event.reopened, 1), (:won, :moved(:won), 0)] {
    broken = broken_by(with_referral(:lost), "bo", db => {
      db.referrals.put("1", Referral { ..referral("ann", "bo", to), times_reopened })
      db.wins = with_referral(to).wins
      db.history.put(("1", "a"), Private("1", entry("bo", event)))
    })

    expect broken == unless(times_reopened == expected, rule)
  }

  expect sending("ann", Referral { ..referral("ann", "bo"), times_reopened })
    == unless(times_reopened == 0, rule)
}

test "a referral is reopened three times at most, and one that has had more can still be won" {
  (earlier, to): (Size, Status) = (each(2, 3, 5), each(:accepted, :won))
  var before = with_referral(:lost)
  _ = before.referrals.update("1", it => { it.times_reopened = earlier })
  broken = broken_by(before, "bo", db => {
    times_reopened = earlier + if to is :accepted { 1 } else { 0 }
    event: Event = if to is :accepted { :reopened } else { :moved(to) }
    db.referrals.put("1", Referral { ..referral("ann", "bo", to), times_reopened })
    db.wins = with_referral(to).wins
    db.history.put(("1", "a"), Private("1", entry("bo", event)))
  })

  expect broken == unless(earlier == 2 or to is :won, "a referral is reopened three times at most")
}

// ## Due dates

test "an outcome is first due 30 days after the day of acceptance" {
  deadline = each(none, some(day(29)), some(day(30)), some(day(31)))
  broken = broken_by(with_referral(:unanswered), "bo", db => {
    db.referrals.put("1", Referral { ..referral("ann", "bo", :accepted), deadline })
    db.history.put(("1", "a"), Private("1", entry("bo", :moved(:accepted))))
  })

  expect broken
    == unless(deadline == day(30), "an outcome is first due 30 days after the day of acceptance")
}

// Bo has accepted referral "1".
fn due_on(number: time.DayNumber, times_put_off: Size = 0) -> State {
  var db = with_referral(:accepted)
  accepted = referral("ann", "bo", :accepted)
  db.referrals.put("1", Referral { ..accepted, deadline: day(number), times_put_off })
  db
}

fn putting_off(before: State, actor: Str, number: time.DayNumber, count: Size = 1) -> Text? {
  broken_by(before, actor, db => {
    db.referrals = due_on(number, times_put_off: count).referrals
    db.history.put(("1", "a"), Private("1", entry(actor, :put_off(day(number)))))
  })
}

test "only the receiver changes a due date, and three times at most" {
  rule = "only the receiver changes a due date, and three times at most"
  for actor in ["ann", "bo", "cy", "chair"] {
    expect putting_off(due_on(30), actor, 40) == unless(actor == "bo", rule)
  }

  (earlier, count) = (each(0..=3), each(0..=4))
  before = due_on(30, times_put_off: earlier)
  expect putting_off(before, "bo", 40, count: count)
    == unless(count == earlier + 1 and count <= 3, rule)
  expect broken_by(before, "bo", db => { db = due_on(30, times_put_off: count) })
    == unless(count == earlier, rule)
  expect sending("ann", Referral { ..referral("ann", "bo"), times_put_off: count })
    == unless(count == 0, rule)
}

test "a new due date is later, isn't in the past, and is at most 90 days away" {
  rule = "a new due date is later, isn't in the past, and is at most 90 days away"
  for (due, asked, is_allowed) in [
    (-9, -1, false), (-9, 0, true), (30, 29, false), (30, 31, true), (30, 90, true),
    (30, 91, false),
  ] {
    expect putting_off(due_on(due), "bo", asked) == unless(is_allowed, rule)
  }

  // This one has no saved date, as in an older book.
  asked = each(30, 31)
  expect putting_off(with_referral(:accepted), "bo", asked) == unless(asked == 31, rule)
}

// Bo has lost referral "1", which was due on day 40 after one putting off.
fn lost_after_putting_off() -> State {
  var db = due_on(40, times_put_off: 1)
  _ = db.referrals.update("1", it => { it.status = :lost })
  db
}

fn reopening(due: time.DayNumber = 40, count: Size = 1, event: Event = :reopened) -> Text? {
  broken_by(lost_after_putting_off(), "bo", db => {
    db.referrals = due_on(due, times_put_off: count).referrals
    _ = db.referrals.update("1", it => { it.times_reopened = 1 })
    db.history.put(("1", "a"), Private("1", entry("bo", event)))
  })
}

test "a reopened referral gets back the due date that it had, and no more chances to put it off" {
  rule = "a reopened referral gets back the due date that it had"
  expect reopening() is none and reopening(due: each(30, 41)) == rule
  expect reopening(count: 0) == "only the receiver changes a due date, and three times at most"
  expect broken_by(lost_after_putting_off(), "bo", db => {
    _ = db.referrals.update("1", it => { it.deadline = day(41) })
  }) == rule
}

fn marking(before: State, actor: Str, last_missed: time.Date?) -> Text? {
  broken_by(before, actor, db => _ =
    db.referrals.update("1", it => { it.last_missed = last_missed }))
}

test "only the book marks a date as missed, and only once that has gone by" {
  rule = "only the book marks a date as missed, and only once that has gone by"
  for actor in ["", "ann", "bo", "di", "chair"] {
    expect marking(due_on(-1), actor, day(-1)) == unless(actor == "", rule)
  }

  expect marking(due_on(0), "", day(0)) == rule
  expect marking(due_on(-1), "", day(each(-2, 30))) == rule

  var marked = due_on(-1), lost = due_on(-1)
  _ = marked.referrals.update("1", it => { it.last_missed = day(-1) })
  _ = lost.referrals.update("1", it => { it.status = :lost })
  expect marking(marked, "", none) == rule and marking(lost, "", day(-1)) == rule
  expect sending("ann", Referral { ..referral("ann", "bo"), last_missed: day(30) }) == rule
}

test "the book changes nothing else as it marks a date" {
  broken = broken_by(due_on(-1), "", db => {
    _ = db.referrals.update("1", it => {
      it = Referral { ..it, last_missed: day(-1), status: :lost }
    })
  })

  expect broken == "only a member changes a referral, its customer or its history"
}

// ## Histories

test "only the pair add to a referral's history, and nobody rewrites it" {
  rule = "only the pair add to a referral's history, and nobody rewrites it"
  var before = with_referral(:accepted)
  (actor, owner) = (each("ann", "bo", "cy", "chair"), each("1", "2"))
  note = entry(actor, :noted("Hello"))
  expect recording(before, actor, note, owner: owner)
    == unless(actor is "ann" | "bo" and owner == "1", rule)

  before.history.put(("1", "a"), Private("1", entry(actor, :corrected)))
  expect recording(before, actor, note, owner: owner) == rule
  expect broken_by(before, actor, db => db.history.remove(("1", "a"))) == rule
}

test "a history entry has its real author and time, and doesn't make up a move or a date" {
  rule = "a history entry has its real author and time, and doesn't make up a move or a date"
  before = with_referral(:accepted)
  (actor, author) = (each("ann", "bo"), each("ann", "bo", "chair"))
  expect recording(before, actor, entry(author, :noted("Hello"))) == unless(author == actor, rule)
  for at in [Moment.epoch() - 1h, Moment.epoch() + 1h] {
    expect recording(before, actor, Entry { ..entry(actor, :noted("Hello")), at }) == rule
  }

  for to in Status.all {
    expect recording(before, actor, entry(actor, :moved(to))) == rule
  }

  for status in Status.all {
    expect recording(with_referral(status), actor, entry(actor, :reopened)) == rule
  }

  expect reopening(event: :moved(:accepted)) == rule
  expect recording(before, "bo", entry("bo", :corrected)) == rule
  expect recording(due_on(30), actor, entry(actor, :put_off(day(each(30, 40))))) == rule
}

test "each change to a referral or its customer adds to its history" {
  rule = "each change to a referral or its customer adds to its history"
  before = with_referral(:accepted)
  expect broken_by(before, "bo", db => db.referrals.put("1", referral("ann", "bo", :lost))) == rule
  expect broken_by(before, "bo", db => { db = due_on(40, times_put_off: 1) }) == rule
  expect broken_by(before, "ann", db => db.customers.put("1", customer_row("1", "Ms Patel")))
    == rule
}

// ## Limits

test "one member sends another at most 50 referrals in a day" {
  rule = "one member sends another at most 50 referrals in a day"
  (earlier, age) = (each(49, 50), each(0s, 1s))  // The tests' time is midnight.
  var before = circle()
  for i in 0..earlier {
    sent = Referral { ..referral("ann", "bo", :withdrawn), sent_at: Moment.epoch() - age }
    before.referrals.put("earlier {i}", sent)
  }

  broken = broken_by(before, "ann", db => {
    db.referrals.put("1", referral("ann", "bo"))
    db.customers.put("1", customer_row("1", "Mrs Patel"))
    db.history.put(("1", "a"), Private("1", entry("ann", :moved(:unanswered))))
  })

  expect broken == unless(earlier == 49 or age == 1s, rule)
  expect sending("ann", Referral { ..referral("ann", "bo"), sent_at: Moment.epoch() - 24h }) == rule
}

test "only a move, its note or a new date takes a history past 200 entries" {
  size = each(199, 200)
  var before = with_referral(:accepted)
  note = entry("ann", :noted("Hello"))
  for i in 0..size { before.history.put(("1", "{i}"), Private("1", note)) }

  expected =
    unless(size == 199, "only a move, its note or a new date takes a history past 200 entries")
  expect recording(before, "ann", note) == expected
  expect correcting(before, "ann") == expected
  expect moving(before, "bo", :won) is none
  expect putting_off(before, "bo", 40) is none
}

test "a move brings one note at most into a history of 200 entries, even after a reopening" {
  (size, times_reopened): (Int, Size) = (each(199, 200), each(0, 1))
  var before = with_referral(:accepted)
  _ = before.referrals.update("1", it => { it.times_reopened = times_reopened })
  note = entry("bo", :noted("Hello"))
  for i in 0..size { before.history.put(("1", "{i}"), Private("1", note)) }

  notes = each(0..=2)
  broken = broken_by(before, "bo", db => {
    _ = db.referrals.update("1", it => { it.status = :lost })
    db.history.put(("1", "a"), Private("1", entry("bo", :moved(:lost))))
    for i in 0..notes { db.history.put(("1", "b{i}"), Private("1", note)) }
  })

  expect broken
    == unless(notes <= 1, "only a move, its note or a new date takes a history past 200 entries")
}

// The other rules refuse these changes first, so this asks the rule itself.
test "every history has a bound, which is 221 entries for a new referral" {
  expect ceiling(referral("ann", "bo"), 1) == 221

  var before = with_referral(:lost)
  _ = before.referrals.update("1", it => { it.times_reopened = 3 })
  note = Private("1", entry("bo", :noted("Hello")))
  for i in 0..200 { before.history.put(("1", "{i}"), note) }

  (status, times_reopened, added, is_kept): (Status, Size, Int, Bool) = each(
    (:won, 3, 2, true),
    (:won, 3, 3, false),
    (:lost, 3, 1, false),
    (:accepted, 4, 1, false),
    (:lost, 0, 0, false),
  )
  var after = copy before
  after.referrals.put("1", Referral { ..referral("ann", "bo", status), times_reopened })
  for i in 0..added { after.history.put(("1", "new {i}"), note) }
  expect raises_no_ceiling(before, after) == is_kept
}

// ## Reminders

test "only the chair sends reminders to answer" {
  actor = each("ann", "bo", "chair")
  expect broken_by(with_referral(:unanswered), actor, db => db.reminders.put("1", Moment.epoch()))
    == unless(actor == "chair", "only the chair sends reminders to answer")
}

fn reminding_of_outcome(before: State, actor: Str, at: Moment = Moment.epoch()) -> Text? {
  broken_by(before, actor, db => db.late_reminders.put("1", at))
}

test "only its sender or a chair reminds a member about a late referral" {
  rule = "only its sender or a chair reminds a member about a late referral"
  for actor in ["", "ann", "bo", "cy", "chair"] {
    expect reminding_of_outcome(due_on(-1), actor) == unless(actor is "ann" | "chair", rule)
    expect reminding_of_outcome(due_on(0), actor) == rule
      and reminding_of_outcome(circle(), actor) == rule
  }

  var before = due_on(-1), lost = due_on(-1)
  removed = each("ann", "bo")
  set_standing(edit before, removed, :removed)
  expect reminding_of_outcome(before, "ann") == rule
  expect reminding_of_outcome(before, "chair") == unless(removed == "ann", rule)
  _ = lost.referrals.update("1", it => { it.status = :lost })
  expect reminding_of_outcome(lost, "ann") == rule
}

test "a late referral has one reminder in any 168 hours" {
  rule = "a late referral has one reminder in any 168 hours"
  (actor, age) = (each("ann", "chair"), each(168h - 1ms, 168h))
  var before = due_on(-9)
  expect reminding_of_outcome(before, actor, at: Moment.epoch() - 168h) == rule
  before.late_reminders.put("1", Moment.epoch() - age)
  expect reminding_of_outcome(before, actor) == unless(age == 168h, rule)
  expect broken_by(before, actor, db => db.late_reminders.remove("1")) == rule
}

// ## Invariants

test "a won referral counts exactly once, and no other counts" {
  rule = "a won referral counts exactly once, and no other counts"
  (pair, count) = (each(("ann", "bo"), ("bo", "ann")), each(0..=2))
  broken = broken_by(with_referral(:accepted), "bo", db => {
    db.referrals.put("1", referral("ann", "bo", :won))
    db.history.put(("1", "a"), Private("1", entry("bo", :moved(:won))))
    db.wins.put((pair.0, pair.1), count)
  })

  expect broken == unless(pair == ("ann", "bo") and count == 1, rule)
  expect broken_by(with_referral(:lost), "bo", db => db.wins.put(("ann", "bo"), 1)) == rule
  expect broken_by(with_referral(:won), "bo", db => db.wins.remove(("ann", "bo"))) == rule
}

// A new release tests the rows that it starts with in this way, so they can be anything.
fn broken_at_start(make_edit: fn(edit State)) -> List<Text> {
  var rows = with_referral(:won)
  rows.history.put(("1", "a"), Private("1", entry("bo", :moved(:won))))
  make_edit(edit rows)

  var broken = List<Text>()
  if not referrals_have_customers(State {}, rows) { broken.push("customers") }
  if not names_only_known_people(State {}, rows) { broken.push("people") }
  if not entries_belong_to_pair(State {}, rows) { broken.push("history") }
  broken
}

test "rows that refer to something that's missing are noticed at a start" {
  expect broken_at_start(_ => {}).is_empty()
  expect broken_at_start(db => db.referrals.put("2", referral("ann", "bo"))) == ["customers"]
  expect broken_at_start(db => db.customers.put("1", customer_row("2", "Mr Quinn")))
    == ["customers"]
  expect broken_at_start(db => db.customers.put("2", customer_row("2", "Mr Quinn")))
    == ["customers"]

  for (first, second) in [("ann", "nobody"), ("nobody", "bo")] {
    expect broken_at_start(db => db.wins.put((first, second), 1)) == ["people"]
    broken = broken_at_start(db => {
      db.referrals.put("2", referral(first, second))
      db.customers.put("2", customer_row("2", "Mr Quinn"))
    })

    expect broken == ["people"]
  }

  for (id, owner, author) in [("1", "1", "cy"), ("1", "2", "bo"), ("2", "2", "bo")] {
    row = Private(owner, entry(author, :corrected))
    expect broken_at_start(db => db.history.put((id, "b"), row)) == ["history"]
  }
}

test "a referral isn't saved without its customer, who is never deleted" {
  broken = broken_by(circle(), "ann", db => {
    db.referrals.put("1", referral("ann", "bo"))
    db.history.put(("1", "a"), Private("1", entry("ann", :moved(:unanswered))))
  })

  expect broken == "each referral has its customer, and each customer their referral"
  expect broken_by(
    with_referral(:unanswered),
    each("ann", "bo", "chair"),
    db => db.customers.remove("1"),
  ) == "only the sender changes a customer's details"
}

test "not even the chair can delete someone whom a referral or a count names" {
  rule = "nobody whom a referral or a count names is deleted"
  id = each("ann", "bo", "cy")
  for status in Status.all {
    expect broken_by(with_referral(status), "chair", db => db.people.remove(id))
      == unless(id == "cy", rule)
  }

  var counted = circle()
  counted.wins.put(("ann", "bo"), 0)
  expect broken_by(counted, "chair", db => db.people.remove(id)) == unless(id == "cy", rule)
}
