// These tests break each rule on purpose. The mutations never do, so nothing else would notice if
// one were weakened.
import server/private_rows { Private }
import server/saved_state
import ./business { Business }
import ./customer { Customer, CustomerName }
import ./lifecycle { Status }
import ./roles { Role }
import ./state { Entry, Person, Standing }

// Ann, Bo, Cy and the chair are members, and Di has applied.
fn circle() -> State {
  var db = State {}
  for id in ["ann", "bo", "cy", "chair"] { set_standing(edit db, id, :admitted) }
  set_standing(edit db, "di", :applied)
  db
}

fn set_standing(edit db: State, id: Str, standing: Standing) {
  db.people.put(id, Person { name: "Someone", standing })
}

fn is_allowed(before: State, actor: Str, make_edit: fn(edit State)) -> Bool {
  role: Role = if actor == "chair" { :chair } else { :member }
  var after = copy before, tx = saved_state.fake_tx(actor, Moment.epoch(), role.rank())
  make_edit(edit after)
  saved_state.run_rules(before, after, edit tx)
  tx.broken_rule is none
}

test "only the chair decides who is in the circle" {
  expect is_allowed(circle(), "ed", db => set_standing(edit db, "ed", :applied))
  expect not is_allowed(circle(), "ed", db => set_standing(edit db, "ed", :admitted))

  actor = each("ann", "di", "chair")
  is_chair = actor == "chair"
  expect is_allowed(circle(), actor, db => set_standing(edit db, "di", :admitted)) == is_chair
  expect is_allowed(circle(), actor, db => set_standing(edit db, "bo", :removed)) == is_chair
  expect is_allowed(circle(), actor, db => db.people.remove("di")) == is_chair
}

test "only its owner describes a business" {
  (actor, pipes) = (each("ann", "bo", "chair"), Business { name: "Pipes", trades: ["Plumber"] })
  expect is_allowed(circle(), actor, db => db.businesses.put("ann", pipes)) == (actor == "ann")
}

fn referral(sender_id: Str, receiver_id: Str, status: Status = :unanswered) -> Referral {
  Referral { sender_id, receiver_id, trade: "Tiler", sent_at: Moment.epoch(), status }
}

// Ann has sent Bo the referral "1".
fn with_referral(status: Status) -> State {
  var db = circle()
  db.referrals.put("1", referral("ann", "bo", status))
  if status is :won { db.wins.put(("ann", "bo"), 1) }
  db
}

fn may_add(actor: Str, new: Referral) -> Bool {
  is_allowed(circle(), actor, db => db.referrals.put("1", new))
}

test "a referral is sent by a member, in their own name, to another member" {
  expect may_add("ann", referral("ann", "bo"))
  expect not may_add(each("bo", "chair"), referral("ann", "bo"))
  expect not may_add("ann", referral("ann", each("ann", "di", "nobody")))
  expect not may_add("di", referral("di", "bo"))
  expect not may_add("ann", referral("ann", "bo", :accepted))
}

test "a referral is never deleted, and only its status changes" {
  (before, actor) = (with_referral(:unanswered), each("ann", "bo", "chair"))
  expect not is_allowed(before, actor, db => db.referrals.remove("1"))
  changed = each(
    referral("ann", "cy"),
    referral("cy", "bo"),
    Referral { ..referral("ann", "bo"), trade: "Roofer" },
    Referral { ..referral("ann", "bo"), sent_at: Moment.epoch() + 1h },
  )
  expect not is_allowed(before, actor, db => db.referrals.put("1", changed))
}

fn customer_row(owner: Str, name: CustomerName) -> Private<Customer> {
  Private(owner, Customer { name, phone: "555 0142", job: "Tiles" })
}

test "only the sender changes a customer's details, and only until the referral is closed" {
  (actor, owner) = (each("ann", "bo", "chair"), each("1", "2"))
  row = customer_row(owner, "Ms Patel")
  for status in Status.all {
    expect is_allowed(with_referral(status), actor, db => db.customers.put("1", row))
      == (actor == "ann" and owner == "1" and status is :unanswered | :accepted)
  }
}

fn may_move(actor: Str, from: Status, to: Status) -> Bool {
  is_allowed(with_referral(from), actor, db => { db = with_referral(to) })
}

test "only the receiver answers or records an outcome, and only the sender withdraws" {
  actor = each("ann", "bo", "cy", "chair")
  expect may_move(actor, :unanswered, each(:accepted, :declined)) == (actor == "bo")
  expect may_move(actor, :accepted, each(:won, :lost)) == (actor == "bo")
  expect may_move(actor, :unanswered, :withdrawn) == (actor == "ann")
}

test "an outcome follows acceptance, and won, declined and withdrawn are final" {
  var allowed = List<Text>()
  for from in Status.all {
    for to in Status.all.filter(it => it != from) {
      for actor in ["ann", "bo", "cy", "chair"] {
        if may_move(actor, from, to) { allowed.push("{actor}: {from.name} to {to.name}") }
      }
    }
  }

  expect allowed == [
    "bo: unanswered to accepted",
    "bo: unanswered to declined",
    "ann: unanswered to withdrawn",
    "bo: accepted to won",
    "bo: accepted to lost",
    "bo: lost to won",
  ]
  for status in Status.all {
    expect may_move("ann", status, status) and may_move("bo", status, status)
  }
}

test "an accepted referral is withdrawn only once its receiver has been removed" {
  (actor, from) = (each("ann", "cy", "chair"), each(Status.accepted, :lost, :declined))
  for standing in [Standing.admitted, :removed] {
    var before = with_referral(from)
    set_standing(edit before, "bo", standing)
    expect is_allowed(before, actor, db => db.referrals.put("1", referral("ann", "bo", :withdrawn)))
      == (actor == "ann" and from is :accepted and standing is :removed)
  }
}

test "only the pair add to a referral's history, and nobody rewrites it" {
  var before = with_referral(:accepted)
  (actor, owner) = (each("ann", "bo", "cy", "chair"), each("1", "2"))
  row = Private(owner, Entry { author_id: actor, at: Moment.epoch(), event: :noted("Hello") })
  expect is_allowed(before, actor, db => db.history.put(("1", "a"), row))
    == (actor is "ann" | "bo" and owner == "1")

  before.history.put(("1", "a"), Private("1", Entry {
    author_id: actor,
    at: Moment.epoch(),
    event: :corrected,
  }))

  expect not is_allowed(before, actor, db => db.history.put(("1", "a"), row))
  expect not is_allowed(before, actor, db => db.history.remove(("1", "a")))
}

test "only someone who is still a member changes a referral, its customer or its history" {
  for standing in Standing.all {
    var before = with_referral(:unanswered)
    for id in ["ann", "bo"] { set_standing(edit before, id, standing) }
    note = Private("1", Entry { author_id: "bo", at: Moment.epoch(), event: :noted("Hello") })
    verdicts = [
      is_allowed(before, "bo", db => db.referrals.put("1", referral("ann", "bo", :accepted))),
      is_allowed(before, "ann", db => db.referrals.put("1", referral("ann", "bo", :withdrawn))),
      is_allowed(before, "ann", db => db.customers.put("1", customer_row("1", "Ms Patel"))),
      is_allowed(before, "bo", db => db.history.put(("1", "a"), note)),
    ]
    expect verdicts.all(it => it == (standing is :admitted))
  }
}

test "a won referral counts exactly once, and no other counts" {
  (pair, count) = (each(("ann", "bo"), ("bo", "ann")), each(0..=2))
  is_saved = is_allowed(with_referral(:accepted), "bo", db => {
    db.referrals.put("1", referral("ann", "bo", :won))
    db.wins.put((pair.0, pair.1), count)
  })

  expect is_saved == (pair == ("ann", "bo") and count == 1)
  expect not is_allowed(with_referral(:lost), "bo", db => db.wins.put(("ann", "bo"), 1))
  expect not is_allowed(with_referral(:won), "bo", db => db.wins.remove(("ann", "bo")))
}

test "only the chair sends reminders" {
  actor = each("ann", "bo", "chair")
  expect is_allowed(with_referral(:unanswered), actor, db => db.reminders.put("1", Moment.epoch()))
    == (actor == "chair")
}
