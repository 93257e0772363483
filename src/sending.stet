// Passing a customer to another member.
import calls { Edit }
import unicode
import server/backend { Tx, User }
import server/private_rows { Private }
import ./access
import ./access { Viewer }
import ./business { Trade, WantedTrade, trade_key }
import ./customer { Customer, NewEmail }
import ./limits
import ./notices
import ./state { Referral, State }

// Returns the new referral's id.
// allow(mass-assignment): the sender may set every field of a Customer.
export mutation send(
  user: User,
  edit db: State,
  edit tx: Tx,
  receiver_id: Text,
  trade: WantedTrade,
  details: Customer,
) -> Text {
  // The rules can't see a request, so they'd let the customer go to some other member.
  claim if succeeds {
    (old db).referrals.row(result) is none
      and db.referrals.row(result)?.receiver_id == receiver_id
      and db.saved_customer(result) == details
      and db.referrals.differs_only_at(old db.referrals, result)
      and db.customers.differs_only_at(old db.customers, result)
  }

  // The chair sees the trade, so it's the receiver's own word for the one that was wanted.
  claim if succeeds {
    db.changed_only(old db, result)
      and db.referrals.row(result) is some(sent)
      and db.businesses.row(receiver_id) is some(theirs)
      and theirs.trades.has(sent.trade)
      and trade_key(sent.trade) == trade_key(trade)
  }

  claim if succeeds and (old db).is_valid() {
    db.referrals.row(result) is some(sent) and not could_be_credited(old db, sent, details)
  }

  viewer = access.viewer(db, user)
  if receiver_id == viewer.id {
    fail calls.invalid("You can't refer a customer to yourself.")
  }

  if not db.is_member(receiver_id) {
    fail calls.invalid("They aren't in the circle. Choose someone else.")
  }

  referral = Referral {
    sender_id: viewer.id,
    receiver_id,
    trade: offered_trade(db, receiver_id, trade),
    sent_at: tx.now,
    status: :unanswered,
  }

  check_email(details)
  limits.check_may_send(db, referral)
  check_not_repeated(db, viewer, referral, details)

  id = tx.new_id()
  db.referrals.insert(id, referral)
  db.customers.insert(id, Private(id, details))
  db.record(edit tx, id, :moved(:unanswered))
  notices.add(edit tx, :about(id, :sent))
  id
}

// The chair sees a referral's trade, so it's saved in the receiver's words. That way nothing that
// the sender types reaches anyone else.
fn offered_trade(db: State, receiver_id: Str, wanted: WantedTrade) -> Trade {
  if db.businesses.get(receiver_id) is some(theirs)
      and theirs.trades.first_where(it => trade_key(it) == trade_key(wanted)) is some(trade) {
    return trade
  }

  fail calls.invalid("They don't offer that trade now. Choose someone else.")
}

fn check_email(details: Customer) {
  if NewEmail.of(details.email) is none {
    fail calls.invalid("Enter an address such as name@example.com, with no spaces.", field: "email")
  }
}

// A job that was sent twice could be won twice.
fn check_not_repeated(db: State, viewer: Viewer, new: Referral, details: Customer) {
  if has_winnable_copy(db, viewer, new, details) {
    fail calls.invalid(
      "You've already sent them this referral, and it can still be won. Add a note to that one, or say how this job differs."
    )
  }
}

fn has_winnable_copy(db: State, viewer: Viewer, new: Referral, details: Customer) -> Bool {
  claim if db.is_valid() {
    succeeds and result == any id: Text { is_winnable_copy(db, viewer.id, id, new, details) }
  }

  ids = access.referral_ids(db, viewer)
  for at, id in ids {
    invariant if db.is_valid() {
      every it in ids[..at] { not is_winnable_copy(db, viewer.id, it, new, details) }
    }

    earlier = access.referral(db, viewer, id)
    if not earlier.status.can_be_won() { continue }
    if earlier.receiver_id != new.receiver_id or trade_key(earlier.trade) != trade_key(new.trade) {
      continue
    }

    if is_same_job(access.customer(db, viewer, id), details) { return true }
  }

  false
}

spec fn is_winnable_copy(
  db: State,
  person_id: Text,
  id: Text,
  new: Referral,
  details: Customer,
) -> Bool {
  db.is_party(person_id, id)
    and db.referrals.row(id) is some(earlier)
    and earlier.status.can_be_won()
    and earlier.receiver_id == new.receiver_id
    and trade_key(earlier.trade) == trade_key(new.trade)
    and db.saved_customer(id) is some(theirs)
    and is_same_job(theirs, details)
}

fn is_same_job(first: Customer, second: Customer) -> Bool {
  unicode.name_key(first.name) == unicode.name_key(second.name)
    and unicode.name_key(first.job) == unicode.name_key(second.job)
}

// allow(mass-assignment): the sender may set every field of a Customer.
export mutation correct(
  user: User,
  edit db: State,
  edit tx: Tx,
  id: Text,
  change: Edit<Customer>,
) -> Customer {
  claim if succeeds and (old db).is_valid() {
    db.saved_customer(id) == result and db.customers.differs_only_at(old db.customers, id)
  }

  claim if succeeds { db.changed_only(old db, id) }
  claim if succeeds and (old db).is_valid() and (old db).saved_customer(id) is some(was) {
    every asked: Customer {
      if identical(change, Edit.of(was, asked)) { result == asked }
    }
  }

  // It's still the same job, or else one that no other referral could earn the credit for.
  claim if succeeds and (old db).is_valid() {
    db.referrals.row(id) is some(sent)
      and (old db).saved_customer(id) is some(was)
      and (is_same_job(result, was) or not could_be_credited(old db, sent, result))
  }

  viewer = access.viewer(db, user)
  referral = access.referral(db, viewer, id)
  if access.correction_refusal(viewer, referral) is some(reason) { fail calls.forbidden(reason) }

  saved = access.customer(db, viewer, id)
  corrected = change.over(saved)
  check_email(corrected)
  if corrected == saved { return saved }
  limits.check_history_has_room(db, id)
  if not is_same_job(corrected, saved) { check_not_repeated(db, viewer, referral, corrected) }

  db.customers.put(id, Private(id, corrected))
  db.record(edit tx, id, :corrected)
  corrected
}

// Whether a saved referral could yet earn this pair a credit for this job. It goes by the statuses
// that the rules make final, and not by which ones the code above looks at.
spec fn could_be_credited(db: State, new: Referral, details: Customer) -> Bool {
  any id: Text {
    db.referrals.row(id) is some(earlier)
      and earlier.status is not :won | :declined | :withdrawn
      and earlier.sender_id == new.sender_id
      and earlier.receiver_id == new.receiver_id
      and trade_key(earlier.trade) == trade_key(new.trade)
      and db.saved_customer(id) is some(theirs)
      and is_same_job(theirs, details)
  }
}
