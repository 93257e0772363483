// What the server saves. Rows are held in memory, and each change is synced to a log on disk before
// the reply is sent. rules.stet has the rules that every change has to follow.
import time
import server/members
import server/private_rows { Private }
import server/saved_state
import server/store
import ./business { Business, Trade }
import ./customer { Customer }
import ./lifecycle { Status }
import ./roles { Role }
import ./rules

// A form shows the message that follows each `where`.
pub type UserName = Text
  where not it.is_blank() and it.char_count() <= 100, "Enter a name of up to 100 characters."

pub type Standing = applied | admitted | turned_down | removed

pub fn Standing.was_ever_admitted(self) -> Bool { self is :admitted | :removed }

// Others are shown a person's name, and never the address that they sign in with.
pub data Person { name: UserName, standing: Standing }

// This says nothing about the customer, who is in a table of their own.
pub data Referral {
  sender_id: Text,
  receiver_id: Text,
  trade: Trade,
  sent_at: Moment,
  status: Status,

  // Read this with `due_date`. Acceptance sets it, but didn't in older books.
  deadline: time.Date? = none,
  times_put_off: Size = 0,

  // The latest due date that the book has seen go by, whether or not it could mail the receiver.
  last_missed: time.Date? = none,

  times_reopened: Size = 0,
}

const days_for_outcome = 30

pub fn first_due_date(since: Moment) -> time.Date {
  claim result.day_number() == time.date(since).day_number() + 30

  time.date(since).plus_days(days_for_outcome) else panic("the clock is before the year 9999")
}

// The last day for recording its outcome, in UTC.
pub fn Referral.due_date(self) -> time.Date? {
  claim (result is not none) == (@status is :accepted)
  claim if result is some(due) { due.day_number() == @due_day() }

  if @status is not :accepted { return none }
  @deadline else first_due_date(@sent_at)
}

pub fn Referral.is_late(self, now: Moment) -> Bool {
  claim result == @has_run_out(now)

  @due_date() is some(due) and due < time.date(now)
}

// These two say the same for claims, by the numbers of the days.
pub spec fn Referral.due_day(self) -> Int {
  if @deadline is some(date) { date.day_number() } else { time.date(@sent_at).day_number() + 30 }
}

pub spec fn Referral.has_run_out(self, now: Moment) -> Bool {
  @status is :accepted and @due_day() < time.date(now).day_number()
}

pub data ReferralIndexes {
  party: store.Index<Text>,
  unanswered_since: store.Index<Moment>,
  pair_and_day: store.Index<(Text, Text, time.Date)>,
  due_and_sent: store.Index<(Int, Moment)>,  // The Int is the due date's day number.
  goes_late: store.Due,
}

pub ReferralIndexes is store.Indexes<Text, Referral> {
  fn add_keys(edit self, _id: Text, referral: Referral) {
    @party.add(referral.sender_id)
    @party.add(referral.receiver_id)
    @pair_and_day.add((referral.sender_id, referral.receiver_id, time.date(referral.sent_at)))
    if referral.status is :unanswered { @unanswered_since.add(referral.sent_at) }
    if referral.due_date() is some(due) {
      @due_and_sent.add((due.day_number(), referral.sent_at))
      if referral.last_missed != due { @goes_late.add(due.start_of_day() + 24h) }
    }
  }
}

pub type Note = Text
  where not it.is_blank() and it.char_count() <= 2_000, "Write a note of up to 2,000 characters."

// A referral's first event is its move to `unanswered`. A move from lost to accepted is `reopened`.
pub type Event = moved(Status) | corrected | noted(Note) | put_off(time.Date) | reopened

pub data Entry { author_id: Text, at: Moment, event: Event }

pub type State {
  pub people: store.Table<Text, Person> = store.Table(),        // by account id
  pub businesses: store.Table<Text, Business> = store.Table(),  // by their owner's id
  pub referrals: store.Table<Text, Referral, store.InMemory, ReferralIndexes> = store.Table(),

  // When each referral last had each kind of reminder, by its id. These names are saved.
  pub reminders: store.Table<Text, Moment> = store.Table(),       // to answer
  pub late_reminders: store.Table<Text, Moment> = store.Table(),  // about its outcome

  // How many of a sender's referrals to a receiver have been won, by their ids in that order.
  pub wins: store.Table<(Text, Text), Size> = store.Table(),

  // A private row's owner is its referral's id, and only `access.unlock` can look inside one.
  pub customers: store.Table<Text, Private<Customer>> = store.Table(),     // by referral id
  pub history: store.Table<(Text, Text), Private<Entry>> = store.Table(),  // by that and its own
}

pub State is store.Tables

pub const database = saved_state.Database<State>.new()

// Users sign in with an email address that they've shown is theirs. Their session is in a cookie.
pub const store_options: saved_state.Options = saved_state.Options {
  members: members.Options {
    token_transport: :cookie,
    names: :confirmed_emails,
    top_role: Role.chair.rank(),  // This lets a new chair stand the old one down.
  },
}

pub State is saved_state.Stored {
  keeps_members = true
  keeps_jobs = true
  staff_role = Role.chair.rank()

  // This runs after every change, and nothing is saved if a rule is broken. Each `proved require`
  // has `stet prove` show that no mutation, job or sign-up can break that rule.
  fn rules(before: State, after: State, edit tx: saved_state.Tx) {
    // A new table won't compile until it's listed here. Give it a rule too.
    State {
      people: _,
      businesses: _,
      referrals: _,
      reminders: _,
      late_reminders: _,
      wins: _,
      customers: _,
      history: _,
    } = after

    kept_admissions = tx.keeps_rule(
      "only the chair decides who is in the circle",
      tx.role >= Role.chair.rank() or rules.only_applies_or_renames(before, after, tx.user_id),
    )
    proved require kept_admissions

    kept_actor = tx.keeps_rule(
      "nobody takes themselves out of the circle",
      rules.keeps_actor_in_circle(before, after, tx.user_id),
    )
    proved require kept_actor

    kept_names = tx.keeps_rule(
      "only the chair renames a past or present member, and only an applicant themselves",
      rules.only_right_person_renames(before, after, tx.user_id, tx.role >= Role.chair.rank()),
    )
    proved require kept_names

    kept_past = tx.keeps_rule(
      "nobody who has been in the circle is an applicant again",
      rules.makes_no_member_an_applicant(before, after),
    )
    proved require kept_past

    kept_plain = tx.keeps_rule(
      "nobody is given a name with a line break or another control character",
      rules.gives_only_plain_names(before, after),
    )
    proved require kept_plain

    // A proof can't see into the library's accounts, so this one is only checked as it runs.
    tx.guard_rule(
      "a person is only deleted along with their account",
      rules.keeps_people_with_accounts(before, after, tx.members),
    )

    kept_businesses = tx.keeps_rule(
      "only its owner describes a business",
      rules.only_describes_own_business(before, after, tx.user_id),
    )
    proved require kept_businesses

    kept_sending = tx.keeps_rule(
      "a referral is sent by a member, in their own name, to another member",
      rules.only_sends_as_self(before, after, tx.user_id),
    )
    proved require kept_sending

    kept_membership = tx.keeps_rule(
      "only a member changes a referral, its customer or its history",
      rules.only_members_touch_referrals(before, after, tx.user_id),
    )
    proved require kept_membership

    kept_record = tx.keeps_rule(
      "a referral is never deleted, and only its status and follow-up change",
      rules.keeps_referrals(before, after),
    )
    proved require kept_record

    kept_customers = tx.keeps_rule(
      "only the sender changes a customer's details",
      rules.only_sender_writes_customer(before, after, tx.user_id),
    )
    proved require kept_customers

    kept_closed = tx.keeps_rule(
      "a closed referral's customer never changes",
      rules.keeps_closed_customers(before, after),
    )
    proved require kept_closed

    kept_addresses = tx.keeps_rule(
      "a new or corrected customer has a usable email address, or none",
      rules.saves_only_usable_addresses(before, after),
    )
    proved require kept_addresses

    kept_sides = tx.keeps_rule(
      "only the receiver answers or records an outcome, and only the sender withdraws",
      rules.only_right_side_moves(before, after, tx.user_id),
    )
    proved require kept_sides

    kept_order = tx.keeps_rule(
      "a referral moves in order, and isn't taken back from a member who accepted it",
      rules.moves_in_order(before, after),
    )
    proved require kept_order

    kept_reopenings = tx.keeps_rule(
      "each reopening is counted, and nothing else is",
      rules.counts_reopenings(before, after),
    )
    proved require kept_reopenings

    kept_few = tx.keeps_rule(
      "a referral is reopened three times at most",
      rules.limits_reopenings(before, after),
    )
    proved require kept_few

    kept_first_date = tx.keeps_rule(
      "an outcome is first due 30 days after the day of acceptance",
      rules.gives_thirty_days(before, after, tx.now),
    )
    proved require kept_first_date

    kept_lost_dates = tx.keeps_rule(
      "a reopened referral gets back the due date that it had",
      rules.keeps_dates_of_lost(before, after),
    )
    proved require kept_lost_dates

    kept_dates = tx.keeps_rule(
      "only the receiver changes a due date, and three times at most",
      rules.only_receiver_puts_off(before, after, tx.user_id),
    )
    proved require kept_dates

    kept_range = tx.keeps_rule(
      "a new due date is later, isn't in the past, and is at most 90 days away",
      rules.puts_off_within_range(before, after, tx.now),
    )
    proved require kept_range

    kept_marks = tx.keeps_rule(
      "only the book marks a date as missed, and only once that has gone by",
      rules.marks_only_missed_dates(before, after, tx.user_id, tx.now),
    )
    proved require kept_marks

    kept_history = tx.keeps_rule(
      "only the pair add to a referral's history, and nobody rewrites it",
      rules.only_pair_adds_history(before, after, tx.user_id),
    )
    proved require kept_history

    kept_truth = tx.keeps_rule(
      "a history entry has its real author and time, and doesn't make up a move or a date",
      rules.entries_are_true(before, after, tx.user_id, tx.now),
    )
    proved require kept_truth

    kept_recording = tx.keeps_rule(
      "each change to a referral or its customer adds to its history",
      rules.records_changes(before, after),
    )
    proved require kept_recording

    // Without these three, a member could make another's book too large to show.
    kept_pace = tx.keeps_rule(
      "one member sends another at most 50 referrals in a day",
      rules.sends_few_a_day(before, after, tx.now),
    )
    proved require kept_pace

    kept_short = tx.keeps_rule(
      "only a move, its note or a new date takes a history past 200 entries",
      rules.keeps_histories_short(before, after),
    )
    proved require kept_short

    kept_bound = tx.keeps_rule("every history has a bound", rules.raises_no_ceiling(before, after))
    proved require kept_bound

    kept_reminders = tx.keeps_rule(
      "only the chair sends reminders to answer",
      tx.role >= Role.chair.rank() or rules.sends_no_answer_reminder(before, after),
    )
    proved require kept_reminders

    kept_chasers = tx.keeps_rule(
      "only its sender or a chair reminds a member about a late referral",
      rules.limits_who_reminds_of_outcome(
        before,
        after,
        tx.user_id,
        tx.role >= Role.chair.rank(),
        tx.now,
      ),
    )
    proved require kept_chasers

    kept_weekly = tx.keeps_rule(
      "a late referral has one reminder in any 168 hours",
      rules.reminds_of_outcome_once_a_week(before, after, tx.now),
    )
    proved require kept_weekly

    // A win copies its ids from a saved referral, so this invariant's proof rests on a valid State.
    are_known = rules.names_only_known_people(before, after)
    if not tx.skips_proof {
      proved require if before.is_valid() { are_known }
    }
  }

  // This is proved too, and a new release tests it on the rows that it starts with.
  fn invariants(before: State, after: State, edit checks: saved_state.Checks) {
    kept_wins = checks.keeps_rule(
      "a won referral counts exactly once, and no other counts",
      rules.wins_add_up(before, after),
    )
    proved require kept_wins

    kept_pairing = checks.keeps_rule(
      "each referral has its customer, and each customer their referral",
      rules.referrals_have_customers(before, after),
    )
    proved require kept_pairing

    // Its proof is at the end of `rules`.
    checks.guard_rule(
      "a referral or a count only names people who exist",
      rules.names_only_known_people(before, after),
    )

    kept_people = checks.keeps_rule(
      "nobody whom a referral or a count names is deleted",
      rules.keeps_named_people(before, after),
    )
    proved require kept_people

    kept_authors = checks.keeps_rule(
      "each history entry is by one of its referral's pair",
      rules.entries_belong_to_pair(before, after),
    )
    proved require kept_authors

    // So the State is always valid. Its three parts are easier to prove one at a time.
    proved require if before.is_valid() and checks.have_passed() { after.has_whole_referrals() }
    proved require if before.is_valid() and checks.have_passed() { after.has_whole_counts() }
    proved require if before.is_valid() and checks.have_passed() { after.has_whole_history() }
  }
}

// What the invariants add up to: no row refers to one that's missing.
pub spec fn State.is_valid(self) -> Bool {
  @has_whole_referrals() and @has_whole_counts() and @has_whole_history()
}

spec fn State.has_whole_referrals(self) -> Bool {
  every id: Text {
    if @referrals.row(id) is some(referral) {
      @customers.row(id)?.owner == id
        and @people.row(referral.sender_id) is not none
        and @people.row(referral.receiver_id) is not none
    }
  }
}

spec fn State.has_whole_counts(self) -> Bool {
  every pair: (Text, Text) {
    if @wins.row(pair) is not none {
      @people.row(pair.0) is not none and @people.row(pair.1) is not none
    }
  }
}

spec fn State.has_whole_history(self) -> Bool {
  every key: (Text, Text) {
    if @history.row(key) is some(row) {
      row.read(private_rows.read_as(key.0)) is some(entry) and @is_party(entry.author_id, key.0)
    }
  }
}

pub spec fn State.is_party(self, person_id: Text, referral_id: Text) -> Bool {
  @referrals.row(referral_id) is some(referral)
    and (referral.sender_id == person_id or referral.receiver_id == person_id)
}

pub spec fn State.saved_customer(self, id: Text) -> Customer? {
  (try @customers.row(id)).read(private_rows.read_as(id))
}

pub spec fn State.has_event(self, id: Str, event: Event) -> Bool {
  any key: (Text, Text) {
    key.0 == id
      and @history.row(key) is some(row)
      and row.read(private_rows.read_as(id))?.event == event
  }
}

// No text has changed since `before`, apart from that referral's. So none went to anyone else.
pub spec fn State.changed_only(self, before: State, referral_id: Text) -> Bool {
  identical(@people, before.people)
    and identical(@businesses, before.businesses)
    and (every id: Text {
      id == referral_id
        or (identical(@referrals.row(id), before.referrals.row(id))
          and identical(@customers.row(id), before.customers.row(id)))
    })
    and (every key: (Text, Text) {
      key.0 == referral_id or identical(@history.row(key), before.history.row(key))
    })
}

// That person has this name, and nothing else has changed since `before`.
pub spec fn State.renamed_only(self, before: State, id: Text, name: UserName) -> Bool {
  before.people.row(id) is some(was)
    and @people.row(id) == Person { ..was, name }
    and @people.differs_only_at(before.people, id)
    and identical(self, State { ..before, people: @people })
}

pub proof fn new_state_is_valid() { claim State {}.is_valid() }

pub fn State.is_member(self, id: Str) -> Bool { @people.get(id)?.standing == :admitted }

// Adds to a referral's history, in the name of whoever is making the change.
pub fn State.record(edit self, edit tx: saved_state.Tx, referral_id: Str, event: Event) {
  claim @has_event(referral_id, event)

  entry = Entry { author_id: tx.user_id, at: tx.now, event }
  spec given = entry
  row = Private(referral_id, entry)

  // The proofs of the rules on histories need this, since an event can hold a date.
  prove identical(row.read(private_rows.read_as(referral_id)), some(given))
  @history.insert((referral_id, tx.new_id()), row)
}
