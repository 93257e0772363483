// The words in which claims talk about the State. None of this runs.
part of state

// ## A valid State

// What the invariants add up to: no row refers to one that's missing.
pub spec fn State.is_valid(self) -> Bool {
  @has_whole_referrals() and @has_whole_counts() and @has_whole_history()
}

pub proof fn new_state_is_valid() { claim State {}.is_valid() }

spec fn State.has_whole_referrals(self) -> Bool {
  every id: Text {
    if @referrals.row(id) is some(referral) {
      @customers.row(id)?.owner == id
        and @people.row(referral.sender_id) is not none
        and @people.row(referral.receiver_id) is not none
    }
  }
}

spec fn State.has_whole_counts(self) -> Bool {
  every pair: (Text, Text) {
    if @wins.row(pair) is not none {
      @people.row(pair.0) is not none and @people.row(pair.1) is not none
    }
  }
}

spec fn State.has_whole_history(self) -> Bool {
  every key: (Text, Text) {
    if @history.row(key) is some(row) {
      row.read(private_rows.read_as(key.0)) is some(entry) and @is_party(entry.author_id, key.0)
    }
  }
}

// ## What it holds

pub spec fn State.is_party(self, person_id: Text, referral_id: Text) -> Bool {
  @referrals.row(referral_id) is some(referral)
    and (referral.sender_id == person_id or referral.receiver_id == person_id)
}

pub spec fn State.saved_customer(self, id: Text) -> Customer? {
  (try @customers.row(id)).read(private_rows.read_as(id))
}

pub spec fn State.has_event(self, id: Str, event: Event) -> Bool {
  any key: (Text, Text) {
    key.0 == id
      and @history.row(key) is some(row)
      and row.read(private_rows.read_as(id))?.event == event
  }
}

// ## What has changed

// No text has changed since `before`, apart from that referral's. So none went to anyone else.
pub spec fn State.changed_only(self, before: State, referral_id: Text) -> Bool {
  identical(@people, before.people)
    and identical(@businesses, before.businesses)
    and (every id: Text {
      id == referral_id
        or (identical(@referrals.row(id), before.referrals.row(id))
          and identical(@customers.row(id), before.customers.row(id)))
    })
    and (every key: (Text, Text) {
      key.0 == referral_id or identical(@history.row(key), before.history.row(key))
    })
}

// That person has this name, and nothing else has changed since `before`.
pub spec fn State.renamed_only(self, before: State, id: Text, name: UserName) -> Bool {
  before.people.row(id) is some(was)
    and @people.row(id) == Person { ..was, name }
    and @people.differs_only_at(before.people, id)
    and identical(self, State { ..before, people: @people })
}

// ## Due dates
// These say what `due_date` and `is_late` do, by the numbers of the days.

pub spec fn Referral.due_day(self) -> Int {
  if @deadline is some(date) { date.day_number() } else { time.date(@sent_at).day_number() + 30 }
}

pub spec fn Referral.has_run_out(self, now: Moment) -> Bool {
  @status is :accepted and @due_day() < time.date(now).day_number()
}
