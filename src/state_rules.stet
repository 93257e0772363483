// The rules that every change has to follow, by name. The test behind each is in rules.stet.
part of state

pub State is saved_state.Stored {
  keeps_members = true
  keeps_jobs = true
  staff_role = Role.chair.rank()

  // This runs after every change, and nothing is saved if a rule is broken. Each `proved require`
  // has `stet prove` show that no mutation, job or sign-up can break that rule.
  fn rules(before: State, after: State, edit tx: saved_state.Tx) {
    // A new table won't compile until it's listed here. Give it a rule too.
    State {
      people: _,
      businesses: _,
      referrals: _,
      reminders: _,
      late_reminders: _,
      wins: _,
      customers: _,
      history: _,
    } = after

    kept_admissions = tx.keeps_rule(
      "only the chair decides who is in the circle",
      tx.role >= Role.chair.rank() or rules.only_applies_or_renames(before, after, tx.user_id),
    )
    proved require kept_admissions

    kept_actor = tx.keeps_rule(
      "nobody takes themselves out of the circle",
      rules.keeps_actor_in_circle(before, after, tx.user_id),
    )
    proved require kept_actor

    kept_names = tx.keeps_rule(
      "only the chair renames a past or present member, and only an applicant themselves",
      rules.only_right_person_renames(before, after, tx.user_id, tx.role >= Role.chair.rank()),
    )
    proved require kept_names

    kept_past = tx.keeps_rule(
      "nobody who has been in the circle is an applicant again",
      rules.makes_no_member_an_applicant(before, after),
    )
    proved require kept_past

    kept_plain = tx.keeps_rule(
      "nobody is given a name with a line break or another control character",
      rules.gives_only_plain_names(before, after),
    )
    proved require kept_plain

    // A proof can't see into the library's accounts, so this one is only checked as it runs.
    tx.guard_rule(
      "a person is only deleted along with their account",
      rules.keeps_people_with_accounts(before, after, tx.members),
    )

    kept_businesses = tx.keeps_rule(
      "only its owner describes a business",
      rules.only_describes_own_business(before, after, tx.user_id),
    )
    proved require kept_businesses

    kept_sending = tx.keeps_rule(
      "a referral is sent by a member, in their own name, to another member",
      rules.only_sends_as_self(before, after, tx.user_id),
    )
    proved require kept_sending

    kept_membership = tx.keeps_rule(
      "only a member changes a referral, its customer or its history",
      rules.only_members_touch_referrals(before, after, tx.user_id),
    )
    proved require kept_membership

    kept_record = tx.keeps_rule(
      "a referral is never deleted, and only its status and follow-up change",
      rules.keeps_referrals(before, after),
    )
    proved require kept_record

    kept_customers = tx.keeps_rule(
      "only the sender changes a customer's details",
      rules.only_sender_writes_customer(before, after, tx.user_id),
    )
    proved require kept_customers

    kept_closed = tx.keeps_rule(
      "a closed referral's customer never changes",
      rules.keeps_closed_customers(before, after),
    )
    proved require kept_closed

    kept_addresses = tx.keeps_rule(
      "a new or corrected customer has a usable email address, or none",
      rules.saves_only_usable_addresses(before, after),
    )
    proved require kept_addresses

    kept_sides = tx.keeps_rule(
      "only the receiver answers or records an outcome, and only the sender withdraws",
      rules.only_right_side_moves(before, after, tx.user_id),
    )
    proved require kept_sides

    kept_order = tx.keeps_rule(
      "a referral moves in order, and isn't taken back from a member who accepted it",
      rules.moves_in_order(before, after),
    )
    proved require kept_order

    kept_reopenings = tx.keeps_rule(
      "each reopening is counted, and nothing else is",
      rules.counts_reopenings(before, after),
    )
    proved require kept_reopenings

    kept_few = tx.keeps_rule(
      "a referral is reopened three times at most",
      rules.limits_reopenings(before, after),
    )
    proved require kept_few

    kept_first_date = tx.keeps_rule(
      "an outcome is first due 30 days after the day of acceptance",
      rules.gives_thirty_days(before, after, tx.now),
    )
    proved require kept_first_date

    kept_lost_dates = tx.keeps_rule(
      "a reopened referral gets back the due date that it had",
      rules.keeps_dates_of_lost(before, after),
    )
    proved require kept_lost_dates

    kept_dates = tx.keeps_rule(
      "only the receiver changes a due date, and three times at most",
      rules.only_receiver_puts_off(before, after, tx.user_id),
    )
    proved require kept_dates

    kept_range = tx.keeps_rule(
      "a new due date is later, isn't in the past, and is at most 90 days away",
      rules.puts_off_within_range(before, after, tx.now),
    )
    proved require kept_range

    kept_marks = tx.keeps_rule(
      "only the book marks a date as missed, and only once that has gone by",
      rules.marks_only_missed_dates(before, after, tx.user_id, tx.now),
    )
    proved require kept_marks

    kept_history = tx.keeps_rule(
      "only the pair add to a referral's history, and nobody rewrites it",
      rules.only_pair_adds_history(before, after, tx.user_id),
    )
    proved require kept_history

    kept_truth = tx.keeps_rule(
      "a history entry has its real author and time, and doesn't make up a move or a date",
      rules.entries_are_true(before, after, tx.user_id, tx.now),
    )
    proved require kept_truth

    kept_recording = tx.keeps_rule(
      "each change to a referral or its customer adds to its history",
      rules.records_changes(before, after),
    )
    proved require kept_recording

    // Without these three, a member could make another's book too large to show.
    kept_pace = tx.keeps_rule(
      "one member sends another at most 50 referrals in a day",
      rules.sends_few_a_day(before, after, tx.now),
    )
    proved require kept_pace

    kept_short = tx.keeps_rule(
      "only a move, its note or a new date takes a history past 200 entries",
      rules.keeps_histories_short(before, after),
    )
    proved require kept_short

    kept_bound = tx.keeps_rule("every history has a bound", rules.raises_no_ceiling(before, after))
    proved require kept_bound

    kept_reminders = tx.keeps_rule(
      "only the chair sends reminders to answer",
      tx.role >= Role.chair.rank() or rules.sends_no_answer_reminder(before, after),
    )
    proved require kept_reminders

    kept_chasers = tx.keeps_rule(
      "only its sender or a chair reminds a member about a late referral",
      rules.limits_who_reminds_of_outcome(
        before,
        after,
        tx.user_id,
        tx.role >= Role.chair.rank(),
        tx.now,
      ),
    )
    proved require kept_chasers

    kept_weekly = tx.keeps_rule(
      "a late referral has one reminder in any 168 hours",
      rules.reminds_of_outcome_once_a_week(before, after, tx.now),
    )
    proved require kept_weekly

    // A win copies its ids from a saved referral, so this invariant's proof rests on a valid State.
    are_known = rules.names_only_known_people(before, after)
    if not tx.skips_proof {
      proved require if before.is_valid() { are_known }
    }
  }

  // This is proved too, and a new release tests it on the rows that it starts with.
  fn invariants(before: State, after: State, edit checks: saved_state.Checks) {
    kept_wins = checks.keeps_rule(
      "a won referral counts exactly once, and no other counts",
      rules.wins_add_up(before, after),
    )
    proved require kept_wins

    kept_pairing = checks.keeps_rule(
      "each referral has its customer, and each customer their referral",
      rules.referrals_have_customers(before, after),
    )
    proved require kept_pairing

    // Its proof is at the end of `rules`.
    checks.guard_rule(
      "a referral or a count only names people who exist",
      rules.names_only_known_people(before, after),
    )

    kept_people = checks.keeps_rule(
      "nobody whom a referral or a count names is deleted",
      rules.keeps_named_people(before, after),
    )
    proved require kept_people

    kept_authors = checks.keeps_rule(
      "each history entry is by one of its referral's pair",
      rules.entries_belong_to_pair(before, after),
    )
    proved require kept_authors

    // So the State is always valid. Its three parts are easier to prove one at a time.
    proved require if before.is_valid() and checks.have_passed() { after.has_whole_referrals() }
    proved require if before.is_valid() and checks.have_passed() { after.has_whole_counts() }
    proved require if before.is_valid() and checks.have_passed() { after.has_whole_history() }
  }
}
