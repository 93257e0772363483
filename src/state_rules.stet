// The rules that every change has to follow, by name. rules.stet has the test behind each, and
// rules.tests breaks each on purpose. All three files have the same sections.
part of state

pub State is saved_state.Stored {
  keeps_members = true
  keeps_jobs = true
  staff_role = Role.chair.rank()

  // This runs after every change, and nothing is saved if a rule is broken. Each `proved require`
  // has `stet prove` show that no mutation, job or sign-up can break that rule.
  fn rules(before: State, after: State, edit tx: saved_state.Tx) {
    // A new table won't compile until it's listed here. Give it a rule too.
    State {
      people: _,
      businesses: _,
      referrals: _,
      reminders: _,
      late_reminders: _,
      wins: _,
      customers: _,
      history: _,
    } = after

    is_chair = tx.role >= Role.chair.rank()

    // ## The circle

    kept_who_admits = tx.keeps_rule(
      "only the chair decides who is in the circle",
      is_chair or rules.only_applies_or_renames(before, after, tx.user_id),
    )
    proved require kept_who_admits

    kept_actor_in_circle = tx.keeps_rule(
      "nobody takes themselves out of the circle",
      rules.keeps_actor_in_circle(before, after, tx.user_id),
    )
    proved require kept_actor_in_circle

    kept_who_renames = tx.keeps_rule(
      "only the chair renames a past or present member, and only an applicant themselves",
      rules.only_right_person_renames(before, after, tx.user_id, is_chair),
    )
    proved require kept_who_renames

    kept_no_return_to_applicant = tx.keeps_rule(
      "nobody who has been in the circle is an applicant again",
      rules.makes_no_member_an_applicant(before, after),
    )
    proved require kept_no_return_to_applicant

    kept_plain_names = tx.keeps_rule(
      "nobody is given a name with a line break or another control character",
      rules.gives_only_plain_names(before, after),
    )
    proved require kept_plain_names

    // A proof can't see into the library's accounts, so this one is only checked as it runs.
    tx.guard_rule(
      "a person is only deleted along with their account",
      rules.keeps_people_with_accounts(before, after, tx.members),
    )

    kept_who_describes_business = tx.keeps_rule(
      "only its owner describes a business",
      rules.only_describes_own_business(before, after, tx.user_id),
    )
    proved require kept_who_describes_business

    // ## Referrals and their customers

    kept_who_sends = tx.keeps_rule(
      "a referral is sent by a member, in their own name, to another member",
      rules.only_sends_as_self(before, after, tx.user_id),
    )
    proved require kept_who_sends

    kept_members_only = tx.keeps_rule(
      "only a member changes a referral, its customer or its history",
      rules.only_members_touch_referrals(before, after, tx.user_id),
    )
    proved require kept_members_only

    kept_referral_on_record = tx.keeps_rule(
      "a referral is never deleted, and only its status and follow-up change",
      rules.keeps_referrals(before, after),
    )
    proved require kept_referral_on_record

    kept_who_corrects = tx.keeps_rule(
      "only the sender changes a customer's details",
      rules.only_sender_writes_customer(before, after, tx.user_id),
    )
    proved require kept_who_corrects

    kept_closed_customers = tx.keeps_rule(
      "a closed referral's customer never changes",
      rules.keeps_closed_customers(before, after),
    )
    proved require kept_closed_customers

    kept_usable_addresses = tx.keeps_rule(
      "a new or corrected customer has a usable email address, or none",
      rules.saves_only_usable_addresses(before, after),
    )
    proved require kept_usable_addresses

    // ## Moves

    kept_who_moves = tx.keeps_rule(
      "only the receiver answers or records an outcome, and only the sender withdraws",
      rules.only_right_side_moves(before, after, tx.user_id),
    )
    proved require kept_who_moves

    kept_order_of_moves = tx.keeps_rule(
      "a referral moves in order, and isn't taken back from a member who accepted it",
      rules.moves_in_order(before, after),
    )
    proved require kept_order_of_moves

    kept_reopening_count = tx.keeps_rule(
      "each reopening is counted, and nothing else is",
      rules.counts_reopenings(before, after),
    )
    proved require kept_reopening_count

    kept_reopening_limit = tx.keeps_rule(
      "a referral is reopened three times at most",
      rules.limits_reopenings(before, after),
    )
    proved require kept_reopening_limit

    // ## Due dates

    kept_first_due_date = tx.keeps_rule(
      "an outcome is first due 30 days after the day of acceptance",
      rules.gives_thirty_days(before, after, tx.now),
    )
    proved require kept_first_due_date

    kept_due_date_of_lost = tx.keeps_rule(
      "a reopened referral gets back the due date that it had",
      rules.keeps_dates_of_lost(before, after),
    )
    proved require kept_due_date_of_lost

    kept_who_puts_off = tx.keeps_rule(
      "only the receiver changes a due date, and three times at most",
      rules.only_receiver_puts_off(before, after, tx.user_id),
    )
    proved require kept_who_puts_off

    kept_put_off_range = tx.keeps_rule(
      "a new due date is later, isn't in the past, and is at most 90 days away",
      rules.puts_off_within_range(before, after, tx.now),
    )
    proved require kept_put_off_range

    kept_missed_date_marks = tx.keeps_rule(
      "only the book marks a date as missed, and only once that has gone by",
      rules.marks_only_missed_dates(before, after, tx.user_id, tx.now),
    )
    proved require kept_missed_date_marks

    // ## Histories

    kept_who_adds_history = tx.keeps_rule(
      "only the pair add to a referral's history, and nobody rewrites it",
      rules.only_pair_adds_history(before, after, tx.user_id),
    )
    proved require kept_who_adds_history

    kept_true_entries = tx.keeps_rule(
      "a history entry has its real author and time, and doesn't make up a move or a date",
      rules.entries_are_true(before, after, tx.user_id, tx.now),
    )
    proved require kept_true_entries

    kept_changes_recorded = tx.keeps_rule(
      "each change to a referral or its customer adds to its history",
      rules.records_changes(before, after),
    )
    proved require kept_changes_recorded

    // ## Limits
    // Without these, a member could make another's book too large to show.

    kept_daily_sending_limit = tx.keeps_rule(
      "one member sends another at most 50 referrals in a day",
      rules.sends_few_a_day(before, after, tx.now),
    )
    proved require kept_daily_sending_limit

    kept_entries_per_change = tx.keeps_rule(
      "only a move, its note or a new date takes a history past 200 entries",
      rules.keeps_histories_short(before, after),
    )
    proved require kept_entries_per_change

    kept_history_ceiling =
      tx.keeps_rule("every history has a bound", rules.raises_no_ceiling(before, after))
    proved require kept_history_ceiling

    // ## Reminders

    kept_who_reminds_to_answer = tx.keeps_rule(
      "only the chair sends reminders to answer",
      is_chair or rules.sends_no_answer_reminder(before, after),
    )
    proved require kept_who_reminds_to_answer

    kept_who_reminds_of_outcome = tx.keeps_rule(
      "only its sender or a chair reminds a member about a late referral",
      rules.limits_who_reminds_of_outcome(before, after, tx.user_id, is_chair, tx.now),
    )
    proved require kept_who_reminds_of_outcome

    kept_weekly_outcome_reminder = tx.keeps_rule(
      "a late referral has one reminder in any 168 hours",
      rules.reminds_of_outcome_once_a_week(before, after, tx.now),
    )
    proved require kept_weekly_outcome_reminder

    // ## The proof of one invariant

    // A win copies its ids from a saved referral, so this proof rests on a valid State.
    are_known = rules.names_only_known_people(before, after)
    if not tx.skips_proof {
      proved require if before.is_valid() { are_known }
    }
  }

  // ## Invariants

  // These are proved too, and a new release tests them on the rows that it starts with.
  fn invariants(before: State, after: State, edit checks: saved_state.Checks) {
    kept_win_counts = checks.keeps_rule(
      "a won referral counts exactly once, and no other counts",
      rules.wins_add_up(before, after),
    )
    proved require kept_win_counts

    kept_customer_per_referral = checks.keeps_rule(
      "each referral has its customer, and each customer their referral",
      rules.referrals_have_customers(before, after),
    )
    proved require kept_customer_per_referral

    // Its proof is at the end of `rules`.
    checks.guard_rule(
      "a referral or a count only names people who exist",
      rules.names_only_known_people(before, after),
    )

    kept_named_people = checks.keeps_rule(
      "nobody whom a referral or a count names is deleted",
      rules.keeps_named_people(before, after),
    )
    proved require kept_named_people

    kept_entry_authors = checks.keeps_rule(
      "each history entry is by one of its referral's pair",
      rules.entries_belong_to_pair(before, after),
    )
    proved require kept_entry_authors

    // So the State is always valid. Its three parts are easier to prove one at a time.
    proved require if before.is_valid() and checks.have_passed() { after.has_whole_referrals() }
    proved require if before.is_valid() and checks.have_passed() { after.has_whole_counts() }
    proved require if before.is_valid() and checks.have_passed() { after.has_whole_history() }
  }
}
