// A session lasts 30 days, so people sign in for each step.
import tasks
import test_tabs { BrowserTab, css }
import server/scenarios { checkpoint, wait }
import ./late
import ./main { play }
import ./referrals
import ./scenes {
  Actor, Scene, accepted_in_march, admit, ann_and_bo, answer_reminder, debts_of, due_of, late_ids,
  leaked_secrets, mail_to, make_chair, move_through, outcome_reminder, putting_off, refer, remove,
  signed_in, skip_to, trader,
}
import ./unanswered

with scenarios

// ## Reminders to answer

test "the chair can remind a receiver once a day, until they answer" with test_tabs {
  play(() => {
    (ann, bo) = ann_and_bo()
    (chair, id) = (signed_in("chair"), refer(ann, bo, "Tiler"))
    wait(1h)
    (desk, since, reminding) =
      (chair.open_tab("/chair"), checkpoint(), Server.unanswered.remind(id))
    expect ann.send(reminding) fails e and e.kind is :forbidden
    desk.click("Remind bo")
    expect desk.is_visible("Reminded in the last day") and not desk.is_visible("Remind bo")
    desk.close()
    wait(23h)
    expect chair.send(reminding) fails e and e.message.contains("in the last day")
    expect mail_to("bo", since) == [answer_reminder]

    wait(1h)
    chair.send(reminding)
    move_through(bo, id, [:accepted])
    expect chair.send(reminding) fails e and e.message.contains("no longer waiting")
  })
}

// ## Reminders about an outcome

fn reminder_from_chair(name: Str) -> Text {
  "{name} reminds you, from the chair's desk, that the referral from ann is late. "
    + "Please record its outcome, or set a new date."
}

// Returns why the reminder was refused, or none if it wasn't.
fn remind_of_outcome(name: Str, id: Str) -> Text? {
  signed_in(name).send(Server.late.remind(id)) catch e { return Text(e.message) }
  none
}

const too_soon = "They've already been reminded in the last week."
const not_late = "That referral isn't late."

test "the sender and the chair share one reminder in 168 hours, until there's an outcome" {
  play(() => {
    (id, _) = (accepted_in_march().id, trader("cy", "Tiler"))
    skip_to("04-02", 23h + 59m)
    expect remind_of_outcome("ann", id) == not_late and remind_of_outcome("chair", id) == not_late

    skip_to("04-05", 10h)
    since = checkpoint()
    expect remind_of_outcome("cy", id) == "That referral isn't in your book."
    expect remind_of_outcome("bo", id) == "Only the sender or a chair can send a reminder."
    expect remind_of_outcome("ann", id) is none
    skip_to("04-12", 9h + 59m)
    expect remind_of_outcome("chair", id) == too_soon and remind_of_outcome("ann", id) == too_soon
    skip_to("04-12", 10h + 1s)
    expect remind_of_outcome("cy", id) == "That referral isn't in your book."
    expect remind_of_outcome("chair", id) is none
    expect mail_to("bo", since) == [outcome_reminder, reminder_from_chair("The chair")]
    expect leaked_secrets(since).is_empty()

    bo = signed_in("bo")
    expect bo.send(Server.referrals.one(id)).history.size == 2
    move_through(bo, id, [:won])
    skip_to("04-20")
    expect due_of(id) is none and late_ids().is_empty() and remind_of_outcome("ann", id) == not_late
    expect debts_of(bo) == ["ann 1"]
  })
}

test "a new date doesn't start the week afresh, and each referral has its own week" {
  play(() => {
    Scene { id, bo, .. } = accepted_in_march()
    other = refer(signed_in("ann"), bo, "Tiler", name: "Mr Quinn")
    move_through(signed_in("bo"), other, [:accepted])
    skip_to("04-05")
    expect remind_of_outcome("ann", id) is none
    signed_in("bo").send(putting_off(id, "04-02", "04-05"))
    skip_to("04-06")
    expect remind_of_outcome("ann", id) == too_soon and remind_of_outcome("ann", other) is none
  })
}

test "when the sender and the chair remind at once, one mail goes" {
  play(() => {
    id = accepted_in_march().id
    skip_to("04-05")
    (askers, since) = ([signed_in("ann"), signed_in("chair")], checkpoint())
    simulate(only: [], () => {
      both = askers.map(it => it.new_call(Server.late.remind(id)))
      codes = tasks.map_index(2, i => both[i].send().status())
      expect codes.sorted() == [200, 400]
      expect mail_to("bo", since)
        == [if codes[0] == 200 { outcome_reminder } else { reminder_from_chair("The chair") }]
    })
  })
}

test "another chair reminds in their own name, even if the sender has been removed" {
  play(() => {
    (Scene { id, ann, .. }, di) = (accepted_in_march(), trader("di", "Baker"))
    make_chair(di)
    remove(ann)
    skip_to("04-05")
    since = checkpoint()
    expect remind_of_outcome("di", id) is none
    expect mail_to("bo", since) == [reminder_from_chair("di")]
  })
}

test "a chair can send the reminder about a referral that they received themselves" {
  play(() => {
    Scene { id, bo, .. } = accepted_in_march()
    make_chair(bo)
    skip_to("04-05")
    since = checkpoint()
    expect remind_of_outcome("bo", id) is none and remind_of_outcome("ann", id) == too_soon
    expect mail_to("bo", since) == [reminder_from_chair("bo")]
  })
}

test "the sender's page and the desk each have the button, or say why not" with test_tabs {
  play(() => {
    (id, button) = (accepted_in_march().id, "Remind bo about the outcome")
    expect signed_in("ann").send(Server.referrals.one(id)).reminding is none
    skip_to("04-05")
    expect not signed_in("bo").open_tab("/referrals/{id}").is_visible(button)
    tabs = [signed_in("ann").open_tab("/referrals/{id}"), signed_in("chair").open_tab("/chair")]
    (presser, since) = (each(0, 1), checkpoint())
    tabs[presser].click(button)
    expect mail_to("bo", since) == [[outcome_reminder, reminder_from_chair("The chair")][presser]]
    for tab in tabs {
      expect tab.is_visible("Reminded in the last week") and not tab.is_visible(button)
    }
  })
}

test "a removed receiver is listed as gone, and can be reminded once they're back" with test_tabs {
  play(() => {
    Scene { id, bo, .. } = accepted_in_march()
    skip_to("03-20")
    remove(bo)
    skip_to("04-03")
    desk = signed_in("chair").open_tab("/chair")
    expect desk.texts(css("#late td"))
      == ["bo", "ann", "Tiler", "Apr 2, 2027", "0", "They've left the circle"]
    desk.close()
    for name in ["ann", "chair"] {
      expect remind_of_outcome(name, id) == "They've left the circle, so they can't be reminded."
    }

    if each(true, false) {
      move_through(signed_in("ann"), id, [:withdrawn])
      expect late_ids().is_empty()
    } else {
      skip_to("04-05")
      admit(bo, :removed)
      wait(20s)
      since = checkpoint()
      expect late_ids() == [id] and remind_of_outcome("ann", id) is none
      expect mail_to("bo", since) == [outcome_reminder]
    }
  })
}

// ## The two side by side

// On 3 April, Bo is late with Mrs Patel, and Ann refers Mr Quinn to him too. Returns Bo, and the
// ids of those two referrals.
fn late_and_unanswered() -> (Actor, Text, Text) {
  Scene { id, bo, .. } = accepted_in_march()
  skip_to("04-03")
  (bo, id, refer(signed_in("ann"), bo, "Tiler", name: "Mr Quinn"))
}

test "a reminder to answer is the chair's alone, and is a separate matter" {
  play(() => {
    (_, late_id, unanswered_id) = late_and_unanswered()
    (ann, chair) = (signed_in("ann"), signed_in("chair"))
    expect remind_of_outcome("ann", unanswered_id) == not_late
    expect ann.send(Server.unanswered.remind(unanswered_id)) fails e and e.kind is :forbidden
    chair.send(Server.unanswered.remind(unanswered_id))
    expect chair.send(Server.unanswered.remind(late_id)) fails e and e.message.contains("no longer")
  })
}

// What the desk has under "Reminder", for the unanswered referrals and then for the late ones.
fn reminder_cells(desk: BrowserTab) -> List<Text> { desk.texts(css("tbody td:last-child")) }

test "each kind has its own button on the desk, and its own time to wait" with test_tabs {
  play(() => {
    _ = late_and_unanswered()
    wait(20s)  // The mail about Mr Quinn has then gone.
    (desk, since) = (signed_in("chair").open_tab("/chair"), checkpoint())
    expect reminder_cells(desk) == ["Remind by email", "Remind by email"]
    desk.click("Remind bo")
    expect reminder_cells(desk) == ["Reminded in the last day", "Remind by email"]
    desk.click("Remind bo about the outcome")
    expect reminder_cells(desk) == ["Reminded in the last day", "Reminded in the last week"]
    expect mail_to("bo", since) == [answer_reminder, reminder_from_chair("The chair")]

    desk.close()
    wait(24h)
    expect reminder_cells(signed_in("chair").open_tab("/chair"))
      == ["Remind by email", "Reminded in the last week"]
  })
}

test "each kind has its own refusal if the receiver has been removed" with test_tabs {
  play(() => {
    (bo, late_id, unanswered_id) = late_and_unanswered()
    remove(bo)
    chair = signed_in("chair")
    expect reminder_cells(chair.open_tab("/chair"))
      == ["They've left the circle", "They've left the circle"]
    expect chair.send(Server.unanswered.remind(unanswered_id)) fails e
      and e.message == "They've left the circle, so its sender should withdraw it."
    expect chair.send(Server.late.remind(late_id)) fails e
      and e.message == "They've left the circle, so they can't be reminded."
  })
}
