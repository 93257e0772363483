// Following up an accepted referral. A session lasts 30 days, so people sign in for each step.
import calls
import tasks
import test_tabs { css }
import server/scenarios { checkpoint, kill, set_peer, start, wait }
import ./balances
import ./lifecycle { Status }
import ./main { play }
import ./progress
import ./referrals { Due }
import ./scenes {
  Scene, accepted_in_march, admit, admitted_mail, ann_and_bo, due_of, late_ids, late_mail,
  leaked_secrets, mail_to, move_through, moving, on, private_note, putting_off, refer, remove,
  secrets, signed_in, skip_to, trader,
}

with scenarios

test "both sides see the due date on both screens, and that it's late from the next midnight"
    with test_tabs {
  play(() => {
    id = accepted_in_march().id
    for (day, time_of_day, badge) in [("04-02", 23h + 59m, ""), ("04-03", 0s, " Late")] {
      skip_to(day, time_of_day)
      for name in ["ann", "bo"] {
        tab = signed_in(name).open_tab("/", browser: "{name} {day}")
        expect tab.texts(css(".queue .due")) == ["Outcome due Apr 2, 2027{badge}"]
        tab.visit("/referrals/{id}")
        expect tab.texts(css(".due")) == ["Outcome due Apr 2, 2027{badge}"]
        tab.close()
      }
    }
  })
}

test "the 30 days are counted from the day of acceptance in UTC, whatever the hour" {
  play(() => {
    (ann, bo) = ann_and_bo()
    id = refer(ann, bo, "Tiler")
    skip_to("03-03", each(0s, 23h + 59m))
    move_through(bo, id, [:accepted])
    expect due_of(id) == Due { date: on("04-02"), is_late: false }
  })
}

test "a referral in any other status has no due date" {
  path: List<Status> = each([], [:declined], [:withdrawn], [:accepted, :lost], [:accepted, :won])
  play(() => {
    (ann, bo) = ann_and_bo()
    id = refer(ann, bo, "Tiler")
    move_through(if path == [:withdrawn] { ann } else { bo }, id, path)
    skip_to("06-01")
    expect due_of(id) is none and due_of(id, "bo") is none
  })
}

// ## The chair's list

test "it's on the chair's list from midnight, until it has a new date or an outcome" {
  play(() => {
    (id, _) = (accepted_in_march().id, trader("cy", "Tiler"))
    skip_to("04-02", 23h + 59m)
    expect late_ids().is_empty()
    skip_to("04-03", 0s)
    expect late_ids() == [id]
    for name in ["ann", "bo", "cy"] {
      expect signed_in(name).send(Server.late.list()) fails e and e.kind is :forbidden
    }

    bo = signed_in("bo")
    bo.send(each(putting_off(id, "04-02", "04-03"), moving(bo, id, :won), moving(bo, id, :lost)))
    expect late_ids().is_empty()
  })
}

test "the desk has the earliest due first, then the earliest sent, and no customer" with test_tabs {
  play(() => {
    (ann, bo) = ann_and_bo()
    cy = trader("cy", "Roofer")
    (moved, older, newer) =
      (refer(ann, bo, "Tiler"), refer(bo, cy, "Roofer"), refer(cy, ann, "Plumber"))
    move_through(ann, newer, [:accepted])
    move_through(cy, older, [:accepted])
    move_through(bo, moved, [:accepted])
    bo.send(Server.progress.add_note(moved, private_note))
    bo.send(putting_off(moved, "03-31", "04-01"))
    bo.send(putting_off(moved, "04-01", "04-02"))
    skip_to("03-20")
    move_through(cy, refer(ann, cy, "Roofer"), [:accepted])
    _ = refer(cy, bo, "Tiler")

    skip_to("04-03")
    expect late_ids() == [older, newer, moved]
    desk = signed_in("chair").open_tab("/")
    expect desk.texts(css("#desk-notice p"))
      == ["1 referral is overdue for an answer. 3 referrals are late for an outcome."]
    desk.click("Go to the chair's desk")
    expect desk.texts(css("#late td:nth-child(-n+5)")).chunks(5).map(row => row.join(" | ")) == [
      "cy | bo | Roofer | Mar 31, 2027 | 0",
      "ann | cy | Plumber | Mar 31, 2027 | 0",
      "bo | ann | Tiler | Apr 2, 2027 | 2",
    ]
    for secret in secrets { expect not desk.received_text().contains(secret) }
  })
}

test "a late referral is enough to bring the notice to the chair's first screen" with test_tabs {
  play(() => {
    _ = accepted_in_march()
    skip_to("04-02", 23h + 59m)
    desk = signed_in("chair").open_tab("/")
    expect desk.count(css("#desk-notice")) == 0
    wait(2m)
    expect desk.texts(css("#desk-notice p")) == ["1 referral is late for an outcome."]
  })
}

// ## The book's own mail

test "the receiver gets one mail when it becomes late, and nothing else changes" {
  play(() => {
    id = accepted_in_march().id
    signed_in("ann").send(Server.progress.add_note(id, private_note))
    since = checkpoint()
    skip_to("04-02", 23h + 59m)
    expect mail_to("bo", since).is_empty()
    wait(1m)
    expect mail_to("bo", since) == [late_mail]
    expect since.outgoing_calls("MAIL")[0].contains("https://app.example/referrals/{id}")

    for day in ["04-04", "05-03"] { skip_to(day) }
    expect mail_to("bo", since) == [late_mail] and mail_to("ann", since).is_empty()
    expect leaked_secrets(since).is_empty()

    ann = signed_in("ann")
    seen = ann.send(Server.referrals.one(id))
    expect seen.summary.status is :accepted and seen.history.size == 3
    expect ann.send(Server.balances.mine()).is_empty()
  })
}

test "each date that's missed gets a mail, and one that was put off in time doesn't" {
  play(() => {
    (id, since) = (accepted_in_march().id, checkpoint())
    skip_to("04-10")
    expect mail_to("bo", since) == [late_mail]
    bo = signed_in("bo")
    bo.send(putting_off(id, "04-02", "05-01"))
    bo.send(putting_off(id, "05-01", "07-09"))
    for day in ["05-02", "07-09"] { skip_to(day) }
    expect mail_to("bo", since) == [late_mail]
    skip_to("07-10", 0s)
    expect mail_to("bo", since) == [late_mail, late_mail]
  })
}

test "the mail offers a new date even when the page has none left to offer" with test_tabs {
  play(() => {
    Scene { id, bo, .. } = accepted_in_march()
    for (shown, day) in [("04-02", "04-03"), ("04-03", "04-04"), ("04-04", "04-05")] {
      bo.send(putting_off(id, shown, day))
    }

    since = checkpoint()
    skip_to("04-06")
    expect mail_to("bo", since) == [late_mail]
    tab = signed_in("bo").open_tab("/referrals/{id}")
    expect tab.is_visible("Put off 3 of 3 times") and not tab.is_visible("Put it off")
  })
}

test "a server that was stopped mails what's still late when it starts, and only once" {
  play(() => {
    (ann, bo) = ann_and_bo()
    (first, second) = (refer(ann, bo, "Tiler"), refer(ann, bo, "Tiler", name: "Mr Quinn"))
    skip_to("03-03")
    for id in [copy first, copy second] { move_through(bo, id, [:accepted]) }
    skip_to("03-30")
    move_through(bo, second, [:lost])
    skip_to("04-01")
    since = checkpoint()
    kill()
    skip_to("04-06")
    for _ in 0..2 {
      start([])
      expect mail_to("bo", since) == [late_mail]
    }

    expect since.outgoing_calls("MAIL")[0].contains(first) and due_of(second) is none
    move_through(signed_in("bo"), second, [:won])
  })
}

test "the mail isn't lost if the server crashes or its disk fails as the day ends" {
  play(() => {
    _ = accepted_in_march()
    since = checkpoint()
    skip_to("04-02", 23h + 59m + 55s)
    simulate(only: [:crash, :power_loss, :error], () => wait(5s))
    wait(3m)

    // A crash can hide that the relay took a mail. The repeat then has the same id.
    ids = since.outgoing_calls("MAIL bo@example.com").map(it => it.header("message-id"))
    expect Set.of(ids).size == 1
  })
}

test "a mail that's held up is dropped if the referral is no longer late" {
  deed = each("nothing", "lose", "put off", "put off and miss")
  play(() => {
    (id, since) = (accepted_in_march().id, checkpoint())
    set_peer("smtp", :down)
    skip_to("04-03")
    if deed == "lose" { move_through(signed_in("bo"), id, [:lost]) }
    if deed.starts_with("put off") { signed_in("bo").send(putting_off(id, "04-02", "04-03")) }
    if deed == "put off and miss" { skip_to("04-04") }
    set_peer("smtp", :ok)
    wait(15m)
    expect mail_to("bo", since)
      == List.filled(if deed is "nothing" | "put off and miss" { 1 } else { 0 }, late_mail)
  })
}

test "a removed receiver isn't mailed, even once they're back, until they miss another date" {
  play(() => {
    Scene { id, bo, .. } = accepted_in_march()
    skip_to("03-20")
    remove(bo)
    since = checkpoint()
    skip_to("04-03")
    expect mail_to("bo", since).is_empty() and due_of(id)?.is_late == true

    skip_to("04-05")
    admit(bo, :removed)
    wait(20s)
    start([])
    expect mail_to("bo", since) == [admitted_mail]
    expect due_of(id)?.is_late == true

    later = checkpoint()
    signed_in("bo").send(putting_off(id, "04-02", "04-05"))
    skip_to("04-06")
    expect mail_to("bo", later) == [late_mail]
  })
}

test "removing the sender doesn't stop the mail, or a new date" {
  play(() => {
    Scene { id, ann, .. } = accepted_in_march()
    remove(ann)
    since = checkpoint()
    skip_to("04-03")
    expect mail_to("bo", since) == [late_mail]
    signed_in("bo").send(putting_off(id, "04-02", "05-01"))
  })
}
