// Reopening a referral that came to nothing.
import calls { Edit }
import tasks
import test_tabs { css }
import server/scenarios { checkpoint }
import ./customer { Customer }
import ./late
import ./lifecycle { Status }
import ./main { play }
import ./referrals { Due }
import ./scenes {
  Scene, ann_and_bo, debts_of, due_of, late_ids, late_mail, lead, leaked_secrets, mail_to,
  move_through, moving, on, outcome_reminder, putting_off, refer, remove, reopened_mail, signed_in,
  skip_to, trader,
}
import ./sending
import ./suggestions

with scenarios

// On 3 March, Ann refers Mrs Patel to Bo, who accepts and then records it as lost.
fn lost_in_march() -> Scene {
  skip_to("03-03")
  (ann, bo) = ann_and_bo()
  id = refer(ann, bo, "Tiler")
  move_through(bo, id, [:accepted, :lost])
  Scene { id, ann, bo }
}

fn status_of(id: Str) -> Status {
  signed_in("bo").send(Server.referrals.one(id)).summary.status
}

test "the receiver reopens it on its page, and it's open again for both" with test_tabs {
  play(() => {
    Scene { id, ann, bo } = lost_in_march()
    address = "/referrals/{id}"
    expect ann.send(Server.suggestions.for_trade("Tiler")).map(it => it.open) == [0]
    receiver = bo.open_tab(address)
    expect receiver.texts(css(".next-step button")) == ["Reopen", "It became paid work"]
    receiver.click("Reopen")
    expect receiver.texts(css(".next-step button")) == ["It became paid work", "It came to nothing"]

    sender = ann.open_tab(address)
    expect not sender.is_visible("Refer to someone else")
    for (tab, queue) in [(copy receiver, "#to-settle"), (copy sender, "#sent")] {
      expect tab.texts(css("main header .badge")) == ["Accepted"]
      expect tab.texts(css(".due")) == ["Outcome due Apr 2, 2027"]
      expect tab.texts(css(".timeline p")) == [
        "ann sent the referral",
        "bo accepted it",
        "bo said that it didn't become paid work",
        "bo reopened it",
      ]
      tab.visit("/")
      expect tab.texts(css("{queue} a")) == ["Mrs Patel"]
      expect tab.texts(css("{queue} .due")) == ["Outcome due Apr 2, 2027"]
    }

    expect sender.has_text(css("#news small"), "bo reopened it")
    expect ann.send(Server.suggestions.for_trade("Tiler")).map(it => it.open) == [1]
    expect debts_of(ann).is_empty() and debts_of(bo).is_empty()
  })
}

test "the sender, another member and the chair can't reopen it" with test_tabs {
  play(() => {
    Scene { id, ann, .. } = lost_in_march()
    expect ann.open_tab("/referrals/{id}").texts(css(".next-step .row > *"))
      == ["Refer to someone else"]
    reopening = moving(ann, id, :accepted)
    expect ann.send(reopening) fails e and e.message == "Only the receiver can reopen a referral."
    for outsider in [trader("cy", "Tiler"), signed_in("chair")] {
      expect outsider.send(reopening) fails e and e.kind is :not_found
    }

    expect status_of(id) is :lost
  })
}

test "one that's reopened and then won counts once, and can't be reopened again" {
  path: List<Status> = each([:accepted, :won], [:accepted, :lost, :won])
  play(() => {
    Scene { id, ann, bo } = lost_in_march()
    move_through(bo, id, path)
    expect bo.send(moving(bo, id, :accepted)) fails e and e.message.contains("recorded as won")
    expect debts_of(bo) == ["ann 1"] and debts_of(ann) == ["bo -1"]
  })
}

test "the sender can correct it once it's reopened, and can never send it again" {
  play(() => {
    Scene { id, ann, bo } = lost_in_march()
    corrected = Customer { ..lead("Mrs Patel"), phone: "555 0199" }
    correcting = Server.sending.correct(id, Edit.of(lead("Mrs Patel"), corrected))
    expect ann.send(correcting) fails e and e.message.contains("is closed")
    expect refer(ann, bo, "Tiler") fails e and e.message.contains("already sent")

    move_through(signed_in("bo"), id, [:accepted])
    _ = ann.send(correcting)
    expect ann.send(Server.referrals.one(id)).summary.customer == corrected
    expect refer(ann, bo, "Tiler") fails e and e.message.contains("already sent")
  })
}

test "only a lost referral is reopened, and an acceptance is still called that" with test_tabs {
  play(() => {
    Scene { ann, bo, .. } = lost_in_march()
    ids = ["Mr Quinn", "Dr Ray", "Ms Sato"].map(name => refer(ann, bo, "Tiler", name: name))
    move_through(bo, ids[0], [:declined])
    move_through(ann, ids[1], [:withdrawn])
    tab = bo.open_tab("/")
    for id in ids[..2] {
      tab.visit("/referrals/{id}")
      expect tab.count(css(".next-step button")) == 0
      expect bo.send(moving(bo, id, :accepted)) fails e and e.kind is :forbidden
    }

    tab.visit("/referrals/{ids[2]}")
    expect tab.texts(css(".next-step button")) == ["Accept", "Decline"]
    scenarios.wait(20s)  // The mail about the decline has then gone.
    since = checkpoint()
    tab.click("Accept")
    expect tab.texts(css(".timeline p")) == ["ann sent the referral", "bo accepted it"]
    expect mail_to("ann", since).is_empty()
  })
}

// ## Three times at most

test "after three reopenings it can't have a fourth, and can still be won" with test_tabs {
  play(() => {
    (Scene { id, bo, .. }, since) = (lost_in_march(), checkpoint())
    for _ in 0..3 { move_through(bo, id, [:accepted, :lost]) }
    expect bo.send(moving(bo, id, :accepted)) fails e and e.message.contains("three times")
    expect bo.send(Server.referrals.one(id)).history.size == 9
    expect mail_to("ann", since) == List.filled(3, reopened_mail)

    tab = bo.open_tab("/referrals/{id}")
    expect tab.has_text(css(".next-step p"), "reopened three times")
    expect tab.texts(css(".next-step button")) == ["It became paid work"]
    for label in ["It became paid work", "Confirm the win"] { tab.click(label) }
    expect debts_of(bo) == ["ann 1"]
  })
}

// ## The sender's mail

test "the sender gets one mail, with the link and without the customer" {
  play(() => {
    (id, since) = (lost_in_march().id, checkpoint())
    move_through(signed_in("bo"), id, [:accepted])
    expect mail_to("ann", since) == [reopened_mail] and mail_to("bo", since).is_empty()
    expect since.outgoing_calls("MAIL")[0].contains("https://app.example/referrals/{id}")
    expect leaked_secrets(since).is_empty()
  })
}

test "a removed sender's referral is reopened, and they aren't mailed" {
  play(() => {
    Scene { id, ann, .. } = lost_in_march()
    remove(ann)
    since = checkpoint()
    move_through(signed_in("bo"), id, [:accepted])
    expect status_of(id) is :accepted and mail_to("ann", since).is_empty()
  })
}

// ## Screens that are out of date

fn reopenings_in_history(id: Str) -> Int {
  signed_in("bo").send(Server.referrals.one(id)).history.count(it => it.event is :reopened)
}

test "a second screen can't reopen it again, even if it's lost once more" with test_tabs {
  (later_moves, status, refusal): (List<Status>, Status, Text) =
    each(([], :accepted, "already been accepted"), ([:lost], :lost, "changed"))
  play(() => {
    (Scene { id, bo, .. }, since) = (lost_in_march(), checkpoint())
    (first, second) = (bo.open_tab("/referrals/{id}"), bo.open_tab("/referrals/{id}"))
    second.set_network(:late_request(5s))
    second.click("Reopen")
    first.click("Reopen")
    move_through(bo, id, later_moves)
    expect scenarios.becomes_true(10s, () => second.screen().contains(refusal))
    expect status_of(id) == status and reopenings_in_history(id) == 1
    expect mail_to("ann", since) == [reopened_mail]
  })
}

test "a screen from before it was lost and reopened can't record an outcome" {
  play(() => {
    Scene { id, bo, .. } = lost_in_march()
    move_through(bo, id, [:accepted])
    stale = moving(bo, id, each(:won, :lost))
    move_through(bo, id, [:lost, :accepted])
    expect bo.send(stale) fails e and e.code == "changed_elsewhere"
    expect status_of(id) is :accepted
  })
}

test "one screen can lose and reopen it in turn, whatever the network does" with test_tabs {
  play(() => {
    (id, since) = (lost_in_march().id, checkpoint())
    tab = signed_in("bo").open_tab("/referrals/{id}")
    for label in ["Reopen", "It came to nothing"] { tab.click(label) }
    tab.set_network(each(:ok, :lost_request(1), :lost_reply(1), :repeat(5s)))
    tab.click("Reopen")
    scenarios.wait(45s)
    expect status_of(id) is :accepted and reopenings_in_history(id) == 2
    expect mail_to("ann", since) == [reopened_mail, reopened_mail]
  })
}

test "of a reopening and another move that are sent at once, just one is saved" {
  other: Status = each(:accepted, :won)
  play(() => {
    Scene { id, bo, .. } = lost_in_march()
    simulate(only: [], () => {
      wanted = [Status.accepted, other]
      both = wanted.map(to => bo.new_call(moving(bo, id, to)))
      codes = tasks.map_index(2, i => both[i].send().status())
      expect codes.count(it => it == 200) == 1 and codes.all(it => it < 500)
      expect status_of(id) == wanted[if codes[0] == 200 { 0 } else { 1 }]
      expect bo.send(Server.referrals.one(id)).history.size == 4
    })
  })
}

// ## Following it up

test "a reopened referral goes late, and is followed up like any other" {
  play(() => {
    (id, since) = (lost_in_march().id, checkpoint())
    move_through(signed_in("bo"), id, [:accepted])
    skip_to("04-02", 23h + 59m)
    expect late_ids().is_empty() and mail_to("bo", since).is_empty()
    skip_to("04-03", 0s)
    expect due_of(id) == Due { date: on("04-02"), is_late: true } and late_ids() == [id]
    expect mail_to("bo", since) == [late_mail]

    later = checkpoint()
    signed_in("ann").send(Server.late.remind(id))
    expect mail_to("bo", later) == [outcome_reminder]
  })
}

test "it gets its old date back, and if that has passed it's late until it's put off" {
  (day, is_late) = each(("03-20", false), ("06-01", true))
  play(() => {
    (id, since) = (lost_in_march().id, checkpoint())
    skip_to(day)
    bo = signed_in("bo")
    move_through(bo, id, [:accepted])
    expect due_of(id) == Due { date: on("04-02"), is_late }
    expect mail_to("bo", since) == List.filled(if is_late { 1 } else { 0 }, late_mail)
    bo.send(putting_off(id, "04-02", "06-15"))
    expect due_of(id) == Due { date: on("06-15"), is_late: false, times_put_off: 1 }
  })
}

test "losing and reopening buys no more time, and repeats no mail or reminder" {
  play(() => {
    id = lost_in_march().id
    move_through(signed_in("bo"), id, [:accepted])
    for (shown, day) in [("04-02", "04-03"), ("04-03", "04-04"), ("04-04", "04-05")] {
      signed_in("bo").send(putting_off(id, shown, day))
    }

    skip_to("04-06")
    (ann, bo) = (signed_in("ann"), signed_in("bo"))
    ann.send(Server.late.remind(id))
    scenarios.wait(20s)
    since = checkpoint()
    move_through(bo, id, [:lost, :accepted])
    expect due_of(id) == Due { date: on("04-05"), is_late: true, times_put_off: 3 }
    expect late_ids() == [id] and mail_to("bo", since).is_empty()
    expect bo.send(putting_off(id, "04-05", "05-01")) fails e and e.message.contains("three times")
    expect ann.send(Server.late.remind(id)) fails e and e.message.contains("in the last week")
  })
}
