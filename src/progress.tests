import tasks
import test_tabs { css }
import server/scenarios
import ./main { play }
import ./referrals { Due }
import ./scenes {
  accepted_in_march, ann_and_bo, due_of, lead, move_through, moving, on, putting_off, refer, remove,
  signed_in, skip_to, trader,
}
import ./sending

with scenarios

test "each side is offered just the moves that the server allows them" {
  (path, for_sender, for_receiver): (List<Status>, List<Status>, List<Status>) = each(
    ([], [:withdrawn], [:accepted, :declined]),
    ([:declined], [], []),
    ([:withdrawn], [], []),
    ([:accepted], [], [:won, :lost]),
    ([:accepted, :lost], [], [:accepted, :won]),
    ([:accepted, :lost, :accepted], [], [:won, :lost]),
    ([:accepted, :won], [], []),
  )
  play(() => {
    (ann, bo) = ann_and_bo()
    for i, (party, allowed) in [(copy ann, for_sender), (copy bo, for_receiver)] {
      for to in Status.all {
        id = refer(ann, bo, "Tiler", name: "{to.name} {i}")
        move_through(if path == [:withdrawn] { ann } else { bo }, id, path)
        expect party.send(Server.referrals.one(id)).moves == allowed
        expect (party.post_call(moving(party, id, to)).status() == 200) == allowed.has(to)
      }
    }
  })
}

test "another member or the chair can't move a referral or add a note to it" {
  play(() => {
    (ann, bo) = ann_and_bo()
    id = refer(ann, bo, "Tiler")
    for outsider in [trader("cy", "Tiler"), signed_in("chair")] {
      expect outsider.send(moving(bo, id, :accepted)) fails e and e.kind is :not_found
      expect outsider.send(Server.progress.add_note(id, "Hello")) fails e and e.kind is :not_found
    }
  })
}

test "a job that was rewritten isn't accepted unread, and a closed one can't be rewritten" {
  play(() => {
    (ann, bo) = ann_and_bo()
    (id, first) = (refer(ann, bo, "Tiler"), lead("Mrs Patel"))
    (accepting, larger) = (moving(bo, id, :accepted), Customer { ..first, job: "The whole house" })
    _ = ann.send(Server.sending.correct(id, calls.Edit.of(first, larger)))
    expect bo.send(accepting) fails e and e.code == "changed_elsewhere"

    move_through(bo, id, [:declined])
    expect ann.send(Server.sending.correct(id, calls.Edit.of(larger, first))) fails e
      and e.message.contains("is closed")
    expect bo.send(Server.referrals.one(id)).history.map(entry => entry.event)
      == [:moved(:unanswered), :corrected, :moved(:declined)]
  })
}

test "when the sender withdraws as the receiver accepts, just one of them succeeds" {
  play(() => {
    simulate(only: [], () => {
      (ann, bo) = ann_and_bo()
      id = refer(ann, bo, "Tiler")
      both = [ann.new_call(moving(ann, id, :withdrawn)), bo.new_call(moving(bo, id, :accepted))]
      codes = tasks.map_index(2, i => both[i].send().status())
      status = ann.send(Server.referrals.one(id)).summary.status
      expect (codes == [200, 403] and status is :withdrawn)
        or (codes == [403, 200] and status is :accepted)
    })
  })
}

test "the sender can take back an accepted referral once its receiver has been removed" {
  play(() => {
    (ann, bo) = ann_and_bo()
    id = refer(ann, bo, "Tiler")
    move_through(bo, id, [:accepted])
    remove(bo)
    move_through(ann, id, [:withdrawn])
    expect ann.send(Server.referrals.one(id)).summary.status is :withdrawn
  })
}

test "a history of 200 lines takes no more notes or corrections, and can still be won" {
  play(() => {
    (ann, bo) = ann_and_bo()
    (id, other) = (refer(ann, bo, "Tiler"), refer(ann, bo, "Tiler", name: "Mr Quinn"))
    noting = Server.progress.add_note(id, "Any news?")
    for _ in 0..198 { ann.send(noting) }

    // There's room for one more, which both of them want.
    both = [ann.new_call(noting), bo.new_call(noting)]
    expect tasks.map_index(2, i => both[i].send().status()).sorted() == [200, 400]
    correcting = Server.sending.correct(id, calls.Edit.of(lead("Mrs Patel"), lead("Ms Patel")))
    expect ann.send(correcting) fails e and e.message.contains("history is full")

    ann.send(Server.progress.add_note(other, "Any news?"))
    seen = Seen.of(Terms { status: :unanswered, customer: lead("Mrs Patel") })
    bo.send(Server.progress.move(id, seen, :accepted, note: "On my way"))
    move_through(bo, id, [:lost, :won])
    expect bo.send(Server.referrals.one(id)).history.size == 204
  })
}

test "a reopening, and a move after one, can each bring a note to a full history" {
  play(() => {
    (ann, bo) = ann_and_bo()
    id = refer(ann, bo, "Tiler")
    move_through(bo, id, [:accepted, :lost])
    noting = Server.progress.add_note(id, "Any news?")
    for _ in 3..200 { ann.send(noting) }

    bo.send(moving(bo, id, :accepted, note: "She rang back"))
    bo.send(moving(bo, id, :lost, note: "Too dear"))
    expect bo.send(noting) fails e and e.message.contains("history is full")
    expect bo.send(Server.referrals.one(id)).history[200..].map(it => it.event)
      == [:reopened, :noted("She rang back"), :moved(:lost), :noted("Too dear")]
  })
}

test "the longest history has 221 entries" {
  play(() => {
    (ann, bo) = ann_and_bo()
    id = refer(ann, bo, "Tiler")
    for _ in 1..200 { ann.send(Server.progress.add_note(id, "Any news?")) }
    bo.send(moving(bo, id, :accepted, note: "On my way"))
    for (shown, day) in [("03-31", "04-01"), ("04-01", "04-02"), ("04-02", "04-03")] {
      bo.send(putting_off(id, shown, day))
    }

    for to in [Status.lost, :accepted, :lost, :accepted, :lost, :accepted, :lost, :won] {
      bo.send(moving(bo, id, to, note: "One more"))
    }

    seen = bo.send(Server.referrals.one(id))
    expect seen.history.size == 221 and seen.moves.is_empty()
  })
}

// ## Putting it off

test "only the receiver puts a due date off, within its range, and three times at most" {
  play(() => {
    id = accepted_in_march().id
    skip_to("04-10")
    (ann, bo) = (signed_in("ann"), signed_in("bo"))
    expect bo.send(putting_off(id, "04-02", "04-09")) fails e and e.message.contains("in the past")
    expect bo.send(putting_off(id, "04-02", "07-10")) fails e and e.message.contains("90 days")
    to_may = putting_off(id, "04-02", "05-01")
    expect ann.send(to_may) fails e and e.kind is :forbidden
    expect signed_in("chair").send(to_may) fails e and e.kind is :not_found
    bo.send(to_may)
    expect due_of(id) == Due { date: on("05-01"), is_late: false, times_put_off: 1 }

    expect bo.send(putting_off(id, "04-02", "06-01")) fails e and e.code == "changed_elsewhere"
    expect bo.send(putting_off(id, "05-01", "05-01")) fails e and e.message.contains("after the")
    bo.send(putting_off(id, "05-01", "07-09"))
    expect ann.send(Server.referrals.one(id)).history[2..].map(it => it.event)
      == [:put_off(on("05-01")), :put_off(on("07-09"))]

    skip_to("07-10")
    expect due_of(id) == Due { date: on("07-09"), is_late: true, times_put_off: 2 }
    (ann_in_july, bo_in_july) = (signed_in("ann"), signed_in("bo"))
    noting = Server.progress.add_note(id, "Any news?")
    for _ in 4..200 { ann_in_july.send(noting) }
    expect ann_in_july.send(noting) fails e and e.message.contains("history is full")
    bo_in_july.send(putting_off(id, "07-09", "08-01"))
    expect bo_in_july.send(putting_off(id, "08-01", "08-02")) fails e
      and e.message.contains("three times")

    seen = bo_in_july.send(Server.referrals.one(id))
    expect seen.history.size == 201 and seen.history[200].event == :put_off(on("08-01"))
    expect seen.summary.status is :accepted and not seen.may_put_off
  })
}

test "a late referral can be put off to today, and one with an outcome can't be put off" {
  play(() => {
    id = accepted_in_march().id
    skip_to("04-10", 23h + 59m)
    bo = signed_in("bo")
    bo.send(putting_off(id, "04-02", "04-10"))
    expect due_of(id)?.is_late == false
    move_through(bo, id, [each(:won, :lost)])
    expect bo.send(putting_off(id, "04-10", "05-01")) fails e and e.kind is :forbidden
  })
}

test "of two new dates that are sent at once, just one is saved" {
  play(() => {
    (id, bo, days) = (accepted_in_march().id, signed_in("bo"), ["05-01", "05-02"])
    simulate(only: [], () => {
      both = days.map(day => bo.new_call(putting_off(id, "04-02", day)))
      replies = tasks.map_index(2, i => both[i].send())
      first = if replies[0].status() == 200 { 0 } else { 1 }
      expect replies[first].status() == 200
        and replies[1 - first].text_at("code") == "changed_elsewhere"
      expect due_of(id) == Due { date: on(days[first]), is_late: false, times_put_off: 1 }
    })
  })
}

test "the receiver puts the date off on the page, and the sender sees that" with test_tabs {
  play(() => {
    id = accepted_in_march().id
    skip_to("04-10")
    tab = signed_in("bo").open_tab("/referrals/{id}")
    tab.click("Put it off")
    tab.type("New due date", "2027-07-10")
    tab.click("Save the new date")
    expect tab.texts(css(".field-error")) == ["Choose a date at most 90 days from today."]
    tab.type("New due date", "2027-05-01")
    tab.set_network(each(:ok, :lost_reply(1)))
    tab.click("Save the new date")
    scenarios.wait(15s)
    expect tab.texts(css(".follow-up > *"))
      == ["Outcome due May 1, 2027", "Put off 1 of 3 times", "Put it off"]

    sender = signed_in("ann").open_tab("/")
    expect sender.has_text(css("#news"), "bo put the due date off to May 1, 2027")
    sender.visit("/referrals/{id}")
    expect sender.texts(css(".timeline p"))[2..] == ["bo put the due date off to May 1, 2027"]
    expect not sender.is_visible("Put it off")
  })
}

test "a date that another tab has put off isn't put off again unseen" with test_tabs {
  play(() => {
    (id, bo) = (accepted_in_march().id, signed_in("bo"))
    tab = bo.open_tab("/referrals/{id}")
    tab.click("Put it off")
    tab.type("New due date", "2027-05-20")
    bo.send(putting_off(id, "04-02", "05-01"))
    if each(false, true) { scenarios.wait(15s) }  // By then the tab has drawn the change.
    tab.click("Save the new date")
    expect due_of(id)?.date == on("05-01") and tab.count(css("dialog .form-error")) == 1

    tab.click("Save the new date")
    expect due_of(id)?.date == on("05-20")
  })
}
