import calls
import server/scenarios { anonymous, wait }
import ./customer { Email }
import ./main { play }
import ./progress
import ./referrals
import ./scenes { ann_and_bo, joined, lead, move_through, refer, remove, signed_in, trader }

with scenarios

test "a referral is shown to its sender and its receiver, and to nobody else" {
  play(() => {
    (ann, bo) = ann_and_bo()
    cy = trader("cy", "Tiler")
    id = refer(ann, bo, "TILER")
    (given, received) =
      (ann.send(Server.referrals.one(id)).summary, bo.send(Server.referrals.one(id)).summary)
    expect given.side is :sender and given.partner == "bo" and given.trade == "Tiler"
    expect received.side is :receiver and received.partner == "ann"
    expect given.customer == lead("Mrs Patel") and received.customer == lead("Mrs Patel")

    for outsider in [cy, signed_in("chair")] {
      expect outsider.send(Server.referrals.one(id)) fails e and e.kind is :not_found
      expect outsider.send(Server.referrals.mine()).is_empty()
    }

    expect anonymous().send(Server.referrals.one(id)) fails e and e.kind is :signed_out
  })
}

test "a referral only goes from a member to another who offers that trade" {
  play(() => {
    (ann, bo) = ann_and_bo()
    expect refer(joined("di"), bo, "Tiler") fails e and e.kind is :forbidden
    expect refer(ann, ann, "Plumber") fails e and e.message.contains("to yourself")
    expect refer(ann, bo, "Roofer") fails e and e.message.contains("don't offer that trade")
    remove(bo)
    expect refer(ann, bo, "Tiler") fails e and e.message.contains("aren't in the circle")
    expect ann.send(Server.referrals.mine()).is_empty()
  })
}

test "an open referral can't be sent again, but another job or another receiver is fine" {
  play(() => {
    (ann, bo) = ann_and_bo()
    cy = trader("cy", "Tiler")
    _ = refer(ann, bo, "Tiler")
    expect refer(ann, bo, "Tiler", name: "mrs patel ") fails e
      and e.message.contains("already sent")
    _ = refer(ann, cy, "Tiler")
    _ = ann.send(Server.sending.send(bo.id, "Tiler", Customer {
      ..lead("Mrs Patel"),
      job: "The porch",
    }))

    expect ann.send(Server.referrals.mine()).size == 3
  })
}

test "a correction can't turn an open referral into a copy of another" {
  play(() => {
    (ann, bo) = ann_and_bo()
    (first, second) = (refer(ann, bo, "Tiler"), refer(ann, bo, "Tiler", name: "Mrs Patle"))
    correcting = Server.sending.correct(second, Edit.of(lead("Mrs Patle"), lead("Mrs Patel")))
    expect ann.send(correcting) fails e and e.message.contains("already sent")

    // A referral isn't a copy of itself, or of one that's closed.
    _ = ann.send(Server.sending.correct(first, Edit.of(lead("Mrs Patel"), lead("MRS PATEL"))))
    move_through(bo, first, [:declined])
    expect ann.send(correcting) == lead("Mrs Patel")
  })
}

test "a lost referral can't be sent again, since both could then be won" {
  play(() => {
    (ann, bo) = ann_and_bo()
    cy = trader("cy", "Tiler")
    (lost, other) = (refer(ann, bo, "Tiler"), refer(ann, bo, "Tiler", name: "Mr Quinn"))
    move_through(bo, lost, [:accepted, :lost])
    expect refer(ann, bo, "Tiler") fails e and e.message.contains("already sent")
    correcting = Server.sending.correct(other, Edit.of(lead("Mr Quinn"), lead("Mrs Patel")))
    expect ann.send(correcting) fails e and e.message.contains("already sent")

    // It can go to someone else, and a job that's been paid for may be needed again.
    _ = refer(ann, cy, "Tiler")
    move_through(bo, lost, [:won])
    _ = refer(ann, bo, "Tiler")
  })
}

test "one member sends another at most 50 referrals in a day, even if they withdraw them" {
  play(() => {
    (ann, bo) = ann_and_bo()
    cy = trader("cy", "Tiler")
    for _ in 0..50 { move_through(ann, refer(ann, bo, "Tiler"), [:withdrawn]) }
    expect refer(ann, bo, "Tiler") fails e and e.message.contains("50 referrals")
    _ = (refer(ann, cy, "Tiler"), refer(cy, bo, "Tiler"), refer(bo, ann, "Plumber"))

    wait(14h)  // A scene starts at 09:00 UTC.
    expect refer(ann, bo, "Tiler") fails e and e.message.contains("50 referrals")
    wait(1h)
    _ = refer(ann, bo, "Tiler")
  })
}

test "a referral is saved once, even if the server crashes or its disk fails" {
  play(() => {
    (ann, bo) = ann_and_bo()
    same_call = ann.client.with_header("idempotency-key", "first-referral")
    sending = Server.sending.send(bo.id, "Tiler", lead("Mrs Patel"))
    _ = simulate(() => same_call.post_call(sending))
    _ = same_call.send(sending)
    expect bo.send(Server.referrals.mine()).size == 1
  })
}

test "only the sender corrects the details, and not from a screen that's behind" {
  play(() => {
    (ann, bo) = ann_and_bo()
    id = refer(ann, bo, "Tiler")
    correcting = Server.sending.correct(id, Edit.of(lead("Mrs Patel"), lead("Ms Patel")))
    expect bo.send(correcting) fails e and e.kind is :forbidden
    expect signed_in("chair").send(correcting) fails e and e.kind is :not_found
    _ = ann.send(correcting)

    expect ann.send(
      Server.sending.correct(id, Edit.of(lead("Mrs Patel"), lead("Dr Patel")))
    ) fails e and e.code == "changed_elsewhere"
    expect bo.send(Server.referrals.one(id)).summary.customer.name == "Ms Patel"
  })
}

test "a correction that changes nothing is accepted, even if the history is full" {
  play(() => {
    (ann, bo) = ann_and_bo()
    (id, same) = (refer(ann, bo, "Tiler"), lead("Mrs Patel"))
    for _ in 1..200 { ann.send(Server.progress.add_note(id, "Any news?")) }
    expect ann.send(Server.sending.correct(id, Edit.of(same, same))) == same
    expect ann.send(Server.referrals.one(id)).history.size == 200
  })
}

fn reached_at(email: Email) -> Customer { Customer { name: "Mrs Patel", email, job: "Tiles" } }

test "neither a referral nor a correction can give an address that reaches nobody" {
  play(() => {
    (ann, bo) = ann_and_bo()
    unusable =
      ["@", "p@", "@example.com", "p q@example.com", "p@q@example.com"].map(it => reached_at(it))
    for details in unusable {
      expect ann.send(Server.sending.send(bo.id, "Tiler", details)) fails e and e.field == "email"
    }

    usable = reached_at("p@example.com")
    id = ann.send(Server.sending.send(bo.id, "Tiler", usable))
    for details in unusable {
      expect ann.send(Server.sending.correct(id, Edit.of(usable, details))) fails e
        and e.field == "email"
    }

    received = bo.send(Server.referrals.one(id))
    expect received.summary.customer == usable and received.history.size == 1
  })
}
