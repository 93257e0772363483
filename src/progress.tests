import tasks
import server/scenarios { TestClient }
import ./account { signed_in }
import ./directory { trader }
import ./main { play }
import ./people
import ./referrals
import ./sending { lead, refer }

with scenarios

// The call that the page would make, if it showed the referral as it is now.
pub fn moving(party: TestClient, id: Str, to: Status) -> calls.ExportCall<()> {
  shown = party.send(Server.referrals.one(id)).summary
  Server.progress.move(id, Seen.of(Terms { status: shown.status, customer: shown.customer }), to)
}

pub fn move_through(party: TestClient, id: Str, statuses: [Status]) {
  for status in statuses { party.send(moving(party, id, status)) }
}

test "each side is offered just the moves that the server allows them" {
  (path, for_sender, for_receiver): (List<Status>, List<Status>, List<Status>) = each(
    ([], [:withdrawn], [:accepted, :declined]),
    ([:declined], [], []),
    ([:withdrawn], [], []),
    ([:accepted], [], [:won, :lost]),
    ([:accepted, :lost], [], [:won]),
    ([:accepted, :won], [], []),
  )
  play(() => {
    ((ann, _), (bo, bo_id)) = (trader("ann", "Plumber"), trader("bo", "Tiler"))
    for i, (party, allowed) in [(copy ann, for_sender), (copy bo, for_receiver)] {
      for to in Status.all {
        id = refer(ann, bo_id, "Tiler", name: "{to.name} {i}")
        move_through(if path == [:withdrawn] { ann } else { bo }, id, path)
        expect party.send(Server.referrals.one(id)).moves == allowed
        expect (party.post_call(moving(party, id, to)).status() == 200) == allowed.has(to)
      }
    }
  })
}

test "another member or the chair can't move a referral or add a note to it" {
  play(() => {
    ((ann, _), (bo, bo_id)) = (trader("ann", "Plumber"), trader("bo", "Tiler"))
    id = refer(ann, bo_id, "Tiler")
    for outsider in [trader("cy", "Tiler").0, signed_in("chair")] {
      expect outsider.send(moving(bo, id, :accepted)) fails e and e.kind is :not_found
      expect outsider.send(Server.progress.add_note(id, "Hello")) fails e and e.kind is :not_found
    }
  })
}

test "a job that was rewritten isn't accepted unread, and a closed one can't be rewritten" {
  play(() => {
    ((ann, _), (bo, bo_id)) = (trader("ann", "Plumber"), trader("bo", "Tiler"))
    (id, first) = (refer(ann, bo_id, "Tiler"), lead("Mrs Patel"))
    (accepting, larger) = (moving(bo, id, :accepted), Customer { ..first, job: "The whole house" })
    _ = ann.send(Server.sending.correct(id, calls.Edit.of(first, larger)))
    expect bo.send(accepting) fails e and e.code == "changed_elsewhere"

    move_through(bo, id, [:declined])
    expect ann.send(Server.sending.correct(id, calls.Edit.of(larger, first))) fails e
      and e.message.contains("is closed")
    expect bo.send(Server.referrals.one(id)).history.map(entry => entry.event)
      == [:moved(:unanswered), :corrected, :moved(:declined)]
  })
}

test "when the sender withdraws as the receiver accepts, just one of them succeeds" {
  play(() => {
    simulate(only: [], () => {
      ((ann, _), (bo, bo_id)) = (trader("ann", "Plumber"), trader("bo", "Tiler"))
      id = refer(ann, bo_id, "Tiler")
      both = [ann.new_call(moving(ann, id, :withdrawn)), bo.new_call(moving(bo, id, :accepted))]
      codes = tasks.map_index(2, i => both[i].send().status())
      status = ann.send(Server.referrals.one(id)).summary.status
      expect (codes == [200, 403] and status is :withdrawn)
        or (codes == [403, 200] and status is :accepted)
    })
  })
}

test "the sender can take back an accepted referral once its receiver has been removed" {
  play(() => {
    ((ann, _), (bo, bo_id)) = (trader("ann", "Plumber"), trader("bo", "Tiler"))
    id = refer(ann, bo_id, "Tiler")
    move_through(bo, id, [:accepted])
    signed_in("chair").send(Server.people.remove(bo_id, Seen.of(:admitted)))
    move_through(ann, id, [:withdrawn])
    expect ann.send(Server.referrals.one(id)).summary.status is :withdrawn
  })
}

test "a history of 200 lines takes no more notes or corrections, and can still be won" {
  play(() => {
    ((ann, _), (bo, bo_id)) = (trader("ann", "Plumber"), trader("bo", "Tiler"))
    (id, other) = (refer(ann, bo_id, "Tiler"), refer(ann, bo_id, "Tiler", name: "Mr Quinn"))
    noting = Server.progress.add_note(id, "Any news?")
    for _ in 0..198 { ann.send(noting) }

    // There's room for one more, which both of them want.
    both = [ann.new_call(noting), bo.new_call(noting)]
    expect tasks.map_index(2, i => both[i].send().status()).sorted() == [200, 400]
    correcting = Server.sending.correct(id, calls.Edit.of(lead("Mrs Patel"), lead("Ms Patel")))
    expect ann.send(correcting) fails e and e.message.contains("history is full")

    ann.send(Server.progress.add_note(other, "Any news?"))
    seen = Seen.of(Terms { status: :unanswered, customer: lead("Mrs Patel") })
    bo.send(Server.progress.move(id, seen, :accepted, note: "On my way"))
    move_through(bo, id, [:lost, :won])
    expect bo.send(Server.referrals.one(id)).history.size == 204
  })
}
