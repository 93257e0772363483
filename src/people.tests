import tasks
import test_tabs { css }
import server/scenarios { anonymous, becomes_true, checkpoint }
import ./account
import ./main { play }
import ./people
import ./referrals
import ./reset
import ./scenes {
  ann_and_bo, invited, joined, lead, mailed_code, refer, remove, removing, seen_as, signed_in,
  trader,
}
import ./sending

test "the chair admits one applicant and turns another down" with scenarios, test_tabs {
  play(() => {
    (ann, bo) = (joined("ann").open_tab("/"), joined("bo").open_tab("/"))
    desk = signed_in("chair").open_tab("/chair")
    expect desk.texts(css(".applicant h3")) == ["ann", "bo"]
    desk.click("Admit ann")
    desk.click("Turn down bo")
    expect desk.is_visible("Nobody is waiting to join.")
    expect becomes_true(15s, () => ann.is_visible("Hello, ann"))
    expect becomes_true(15s, () => bo.is_visible("The chair hasn't admitted you"))
  })
}

test "nobody but the chair can admit an applicant" with scenarios {
  play(() => {
    (ann, bo) = (joined("ann"), invited("bo"))
    admitting = Server.people.admit(ann.id, seen_as("ann", :applied))
    for caller in [copy ann, bo] {
      expect caller.send(admitting) fails e and e.kind is :forbidden
    }

    expect ann.send(Server.account.me()).standing is :applied
  })
}

test "a chair whose screen is behind can't overturn a decision unawares" with scenarios {
  play(() => {
    (ann, chair) = (joined("ann"), signed_in("chair"))
    chair.send(Server.people.turn_down(ann.id, Seen.of(:applied)))
    expect chair.send(Server.people.admit(ann.id, seen_as("ann", :applied))) fails e
      and e.message == "That has just been decided. Take another look."
    expect chair.send(Server.people.set_role(ann.id, :chair)) fails e and e.kind is :invalid
    expect ann.send(Server.account.me()).standing is :turned_down
  })
}

test "a chair can remove another, who comes back as a member, but not themselves" with scenarios {
  play(() => {
    (ann, first) = (invited("ann"), signed_in("chair"))
    first.send(Server.people.set_role(ann.id, :chair))
    ann.send(removing(first.id))
    expect first.send(Server.people.list()) fails e and e.kind is :signed_out
    expect ann.send(removing(ann.id)) fails e and e.kind is :forbidden
    expect ann.send(Server.people.cancel_invitation(ann.id)) fails e and e.kind is :forbidden
    expect ann.send(Server.people.set_role(ann.id, :member)) fails e and e.kind is :forbidden

    ann.send(Server.people.admit(first.id, seen_as("The chair", :removed)))
    expect not signed_in("chair").send(Server.account.me()).is_chair
  })
}

test "when two chairs remove each other at once, one of them is left" with scenarios {
  play(() => {
    simulate(only: [], () => {
      (ann, first) = (invited("ann"), signed_in("chair"))
      first.send(Server.people.set_role(ann.id, :chair))
      both = [ann.new_call(removing(first.id)), first.new_call(removing(ann.id))]
      _ = tasks.map_index(2, i => both[i].send())
      expect [ann, first].count(it => it.post_call(Server.people.list()).status() == 200) == 1
    })
  })
}

test "when two chairs stand each other down at once, one of them is left" with scenarios {
  play(() => {
    simulate(only: [], () => {
      (ann, first) = (invited("ann"), signed_in("chair"))
      first.send(Server.people.set_role(ann.id, :chair))
      both = [
        ann.new_call(Server.people.set_role(first.id, :member)),
        first.new_call(Server.people.set_role(ann.id, :member)),
      ]
      _ = tasks.map_index(2, i => both[i].send())
      expect [ann, first].count(it => it.post_call(Server.people.list()).status() == 200) == 1
    })
  })
}

test "the chair invites someone, appoints them, stands them down and removes them"
    with scenarios, test_tabs {
  play(() => {
    (desk, since) = (signed_in("chair").open_tab("/chair/people"), checkpoint())
    desk.click("Invite someone")
    desk.type("Their name", "ann")
    desk.type("Their email", "ann@example.com")
    desk.click("Send invitation")
    expect desk.texts(css("td .badge")) == ["Invited", "Chair"]
    anonymous().send(Server.reset.set_password(mailed_code("ann", since), "a-password"))
    expect becomes_true(15s, () => desk.texts(css("td .badge")) == ["Member", "Chair"])

    ann = signed_in("ann")
    for label in ["Manage ann", "Make a chair", "Appoint"] { desk.click(label) }
    expect ann.send(Server.people.list()).size == 2
    for label in ["Manage ann", "Stand down as chair"] { desk.click(label) }
    expect ann.send(Server.people.list()) fails e and e.kind is :forbidden
    for label in ["Manage ann", "Remove from the circle", "Remove"] { desk.click(label) }
    expect ann.send(Server.people.list()) fails e and e.kind is :signed_out
    expect desk.texts(css("td .badge")) == ["Removed", "Chair"]
  })
}

test "a canceled invitation no longer works" with scenarios, test_tabs {
  play(() => {
    (chair, since) = (signed_in("chair"), checkpoint())
    _ = chair.send(Server.people.invite("ann", "ann@example.com"))
    (code, desk) = (mailed_code("ann", since), chair.open_tab("/chair/people"))
    for label in ["Manage ann", "Cancel the invitation"] { desk.click(label) }
    expect desk.texts(css("td .badge")) == ["Chair"]
    expect anonymous().send(Server.reset.set_password(code, "a-password")) fails _
  })
}

test "canceling an invitation can't delete anyone who has signed in" with scenarios {
  play(() => {
    (ann, bo) = ann_and_bo()
    (cy, chair, id) = (joined("cy"), signed_in("chair"), refer(ann, bo, "Tiler"))
    remove(bo)
    for person_id in [ann.id, bo.id, cy.id] {
      expect chair.post_call(Server.people.cancel_invitation(person_id)).status() == 409
    }

    expect ann.send(Server.referrals.one(id)).summary.partner == "bo"
    expect cy.send(Server.account.me()).standing is :applied
  })
}

test "someone whose invitation may still be canceled can't be sent a referral" with scenarios {
  play(() => {
    (ann, chair) = (trader("ann", "Plumber"), signed_in("chair"))
    bo_id = chair.send(Server.people.invite("bo", "bo@example.com"))
    sending = Server.sending.send(bo_id, each("Tiler", ""), lead("Mrs Patel"))
    expect ann.send(sending) fails e and e.kind is :invalid
    chair.send(Server.people.cancel_invitation(bo_id))
  })
}
