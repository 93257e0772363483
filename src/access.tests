import calls { Edit, Seen }
import test_tabs { BrowserTab, TabStorageArea, css }
import server/access_test
import server/request_search
import server/scenarios { TestClient, anonymous, day, move_clock, wait }
import server/two_worlds
import ./late
import ./main { play }
import ./people
import ./progress { Terms }
import ./scenes {
  Actor, ann_and_bo, due_of, invited, joined, lead, move_through, on, private_note, putting_off,
  refer, removing, seen_as, signed_in, trader,
}
import ./sending
import ./referrals
import ./unanswered

// This fails if a user can see or change what's another's, or use what's only for the chair. It
// finds each export by itself. What the circle is meant to share is listed here.
test "each route keeps users apart" with scenarios {
  set_time_limit(5m)
  access_test.run(play, set_up_users, [
    :shared("/_calls/account/join"),
    :shared("/_calls/reset/*"),
    :shared_reply("/_calls/balances/whole_circle"),
    :shared_reply("/_calls/directory/list"),
    :shared_reply("/_calls/directory/trades"),
    :shared_reply("/_calls/suggestions/for_trade"),
    :shared_input("/_calls/sending/send", "receiver_id"),
  ])
}

// The test above lets a `:shared` route send anything. This one plays a scene twice, changing only
// a secret, and fails if any route then sends an outsider something different.
test "only the chair can tell what a member's email address is" with scenarios {
  set_time_limit(5m)
  two_worlds.run(play, worlds => {
    (chair, bo, cy) = (signed_in("chair"), invited("bo"), trader("cy", "Tiler"))
    (id, late_id) = (refer(bo, cy, "Tiler"), late_referral(bo, cy))
    outsiders = [bo.client, anonymous()]
    _ = worlds.secretly_either(
      owner: chair.client,
      outsiders: outsiders,
      () => chair.post_call(Server.people.invite("Ann", "ann@example.com")),
      () => chair.post_call(Server.people.invite("Ann", "amy@example.com")),
    )

    for account in chair.send(Server.people.list()).filter(it => it.name == "Ann") {
      pry(outsiders, account.id, id)
    }

    bo.send(Server.late.remind(late_id))
  })
}

test "nobody but the sender and the receiver can tell who a customer is" with scenarios {
  set_time_limit(5m)
  two_worlds.run(play, worlds => {
    (ann, bo) = ann_and_bo()
    cy = trader("cy", "Tiler")
    other = Customer { name: "Mr Quinn", email: "quinn@example.com", job: "A kitchen floor" }
    outsiders = [cy.client, signed_in("chair").client, joined("di").client, anonymous()]
    _ = worlds.secretly_either(
      owner: ann.client,
      outsiders: outsiders,
      () => ann.post_call(Server.sending.send(bo.id, "Tiler", lead("Mrs Patel"))),
      () => ann.post_call(Server.sending.send(bo.id, "Tiler", other)),
    )

    pry(outsiders, bo.id, ann.send(Server.referrals.mine())[0].id)
  })
}

test "nobody but the sender and the receiver can tell what a note says" with scenarios {
  set_time_limit(5m)
  is_late = each(false, true)
  two_worlds.run(play, worlds => {
    (ann, bo) = ann_and_bo()
    cy = trader("cy", "Tiler")
    id = if is_late { late_referral(ann, bo) } else { refer(ann, bo, "Tiler") }
    outsiders = [cy.client, signed_in("chair").client]
    _ = worlds.secretly_either(
      owner: bo.client,
      outsiders: outsiders,
      () => bo.post_call(Server.progress.add_note(id, "She pays on time")),
      () => bo.post_call(Server.progress.add_note(id, private_note)),
    )

    pry(outsiders, bo.id, id)
  })
}

// two_worlds can't make up these calls. The first three compare a guess with saved details, so a
// refusal could confirm it.
fn pry(outsiders: [TestClient], person_id: Str, referral_id: Str) {
  guess = lead("Mrs Patel")
  seen = Seen.of(Terms { status: :unanswered, customer: guess })
  for outsider in outsiders {
    _ = outsider.post_call(Server.sending.send(person_id, "Tiler", guess))
    _ = outsider.post_call(Server.sending.correct(referral_id, Edit.of(guess, lead("Mr Quinn"))))
    _ = outsider.post_call(Server.progress.move(referral_id, seen, :accepted))
    _ = outsider.post_call(Server.unanswered.remind(referral_id))
    _ = outsider.post_call(Server.late.remind(referral_id))
    _ = outsider.post_call(putting_off(referral_id, "03-31", "04-01"))
    _ = outsider.post_call(Server.people.cancel_invitation(person_id))
  }
}

test "no screen leaves a customer or a note where the browser keeps it" with scenarios, test_tabs {
  play(() => {
    (ann, bo) = ann_and_bo()
    details = Customer {
      name: "secret",
      phone: "secret",
      email: "secret@example.com",
      job: "secret",
    }

    id = ann.send(Server.sending.send(bo.id, "Tiler", details))
    bo.send(Server.progress.add_note(id, "secret"))
    if each(false, true) { move_through(bo, id, [:declined]) }

    tab = each(ann, bo).open_tab("/")
    for address in ["/", "/referrals", "/referrals/{id}", "/refer", "/refer/{id}", "/balances"] {
      tab.visit(address)
      if address == "/referrals" { tab.type(css("input[type=search]"), "secret") }
      if tab.is_visible("Correct the details") { tab.click("Correct the details") }
      for label in ["Customer's name", "Phone", "Email", "What they need", "Note"] {
        field = test_tabs.role(:field, name: label)
        if tab.is_visible(field) { tab.type(field, "another secret") }
      }

      tab.hide()  // That's when a page stores what has been typed.
      wait(5s)
      expect not kept_by_browser(tab).contains("secret")
      tab.show()
    }
  })
}

fn kept_by_browser(tab: BrowserTab) -> Text {
  var kept = "{tab.title()} {tab.address()}"
  for area in TabStorageArea.all {
    for key in tab.stored_keys(area) { kept.add(" {key} {tab.stored(area, key) else ""}") }
  }

  kept
}

// This sends thousands of generated calls, and fails if one panics or breaks a rule.
test "no call is missing a refusal" (seed: request_search.Seed) with scenarios {
  set_time_limit(5m)
  saved_below: [Str] = ["POST /_calls/people/admit", "POST /_calls/people/turn_down"]
  request_search.run(play, seed, set_up_with_removal, except: saved_below)
}

// This adds a late referral whose receiver is removed, which chance would seldom reach.
fn set_up_with_removal(name: Str) -> access_test.Customer {
  (users, gone) = (set_up_users(name), trader("gone-{name}", "Tiler"))
  _ = late_referral(signed_in(name), gone, title: "Miss")
  users.staff[0].send(removing(gone.id))
  users
}

// A decision works only once on each person, so the search above seldom finds one to make.
test "no decision of the chair's is missing a refusal" (seed: request_search.Seed) with scenarios {
  set_time_limit(5m)
  saved_above: [Str] = [
    "POST /_calls/late/remind",
    "POST /_calls/people/rename",
    "POST /_calls/progress/add_note",
    "POST /_calls/progress/move",
    "POST /_calls/progress/put_off",
    "POST /_calls/reset/set_password",
    "POST /_calls/sending/correct",
    "POST /_calls/sending/send",
    "POST /_calls/unanswered/remind",
  ]
  request_search.run(play, seed, set_up_decisions, except: saved_above, requests: 300)
}

fn set_up_decisions(name: Str) -> access_test.Customer {
  chair = signed_in("chair")
  applicants = ["a", "b", "c", "d", "e"].map(it => joined("{it}-{name}"))
  chair.send(Server.people.turn_down(id_of(chair, "b-{name}"), Seen.of(:applied)))
  chair.send(Server.people.admit(id_of(chair, "a-{name}"), seen_as("a-{name}", :applied)))

  id = chair.send(Server.people.invite("guest-{name}", "guest-{name}@example.com"))
  chair.send(Server.people.set_role(id, :chair))
  chair.send(removing(id))
  chair.send(Server.people.admit(id, seen_as("guest-{name}", :removed)))
  chair.send(Server.people.cancel_invitation(id))
  access_test.Customer {
    people: applicants[..3].map(it => it.client),
    staff: [chair.client],
    staff_only: ["/_calls/people/*", "/_calls/unanswered/*", "/_calls/late/list"],
  }
}

// This looks them up in a reply, where the search can follow the id.
fn id_of(chair: Actor, name: Str) -> Text {
  everyone = chair.send(Server.people.list())
  copy (everyone.first_where(it => it.email == "{name}@example.com") else panic("not listed")).id
}

// The first test keeps two pairs of members apart, and calls this for each. To it, a pair is a
// "customer".
fn set_up_users(name: Str) -> access_test.Customer {
  (sender, receiver) = (trader(name, "Plumber"), trader("tiler-{name}", "Tiler"))
  (signed_out, applicant, chair) = (joined("old-{name}"), joined("new-{name}"), signed_in("chair"))
  expect signed_out.client.post("/_calls/sign_out", "").status() == 204
  leaver = trader("left-{name}", "Tiler")
  for tiler in [receiver, leaver] { _ = refer(sender, tiler, "Tiler", name: "Mrs {name}") }

  invitee_id = chair.send(Server.people.invite("guest-{name}", "guest-{name}@example.com"))
  _ = chair.send(Server.people.rename(invitee_id, Edit.of("guest-{name}", "renamed-{name}")))
  chair.send(Server.people.cancel_invitation(invitee_id))
  make_every_move(sender, receiver, name)

  access_test.Customer {
    people: [sender.client, receiver.client, applicant.client],
    staff: [chair.client],
    staff_only: ["/_calls/people/*", "/_calls/unanswered/*", "/_calls/late/list"],
    refused: [(signed_out.client, "/_calls/account/me"), (applicant.client, only_for_members)],
    leavers: [(leaver.client, chair.new_call(removing(leaver.id)))],
  }
}

// The test can't make up these calls, so it copies them from here.
fn make_every_move(sender: Actor, receiver: Actor, name: Str) {
  move_through(receiver, refer(sender, receiver, "Tiler", name: "Mr {name}"), [
    :accepted, :lost, :accepted, :lost, :won,
  ])
  move_through(sender, refer(sender, receiver, "Tiler", name: "Ms {name}"), [:withdrawn])
  id = refer(sender, receiver, "Tiler", name: "Doc {name}")
  _ = sender.send(Server.sending.correct(id, Edit.of(lead("Doc {name}"), lead("Dr {name}"))))
  seen = Seen.of(Terms { status: :unanswered, customer: lead("Dr {name}") })
  receiver.send(Server.progress.move(id, seen, :declined, note: "Too far for {name}"))

  _ = late_referral(sender, receiver, title: "Sir")
  reminded = late_referral(sender, receiver, title: "Rev")
  sender.send(Server.late.remind(reminded))
  due = due_of(reminded, name)?.date else panic("it's accepted")
  receiver.send(Server.progress.put_off(reminded, Seen.of(due), on("03-10")))
}

// This goes back in time to accept it, since waiting a month would end everyone's session.
fn late_referral(sender: Actor, receiver: Actor, title: Str = "Mrs") -> Text {
  move_clock(-day * 32)
  id = refer(signed_in(sender.name), receiver, "Tiler", name: "{title} {sender.name}")
  move_through(signed_in(receiver.name), id, [:accepted])
  move_clock(day * 32)
  wait(3s)
  id
}

// An export that's added later has to refuse applicants too, unless it's listed here.
const only_for_members = """
  /_calls/* except /_calls/account/* /_calls/reset/* /_calls/session /_calls/sign_out
  /_calls/directory/my_business /_calls/directory/describe /_calls/home/overview
  """
