// The screens that show referrals, with a tab for each side.
import calls
import test_tabs { css }
import server/scenarios { becomes_true, wait }
import ./balances
import ./lifecycle { Status }
import ./main { play }
import ./scenes { ann_and_bo, debts_of, move_through, refer, remove, signed_in, trader }
import ./sending

with scenarios, test_tabs

test "the receiver accepts and wins a referral, and the sender's screen follows" {
  play(() => {
    (ann, bo) = ann_and_bo()
    address = "/referrals/{refer(ann, bo, "Tiler")}"
    (sender, receiver) = (ann.open_tab(address), bo.open_tab(address))
    expect sender.texts(css(".next-step button")) == ["Withdraw"]
    expect receiver.is_visible("Referred to you by ann on Mar 1, 2027 · Tiler")
    expect receiver.is_visible("Retile the bathroom") and receiver.is_visible("555 0142")

    receiver.click("Accept")
    receiver.type("Note", "I'm going on Friday.")
    for label in ["Add note", "It became paid work", "Confirm the win"] { receiver.click(label) }
    expect becomes_true(
      15s,
      () => sender.is_visible("This became paid work for bo, and you have the credit."),
    )
    expect sender.texts(css(".timeline p")) == [
      "ann sent the referral",
      "bo accepted it",
      "bo left a note",
      "I'm going on Friday.",
      "bo confirmed that it became paid work",
    ]
    expect receiver.count(css(".next-step button")) == 0
    expect signed_in("chair").open_tab(address).is_visible("That referral isn't in your book.")
  })
}

test "the sender corrects the details, and the receiver declines, with a reason or without" {
  play(() => {
    (ann, bo) = ann_and_bo()
    address = "/referrals/{refer(ann, bo, "Tiler")}"
    sender = ann.open_tab(address)
    sender.click("Correct the details")
    sender.type("Phone", "555 0199")
    sender.click("Save")

    (receiver, reason) = (bo.open_tab(address), each("", "I'm booked until May."))
    expect receiver.is_visible("555 0199") and not receiver.is_visible("Correct the details")
    receiver.click("Decline")
    receiver.type("Tell ann why, if you like", reason)
    receiver.click("Decline it")
    expect becomes_true(15s, () => sender.is_visible("bo can't take this on."))
    expect sender.texts(css(".note")).join("") == reason
  })
}

test "a receiver whose acceptance is overtaken is told that the referral was withdrawn" {
  play(() => {
    (ann, bo) = ann_and_bo()
    address = "/referrals/{refer(ann, bo, "Tiler")}"
    (sender, receiver) = (ann.open_tab(address), bo.open_tab(address))
    sender.click("Withdraw")
    receiver.set_network(:late_request(3s))
    receiver.click("Accept")
    sender.click("Withdraw it")
    wait(10s)
    expect receiver.is_visible("This referral has been withdrawn.")
    expect receiver.texts(css(".timeline p")) == ["ann sent the referral", "ann withdrew it"]
  })
}

test "a win counts once, whatever the network does" {
  play(() => {
    (ann, bo) = ann_and_bo()
    id = refer(ann, bo, "Tiler")
    move_through(bo, id, [:accepted])
    tab = bo.open_tab("/referrals/{id}")
    for label in ["It came to nothing", "It became paid work"] { tab.click(label) }
    tab.set_network(each(:lost_request(1), :lost_reply(1), :repeat(5s)))
    tab.click("Confirm the win")
    wait(45s)
    expect tab.is_visible("This became paid work, and ann has the credit.")
    expect bo.send(Server.balances.mine()).map(it => it.debt) == [1]
  })
}

test "the book lists a member's own referrals, newest first" {
  play(() => {
    (ann, bo) = ann_and_bo()
    cy = trader("cy", "Roofer")
    at_first = ann.open_tab("/referrals")
    expect at_first.is_visible("You haven't given or received any yet.")
    at_first.close()  // An open tab would make the waits slow.

    move_through(bo, refer(ann, bo, "Tiler"), [:accepted, :won])
    wait(24h)
    _ = (refer(cy, ann, "Plumber", name: "Mr Quinn"), refer(cy, bo, "Tiler", name: "Dr Ray"))
    wait(24h)
    move_through(ann, refer(bo, ann, "Plumber", name: "Ms Sato"), [:declined])

    tab = ann.open_tab("/referrals")
    expect tab.is_visible("1 given, 2 received")
    expect tab.texts(css("tbody td")).chunks(6).map(row => row.join(" | ")) == [
      "Ms Sato | Received | bo | Plumber | Mar 3, 2027 | Declined",
      "Mr Quinn | Received | cy | Plumber | Mar 2, 2027 | Unanswered",
      "Mrs Patel | Given | bo | Tiler | Mar 1, 2027 | Won",
    ]
    tab.click("Mr Quinn")
    expect tab.is_visible("Can you take this on? cy is waiting to hear.")
  })
}

test "a sender is told if the receiver of an open referral has left" {
  play(() => {
    (ann, bo) = ann_and_bo()
    id = refer(ann, bo, "Tiler")
    if each(false, true) { move_through(bo, id, [:accepted]) }
    remove(bo)

    tab = ann.open_tab("/referrals/{id}")
    expect tab.has_text(css(".next-step"), "bo has left the circle.")
    for label in ["Withdraw", "Withdraw it"] { tab.click(label) }
    expect tab.is_visible("Refer to someone else")
  })
}

test "a receiver is told that the sender has left, and can still win the job" {
  play(() => {
    (ann, bo) = ann_and_bo()
    id = refer(ann, bo, "Tiler")
    remove(ann)

    tab = bo.open_tab("/referrals/{id}")
    expect tab.texts(css(".next-step p"))
      == ["ann has left the circle, but you can still accept or decline."]
    expect tab.texts(css(".next-step button")) == ["Accept", "Decline"]
    for label in ["Accept", "It became paid work", "Confirm the win"] { tab.click(label) }
    expect debts_of(bo) == ["ann 1"]
  })
}

test "at no stage is either side told to expect anything of someone who has left" {
  path: List<Status> =
    each([], [:declined], [:withdrawn], [:accepted], [:accepted, :lost], [:accepted, :won])
  play(() => {
    (ann, bo) = ann_and_bo()
    id = refer(ann, bo, "Tiler")
    move_through(if path == [:withdrawn] { ann } else { bo }, id, path)
    (reader, leaver) = each((ann, bo), (bo, ann))
    tab = reader.open_tab("/referrals/{id}")
    expect not tab.has_text(css(".next-step"), "has left")

    remove(leaver)
    tab.reload()
    told = tab.texts(css(".next-step p"))[0]
    for words in ["waiting", "yet", "will"] { expect not told.contains(words) }
  })
}

test "a referral's title names the other member, since a browser keeps its titles" {
  play(() => {
    (ann, bo) = ann_and_bo()
    address = "/referrals/{refer(ann, bo, "Tiler")}"
    expect ann.open_tab(address).title() == "Referral to bo"
    expect bo.open_tab(address).title() == "Referral from ann"
  })
}

test "a phone number's link dials that number, and anything else is only shown" {
  (phone, link): (business.Phone, Text?) = each(
    ("+44 (0)20 7946 0958", some("tel:+442079460958")),
    ("555 0142", some("tel:5550142")),
    ("555 0142 after 6", none),
    ("**21*5550199#", none),
  )
  play(() => {
    (ann, bo) = ann_and_bo()
    details = Customer { name: "Mrs Patel", phone, job: "Tiles" }
    tab = bo.open_tab("/referrals/{ann.send(Server.sending.send(bo.id, "Tiler", details))}")
    expect tab.is_visible(phone)
    anchor = css(".customer a")
    expect if link is none { tab.count(anchor) == 0 } else { tab.attribute(anchor, "href") == link }
  })
}

test "both forms refuse an unusable address at its field, and check nothing more" {
  play(() => {
    (ann, bo) = ann_and_bo()
    tab = ann.open_tab("/refer?trade=Tiler&to={bo.id}")
    tab.type("Customer's name", "Mrs Patel")
    tab.type("What they need", "Tiles")
    tab.click("They're happy for me to pass this on")
    for (button, usable) in [("Send referral", "p@example.com"), ("Save", "zoë@example.com")] {
      tab.type("Email", "p@")
      tab.click(button)
      expect tab.attribute("Email", "aria-invalid") == "true"
      expect tab.texts(css(".field-pair .field-error"))
        == ["Enter an address such as name@example.com, with no spaces."]

      tab.type("Email", usable)
      tab.click(button)
      expect tab.texts(css(".customer a")) == [usable]
      tab.click("Correct the details")
    }

    expect tab.texts(css(".timeline p"))
      == ["ann sent the referral", "ann corrected the customer's details"]
  })
}

test "both forms drop the spaces around an address, and refuse one inside it" {
  play(() => {
    (ann, bo) = ann_and_bo()
    tab = ann.open_tab("/refer?trade=Tiler&to={bo.id}")
    tab.type("Customer's name", "Mrs Patel")
    tab.type("Phone", "555 0142")
    tab.type("What they need", "Tiles")
    tab.click("They're happy for me to pass this on")
    for (button, typed, saved) in [
      ("Send referral", "p@example.com ", "p@example.com"),
      ("Save", " ", ""),
      ("Save", "p@example.com ", "p@example.com"),
      ("Save", " \u{a0}q@example.com", "q@example.com"),
    ] {
      tab.type("Email", "p q@example.com")
      tab.click(button)
      expect tab.attribute("Email", "aria-invalid") == "true"

      tab.type("Email", typed)
      tab.click(button)
      expect ann.send(Server.referrals.mine()).map(it => it.customer.email) == [saved]
      tab.click("Correct the details")
    }
  })
}

test "an email address is a link to write to, unless it's too odd to be one" {
  (email, link): (customer.Email, Text?) =
    each(("p@example.com", some("mailto:p@example.com")), ("p@example.com,", none))
  play(() => {
    (ann, bo) = ann_and_bo()
    details = Customer { name: "Mrs Patel", email, job: "Tiles" }
    tab = bo.open_tab("/referrals/{ann.send(Server.sending.send(bo.id, "Tiler", details))}")
    expect tab.is_visible(email)
    anchor = css(".customer a")
    expect if link is none { tab.count(anchor) == 0 } else { tab.attribute(anchor, "href") == link }
  })
}

test "a search finds a customer, and stays as it is after Enter" {
  play(() => {
    (ann, bo) = ann_and_bo()
    _ = (refer(ann, bo, "Tiler"), refer(ann, bo, "Tiler", name: "Mr Quinn"))
    tab = ann.open_tab("/referrals")
    tab.type("Search", "Mrs Patel")
    if each(false, true) { tab.press_in("Search", "enter") }
    wait(1s)
    expect tab.texts(css("tbody a")) == ["Mrs Patel"] and tab.address() == "/referrals"
    tab.click("Mrs Patel")
    expect tab.is_visible("Retile the bathroom")
  })
}
