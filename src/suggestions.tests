import calls { Seen }
import test_tabs { BrowserTab, css }
import server/scenarios { TestClient }
import ./main { play }
import ./people
import ./referrals
import ./scenes { lead, move_through, refer, signed_in, skip_to, trader, win }

with scenarios

fn tilers(member: TestClient) -> List<Text> {
  member.send(Server.suggestions.for_trade("tiler"))
    .map(it => "{it.balance.partner} {it.balance.debt}")
}

test "the largest debt is first, and only other members in that trade are suggested" {
  play(() => {
    (ann, bo, cy) = (trader("ann", "Tiler"), trader("bo", "Tiler"), trader("cy", "Tiler"))
    (di, _, roofer) = (trader("di", "Tiler"), trader("ed", "Tiler"), trader("flo", "Roofer"))
    win(ann, bo, 1)
    win(cy, ann, 3)  // Cy has sent Ann the most, but has had most of them repaid.
    win(ann, cy, 2)
    win(di, ann, 2)
    win(roofer, ann, 4)
    expect tilers(ann.0) == ["di 2", "cy 1", "ed 0", "bo -1"]

    signed_in("chair").send(Server.people.remove(di.1, Seen.of(:admitted)))
    expect tilers(ann.0) == ["cy 1", "ed 0", "bo -1"]
    expect ann.0.send(Server.suggestions.for_trade(each("", "Baker"))).is_empty()
  })
}

test "a tie goes to whoever has fewer open referrals from you, but those never outweigh a debt" {
  play(() => {
    (ann, cy, bo) = (trader("ann", "Plumber"), trader("cy", "Tiler"), trader("bo", "Tiler"))
    _ = refer(bo.0, ann.1, "Plumber")
    expect tilers(ann.0) == ["bo 0", "cy 0"]
    _ = refer(ann.0, bo.1, "Tiler")
    expect tilers(ann.0) == ["cy 0", "bo 0"]
    win(ann, cy, 1)
    expect tilers(ann.0) == ["bo 0", "cy -1"]
  })
}

test "a wanted trade that's longer than any trade is refused before it's compared" {
  play(() => {
    ((ann, _), (_, bo_id)) = (trader("ann", "Plumber"), trader("bo", "é".repeat(40)))
    details = `{"name": "Mrs Patel", "phone": "555 0142", "email": "", "job": "Tiles"}`
    for size in [40, 41, 10_000] {
      trade = "\"trade\": \"{"É".repeat(size)}\""
      referral = "{trade}, \"receiver_id\": \"{bo_id}\", \"details\": {details}"
      for (call, fields) in [("suggestions/for_trade", trade), ("sending/send", referral)] {
        reply = ann.post("/_calls/{call}", "\{{fields}}")
        expect reply.status() == if size == 40 { 200 } else { 400 }
        expect reply.contains("40 characters") == (size > 40)
      }
    }
  })
}

// ## Through the page

fn agree_and_send(tab: BrowserTab) {
  tab.click("They're happy for me to pass this on")
  tab.click("Send referral")
}

test "a member picks from the suggestions, and is told what's missing" with test_tabs {
  play(() => {
    (ann, bo, _, di) = (
      trader("ann", "Plumber"),
      trader("bo", "Tiler"),
      trader("cy", "Tiler"),
      trader("di", "Tiler"),
    )
    win(ann, bo, 1)
    win(di, ann, 2)
    _ = refer(ann.0, di.1, "Tiler")
    tab = ann.0.open_tab("/refer")
    tab.type("Customer's name", "Mr Quinn")
    tab.type("What they need", "A kitchen floor")
    tab.click("Tiler")
    expect tab.texts(css(".suggestion strong")) == ["di", "cy", "bo"]
    expect tab.texts(css(".suggestion .badge")) == ["You owe 2", "Level", "Owes you 1"]
    expect tab.texts(css(".suggestion .about")) == ["Already has 1 open referral from you."]

    agree_and_send(tab)
    expect tab.is_visible("Choose a trade, and who should have the job.")
    tab.click(css(".suggestion:nth-child(2) input"))
    tab.click("Send referral")
    expect tab.is_visible("Give a phone number or an email address, so that they can be reached.")
    tab.type("Email", "quinn@example.com")
    tab.click("Send referral")
    expect tab.is_visible("cy hasn't answered yet.") and tab.is_visible("quinn@example.com")
  })
}

test "fewer of your own late referrals breaks a tie, and never outweighs a debt" with test_tabs {
  play(() => {
    (ann, _) = (trader("ann", "Plumber"), trader("ed", "Roofer"))
    (bo, cy, di) = (trader("bo", "Tiler"), trader("cy", "Tiler"), trader("di", "Tiler"))
    win(di, ann, 2)
    win(bo, ann, 1)
    win(cy, ann, 1)
    for (tiler, count) in [(di, 3), (bo, 1)] {
      for i in 0..count {
        move_through(tiler.0, refer(ann.0, tiler.1, "Tiler", name: "Mr {i}"), [:accepted])
      }
    }

    // This one will be late too, but Ann is its receiver.
    move_through(ann.0, refer(cy.0, ann.1, "Plumber"), [:accepted])
    skip_to("03-20")
    move_through(cy.0, refer(ann.0, cy.1, "Tiler"), [:accepted])
    _ = refer(ann.0, cy.1, "Tiler", name: "Mr Quinn")
    expect tilers(ann.0) == ["di 2", "bo 1", "cy 1"]

    skip_to("04-01")
    tab = signed_in("ann").open_tab("/refer?trade=Tiler")
    expect tab.texts(css(".suggestion strong")) == ["di", "cy", "bo"]
    expect tab.texts(css(".suggestion .about")) == [
      "Already has 3 open referrals from you. 3 late",
      "Already has 2 open referrals from you.",
      "Already has 1 open referral from you. 1 late",
    ]

    other = signed_in("ed").open_tab("/refer?trade=Tiler")
    expect other.texts(css(".suggestion strong")) == ["bo", "cy", "di"]
    expect other.count(css(".suggestion .about")) == 0
  })
}

test "a customer who was declined is passed on without being typed again" with test_tabs {
  play(() => {
    ((ann, _), (bo, bo_id), (cy, _)) =
      (trader("ann", "Plumber"), trader("bo", "Tiler"), trader("cy", "Tiler"))
    id = refer(ann, bo_id, "Tiler")
    move_through(bo, id, [:declined])
    tab = ann.open_tab("/referrals/{id}")
    tab.click("Refer to someone else")
    tab.click(css(".suggestion:nth-child(2) input"))
    tab.click("Send referral")
    expect cy.send(Server.referrals.mine()).is_empty()
    agree_and_send(tab)
    expect cy.send(Server.referrals.mine()).map(it => it.customer) == [lead("Mrs Patel")]
  })
}

test "a link with a trade that's too long opens the form with none chosen" with test_tabs {
  play(() => {
    ((ann, _), _) = (trader("ann", "Plumber"), trader("bo", "Tiler"))
    tab = ann.open_tab("/refer?trade={"x".repeat(41)}")
    expect tab.is_visible("Choose a trade to see whom you owe most.")
  })
}

test "a member's card leads to the form with that member chosen" with test_tabs {
  play(() => {
    ((ann, _), _, _) = (trader("ann", "Plumber"), trader("bo", "Tiler"), trader("cy", "Tiler"))
    tab = ann.open_tab("/members")
    tab.click("Refer a customer to cy")
    expect tab.is_visible("Only you and cy will see these details.")
  })
}
