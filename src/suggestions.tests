import calls
import calls { Edit }
import test_tabs { BrowserTab, css }
import server/scenarios
import ./main { play }
import ./people
import ./referrals
import ./scenes {
  Actor, ann_and_bo, lead, move_through, refer, remove, signed_in, skip_to, trader, win,
}

with scenarios

fn tilers(member: Actor) -> List<Text> {
  member.send(Server.suggestions.for_trade("tiler"))
    .map(it => "{it.balance.partner} {it.balance.debt}")
}

test "the largest debt is first, and only other members in that trade are suggested" {
  play(() => {
    (ann, bo, cy) = (trader("ann", "Tiler"), trader("bo", "Tiler"), trader("cy", "Tiler"))
    (di, _, roofer) = (trader("di", "Tiler"), trader("ed", "Tiler"), trader("flo", "Roofer"))
    win(ann, bo, 1)
    win(cy, ann, 3)  // Cy has sent Ann the most, but has had most of them repaid.
    win(ann, cy, 2)
    win(di, ann, 2)
    win(roofer, ann, 4)
    expect tilers(ann) == ["di 2", "cy 1", "ed 0", "bo -1"]

    remove(di)
    expect tilers(ann) == ["cy 1", "ed 0", "bo -1"]
    expect ann.send(Server.suggestions.for_trade(each("", "Baker"))).is_empty()
  })
}

test "a tie goes to whoever has fewer open referrals from you, but those never outweigh a debt" {
  play(() => {
    (ann, cy, bo) = (trader("ann", "Plumber"), trader("cy", "Tiler"), trader("bo", "Tiler"))
    _ = refer(bo, ann, "Plumber")
    expect tilers(ann) == ["bo 0", "cy 0"]
    _ = refer(ann, bo, "Tiler")
    expect tilers(ann) == ["cy 0", "bo 0"]
    win(ann, cy, 1)
    expect tilers(ann) == ["bo 0", "cy -1"]
  })
}

test "names that tie go by character code" {
  play(() => {
    (ann, chair) = (trader("ann", "Plumber"), signed_in("chair"))
    for (login, name) in [("emile", "Émile"), ("souza", "de Souza"), ("zoe", "Zoe"), ("bo", "Bo")] {
      _ = chair.send(Server.people.rename(trader(login, "Tiler").id, Edit.of(login, name)))
    }

    expect tilers(ann) == ["Bo 0", "Zoe 0", "de Souza 0", "Émile 0"]
  })
}

test "a wanted trade that's longer than any trade is refused before it's compared" {
  play(() => {
    (ann, bo) = (trader("ann", "Plumber"), trader("bo", "é".repeat(40)))
    details = `{"name": "Mrs Patel", "phone": "555 0142", "email": "", "job": "Tiles"}`
    for size in [40, 41, 10_000] {
      trade = "\"trade\": \"{"É".repeat(size)}\""
      referral = "{trade}, \"receiver_id\": \"{bo.id}\", \"details\": {details}"
      for (call, fields) in [("suggestions/for_trade", trade), ("sending/send", referral)] {
        reply = ann.client.post("/_calls/{call}", "\{{fields}}")
        expect reply.status() == if size == 40 { 200 } else { 400 }
        expect reply.contains("40 characters") == (size > 40)
      }
    }
  })
}

// ## Through the page

fn agree_and_send(tab: BrowserTab) {
  tab.click("They're happy for me to pass this on")
  tab.click("Send referral")
}

test "a member picks from the suggestions, and is told what's missing" with test_tabs {
  play(() => {
    (ann, bo) = ann_and_bo()
    (_, di) = (trader("cy", "Tiler"), trader("di", "Tiler"))
    win(ann, bo, 1)
    win(di, ann, 2)
    _ = refer(ann, di, "Tiler")
    tab = ann.open_tab("/refer")
    tab.type("Customer's name", "Mr Quinn")
    tab.type("What they need", "A kitchen floor")
    tab.click("Tiler")
    expect tab.texts(css(".suggestion strong")) == ["di", "cy", "bo"]
    expect tab.texts(css(".suggestion .badge")) == ["You owe 2", "Level", "Owes you 1"]
    expect tab.texts(css(".suggestion .about")) == ["Already has 1 open referral from you."]

    agree_and_send(tab)
    expect tab.is_visible("Choose a trade, and who should have the job.")
    tab.click(css(".suggestion:nth-child(2) input"))
    tab.click("Send referral")
    expect tab.is_visible("Give a phone number or an email address, so that they can be reached.")
    tab.type("Email", "quinn@example.com")
    tab.click("Send referral")
    expect tab.is_visible("cy hasn't answered yet.") and tab.is_visible("quinn@example.com")
  })
}

test "fewer of your own late referrals breaks a tie, and never outweighs a debt" with test_tabs {
  play(() => {
    (ann, bo) = ann_and_bo()
    (cy, di, _) = (trader("cy", "Tiler"), trader("di", "Tiler"), trader("ed", "Roofer"))
    win(di, ann, 2)
    win(bo, ann, 1)
    win(cy, ann, 1)
    for (tiler, count) in [(di, 3), (bo, 1)] {
      for i in 0..count {
        move_through(tiler, refer(ann, tiler, "Tiler", name: "Mr {i}"), [:accepted])
      }
    }

    // This one will be late too, but Ann is its receiver.
    move_through(ann, refer(cy, ann, "Plumber"), [:accepted])
    skip_to("03-20")
    move_through(cy, refer(ann, cy, "Tiler"), [:accepted])
    _ = refer(ann, cy, "Tiler", name: "Mr Quinn")
    expect tilers(ann) == ["di 2", "bo 1", "cy 1"]

    skip_to("04-01")
    tab = signed_in("ann").open_tab("/refer?trade=Tiler")
    expect tab.texts(css(".suggestion strong")) == ["di", "cy", "bo"]
    expect tab.texts(css(".suggestion .about")) == [
      "Already has 3 open referrals from you. 3 late",
      "Already has 2 open referrals from you.",
      "Already has 1 open referral from you. 1 late",
    ]

    other = signed_in("ed").open_tab("/refer?trade=Tiler")
    expect other.texts(css(".suggestion strong")) == ["bo", "cy", "di"]
    expect other.count(css(".suggestion .about")) == 0
  })
}

test "a customer who was declined is passed on without being typed again" with test_tabs {
  play(() => {
    (ann, bo) = ann_and_bo()
    cy = trader("cy", "Tiler")
    id = refer(ann, bo, "Tiler")
    move_through(bo, id, [:declined])
    tab = ann.open_tab("/referrals/{id}")
    tab.click("Refer to someone else")
    tab.click(css(".suggestion:nth-child(2) input"))
    tab.click("Send referral")
    expect cy.send(Server.referrals.mine()).is_empty()
    agree_and_send(tab)
    expect cy.send(Server.referrals.mine()).map(it => it.customer) == [lead("Mrs Patel")]
  })
}

test "a link with a trade that's too long opens the form with none chosen" with test_tabs {
  play(() => {
    (ann, _) = ann_and_bo()
    tab = ann.open_tab("/refer?trade={"x".repeat(41)}")
    expect tab.is_visible("Choose a trade to see whom you owe most.")
  })
}

test "a member's card leads to the form with that member chosen" with test_tabs {
  play(() => {
    (ann, _) = ann_and_bo()
    _ = trader("cy", "Tiler")
    tab = ann.open_tab("/members")
    tab.click("Refer a customer to cy")
    expect tab.is_visible("Only you and cy will see these details.")
  })
}
