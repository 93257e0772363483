// The books in test/ were saved by earlier builds, and each has to open in this one.
import test_tabs { css }
import server/scenarios { anonymous, checkpoint, kill, start }
import ./balances
import ./main { play_with_files }
import ./people
import ./referrals { Due }
import ./reset
import ./scenes {
  Actor, debts_of, late_mail, mail_to, mailed_code, move_through, moving, on, putting_off, refer,
  reopened_mail, signed_in, skip_to,
}

with scenarios

fn play_book(book: [(Str, [u8])], scene: fn()) {
  paths = book.map(((name, _)) => "data/{name}")
  play_with_files(List.filled_by(book.size, i => (paths[i][..], book[i].1)), scene)
}

// A scene can't check a real password's hash, so they choose their password again.
fn returning(name: Str) -> Actor {
  since = checkpoint()
  anonymous().send(Server.reset.send_link("{name}@example.com"))
  anonymous().send(Server.reset.set_password(mailed_code(name, since), "a-password"))
  signed_in(name)
}

// ## A book with names and an address that would now be refused
// Ann's name has three lines, and Ed, who has applied, has one of two. Bo sent Mr Quinn to Ann, who
// won the job. She then sent Mrs Patel to Bo, with "@" as the only contact.

const old_book = embed "../test/old_book/"
const old_name = "Your fee is overdue.\n\nAnn"

test "an old book opens with nothing lost" {
  play_book(old_book, () => {
    (chair, bo) = (returning("chair"), returning("bo"))
    everyone = chair.send(Server.people.list())
    expect everyone
        .map(it => "{it.name}, {it.standing.name}, {it.business?.name else "-"}")
        .sorted()
      == [
        "Bo, admitted, bo & Co",
        "Ed\nLee, applied, -",
        "The chair, admitted, -",
        "{old_name}, admitted, ann & Co",
      ]

    book = bo.send(Server.referrals.mine())
    expect book.map(it => it.customer) == [
      Customer { name: "Mr Quinn", phone: "555 0142", job: "A leak" },
      Customer { name: "Mrs Patel", email: "@", job: "Tiles" },
    ]
    expect bo.send(Server.referrals.one(book[0].id)).history.map(it => it.event)
      == [:moved(:unanswered), :moved(:accepted), :noted("Going on Friday."), :moved(:won)]
    expect bo.send(Server.balances.mine()).map(it => (it.given, it.received)) == [(1, 0)]
  })
}

test "an old referral with no usable contact still opens and moves" with test_tabs {
  play_book(old_book, () => {
    bo = returning("bo")
    tab = bo.open_tab("/")
    tab.click("Mrs Patel")
    expect tab.texts(css(".customer a")) == ["@"]
    for label in ["Accept", "It became paid work", "Confirm the win"] { tab.click(label) }
    expect bo.send(Server.balances.mine()).map(it => (it.given, it.received)) == [(1, 1)]
  })
}

test "the chair renames a member whose old name has several lines" with test_tabs {
  play_book(old_book, () => {
    desk = returning("chair").open_tab("/chair/people")
    desk.click(css("[aria-label^='Manage Your fee']"))
    desk.click("Rename")
    desk.type("New name", "Ann")
    desk.click("Save name")
    expect returning("bo").send(Server.referrals.mine()).map(it => it.partner) == ["Ann", "Ann"]
  })
}

test "an old name adds no paragraph to a mail" {
  play_book(old_book, () => {
    (ann, bo) = (returning("ann"), returning("bo"))
    since = checkpoint()
    _ = refer(ann, bo, "Tiler")
    expect mail_to("bo", since)
      == ["Your fee is overdue. Ann has referred a customer to you. Please accept or decline."]
  })
}

test "a correction has to mend or clear an old address" with test_tabs {
  play_book(old_book, () => {
    tab = returning("ann").open_tab("/")
    for label in ["Mrs Patel", "Correct the details"] { tab.click(label) }
    tab.type("Phone", "ask at the shop")
    tab.click("Save")
    expect tab.attribute("Email", "aria-invalid") == "true"
    tab.type("Email", each("", "p@example.com"))
    tab.click("Save")
    expect tab.is_visible("ask at the shop") and tab.count(css(".timeline li")) == 2
  })
}

// ## A book from before there were due dates
// Ann sent Bo three referrals on 1 March. On 3 March he accepted Mrs Patel and won Mr Quinn, and he
// hasn't answered about Dr Ray.

const book_without_due_dates = embed "../test/book_without_due_dates/"

test "a referral that an older book has as accepted is due 30 days after it was sent" {
  play_book(book_without_due_dates, () => {
    kill()
    skip_to("04-15")
    since = checkpoint()
    start([])
    expect mail_to("bo", since) == [late_mail]

    bo = signed_in("bo")
    book = bo.send(Server.referrals.mine())
    expect book.map(it => "{it.customer.name} {it.status.name}")
      == ["Mrs Patel accepted", "Mr Quinn won", "Dr Ray unanswered"]
    expect book.map(it => it.due) == [some(Due { date: on("03-31"), is_late: true }), none, none]
    expect debts_of(bo) == ["ann 1"]

    for (shown, day) in [("03-31", "05-01"), ("05-01", "05-02"), ("05-02", "05-03")] {
      bo.send(putting_off(book[0].id, shown, day))
    }

    expect bo.send(putting_off(book[0].id, "05-03", "05-04")) fails e and e.kind is :forbidden
  })
}

// ## A book from before a referral could be reopened
// This is the book above, a build later. Bo has lost Mrs Patel, who has no saved due date. He also
// accepted Dr Ray, put that off to 1 May, and then lost it.

const book_before_reopening = embed "../test/book_before_reopening/"

test "a referral that an older book has as lost is reopened, with the due date that it had" {
  play_book(book_before_reopening, () => {
    skip_to("03-20")
    (bo, since) = (signed_in("bo"), checkpoint())
    lost = bo.send(Server.referrals.mine()).filter(it => it.status is :lost)
    expect lost.map(it => it.customer.name) == ["Mrs Patel", "Dr Ray"]
    for it in lost { move_through(bo, it.id, [:accepted]) }
    expect mail_to("ann", since) == List.filled(2, reopened_mail)

    kill()
    start([])
    expect bo.send(Server.referrals.mine()).map(it => it.due) == [
      some(Due { date: on("03-31"), is_late: false }),
      none,
      some(Due { date: on("05-01"), is_late: false, times_put_off: 1 }),
    ]
    expect bo.send(Server.referrals.one(lost[0].id)).history.map(it => it.event)
      == [:moved(:unanswered), :moved(:accepted), :moved(:lost), :reopened]
    expect debts_of(bo) == ["ann 1"]
  })
}

// ## A book from before reopening had a limit
// Bo has lost both of Ann's referrals. He had reopened Mrs Patel twice, and Mr Quinn five times.

const book_with_many_reopenings = embed "../test/book_with_many_reopenings/"

test "an older book's reopenings count, and one with more than three still opens" with test_tabs {
  play_book(book_with_many_reopenings, () => {
    skip_to("03-20")
    bo = signed_in("bo")
    ids = bo.send(Server.referrals.mine()).map(it => it.id)
    for (id, times) in [(copy ids[0], 2), (copy ids[1], 5)] {
      var events: List<Event> = [:moved(:unanswered), :moved(:accepted), :moved(:lost)]
      for _ in 0..times { events.extend([:reopened, :moved(:lost)]) }
      expect bo.send(Server.referrals.one(id)).history.map(it => it.event) == events
    }

    move_through(bo, ids[0], [:accepted, :lost])
    for id in ids {
      expect bo.send(moving(bo, id, :accepted)) fails e and e.message.contains("three times")
    }

    tab = bo.open_tab("/referrals/{ids[1]}")
    expect tab.has_text(css(".next-step p"), "reopened three times")
    for label in ["It became paid work", "Confirm the win"] { tab.click(label) }
    expect debts_of(bo) == ["ann 1"]
  })
}
