import test_tabs { css }
import server/scenarios { wait }
import ./main { play }
import ./scenes { ann_and_bo, joined, move_through, refer, signed_in }

with scenarios, test_tabs

test "the chair sees just the unanswered referrals, and which have waited three days" {
  play(() => {
    (ann, bo) = ann_and_bo()
    move_through(bo, refer(ann, bo, "Tiler", name: "Mr Quinn"), [:accepted])
    move_through(bo, refer(ann, bo, "Tiler"), [:declined])
    move_through(ann, refer(ann, bo, "Tiler"), [:withdrawn])
    _ = refer(ann, bo, "Tiler")
    wait(2m)
    _ = refer(bo, ann, "Plumber")
    wait(72h - 1m)

    desk = signed_in("chair").open_tab("/chair")
    expect desk.texts(css("tbody td:nth-child(-n+3)"))
      == ["bo", "ann", "Tiler", "ann", "bo", "Plumber"]
    expect desk.texts(css("tr:first-child .badge")) == ["Overdue"]
      and desk.count(css("td .badge")) == 1
    expect not desk.received_text().contains("Patel")
    expect ann.send(Server.unanswered.list()) fails e and e.kind is :forbidden

    _ = (joined("cy"), joined("di"))
    desk.visit("/")
    expect desk.texts(css("#desk-notice p"))
      == ["2 people are waiting to join. 1 referral is overdue for an answer."]
  })
}

test "the desk shows 25 unanswered referrals to a page" {
  play(() => {
    (ann, bo) = ann_and_bo()
    for i in 0..30 { _ = refer(ann, bo, "Tiler", name: "Mr {i}") }
    desk = signed_in("chair").open_tab("/chair")
    expect desk.count("Remind bo") == 25 and desk.screen().contains("1–25 of 30")
    desk.click("Next page")
    expect desk.count("Remind bo") == 5 and desk.screen().contains("26–30 of 30")
  })
}
