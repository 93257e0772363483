import test_tabs { css }
import server/scenarios { wait }
import ./main { play }
import ./progress
import ./scenes { ann_and_bo, joined, move_through, refer, signed_in, trader, win }

with scenarios, test_tabs

test "the first screen has a member's totals, debts and open referrals" {
  play(() => {
    (ann, bo) = ann_and_bo()
    cy = trader("cy", "Roofer")
    win(ann, bo, 5)
    win(bo, ann, 1)
    win(cy, ann, 2)
    _ = (refer(bo, ann, "Plumber", name: "First"), refer(cy, ann, "Plumber", name: "Second"))
    move_through(ann, refer(bo, ann, "Plumber", name: "Taken on"), [:accepted])
    _ = refer(ann, bo, "Tiler", name: "Sent")
    move_through(cy, refer(ann, cy, "Roofer", name: "Quoted"), [:accepted])
    move_through(cy, refer(ann, cy, "Roofer", name: "Gone"), [:accepted, :lost])

    tab = ann.open_tab("/")
    expect tab.texts(css(".stats dd")) == ["5", "3", "2", "4"]
    expect tab.texts(css("#to-answer a")) == ["First", "Second"]
    expect tab.texts(css("#to-settle a")) == ["Taken on"]
    expect tab.texts(css("#sent a")) == ["Sent", "Quoted"]
    expect tab.texts(css("#debts li > *")) == ["cy", "You owe 2"]
    expect tab.count(css("#news li")) == 5
  })
}

test "the news has what the other side did last, newest first" {
  play(() => {
    (ann, bo) = ann_and_bo()
    (older, newer) =
      (refer(ann, bo, "Tiler", name: "Older"), refer(ann, bo, "Tiler", name: "Newer"))
    move_through(bo, newer, [:declined])
    wait(2h)
    bo.send(Server.progress.add_note(older, "Is it urgent?"))
    wait(1h)
    _ = refer(ann, bo, "Tiler")

    tab = ann.open_tab("/")
    expect tab.texts(css("#news a")) == ["Older", "Newer"]
    expect tab.texts(css("#news small"))
      == ["bo left a note · 1 hour ago", "bo declined it · 3 hours ago"]
    expect bo.open_tab("/").count(css("#news li")) == 0
  })
}

test "a new circle's chair is told what to do first" {
  play(() => {
    tab = signed_in("chair").open_tab("/")
    expect tab.is_visible("List your business")
      and tab.texts(css(".stats dd")) == ["0", "0", "0", "0"]
    tab.click("Refer a customer")
    expect tab.has_text(css(".empty"), "There's nobody to refer to")
  })
}

test "an applicant gets no overview" {
  play(() => { expect joined("ann").send(Server.home.overview()) is none })
}

test "Home opens the first screen, from the side bar and from a phone's bottom bar" {
  width = each(390, 1280)
  play(() => {
    (ann, bo) = ann_and_bo()
    (id, tab) = (refer(ann, bo, "Tiler"), bo.open_tab("/"))
    tab.resize(width, 800)
    expect (tab.bounding_box(css("nav a", text: "Home")).y > 700.0) == (width == 390)
    for address in [
      "/refer",
      "/referrals",
      "/referrals/{id}",
      "/balances",
      "/members",
      "/account",
    ] {
      tab.visit(address)
      tab.click("Home")
      expect tab.is_visible("Hello, bo") and tab.texts(css("#to-answer a")) == ["Mrs Patel"]
      expect tab.texts(css("nav [aria-current=page]")) == ["Home"]
    }
  })
}
