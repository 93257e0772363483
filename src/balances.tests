import tasks
import test_tabs { css }
import server/scenarios { kill, start }
import ./main { play }
import ./scenes { Actor, ann_and_bo, debts_of, move_through, moving, refer, trader, win }

with scenarios

fn figures(member: Actor) -> List<Text> {
  member.send(Server.balances.mine())
    .map(it => "{it.partner}: gave {it.given}, got {it.received}, owe {it.debt}")
}

test "only a won referral counts, and it counts for its sender" {
  play(() => {
    (ann, bo) = ann_and_bo()
    _ = refer(ann, bo, "Tiler", name: "Unanswered")
    move_through(bo, refer(ann, bo, "Tiler", name: "Accepted"), [:accepted])
    move_through(bo, refer(ann, bo, "Tiler"), [:declined])
    move_through(ann, refer(ann, bo, "Tiler"), [:withdrawn])
    lost = refer(ann, bo, "Tiler")
    move_through(bo, lost, [:accepted, :lost])
    expect figures(ann).is_empty() and figures(bo).is_empty()

    move_through(bo, lost, [:won])
    expect figures(ann) == ["bo: gave 1, got 0, owe -1"]
    expect figures(bo) == ["ann: gave 0, got 1, owe 1"]
  })
}

test "a customer who was lost and passed on can be won by both members" {
  play(() => {
    (ann, bo) = ann_and_bo()
    (cy, lost) = (trader("cy", "Tiler"), refer(ann, bo, "Tiler"))
    move_through(bo, lost, [:accepted, :lost])
    move_through(cy, refer(ann, cy, "Tiler"), [:accepted, :won])
    move_through(bo, lost, [:won])
    expect debts_of(bo) == ["ann 1"] and debts_of(cy) == ["ann 1"]
  })
}

test "a win that's recorded from four devices at once counts once" {
  play(() => {
    simulate(only: [], () => {
      (ann, bo) = ann_and_bo()
      id = refer(ann, bo, "Tiler")
      move_through(bo, id, [:accepted])
      winning = moving(bo, id, :won)
      expect tasks.map_index(4, _ => bo.post_call(winning).status()).sorted()
        == [200, 403, 403, 403]
      expect figures(bo) == ["ann: gave 0, got 1, owe 1"]
    })
  })
}

test "a win counts once through a crash, a failing disk and a restart" {
  play(() => {
    (ann, bo) = ann_and_bo()
    id = refer(ann, bo, "Tiler")
    move_through(bo, id, [:accepted])
    (same_call, winning) =
      (bo.client.with_header("idempotency-key", "the-win"), moving(bo, id, :won))
    _ = simulate(() => same_call.post_call(winning))
    same_call.send(winning)
    kill()
    start([])
    expect bo.send(winning) fails e and e.message.contains("already been recorded as won")
    expect figures(bo) == ["ann: gave 0, got 1, owe 1"]
  })
}

test "the page shows a member's own balances, and each pair once" with test_tabs {
  play(() => {
    (ann, bo) = ann_and_bo()
    (cy, di) = (trader("cy", "Roofer"), trader("di", "Baker"))
    expect ann.open_tab("/balances").has_text(css(".empty"), "has been won yet")
    win(ann, bo, 4)
    win(bo, ann, 1)
    win(cy, ann, 2)
    win(cy, di, 1)
    win(di, cy, 1)

    tab = ann.open_tab("/balances")
    expect tab.texts(css(".seesaws strong")) == ["cy", "bo"]
    expect tab.texts(css(".seesaws .badge")) == ["You owe 2", "Owes you 3"]
    expect tab.texts(css(".seesaws .from-them")) == ["2", "1"]
    expect tab.texts(css(".seesaws .from-you")) == ["0", "4"]
    for (bar, width) in [("li:first-child .from-them", "40%"), ("li:last-child .from-you", "80%")] {
      expect tab.attribute(css("{bar} .bar"), "style")?.contains(width) == true
    }

    tab.click("Whole circle")
    cells = tab.texts(css("tbody td"))
    expect cells[..8] == ["bo owes ann", "4", "1", "3", "ann owes cy", "2", "0", "2"]
    expect cells[8] is "cy is level with di" | "di is level with cy"
      and cells[9..] == ["1", "1", "0"]
  })
}
