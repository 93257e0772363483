// Following up an accepted referral. A session lasts 30 days, so people sign in for each step.
import test_tabs { css }
import time
import server/scenarios { checkpoint, move_clock, wait }
import ./account { signed_in }
import ./directory { trader }
import ./lifecycle { Status }
import ./main { play }
import ./progress { move_through }
import ./referrals { Due }
import ./sending { refer }

with scenarios

// A day in 2027, such as "04-02".
pub fn on(day: Str) -> time.Date { time.Date.parse("2027-{day}") else panic("not a date") }

// Sets the server's clock, and gives its jobs time to notice.
pub fn skip_to(day: Str, time_of_day: Duration = 9h) {
  move_clock(Duration.from_ms((on(day).start_of_day() + time_of_day).ms() - checkpoint().at))
  wait(3s)
}

pub data Scene { id: Text, ann_id: Text, bo_id: Text }

// Ann sends Bo a referral on 1 March, and he accepts it on 3 March.
pub fn accepted_in_march() -> Scene {
  ((ann, ann_id), (bo, bo_id)) = (trader("ann", "Plumber"), trader("bo", "Tiler"))
  id = refer(ann, bo_id, "Tiler")
  expect due_of(id) is none
  skip_to("03-03")
  move_through(bo, id, [:accepted])
  Scene { id, ann_id, bo_id }
}

pub fn due_of(id: Str, reader: Str = "ann") -> Due? {
  signed_in(reader).send(Server.referrals.one(id)).summary.due
}

test "both sides see the due date on both screens, and that it's late from the next midnight"
    with test_tabs {
  play(() => {
    id = accepted_in_march().id
    for (day, time_of_day, badge) in [("04-02", 23h + 59m, ""), ("04-03", 0s, " Late")] {
      skip_to(day, time_of_day)
      for name in ["ann", "bo"] {
        tab = signed_in(name).open_tab("/", browser: "{name} {day}")
        expect tab.texts(css(".queue .due")) == ["Outcome due Apr 2, 2027{badge}"]
        tab.visit("/referrals/{id}")
        expect tab.texts(css(".due")) == ["Outcome due Apr 2, 2027{badge}"]
        tab.close()
      }
    }
  })
}

test "the 30 days are counted from the day of acceptance in UTC, whatever the hour" {
  play(() => {
    ((ann, _), (bo, bo_id)) = (trader("ann", "Plumber"), trader("bo", "Tiler"))
    id = refer(ann, bo_id, "Tiler")
    skip_to("03-03", each(0s, 23h + 59m))
    move_through(bo, id, [:accepted])
    expect due_of(id) == Due { date: on("04-02"), is_late: false }
  })
}

test "a referral in any other status has no due date" {
  path: List<Status> = each([], [:declined], [:withdrawn], [:accepted, :lost], [:accepted, :won])
  play(() => {
    ((ann, _), (bo, bo_id)) = (trader("ann", "Plumber"), trader("bo", "Tiler"))
    id = refer(ann, bo_id, "Tiler")
    move_through(if path == [:withdrawn] { ann } else { bo }, id, path)
    skip_to("06-01")
    expect due_of(id) is none and due_of(id, "bo") is none
  })
}
