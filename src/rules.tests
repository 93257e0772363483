// These tests break each rule on purpose. The mutations never do, so nothing else would notice if
// one were weakened.
import server/saved_state
import ./business { Business }
import ./roles { Role }
import ./state { Person, Standing }

// Ann, Bo, Cy and the chair are members, and Di has applied.
fn circle() -> State {
  var db = State {}
  for id in ["ann", "bo", "cy", "chair"] { set_standing(edit db, id, :admitted) }
  set_standing(edit db, "di", :applied)
  db
}

fn set_standing(edit db: State, id: Str, standing: Standing) {
  db.people.put(id, Person { name: "Someone", standing })
}

fn is_allowed(before: State, actor: Str, make_edit: fn(edit State)) -> Bool {
  role: Role = if actor == "chair" { :chair } else { :member }
  var after = copy before, tx = saved_state.fake_tx(actor, Moment.epoch(), role.rank())
  make_edit(edit after)
  saved_state.run_rules(before, after, edit tx)
  tx.broken_rule is none
}

test "only the chair decides who is in the circle" {
  expect is_allowed(circle(), "ed", db => set_standing(edit db, "ed", :applied))
  expect not is_allowed(circle(), "ed", db => set_standing(edit db, "ed", :admitted))

  actor = each("ann", "di", "chair")
  is_chair = actor == "chair"
  expect is_allowed(circle(), actor, db => set_standing(edit db, "di", :admitted)) == is_chair
  expect is_allowed(circle(), actor, db => set_standing(edit db, "bo", :removed)) == is_chair
  expect is_allowed(circle(), actor, db => db.people.remove("di")) == is_chair
}

test "only its owner describes a business" {
  (actor, pipes) = (each("ann", "bo", "chair"), Business { name: "Pipes", trades: ["Plumber"] })
  expect is_allowed(circle(), actor, db => db.businesses.put("ann", pipes)) == (actor == "ann")
}
