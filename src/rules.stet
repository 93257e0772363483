// The tests behind `State.rules`. Each compares the State before and after a change that `actor`
// made. They share no helpers with the mutations, so one mistake can't get into both.
import ./state { State }

// This is all that someone other than the chair may do to the list of people.
pub fn only_applies_or_renames(before: State, after: State, actor: Str) -> Bool {
  after.people.all_changes(before.people, (id, old_person, new_person) => {
    id == actor and new_person?.standing == (old_person?.standing else :applied)
  })
}

pub fn only_describes_own_business(before: State, after: State, actor: Str) -> Bool {
  after.businesses.all_changes(before.businesses, (id, _, _) => id == actor)
}
