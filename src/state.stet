// What the server saves. Rows are held in memory, and each change is synced to a log on disk before
// the reply is sent. rules.stet has the rules that every change has to follow.
import server/members
import server/saved_state
import server/store
import ./business { Business }
import ./roles { Role }
import ./rules

// A form shows the message that follows each `where`.
pub type UserName = Text
  where not it.is_blank() and it.char_count() <= 100, "Enter a name of up to 100 characters."

pub type Standing = applied | admitted | turned_down | removed

// Others are shown a person's name, and never the address that they sign in with.
pub data Person { name: UserName, standing: Standing }

pub type State {
  pub people: store.Table<Text, Person> = store.Table(),        // by account id
  pub businesses: store.Table<Text, Business> = store.Table(),  // by their owner's id
}

pub State is store.Tables

pub const database = saved_state.Database<State>.new()

// Users sign in with an email address that they've shown is theirs. Their session is in a cookie.
pub const store_options: saved_state.Options = saved_state.Options {
  members: members.Options {
    token_transport: :cookie,
    names: :confirmed_emails,
    top_role: Role.chair.rank(),  // This lets a new chair stand the old one down.
  },
}

pub State is saved_state.Stored {
  keeps_members = true
  keeps_jobs = true
  staff_role = Role.chair.rank()

  // This runs after every change, and nothing is saved if a rule is broken. Each `proved require`
  // has `stet prove` show that no mutation, job or sign-up can break that rule.
  fn rules(before: State, after: State, edit tx: saved_state.Tx) {
    kept_admissions = tx.keeps_rule(
      "only the chair decides who is in the circle",
      tx.role >= Role.chair.rank() or rules.only_applies_or_renames(before, after, tx.user_id),
    )
    proved require kept_admissions

    kept_businesses = tx.keeps_rule(
      "only its owner describes a business",
      rules.only_describes_own_business(before, after, tx.user_id),
    )
    proved require kept_businesses
  }
}

pub fn State.is_member(self, id: Str) -> Bool { @people.get(id)?.standing == :admitted }
