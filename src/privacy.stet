// Proves that no reply depends on the customer or the history of a referral that isn't the
// caller's. Each function makes the same call on two States that differ only in those, and compares
// the replies or refusals. Nothing calls this code, and `stet prove` proves it.
import calls { Edit, Seen }
import server/backend { Now, Staff, Tx, User }
import server/private_rows { Private }
import server/store
import ./access
import ./account
import ./balances
import ./business { WantedTrade }
import ./customer { Customer }
import ./directory
import ./history_rows { saved_rows }
import ./home
import ./late
import ./lifecycle { Status }
import ./progress
import ./referrals
import ./sending
import ./state { Entry, Note, State }
import ./suggestions
import ./unanswered

pub data Secrets {
  customers: store.Table<Text, Private<Customer>>,
  history: store.Table<(Text, Text), Private<Entry>>,
}

fn with_secrets(db: State, secrets: Secrets) -> State {
  var other = copy db
  other.customers = copy secrets.customers
  other.history = copy secrets.history
  other
}

// The user's own referrals have the same secrets in both. Everyone else's can have any at all.
spec fn differ_only_for_others(db: State, secrets: Secrets, user: User) -> Bool {
  db.is_valid()
    and with_secrets(db, secrets).is_valid()
    and (every id: Text {
      if db.is_party(user.id, id) { identical(secrets.customers.row(id), db.customers.row(id)) }
    })
    and (every key: (Text, Text) {
      if db.is_party(user.id, key.0) { identical(secrets.history.row(key), db.history.row(key)) }
    })
}

type Outcome<T, E> = replied(T) | refused(E)

fn outcome<T, E>(call: fn() -> T fails E) -> Outcome<T, E> {
  :replied(call() catch failure { return :refused(failure) })
}

inline fn agree<T, E>(
  db: State,
  secrets: Secrets,
  call: fn(State) -> T fails E,
) -> ProofOnly<Bool> {
  other = with_secrets(db, secrets)
  (first, second) = (outcome(() => call(db)), outcome(() => call(other)))
  proof_only(identical(first, second))
}

// ## Queries

pub fn book_keeps_secrets(db: State, secrets: Secrets, user: User, now: Now) -> ProofOnly<Bool>
    fails nothing {
  proved require differ_only_for_others(db, secrets, user)
  claim result

  agree(db, secrets, it => referrals.mine(user, it, now))
}

pub fn referral_keeps_secrets(
  db: State,
  secrets: Secrets,
  user: User,
  now: Now,
  id: Text,
) -> ProofOnly<Bool> fails nothing {
  proved require differ_only_for_others(db, secrets, user)
  claim result

  proof own_histories_agree(db, with_secrets(db, secrets), user)
  agree(db, secrets, it => referrals.one(user, it, now, id))
}

pub fn home_keeps_secrets(db: State, secrets: Secrets, user: User, now: Now) -> ProofOnly<Bool>
    fails nothing {
  proved require differ_only_for_others(db, secrets, user)
  claim result

  other = with_secrets(db, secrets)
  proof own_histories_agree(db, other, user)

  // This only leads the prover through the news, one referral at a time.
  if outcome(() => access.viewer(db, user)) is :replied(viewer)
      and outcome(() => referrals.book_of(db, viewer, now)) is :replied(book) {
    other_book = outcome(() => referrals.book_of(other, viewer, now))
    prove other_book is :replied(theirs) and identical(theirs, book)
    news = outcome(() => book.map(it => home.news_of(db, viewer, it)))
    other_news = outcome(() => book.map(it => home.news_of(other, viewer, it)))
    prove news is :replied(_) and other_news is :replied(_)
    if news is :replied(first) and other_news is :replied(second) {
      prove every i in 0..book.size {
        identical(saved_rows(db, book[i].id), saved_rows(other, book[i].id))
      }

      prove every i in 0..first.size { identical(first[i], second[i]) }
    }
  }

  agree(db, secrets, it => home.overview(user, it, now))
}

// Add a case for each new query that has nothing about customers.
pub type OtherQuery =
  | me
  | my_business
  | members
  | trades
  | suggestions(WantedTrade, Now)
  | my_balances
  | whole_circle
  | unanswered(Staff, Now)
  | late(Staff, Now)

// These don't even depend on the user's own customers.
pub fn other_queries_keep_secrets(
  db: State,
  secrets: Secrets,
  user: User,
  asked: OtherQuery,
) -> ProofOnly<Bool> fails nothing {
  claim result

  match asked {
    :me => agree(db, secrets, it => account.me(user, it))
    :my_business => agree(db, secrets, it => directory.my_business(user, it))
    :members => agree(db, secrets, it => directory.list(user, it))
    :trades => agree(db, secrets, it => directory.trades(user, it))
    :suggestions(trade, now) =>
      agree(db, secrets, it => suggestions.for_trade(user, it, now, trade))
    :my_balances => agree(db, secrets, it => balances.mine(user, it))
    :whole_circle => agree(db, secrets, it => balances.whole_circle(user, it))
    :unanswered(chair, now) => agree(db, secrets, it => unanswered.list(chair, it, now))
    :late(chair, now) => agree(db, secrets, it => late.list(chair, it, now))
  }
}

// ## Mutations
// The first three compare what the caller sent with a saved customer, so a refusal could confirm a
// guess.

inline fn writes_agree<T, E>(
  db: State,
  secrets: Secrets,
  tx: Tx,
  call: fn(edit State, edit Tx) -> T fails E,
) -> ProofOnly<Bool> {
  agree(db, secrets, before => {
    var after = copy before, used = copy tx

    // allow(lost-edit): only the reply is wanted.
    call(edit after, edit used)
  })
}

// This compares only the refusal, since the reply is a new id that the store picks.
pub fn send_keeps_secrets(
  db: State,
  secrets: Secrets,
  tx: Tx,
  user: User,
  receiver_id: Text,
  trade: WantedTrade,
  details: Customer,
) -> ProofOnly<Bool> fails nothing {
  proved require differ_only_for_others(db, secrets, user)
  claim result

  writes_agree(db, secrets, tx, (it, used) => {
    _ = sending.send(user, edit it, edit used, receiver_id, trade, details)
  })
}

pub fn correct_keeps_secrets(
  db: State,
  secrets: Secrets,
  tx: Tx,
  user: User,
  id: Text,
  change: Edit<Customer>,
) -> ProofOnly<Bool> fails nothing {
  proved require differ_only_for_others(db, secrets, user)
  claim result

  proof own_histories_agree(db, with_secrets(db, secrets), user)
  writes_agree(db, secrets, tx, (it, used) => sending.correct(user, edit it, edit used, id, change))
}

pub fn move_keeps_secrets(
  db: State,
  secrets: Secrets,
  tx: Tx,
  user: User,
  id: Text,
  seen: Seen<progress.Terms>,
  to: Status,
  note: Note?,
) -> ProofOnly<Bool> fails nothing {
  proved require differ_only_for_others(db, secrets, user)
  claim result

  writes_agree(
    db,
    secrets,
    tx,
    (it, used) => progress.move(user, edit it, edit used, id, seen, to, note: note),
  )
}

pub fn add_note_keeps_secrets(
  db: State,
  secrets: Secrets,
  tx: Tx,
  user: User,
  id: Text,
  note: Note,
) -> ProofOnly<Bool> fails nothing {
  proved require differ_only_for_others(db, secrets, user)
  claim result

  proof own_histories_agree(db, with_secrets(db, secrets), user)
  writes_agree(db, secrets, tx, (it, used) => progress.add_note(user, edit it, edit used, id, note))
}

// ## Lemmas

proof fn own_histories_agree(db: State, other: State, user: User) {
  require every key: (Text, Text) {
    if db.is_party(user.id, key.0) { identical(other.history.row(key), db.history.row(key)) }
  }

  claim every id: Text {
    if db.is_party(user.id, id) { identical(saved_rows(db, id), saved_rows(other, id)) }
  }

  prove every id: Text {
    if db.is_party(user.id, id) { identical(saved_rows(db, id), saved_rows(other, id)) }
  } by {
    if db.is_party(user.id, id) { history_rows.ignores_other_referrals(db, other, id) }
  }
}
