// Finds a referral's history, still locked. A proof can't tell by itself that a walk finds the same
// rows in two tables, so this says exactly which it finds, for privacy.stet.
import server/private_rows { Private }
import ./state { Entry, State }

pub type Row = ((Text, Text), Private<Entry>)

pub fn of(db: State, referral_id: Str) -> List<Row> {
  claim identical(result, saved_rows(db, referral_id))
  claim result.size == db.history.count_under(referral_id)

  rows = db.history.all().under(referral_id).to_list()
  prove is_ascending(rows)
  proof same_rows(rows, saved_rows(db, referral_id))
  rows
}

// This copies only that row.
pub fn last_of(db: State, referral_id: Str) -> Private<Entry>? {
  claim identical(result, saved_rows(db, referral_id).last()?.1)

  keys = db.history.keys_in(:under(referral_id))
  db.history.get(try keys.last())
}

pub spec fn saved_rows(db: State, referral_id: Str) -> [Row] {
  claim is_ascending(result)
  claim every row in result {
    row.0.0 == referral_id and identical(db.history.row(row.0), some(row.1))
  }

  claim every key: (Text, Text) {
    if key.0 == referral_id and db.history.row(key) is not none {
      any row in result { row.0 == key }
    }
  }

  db.history.entries().filter(row => row.0.0 == referral_id)
}

pub spec fn saved_entries(db: State, referral_id: Str) -> [Entry] {
  saved_rows(db, referral_id).filter_map(row => opened(row.1))
}

spec fn opened(stored: Private<Entry>) -> Entry? { stored.read(private_rows.read_as(stored.owner)) }

pub proof fn ignores_other_referrals(first: State, second: State, referral_id: Text) {
  require every key: (Text, Text) {
    if key.0 == referral_id { identical(first.history.row(key), second.history.row(key)) }
  }

  claim identical(saved_rows(first, referral_id), saved_rows(second, referral_id))

  same_rows(saved_rows(first, referral_id), saved_rows(second, referral_id))
}

spec fn is_ascending(rows: [Row]) -> Bool {
  every i in 0..rows.size {
    every j in 0..i { rows[j].0 < rows[i].0 }
  }
}

spec fn has_all(rows: [Row], wanted: [Row]) -> Bool {
  every row in wanted {
    any other in rows { identical(row, other) }
  }
}

proof fn same_rows(first: [Row], second: [Row]) {
  require is_ascending(first) and is_ascending(second)
  require has_all(first, second) and has_all(second, first)
  claim identical(first, second)

  if first.size > 0 and second.size > 0 { same_rows(first[1..], second[1..]) }
}
