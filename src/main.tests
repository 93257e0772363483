// Scenes run the real main on a simulated network, disk and clock.
import calls { Edit, Seen }
import time
import server/scenarios { Checkpoint, checkpoint, day, kill, move_clock, start, wait }
import ./balances
import ./late
import ./lifecycle { Status }
import ./progress { Terms }
import ./referrals

// `joined` is for stet eval.
import ./scenes { Actor, joined, lead, on, removing, seen_as, signed_in, trader }
import ./sending
import ./suggestions
import ./unanswered

// Starts the server and runs a scene.
pub fn play(scene: fn()) { play_with_files([], scene) }

// The server starts with these files on its disk.
pub fn play_with_files(files: [(Str, [u8])], scene: fn()) {
  settings: [Str] = [
    "ADMIN_EMAIL=chair@example.com",
    "ADMIN_PASSWORD=a-password",
    "SMTP={scenarios.mail_relay_address("smtp")}",
    "MAIL_FROM=app@example.com",
    "SITE_URL=https://app.example",
  ]

  scenarios.run(main, settings: settings, files: files, scene)
}

// ## The server against a plain list
// The model is written from NOTES.md. It keeps no counts, and works each balance out afresh.

type Tiler = ann | bo | cy
type Client = patel | quinn

// Days are counted from 1 March. `dates` has each due date that it has had, and `missed` those that
// it has been late for.
data Lead {
  id: Text,
  sender: Tiler,
  receiver: Tiler,
  client: Client,
  status: Status,
  times_reopened: Int = 0,
  dates: List<Int> = [],
  missed: List<Int> = [],
  reminded_on: List<Int> = [],
}

fn Lead.due(self) -> Int? {
  if @status is :accepted { @dates.last() } else { none }
}

fn date_of(number: Int) -> time.Date { on("03-01").plus_days(number) else panic("too far") }

// `told_late` has the receiver of each mail about a late referral, and `told_reopened` of each
// about a reopening.
data Model {
  leads: List<Lead> = [],
  removed: List<Tiler> = [],
  today: Int = 0,
  told_late: List<Tiler> = [],
  told_reopened: List<Tiler> = [],
}

fn Model.is_late(self, it: Lead) -> Bool { it.due() is some(due) and @today > due }

fn Model.is_in(self, who: Tiler) -> Bool { not @removed.has(who) }

// A date can be missed by time passing, or by a reopening after it.
fn Model.notice_missed_dates(edit self) {
  for at, it in copy @leads {
    if it.due() is some(due) and @today > due and not it.missed.has(due) {
      @leads[at].missed.push(due)
      if @is_in(it.receiver) { @told_late.push(it.receiver) }
    }
  }
}

fn Model.count(self, sender: Tiler, receiver: Tiler, statuses: [Status]) -> Int {
  @leads.count(it => it.sender == sender and it.receiver == receiver and statuses.has(it.status))
}

fn Model.has_winnable(self, sender: Tiler, receiver: Tiler, client: Client) -> Bool {
  @leads.any(it => {
    (it.sender, it.receiver, it.client) == (sender, receiver, client)
      and it.status is :unanswered | :accepted | :lost
  })
}

fn Model.allows(self, who: Tiler, it: Lead, to: Status) -> Bool {
  @is_in(who) and match to {
    :unanswered => false
    :accepted => who == it.receiver
      and (it.status is :unanswered or (it.status is :lost and it.times_reopened < 3))
    :declined => who == it.receiver and it.status is :unanswered
    :lost => who == it.receiver and it.status is :accepted
    :won => who == it.receiver and it.status is :accepted | :lost
    :withdrawn => who == it.sender
      and (it.status is :unanswered or (it.status is :accepted and not @is_in(it.receiver)))
  }
}

// A step picks one of the referrals so far by a number, which wraps around. Everyone tries each
// move and correction, since few would be allowed if just one did.
type Step =
  | send(sender: Tiler, receiver: Tiler, Client)
  | advance(pick: u8)
  | move(pick: u8, Status)
  | lose_or_reopen(pick: u8)
  | correct(pick: u8)
  | remove_or_readmit(Tiler)
  | put_off(pick: u8, DaysAhead)
  | remind(pick: u8)
  | pass(Span)
  | crash

table DaysAhead | days: Int {
  yesterday     | -1
  today         | 0
  month         | 30
  most          | 90
  too_many      | 91
}

table Span | days: Int {
  night    | 1
  six_days | 6
  week     | 7
  month    | 30
  season   | 91
}

type Steps = List<Step> where 8 <= it.size <= 24

data Circle { chair: Actor, tilers: List<Actor>, since: Checkpoint, model: Model = Model {} }

test "the server agrees with a plain list of referrals" (steps: Steps) with scenarios {
  set_time_limit(5m)
  play(() => {
    var circle = Circle {
      chair: signed_in("chair"),
      tilers: Tiler.all.map(it => trader(it.name, "Tiler")),
      since: checkpoint(),
    }

    circle.send(:ann, :bo, :patel)
    circle.send(:bo, :ann, :patel)
    circle.send(:ann, :bo, :quinn)

    // This one is on its last day, so that few runs pass without a late referral.
    circle.send(:ann, :cy, :patel)
    circle.move(3, :accepted)

    // This one is lost, so that few pass without a reopening.
    circle.send(:cy, :bo, :patel)
    for to in [Status.accepted, :lost] { circle.move(4, to) }

    // And this one has had all of its reopenings.
    circle.send(:bo, :cy, :patel)
    for _ in 0..4 {
      for to in [Status.accepted, :lost] { circle.move(5, to) }
    }

    circle.pass(30)
    for step in steps {
      circle.take_step(step)
      circle.compare()
    }
  })
}

fn Circle.take_step(edit self, step: Step) {
  size = @model.leads.size
  match step {
    :send(sender, receiver, client) => @send(sender, receiver, client)
    :advance(pick) => {
      at = pick % size
      @move(at, if @model.leads[at].status is :unanswered { :accepted } else { :won })
    }
    :move(pick, to) => @move(pick % size, to)
    :lose_or_reopen(pick) => {
      at = @pick_accepted(pick)
      @move(at, if @model.leads[at].status is :lost { :accepted } else { :lost })
    }
    :correct(pick) => @correct(pick % size)
    :remove_or_readmit(who) => @remove_or_readmit(who)
    :put_off(pick, ahead) => @put_off(@pick_accepted(pick), @model.today + ahead.days)
    :remind(pick) => @remind(@pick_accepted(pick))
    :pass(span) => @pass(span.days)
    :crash => {
      kill()
      start([])
    }
  }
}

fn Circle.send(edit self, sender: Tiler, receiver: Tiler, client: Client) {
  sending = Server.sending.send(@tilers[Int(receiver)].id, "Tiler", lead(client.name))
  sent = some(@tilers[Int(sender)].send(sending)) catch _ { none }
  expect (sent is not none)
    == (sender != receiver
      and @model.is_in(sender)
      and @model.is_in(receiver)
      and not @model.has_winnable(sender, receiver, client))
  if sent is some(id) {
    @model.leads.push(Lead { id, sender, receiver, client, status: :unanswered })
  }
}

fn Circle.move(edit self, at: Int, to: Status) {
  for who in Tiler.all {
    it = copy @model.leads[at]
    seen = Seen.of(Terms {
      status: it.status,
      customer: lead(it.client.name),
      times_reopened: it.times_reopened,
    })

    is_saved = @accepts(who, Server.progress.move(it.id, seen, to))
    expect is_saved == @model.allows(who, it, to)
    if is_saved { @model.leads[at].status = to }
    if is_saved and to is :accepted and it.status is :lost {
      @model.leads[at].times_reopened += 1
      if @model.is_in(it.sender) { @model.told_reopened.push(it.sender) }
      @model.notice_missed_dates()
      wait(5s)
    }

    if is_saved and to is :accepted and it.status is :unanswered {
      @model.leads[at].dates.push(@model.today + 30)
    }
  }
}

fn Circle.correct(edit self, at: Int) {
  for who in Tiler.all {
    it = copy @model.leads[at]
    other: Client = if it.client is :patel { :quinn } else { :patel }
    change = Edit.of(lead(it.client.name), lead(other.name))
    is_saved = @accepts(who, Server.sending.correct(it.id, change))
    expect is_saved
      == (who == it.sender
        and @model.is_in(who)
        and it.status is :unanswered | :accepted
        and not @model.has_winnable(who, it.receiver, other))
    if is_saved { @model.leads[at].client = other }
  }
}

// Picks among those that have ever been accepted, so some have an outcome by now.
fn Circle.pick_accepted(self, pick: u8) -> Int {
  var found = List<Int>()
  for at, it in @model.leads {
    if not it.dates.is_empty() { found.push(at) }
  }

  found[pick % found.size]
}

fn Circle.put_off(edit self, at: Int, to: Int) {
  for who in Tiler.all {
    it = copy @model.leads[at]
    shown = it.dates[it.dates.size - 1]
    is_saved = @accepts(who, Server.progress.put_off(it.id, Seen.of(date_of(shown)), date_of(to)))
    expect is_saved
      == (who == it.receiver
        and @model.is_in(who)
        and it.status is :accepted
        and it.dates.size <= 3
        and to > shown
        and @model.today <= to <= @model.today + 90)
    if is_saved { @model.leads[at].dates.push(to) }
  }
}

// The chair, who is none here, tries last.
fn Circle.remind(edit self, at: Int) {
  for who in [some(Tiler.ann), some(:bo), some(:cy), none] {
    it = copy @model.leads[at]
    asker = if who is some(tiler) { copy @tilers[Int(tiler)] } else { copy @chair }
    status = asker.post_call(Server.late.remind(it.id)).status()
    is_allowed = (who is none or (who == it.sender and @model.is_in(it.sender)))
      and @model.is_late(it)
      and @model.is_in(it.receiver)
      and it.reminded_on.all(earlier => @model.today - earlier >= 7)
    expect status < 500 and (status == 200) == is_allowed
    if is_allowed {
      @model.leads[at].reminded_on.push(@model.today)
      @model.told_late.push(it.receiver)
    }
  }

  wait(5s)
}

fn Circle.pass(edit self, days: Int) {
  @model.today += days
  @model.notice_missed_dates()
  move_clock(day * days)
  wait(5s)

  // Their sessions may have ended.
  @chair = signed_in("chair")
  for who in Tiler.all {
    if @model.is_in(who) { @tilers[Int(who)] = signed_in(who.name) }
  }
}

fn Circle.accepts<R: Owned>(self, who: Tiler, call: calls.ExportCall<R>) -> Bool {
  status = @tilers[Int(who)].post_call(call).status()
  expect status < 500
  status == 200
}

fn Circle.remove_or_readmit(edit self, who: Tiler) {
  id = copy @tilers[Int(who)].id
  if @model.is_in(who) {
    @chair.send(removing(id))
    @model.removed.push(who)
  } else {
    @chair.send(Server.people.admit(id, seen_as(who.name, :removed)))
    @model.removed.retain(it => it != who)
    @tilers[Int(who)] = signed_in(who.name)
  }
}

fn Circle.compare(self) {
  expect @chair.send(Server.unanswered.list()).map(it => it.id)
    == @model.leads.filter(it => it.status is :unanswered).map(it => it.id)
  expect @chair.send(Server.late.list()).map(it => (it.id, it.times_put_off))
    == @model.leads
      .filter(it => @model.is_late(it))
      .sorted_by(it => it.due() else 0)
      .map(it => (it.id, it.dates.size - 1))
  for who in Tiler.all {
    mails = @since.outgoing_calls("MAIL {who.name}@example.com")
    expect mails.count(it => it.contains("is late")) == @model.told_late.count(it => it == who)
    expect mails.count(it => it.contains("has reopened"))
      == @model.told_reopened.count(it => it == who)
  }

  for who in Tiler.all.filter(it => @model.is_in(it)) {
    compare_screens(@tilers[Int(who)], who, @model)
  }
}

fn compare_screens(member: Actor, me: Tiler, model: Model) {
  book = model.leads.filter(it => it.sender == me or it.receiver == me)
  shown = member.send(Server.referrals.mine())
  expect shown.map(it => "{it.id} {it.customer.name} {it.status.name}")
    == book.map(it => "{it.id} {it.client.name} {it.status.name}")
  expect shown.map(it => (it.due?.date, it.due?.is_late == true))
    == book.map(it => (it.due().map(date_of), model.is_late(it)))

  var counts = List<(Text, Int, Int)>(), ranks = List<(Int, Int, Int, Text)>()
  for other in Tiler.all.filter(it => it != me) {
    (gave, got) = (model.count(me, other, [:won]), model.count(other, me, [:won]))
    if gave + got > 0 { counts.push((other.name, gave, got)) }
    if model.is_in(other) {
      overdue = book.count(it => it.receiver == other and model.is_late(it))
      ranks.push(
        (gave - got, overdue, model.count(me, other, [:unanswered, :accepted]), other.name)
      )
    }
  }

  expect member.send(Server.balances.mine()).map(it => (it.partner, it.given, it.received))
    == counts.sorted_by(it => it.1 - it.2)
  suggested = member.send(Server.suggestions.for_trade("Tiler"))
  expect suggested.map(it => (-it.balance.debt, it.late, it.open, it.balance.partner))
    == ranks.sorted()

  var in_table = List<(Text, Int, Int)>()
  for it in member.send(Server.balances.whole_circle()) {
    if it.creditor == me.name { in_table.push((it.debtor, it.creditor_gave, it.debtor_gave)) }
    if it.debtor == me.name {
      in_table.push((it.creditor, it.debtor_gave, it.creditor_gave))
    }
  }

  expect in_table.sorted() == counts
}
