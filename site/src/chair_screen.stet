// What's waiting for the chair. For anyone else the queries are refused, and they get the error
// page.
import calls
import fields
import locale
import extra/data_table { Column }
import widgets/relative_time { RelativeTime }
import ../../src/late { LateReferral }
import ../../src/people { Account, Candidate }
import ../../src/unanswered { Waiting }
import ./layout { Shell }
import ./parts { BusinessFacts }
import ./reminder_buttons { AnswerReminderButton, OutcomeReminderButton }

view ChairScreen() at "/chair" in Shell {
  live accounts = await Server.people.list()
  live waiting = await Server.unanswered.list()
  live late_referrals = await Server.late.list()
  live applicants = @accounts.filter(account => account.standing is :applied)

  <title>"Chair's desk"</title>
  <header>
    <h1>"Chair's desk"</h1>
    <a class="button" href="/chair/people">"Manage people"</a>
  </header>
  <section>
    <hgroup>
      <h2>"Unanswered referrals"</h2>
      <p>"These are overdue after three days. Their customers stay private, even from you."</p>
    </hgroup>
    <UnansweredTable waiting={@waiting}/>
  </section>
  <section id="late">
    <hgroup>
      <h2>"Late referrals"</h2>
      <p>"These were accepted, and their due date has gone by with no outcome."</p>
    </hgroup>
    <LateTable referrals={@late_referrals}/>
  </section>
  <section>
    <h2>"Waiting to join"</h2>
    if @applicants.is_empty() {
      <p class="empty">"Nobody is waiting to join."</p>
    } else {
      <ul class="cards">
        for applicant in @applicants { <Applicant account={applicant}/> }
      </ul>
    }
  </section>
}

view UnansweredTable(waiting: List<Waiting>) {
  live columns = desk_columns([data_table.column("sent_at", "Sent")])
  live table = data_table.table(waiting, it => it.id, @columns, default_sort: "sent_at")

  <DeskTable table={@table} label="Unanswered referrals" empty="Every referral has been answered.">
    view cell(it, field) {
      match field {
        "sent_at" => {
          <span>
            <RelativeTime at={it.sent_at} is_past={true}/>
            if it.is_overdue { " " <span class="badge warning">"Overdue"</span> }
          </span>
        }
        "reminding" => <AnswerReminderButton
          id={it.id}
          receiver={it.receiver}
          reminding={it.reminding}
        />
        else => "{@table.cell_text(it, field)}"
      }
    }
  </DeskTable>
}

view LateTable(referrals: List<LateReferral>) {
  live columns = desk_columns([
    data_table.column("due", "Due"),
    data_table.column("times_put_off", "Times put off", numeric: true),
  ])
  live table = data_table.table(referrals, it => it.id, @columns, default_sort: "due")

  <DeskTable table={@table} label="Late referrals" empty="No outcome is late.">
    view cell(it, field) {
      match field {
        "due" => "{locale.date(it.due)}"
        "reminding" => <OutcomeReminderButton
          id={it.id}
          receiver={it.receiver}
          reminding={it.reminding}
        />
        else => "{@table.cell_text(it, field)}"
      }
    }
  </DeskTable>
}

// Each table's own columns go between those that both have.
fn desk_columns(own: List<Column>) -> List<Column> {
  first: List<Column> = [
    data_table.column("receiver", "Waiting for"),
    data_table.column("sender", "From", cell_class: "name"),
    data_table.column("trade", "Trade"),
  ]
  first + own + [data_table.column("reminding", "Reminder", sortable: false)]
}

view DeskTable<T: fields.Fields + Owned + Copy>(
  table: data_table.table<T>,
  label: Str,
  empty: Str,
  cell: view(T, Text),
) {
  <data_table.Table table={table} label={label} empty={empty} cell={cell}/>
  if table.page_count > 1 { <data_table.Footer table={table}/> }
}

view Applicant(account: Account) {
  live decision = calls.deciding_on(account.standing)
  live admission = calls.deciding_on(Candidate { name: account.name, standing: account.standing })

  <li class="card applicant">
    <hgroup><h3>{account.name}</h3><p>{account.email}</p></hgroup>
    if account.business is some(described) {
      <strong>{described.name}</strong>
      <BusinessFacts listed={described}/>
    } else {
      <p class="muted">"They haven't described their business yet."</p>
    }
    <footer class="row">
      <button
        class="primary"
        aria-label="Admit {account.name}"
        on.click={await Server.people.admit(account.id, @admission.seen)}
      >
        "Admit"
      </button>
      <button
        aria-label="Turn down {account.name}"
        on.click={await Server.people.turn_down(account.id, @decision.seen)}
      >
        "Turn down"
      </button>
    </footer>
  </li>
}

// This goes on the chair's first screen, so that nobody is left waiting unnoticed.
pub view DeskNotice() {
  live accounts = Server.people.list()
  live waiting = Server.unanswered.list()
  live late_referrals = Server.late.list()
  live applicants = @accounts?.count(it => it.standing is :applied) else 0
  live overdue = @waiting?.count(it => it.is_overdue) else 0
  live late_count = @late_referrals?.size else 0

  if @applicants + @overdue + @late_count > 0 {
    <div class="next-step" id="desk-notice">
      <p>
        if @applicants > 0 {
          "{@applicants.with_noun("person is", "people are")} waiting to join. "
        }
        if @overdue > 0 {
          "{@overdue.with_noun("referral is", "referrals are")} overdue for an answer. "
        }
        if @late_count > 0 {
          "{@late_count.with_noun("referral is", "referrals are")} late for an outcome."
        }
      </p>
      <a class="button" href="/chair">"Go to the chair's desk"</a>
    </div>
  }
}
