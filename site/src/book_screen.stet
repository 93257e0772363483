// Every referral that a member has given or received.
import fields
import locale
import extra/data_table { DataTable }
import ../../src/lifecycle { Status }
import ../../src/referrals { Summary }
import ./layout { Shell }
import ./parts { StatusBadge, status_label }

data Line {
  id: Text,
  customer: Text,
  direction: Text,
  partner: Text,
  trade: Text,
  sent_at: Moment,
  status: Status,
}

Line is fields.Fields

fn Line.new(summary: Summary) -> Line {
  Summary { id, side, partner, trade, sent_at, status, customer, .. } = summary
  direction = if side is :sender { "Given" } else { "Received" }
  Line { id, customer: customer.name, direction, partner, trade, sent_at, status }
}

view BookScreen() at "/referrals" in Shell {
  live summaries = await Server.referrals.mine()
  live statuses =
    Status.all.map(it => data_table.FilterOption { value: it.name, label: status_label(it) })
  live columns = [
    data_table.column("customer", "Customer"),
    data_table.column("direction", "Direction", filter: true),
    data_table.column("partner", "Member", filter: true, cell_class: "name"),
    data_table.column("trade", "Trade"),
    data_table.column("sent_at", "Sent"),
    data_table.column("status", "Status", options: @statuses, cell_class: "card-top"),
  ]
  live table = data_table.table(
    @summaries.map(summary => Line(summary)),
    line => line.id,
    @columns,
    default_sort: "-sent_at",
  )
  live given = @summaries.count(summary => summary.side is :sender)

  <title>"Your referrals"</title>
  <header>
    <hgroup>
      <h1>"Your referrals"</h1><p>"{@given} given, {@summaries.size - @given} received"</p>
    </hgroup>
    <a class="button primary" href="/refer">"Refer a customer"</a>
  </header>

  // The search takes a customer's name, and only a form round it can tell the browser to forget it.
  <form class="book" autocomplete="off" data-never-store="" on.submit={}>
    <DataTable table={@table} label="Your referrals" empty="You haven't given or received any yet.">
      view cell(line, field) {
        match field {
          "customer" => <a class="row-link" href="/referrals/{line.id}">{line.customer}</a>
          "sent_at" => "{locale.moment_date(line.sent_at)}"
          "status" => <StatusBadge status={line.status}/>
          else => "{@table.cell_text(line, field)}"
        }
      }
    </DataTable>
  </form>
}
