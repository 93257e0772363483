// Who owes whom, first for this member and then for every pair in the circle.
import avatar { Avatar }
import extra/data_table { DataTable }
import widgets/tabs
import ../../src/balances { Balance, Pair }
import ./layout { Shell }
import ./parts { DebtBadge }

table Scope | label: Str {
  mine      | "Yours"
  circle    | "Whole circle"
}

view BalancesScreen(edit scope: Scope = :mine) at "/balances" in Shell {
  live mine = await Server.balances.mine()
  live pairs = await Server.balances.whole_circle()

  <title>"Balances"</title>
  <hgroup>
    <h1>"Balances"</h1>
    <p>"A referral counts once its receiver confirms that it became paid work."</p>
  </hgroup>
  <tabs.Tabs
    id="scope"
    aria-label="Whose balances"
    items={Scope.all}
    selected={@scope}
    on.select={@scope = value}
  >
    view label(tab) { {tab.label} }
  </tabs.Tabs>
  <tabs.Panel id="scope">
    match @scope {
      :mine => <Seesaws balances={@mine}/>
      :circle => <PairsTable pairs={@pairs}/>
    }
  </tabs.Panel>
}

// A chart with two bars for each partner, which all share one scale.
view Seesaws(balances: List<Balance>) {
  live longest = balances.map(it => max(it.given, it.received)).max() else 0

  if balances.is_empty() {
    <p class="empty">"None of the referrals that you've given or received has been won yet."</p>
    return
  }
  <div class="seesaw legend" aria-hidden="true">
    <span class="from-them">"They sent you"</span><span class="from-you">"You sent them"</span>
  </div>
  <ul class="seesaws">
    for balance in balances {
      <li class="seesaw">
        <div class="who"><Avatar name={balance.partner}/><strong>{balance.partner}</strong></div>
        <Bar class="from-them" count={balance.received} longest={@longest} meaning="sent to you"/>
        <Bar class="from-you" count={balance.given} longest={@longest} meaning="sent by you"/>
        <DebtBadge debt={balance.debt}/>
      </li>
    }
  </ul>
}

view Bar(count: Int, longest: Int, meaning: Str, ...div) {
  <div role="img" aria-label="{count} {meaning}" ...>
    // The longest bar leaves some room for its number.
    <span class="bar" style.width="{count * 80 / max(longest, 1)}%"></span>
    <span class="number">"{count}"</span>
  </div>
}

view PairsTable(pairs: List<Pair>) {
  live columns = [
    data_table.column("debtor", "Pair", also_shows: ["creditor"]),
    data_table.column("creditor_gave", "Has received"),
    data_table.column("debtor_gave", "Has given back"),
    data_table.column("debt", "Owes"),
  ]
  live table = data_table.table(
    pairs,
    pair => "{pair.creditor_id} {pair.debtor_id}",
    @columns,
    default_sort: "-debt",
  )

  <DataTable table={@table} label="Every pair's balance" empty="No referral has been won yet.">
    view cell(pair, field) {
      match field {
        "debtor" if pair.debt == 0 => <span>
          <b>{pair.debtor}</b>" is level with "<b>{pair.creditor}</b>
        </span>
        "debtor" => <span><b>{pair.debtor}</b>" owes "<b>{pair.creditor}</b></span>
        else => "{@table.cell_text(pair, field)}"
      }
    }
  </DataTable>
}
