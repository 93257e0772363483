// The form in which someone describes their business.
import editing { Draft }
import text_search
import widgets/combobox { MultiSelect, Option }
import widgets/toasts
import ../../src/business { Business, Trade, Trades }
import ../../src/directory
import ./layout { Field }

// Offering these keeps a new circle from having both a "Plumber" and a "Plumbing".
const usual_trades: List<Text> = [
  "Accountant", "Architect", "Builder", "Carpenter", "Caterer", "Cleaner", "Decorator",
  "Electrician", "Florist", "Gardener", "Lawyer", "Locksmith", "Mechanic", "Photographer",
  "Plasterer", "Plumber", "Printer", "Roofer", "Tiler", "Web designer",
]

pub view BusinessForm(saved: Business?, circle_trades: List<Text> = []) {
  var draft = Draft.of(saved)

  <form
    edits={edit @draft}
    key={1}
    on.submit={
      await Server.directory.describe(form)
      toasts.show("Your business has been saved.", kind: :success)
    }
  >
    <div class="columns field-pair">
      <Field label="Business name" value={edit @draft.name} required autocomplete="organization"/>
      <Field label="Business phone" type="tel" value={edit @draft.phone} autocomplete="tel"/>
    </div>
    <TradesField trades={edit @draft.trades} circle_trades={circle_trades}/>
    <div>
      <label>
        "A good customer for you"
        <textarea
          rows="2"
          value={edit @draft.pitch}
          placeholder="The kind of job that you want, and where"
        ></textarea>
      </label>
    </div>
    <footer><button class="primary">"Save business"</button></footer>
  </form>
}

view TradesField(edit trades: Draft<Trades>, circle_trades: List<Text>) {
  var typed = ""
  live known = circle_trades + usual_trades.filter(trade => not circle_trades.has(trade))
  live matching = @known.filter(trade => text_search.contains(trade, @typed))

  <div class="trades-field">
    <label for="trades">"Trades"</label>
    <MultiSelect
      id="trades"
      form-part={edit @trades}
      allows_custom={true}
      chosen={@trades.map(trade => as_option(trade.text()))}
      options={@matching.map(trade => as_option(trade))}
      on.search={@typed = value}
      on.change={
        @trades.clear()
        for option in value { editing.enter(edit @trades.add(), option.value) }
      }
    />
    <small class="muted">"Members find you by these. Pick from the list, or type your own."</small>
  </div>
}

fn as_option(trade: Str) -> Option { Option { value: trade, label: trade } }
