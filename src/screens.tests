// What has to be true of every screen.
import calls { Edit }
import test_tabs { BrowserTab, css }
import server/scenarios
import ./business { Business }
import ./customer { Customer }
import ./directory
import ./main { play }
import ./people
import ./scenes { ann_and_bo, joined, lead, make_chair, move_through, refer, signed_in, win }
import ./sending

with scenarios, test_tabs

// Returns a tab for Bo, who is a chair, and each screen's address. Add a new screen here.
fn every_screen() -> (BrowserTab, List<Text>) {
  (ann, bo) = ann_and_bo()
  _ = joined("cy")
  make_chair(bo)
  win(ann, bo, 1)
  details = Customer { ..lead("Mr Quinn"), email: "quinn@example.com" }
  sent = bo.send(Server.sending.send(ann.id, "Plumber", details))
  ids = ["Mrs Patel", "Dr Ray", "Ms Sato"].map(name => refer(ann, bo, "Tiler", name: name))
  move_through(bo, ids[1], [:accepted])
  move_through(ann, ids[2], [:withdrawn])

  addresses: List<Text> = [
    "/", "/refer?trade=Plumber", "/refer/{sent}", "/referrals", "/referrals/{sent}", "/balances",
    "/balances?scope=circle", "/members", "/account", "/chair", "/chair/people",
  ]
  (bo.open_tab("/"), addresses + ids.map(id => "/referrals/{id}"))
}

// ## Links

table Link  | label: Str  | heading: Str {
  home      | "Home"      | "Hello, bo"
  refer     | "Refer"     | "Refer a customer"
  referrals | "Referrals" | "Your referrals"
  balances  | "Balances"  | "Balances"
  members   | "Members"   | "Members"
  chair     | "Chair"     | "Chair's desk"
}

test "from every screen, each link in the navigation opens its own, and is marked as current" {
  set_time_limit(5m)
  width = each(390, 1280)
  play(() => {
    (tab, addresses) = every_screen()
    tab.resize(width, 800)
    for address in addresses {
      tab.visit(address)
      expect tab.texts(css("header nav a")) == Link.all.map(it => Text(it.label))
      for link in Link.all {
        tab.click(css("header nav a", text: link.label))
        expect tab.texts(css("h1")) == [link.heading]
        expect tab.texts(css("header nav [aria-current=page]")) == [link.label]
        if tab.address() != address { tab.back() }
      }
    }
  })
}

// A link whose data doesn't fit in its address is drawn without one, and looks like any other.
test "every link on every screen has an address" {
  play(() => {
    (tab, addresses) = every_screen()
    for address in addresses {
      tab.visit(address)
      expect tab.texts(css("a:not([href])")) == []
    }
  })
}

// ## Fields

const text_field = ":is(textarea, input:not([type=checkbox], [type=radio], [type=date]))"

// The first keeps a field out of the browser's autofill and its saved sessions, which
// test/browser_files.mjs checks in Chromium. The second keeps it out of the page's own storage.
const safeguards: List<Text> = [
  "[autocomplete=off], form[autocomplete=off] :not([autocomplete])",
  "[data-never-store], [data-never-store] *",
]

const only_about_members: List<Text> = [
  "/balances?scope=circle", "/members", "/account", "/chair/people",
]

test "nothing remembers a field's text, except on the screens that have no customer or note" {
  play(() => {
    (tab, addresses) = every_screen()
    var remembering = List<Text>()
    for address in addresses.filter(it => not only_about_members.has(it)) {
      tab.visit(address)
      for opener in ["Correct the details", "Decline", "Put it off"] {
        if tab.is_visible(opener) { tab.click(opener) }
      }

      if safeguards.any(it => tab.count(css("{text_field}:not({it})")) > 0) {
        remembering.push(tab.title())
      }
    }

    expect remembering == []
  })
}

// ## Widths

const widths = [360, 768, 780, 800, 810, 820, 1024, 1280]

test "a suggestion's names and debt can be read at each width" {
  play(() => {
    (ann, bo) = ann_and_bo()
    _ = signed_in("chair").send(Server.people.rename(bo.id, Edit.of("bo", "Bo Jensen")))
    was = bo.send(Server.directory.my_business())
    tiling = Business { name: "Jensen Tiling", trades: ["Tiler"] }
    _ = bo.send(Server.directory.describe(Edit.of(was, some(tiling))))
    win(bo, ann, 1)

    tab = ann.open_tab("/refer")
    tab.click("Tiler")
    for width in widths {
      tab.resize(width, 900)
      card = tab.bounding_box(css(".suggestion"))
      for text in ["Bo Jensen", "Jensen Tiling", "You owe 1"] {
        box = tab.bounding_box(css(".suggestion :is(strong, small, .badge)", text: text))
        expect box.height < 30.0  // That's one line.
        expect card.x <= box.x and box.x + box.width <= card.x + card.width
      }
    }
  })
}

test "a customer's long address stays inside its card at each width" {
  play(() => {
    (ann, bo) = ann_and_bo()
    details = Customer { ..lead("Mrs Patel"), email: "margaret.richardson@btinternet.com" }
    tab = ann.open_tab("/referrals/{ann.send(Server.sending.send(bo.id, "Tiler", details))}")
    for width in widths {
      tab.resize(width, 900)
      (card, link) = (css(".customer .card"), css(".customer a", text: details.email))
      (outer, inner) = (tab.bounding_box(card), tab.bounding_box(link))
      expect inner.x + inner.width <= outer.x + outer.width and not tab.overflows_horizontally(card)
    }
  })
}
