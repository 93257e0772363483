// Small views that several screens draw.
import icons { Icon }
import locale
import ../../src/business { Business }
import ../../src/lifecycle { Status }
import ../../src/referrals { Due }

pub view BusinessFacts(listed: Business) {
  <div class="row trades">
    for i, trade in listed.trades key i { <span class="badge primary">{trade}</span> }
  </div>
  if not listed.pitch.is_blank() { <p>{listed.pitch}</p> }
  <PhoneLink number={listed.phone}/>
}

pub view PhoneLink(number: Str) {
  <Contact icon={icons.phone} text={number} link={Href.tel(number)}/>
}

// The server takes some addresses that can't go in a link.
pub view EmailLink(address: Str) {
  link: Href = "mailto:{address}"

  <Contact icon={icons.mail} text={address} link={if link.is_valid() { some(link) } else { none }}/>
}

// A way to reach someone. It's plain text if it has no link, and is left out if it's blank.
view Contact(icon: icons.Drawing, text: Str, link: Href?) {
  if text.is_blank() { return }
  if link is some(address) {
    <a class="contact" href={address}><Icon name={icon}/>{text}</a>
  } else {
    <span class="contact"><Icon name={icon}/>{text}</span>
  }
}

pub view StatusBadge(status: Status) {
  <span
    class="badge"
    class.warning={status is :unanswered}
    class.hue-1={status is :accepted}
    class.success={status is :won}
  >
    {status_label(status)}
  </span>
}

pub table status_label(status: Status) -> Str {
  :unanswered => "Unanswered"
  :accepted   => "Accepted"
  :won        => "Won"
  :lost       => "Lost"
  :declined   => "Declined"
  :withdrawn  => "Withdrawn"
}

pub view DueDate(due: Due) {
  <span class="due">
    "Outcome due {locale.date(due.date)}"
    if due.is_late { " " <span class="badge danger">"Late"</span> }
  </span>
}

// `debt` is how many referrals the reader owes, and is negative if they're owed.
pub view DebtBadge(debt: Int) {
  <span class="badge" class.warning={debt > 0} class.success={debt < 0}>
    if debt > 0 { "You owe {debt}" } else if debt < 0 { "Owes you {-debt}" } else { "Level" }
  </span>
}
