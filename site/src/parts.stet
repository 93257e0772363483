// Small views that several screens draw.
import icons { Icon }
import locale
import ../../src/business { Business }
import ../../src/lifecycle { Status }
import ../../src/referrals { Due }

pub view BusinessFacts(listed: Business) {
  <div class="row trades">
    for i, trade in listed.trades key i { <span class="badge primary">{trade}</span> }
  </div>
  if not listed.pitch.is_blank() { <p>{listed.pitch}</p> }
  <PhoneLink number={listed.phone}/>
}

pub view PhoneLink(number: Str) {
  if Href.tel(number) is some(link) {
    <a class="contact" href={link}><Icon name={icons.phone}/>{number}</a>
  } else if not number.is_blank() {
    <span class="contact"><Icon name={icons.phone}/>{number}</span>
  }
}

pub view StatusBadge(status: Status) {
  <span
    class="badge"
    class.warning={status is :unanswered}
    class.hue-1={status is :accepted}
    class.success={status is :won}
  >
    {status_label(status)}
  </span>
}

pub table status_label(status: Status) -> Str {
  :unanswered => "Unanswered"
  :accepted   => "Accepted"
  :won        => "Won"
  :lost       => "Lost"
  :declined   => "Declined"
  :withdrawn  => "Withdrawn"
}

pub view DueDate(due: Due) {
  <span class="due">
    "Outcome due {locale.date(due.date)}"
    if due.is_late { " " <span class="badge danger">"Late"</span> }
  </span>
}

// `debt` is how many referrals the reader owes, and is negative if they're owed.
pub view DebtBadge(debt: Int) {
  <span class="badge" class.warning={debt > 0} class.success={debt < 0}>
    if debt > 0 { "You owe {debt}" } else if debt < 0 { "Owes you {-debt}" } else { "Level" }
  </span>
}
