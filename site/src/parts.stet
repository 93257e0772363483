// Small views that several screens draw.
import icons { Icon }
import ../../src/business { Business }

pub view BusinessFacts(listed: Business) {
  <div class="row trades">
    for i, trade in listed.trades key i { <span class="badge primary">{trade}</span> }
  </div>
  if not listed.pitch.is_blank() { <p>{listed.pitch}</p> }
  <PhoneLink number={listed.phone}/>
}

pub view PhoneLink(number: Str) {
  if not number.is_blank() {
    <a class="contact" href="tel:{number}"><Icon name={icons.phone}/>{number}</a>
  }
}
