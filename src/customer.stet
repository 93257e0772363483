// What a referral says about its customer. Only its sender and its receiver may see any of this.
import json { Json }
import ./business { Phone }

pub type CustomerName = Text
  where not it.is_blank() and it.char_count() <= 100, "Enter a name of up to 100 characters."

pub type Email = Text
  where it.is_empty() or (it.has('@') and it.char_count() <= 254), "Enter an email address."

// What a new referral or a correction may give. A saved address may be older than this rule, and so
// is only an Email.
pub type NewEmail = Email where it.is_empty() or is_address(it)

fn is_address(text: Str) -> Bool {
  (mailbox, some(domain)) = text.cut('@') else return false
  not mailbox.is_empty()
    and not domain.is_empty()
    and not domain.has('@')
    and not text.chars.any(c => c.is_space())
}

expect ["p@q", "zoë.o'neil+tiles@exämple.com", "a,b@c_d."].all(is_address)
expect not ["p", "@", "p@", "@q", "p@@q", "@p@q", "p@q@", "p@q@r"].any(is_address)
expect not [" p@q", "p@q ", "p q@r", "p@q\tr", "p@q\n", "p\u{a0}@q"].any(is_address)

pub type Job = Text
  where not it.is_blank() and it.char_count() <= 2_000,
    "Say what they need, in up to 2,000 characters."

pub data Customer { name: CustomerName, phone: Phone = "", email: Email = "", job: Job }
  where not phone.is_blank() or not email.is_empty(),
    "Give a phone number or an email address, so that they can be reached."

pub Customer is Json
