// What a referral says about its customer. Only its sender and its receiver may see any of this.
import json { Json }
import ./business { Phone }

pub type CustomerName = Text
  where not it.is_blank() and it.char_count() <= 100, "Enter a name of up to 100 characters."

pub type Email = Text
  where it.is_empty() or (it.has('@') and it.char_count() <= 254), "Enter an email address."

pub type Job = Text
  where not it.is_blank() and it.char_count() <= 2_000,
    "Say what they need, in up to 2,000 characters."

pub data Customer { name: CustomerName, phone: Phone = "", email: Email = "", job: Job }
  where not phone.is_blank() or not email.is_empty(),
    "Give a phone number or an email address, so that they can be reached."

pub Customer is Json
