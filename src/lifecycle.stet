// The moves that a referral can make, and which side makes each.
//
//     unanswered ─┬─ accepted ─┬─ won
//                 │            └─ lost ─┬─ won
//                 │                     └─ accepted (reopened, three times at most)
//                 ├─ declined
//                 └─ withdrawn (by the sender)

pub type Status = unanswered | accepted | won | lost | declined | withdrawn
pub type Side = sender | receiver

pub fn Status.is_open(self) -> Bool { self is :unanswered | :accepted }
pub fn Status.can_be_won(self) -> Bool { self is :unanswered | :accepted | :lost }

// Returns why that side may not make a move, or none if they may. The first row that matches wins.
pub table refusal(side: Side, from: Status, to: Status) -> Str? {
  :receiver | :unanswered | :accepted or :declined => none
  :receiver | :accepted   | :won or :lost          => none
  :receiver | :lost       | :won or :accepted      => none  // A customer may come back months later.
  :sender   | :unanswered | :withdrawn             => none
  :sender   | :lost       | :accepted              => "Only the receiver can reopen a referral."
  :sender   | _           | :accepted or :declined => "Only the receiver can accept or decline a referral."
  :sender   | _           | :won or :lost          => "Only the receiver can record the outcome."
  :receiver | _           | :withdrawn             => "Only the sender can withdraw a referral."
  _         | :unanswered | _                      => "This referral has to be accepted first."
  _         | :accepted   | _                      => "This referral has already been accepted."
  _         | :won        | _                      => "This referral has already been recorded as won."
  _         | :lost       | _                      => "This referral has already been recorded as lost."
  _         | :declined   | _                      => "This referral has already been declined."
  _         | :withdrawn  | _                      => "This referral has been withdrawn."
}
