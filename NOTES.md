# Notes

## Rules that must always hold
Days end at midnight UTC. A chair is a member too.

### The circle
1. A visitor can only apply, sign in and reset their password. An applicant can only describe their business and change their name. Someone who isn't in the circle can't change a referral, its customer or its history, even one of their own.
2. Only a chair admits, turns down, invites and removes people, and appoints other chairs. Nobody is admitted, or admitted again, under a name that the chair didn't see, and nobody goes back to being an applicant.
3. Only its owner describes a business.
4. Only a chair renames someone who is or has been in the circle. That changes nothing but the name, and is refused if the name has changed since they saw it. An applicant, or one who was turned down, is renamed only by themselves.
5. Nobody is given a name with a line break or another control character, such as a tab or a mark that changes the text's direction. One that's already saved stays, and a mail puts it on one line.
6. Nobody whom a referral, its history or a balance names is ever deleted. Anyone else is only deleted along with their account.

### Who sees what
7. Every member sees the other members and every pair's balance. A chair also sees exactly the unanswered referrals and the late ones.
8. Only the sender and the receiver see a customer's details and a referral's history. No customer or note is in a chair's lists, a mail, a page's title or address, or a browser's storage. After a sign-out, the browser's own files have none from any field, including the search of a member's referrals.

### Referrals and their customers
9. A referral is sent by a member, in their own name, to another member, and starts out unanswered. One member sends another at most 50 in a day, counting those that are withdrawn.
10. A referral is never deleted, and its sender, receiver, trade and date of sending never change. It always has its customer, whom both sides still see once it's closed, and each customer and history entry has its referral.
11. A referral makes only the moves in this table. So one that's won, declined or withdrawn stays so, even after a mistake.

    | From | To | Made by |
    |-|-|-|
    | Unanswered | Accepted or declined | The receiver |
    | Unanswered | Withdrawn | The sender |
    | Accepted | Won or lost | The receiver |
    | Accepted | Withdrawn | The sender, once the receiver has been removed |
    | Lost | Won | The receiver |
    | Lost | Accepted, which reopens it | The receiver, until it has had three reopenings, counting those from before there was a limit. Its page then says why they can't |

12. Only the sender corrects the customer's details, and only while the referral is unanswered or accepted.
13. In a new referral or a correction, an email address needs just this: exactly one "@", something on each side of it, and no spaces. One that's already saved stays, and its referral still moves, but a correction has to mend or clear it.

### Histories
14. Only the sender and the receiver add to a referral's history, each in their own name and with the real time, and nobody rewrites it. Each move, correction and new due date adds to it, and no mail does. It has no move or date that wasn't made, and it calls a reopening that, and not an acceptance.
15. A history of 200 entries takes no more notes or corrections. It still takes a move, with its note, and a new due date. Those have their limits, so every history has a bound.

### Balances
16. A won referral counts exactly once in its pair's balance, to its sender's credit, whatever the job's size and however often it was reopened. Nothing else changes a balance. Each pair that has had a win is shown once, and both of them see the same figures.
17. The suggestions for a trade are all the other members in that trade, with the one whom you owe most first.

### Due dates and reminders
18. Every accepted referral has a due date, and is late from the start of the next day. No other has one, or is ever late. The date starts out 30 days after the day of acceptance, or after the day of sending if it was accepted before the book had due dates.
19. Only the receiver changes a due date, and three times at most. The new date is later than the present one, isn't in the past, and is at most 90 days after today. It's refused if the date has changed since their screen showed it.
20. Reopening brings back the date that the referral had when it was lost. It gives no more puttings off, no second mail for that date and no fresh week for reminders.
21. The book mails the receiver once for each date missed: within the hour, or once the server and the relay are back if it's still late.
22. Only a chair sends a reminder to answer. Only the sender or a chair sends a reminder about an outcome, while the referral is late, and between them once in any 168 hours, even if its date changes. No other mail counts towards that.
23. No due date or reminder ever changes a referral's status.
24. A removed receiver's referrals still become late, but they aren't reminded or mailed, and a mail that they missed isn't sent if they're admitted again. A removed sender's referrals are followed up like any others.

### Mail
25. No outage of the relay, however long, loses a mail about a referral or an admission that still has something to say. One that the relay refuses for good isn't tried again, and holds up no other. A refusal such as "554 5.7.1" isn't one for good.

## Other rules that a user would notice

### People and businesses
- Someone whom a chair invites is a member at once, without applying. Inviting them again, before they've accepted, gives them the name in the new invitation.
- An applicant loses any unsaved typing about their business when they're admitted.
- A chair whose admission is refused because the name has changed is told to look again.
- A chair renames people, themselves too, from the list of people. The new name shows everywhere, even in past histories. A member's account screen shows their name, and says to ask the chair.
- Two members' names can be the same or look alike, as can two businesses', and a name can look blank.
- No chair can remove themselves or stand themselves down, so there's always one left.
- A member who is removed can't sign in, and isn't listed, suggested or mailed. Their referrals and balances stay, and a chair can admit them again.
- A business has from one to five trades. Trades that differ only in case, or in the spaces around them, are the same.
- Enter in the trades field can pick a listed trade in place of what was typed, such as "Architect" for "IT".

### Sending
- A member gets referrals only in the trades that they list, but can send them without listing a business.
- Of two members who are owed the same, the one with fewer late referrals from you is suggested first, then the one with fewer open ones, and after that they go by name. A suggestion says how many of yours are late, if any.
- Tied names go by character code, and not by the alphabet, so the order is Bo, Zoe, de Souza, Émile.
- A referral needs the customer's name, what they need, and a phone number or an email address. The page also has the sender tick that the customer agrees, which isn't saved. It drops spaces at either end of the email address.
- The same job can't be sent again while the first referral can still be won, as a lost one can. Nor can a correction make such a copy. A job is the same when the pair, the trade, the customer's name and the wording all match, ignoring case, so a second Mr Smith has to be worded differently. If a job is reworded, sent in two trades or sent again after its win, the receiver's confirmation is the safeguard against a second credit.
- A customer who was lost by one member and passed on to another can be won by both, and the sender gets a credit from each.
- A correction can replace the whole customer, and nobody is mailed about it.

### Answering and following up
- The page asks before it records a win, and no prices are recorded.
- A move is refused from a screen that's out of date, even if the referral has since been reopened and is back in the status that the screen shows.
- "Latest" shows a decline that has a reason as a note.
- Only a referral's own page tells its sender that the receiver was removed.
- If the sender is removed, the receiver can still make every move. The page of an unanswered referral tells them that the sender has left.
- Both sides see a due date, and whether it's late, on the referral's page and on their first screen. The sender's reminder button is on the referral's page.
- A chair sees each unanswered referral's sender, receiver, trade and date. It's overdue after 72 hours, and can have one reminder to answer in 24 hours.
- A chair sees each late referral's sender, receiver, trade, due date and how often it was put off, and its reminder's button or why there's none. The earliest due is first, and then the earliest sent. The notice on their first screen counts them.
- A chair may send the reminder about a late referral that they received themselves. It uses up that week's reminder.

### Mail
- The receiver is mailed when a referral is sent, withdrawn or late, and with each reminder. The sender is mailed when it's declined, won or reopened, and an applicant when they're admitted. Notes and new due dates aren't mailed.
- The mail about a new referral, or a reminder to answer it, is dropped if the referral has been answered or withdrawn by the time the mail can go.
- The book's own mail about a late referral names the sender, and a reminder about its outcome names who is asking too. Either is dropped if the referral has an outcome or a new date by the time the mail can go, and then isn't sent after a reopening.
- Each mail about a late referral offers a new date, even when none is left.

### Screens
- A phone number is a link to call only if it's just a number. One with words or an extension is shown as text.
- From 360 to 1,280 pixels wide, a name breaks only between words, unless one is too long for its card, or for its column in the balances' chart. A long email address wraps inside its card.
