# Notes

## Open questions
- Is a refusal such as "554 5.7.1" one for good? A relay answers that way both for a mail that it takes for spam, and for a spent quota or a wrong setting, which pass. Rule 31 mustn't lose a mail in the second case, so today such a mail is tried again every few minutes, for as long as it has something to say.

## Rules that must always hold

### Who may see and do what
| Who | May |
|-|-|
| A visitor | Apply to join, sign in and reset their password |
| An applicant | Describe their own business and change their own name, and nothing else until they're admitted |
| A member | See the other members and every pair's balance, and refer customers |
| A referral's sender | See its customer and history, add notes, correct the customer's details, withdraw it, and remind its receiver while it's late |
| A referral's receiver | See its customer and history, add notes, accept or decline it, put its due date off, record its outcome, and reopen it if it's lost, three times at most |
| The chair | All that a member may. Also admit, turn down, invite and remove people, rename anyone who is or has been in the circle, appoint other chairs, and see and chase unanswered and late referrals, without their customers |

### The circle
1. Only the chair decides who is in the circle. Someone who isn't in it can't change a referral, its customer or its history, even one of their own.
2. Only its owner describes a business.

### Referrals
3. Only the sender and the receiver see a customer's details and the notes about them. The chair doesn't, and no email has them. Nor does a page's title or address, or a browser's storage. After a sign-out, the browser's own files have none of them either, from any field, including the search of a member's referrals.
4. A referral is sent by a member, in their own name, to another member, and starts out unanswered.
5. A referral is never deleted, and its sender, receiver, trade and date of sending never change.
6. Only the receiver accepts or declines a referral, and only the receiver records its outcome. Only they reopen it, and only if it's lost, which makes it accepted again. None is reopened once it has had three reopenings, counting those from before there was a limit. It can still be won, and its page tells the receiver why it can't be reopened.
7. Only the sender withdraws a referral, or changes its customer's details. They can correct the details while it's unanswered or accepted, and withdraw it until it's answered. They can also withdraw an accepted one whose receiver has been removed.
8. A referral has an outcome only after it was accepted. One that's won, declined or withdrawn stays so, even if a win was recorded by mistake.
9. Only the sender and the receiver add to a referral's history, each in their own name and with the real time, and nobody rewrites it. Each move, correction and putting off adds to it, and it has no move or new date that wasn't made. It calls a reopening that, and not an acceptance. No mail adds to it.

### Balances
10. A won referral counts exactly once in its pair's balance, to its sender's credit, whatever the job's size and however often it was reopened. No other referral counts, and reopening changes no balance.
11. The suggestions for a trade are all the other members in that trade, with the one whom you owe most first.
12. Each pair that has had a won referral is shown once, and both of them see the same figures. Every member sees every pair's counts.

### What's kept
13. Each referral has its customer, and each customer and history entry has its referral. A customer's details are kept for good, and both sides still see them after a decline or a withdrawal.
14. Nobody whom a referral, its history or a balance names is ever deleted. Anyone else is only deleted along with their account.
15. One member sends another at most 50 referrals in a day, which ends at midnight UTC. Those that are withdrawn count too.
16. A history of 200 entries takes no more notes or corrections. Its referral can still move, be reopened and be put off. Any move can still bring a note with it. Moves and new dates have their limits, so every history has a bound.

### Names and addresses
17. Only a chair changes the name of someone who is or has been in the circle, and nobody goes back to being an applicant.
18. An applicant, or one who was turned down, changes their own name, and nobody else does.
19. A chair's rename changes nothing but that name, and is refused if the name has changed since they saw it.
20. Nobody is admitted, or admitted again, under a name that the chair didn't see. The chair is told to look again.
21. Nobody is given a name with a line break or another control character, such as a tab or a mark that changes the text's direction. One that's already saved stays, and a mail puts it on one line.
22. In a new referral or a correction, an email address has exactly one "@", something on each side of it, and no spaces. Nothing more is checked. One that's already saved stays, and its referral still moves, but a correction has to mend or clear it.

### Following up
Days here end at midnight UTC.

23. Every accepted referral has a due date, which starts out 30 days after the day it was accepted. It's late from the start of the next day. A referral in any other status has no due date, and is never late. Reopening brings back the date that it had when it was lost, and gives it no more puttings off, no second mail for that date and no fresh week for reminders.
24. One that was accepted before the book had due dates is due 30 days after the day it was sent.
25. Only its receiver changes a due date, and three times at most. The new date is later than the present one, isn't in the past, and is at most 90 days after today. It's refused if the date has changed since their screen showed it.
26. The book mails the receiver once for each date missed: within the hour, or once the server and the relay are back if it's still late.
27. Only its sender or a chair has a late referral's receiver reminded, and between them once in any 168 hours, even if its date changes. The book's own mail and reminders to answer don't count towards that.
28. The chair's list has exactly the late referrals, and neither it nor any mail has a customer's details or a note.
29. No due date or reminder ever changes a referral's status or a balance.
30. A removed receiver's referrals still become late, but they aren't reminded or mailed. A mail that they missed isn't sent if they're admitted again. Removing the sender doesn't stop the follow-up.

### Mail
31. No outage of the relay, however long, loses a mail about a referral or an admission that still has something to say. One that the relay refuses for good isn't tried again, and holds up no other.

## Other rules that a user would notice
- Someone whom the chair invites is a member at once, without applying. Inviting them again, before they've accepted, gives them the name in the new invitation.
- A chair renames people, themselves too, from the list of people, and may give two the same name. The new name shows everywhere, even in past histories. A member's account screen shows their name, and says to ask the chair.
- Two businesses may have the same name.
- A business has from one to five trades. Trades that differ only in case, or in the spaces around them, are the same.
- A member gets referrals only in the trades that they list, but can send them without listing a business.
- A referral needs the customer's name, what they need, and a phone number or an email address. The page also has the sender tick that the customer agrees, which isn't saved. It drops spaces at either end of the email address.
- The same customer and job can't be sent to the same member, in the same trade, while the first referral can still be won, as a lost one can. Nor can a correction make such a copy.
- Two referrals are the same job when the pair, the trade, the customer's name and the job's wording all match, ignoring case. So a second Mr Smith has to be worded differently. If a job is reworded, sent in two trades or sent again after its win, the receiver's confirmation is the safeguard against a second credit.
- A phone number is a link to call only if it's just a number. One with words or an extension is shown as text.
- From 360 to 1,280 pixels wide, a name breaks only between words, unless one is too long for its card, or for its column in the balances' chart. A long email address wraps inside its card.
- The page asks before it records a win, and no prices are recorded.
- A lost referral can still be recorded as won without being reopened, since a customer may come back.
- A move is refused from a screen that's out of date, even if the referral has since been reopened and is back in the status that the screen shows.
- Of two members who are owed the same, the one with fewer late referrals from you is suggested first, then the one with fewer open ones, and after that they go by name. A suggestion says how many of yours are late, if any.
- The chair sees each unanswered referral's sender, receiver, trade and date. It's overdue after 72 hours, and can have one reminder in 24 hours, which only a chair sends.
- Both sides see a due date, and whether it's late, on the referral's page and on their first screen. The sender's reminder button is on the referral's page.
- The chair sees each late referral's sender, receiver, trade, due date and how often it was put off, and its reminder's button or why there's none. The earliest due is first, and then the earliest sent. The notice on the chair's first screen counts them.
- A chair may send the reminder about a late referral that they received themselves. It uses up that week's reminder.
- The mail about a new referral, or a reminder to answer it, is dropped if the referral has been answered or withdrawn by the time the mail can go.
- The book's own mail names the sender, and a reminder names who is asking too. Either is dropped if the referral has an outcome or a new date by the time the mail can go. One that was dropped isn't sent after a reopening.
- A member who is removed can't sign in, and isn't listed, suggested or mailed. Their referrals and balances stay, and the chair can admit them again.
- If the sender of an unanswered referral is removed, its page tells the receiver so, and they can still accept or decline. A removed sender's lost referral can still be reopened.
- No chair can remove themselves or stand themselves down, so there's always one left.
- The receiver is mailed when a referral is sent, withdrawn, late or chased, the sender when it's declined, won or reopened, and an applicant when they're admitted. Notes and new due dates aren't mailed.
