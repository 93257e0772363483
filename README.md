# Referral Book

A referral book for a circle of local businesses. A member passes a customer to another, who accepts or declines, and later records whether it became paid work. Only then does the sender get credit. If it came to nothing, the receiver can reopen it, three times at most. The book shows each pair's balance, and when you need a tiler, it suggests the one whom you owe most. An accepted referral's outcome is due in 30 days, which the receiver can put off three times. Once it's late, the book mails them, and the sender or the chair can send reminders. The chair admits members, changes their names, and chases referrals that are left unanswered or late.

SPEC.md is the brief. NOTES.md has the rules.

## Starting it

    ADMIN_EMAIL=you@example.com ADMIN_PASSWORD=a-long-password stet run --watch

Open http://127.0.0.1:8081 and sign in with those as the chair. Anyone else applies there, or is invited. `stet run` prints each email in place of sending it. It needs Node 22.15 or later, and so does `stet test`.

## What's proved
The proofs are about the server. What the page shows and sends, and every email, is only tested. The proofs trust Stet's store, and its accounts to say who is calling and in what role. They don't rule out a call failing on a full disk or a panic in a library.

### What can be saved
These hold for every change that the server can make, including any that's added later (src/state.stet and src/rules.stet).

- **Sending.** A referral is sent by a member, in their own name, to another member. It's never deleted, and never changes hands. One member sends another at most 50 in a day, though counting that pair's referrals for that day is only tested.
- **Answers and outcomes.** Only the receiver accepts, declines or records an outcome. An outcome follows acceptance, and a referral that's won, declined or withdrawn stays so.
- **Reopening.** Only the receiver reopens a referral, and only one that's lost and has had fewer than three reopenings. That changes no balance, and the history never calls it an acceptance. It gets back the due date that it had, and no more chances to put that off.
- **Withdrawing and correcting.** Only the sender withdraws a referral, and never one that's accepted by someone who is still a member. Only the sender changes its customer's details, and only while it's unanswered or accepted.
- **Credit.** A won referral counts exactly once in its pair's count of wins, and nothing else counts.
- **History.** Only the sender and the receiver add to a referral's history, each in their own name and with the real time, and nobody rewrites it. No entry reports a move or a due date that wasn't made. Every move, correction and new due date adds an entry, but that a move's or a correction's entry says what was done is only tested.
- **Full histories.** Once a history has 200 entries, only a move or a new due date adds to it: two entries at most for a move and its note, and one for a date. Each of those uses up one of the few that its referral has left, so every history has a bound. That comes to 221 entries, or more for one that an older book has as reopened over three times.
- **Due dates.** Accepting a referral makes it due 30 days after that day. Only the receiver changes the date, three times at most, and only to a later day that isn't past and is at most 90 days away.
- **Reminders.** Only the sender or a chair can ask for a reminder about an outcome, and between them once in any 168 hours. The referral has to be late, and its receiver still a member. Only a chair can ask for a reminder to answer, and its limit of one a day is only tested. Nobody can stop the book's own mail by marking a date as missed: only the book does that, and only once the date has gone by.
- **The circle.** Only a chair changes who is in the circle, and no chair takes themselves out of it. Someone who has been removed can't move a referral, correct it or add to it. Only its owner describes a business.
- **Names.** Only a chair renames someone who is or has been in the circle, and such a person never becomes an applicant again. An applicant, or one who was turned down, is renamed only by themselves.
- **Valid names and addresses.** Each new name for a person is checked for line breaks and other control characters, and each new or corrected customer's email address is checked too. What those checks accept is only tested, and older names and addresses may fail them.
- **Nothing goes missing.** Each referral keeps its customer, and nobody whom a referral, a history or a count of wins names is deleted.

### What the server answers
These are proved of the calls that it has today.

- **Privacy** (src/privacy.stet). Nothing that someone can look up depends on the customer or the history of a referral that isn't theirs. Nor does the answer to their correction, move or note, or the refusal of their new referral. Other calls and the mailer can't open a customer or a history at all. Sending, correcting, moving or adding a note changes no other referral, and no person or business, so nothing is copied there. That no customer gets into an email, the log or what a browser keeps is only tested, and nothing covers how long a reply takes.
- **Who gets in.** Members, and nobody else, can get their referrals, the balances and the suggestions.
- **Balances.** A member's own list has each partner with whom they've had a win, once, with the largest debt first. The whole circle's table has each pair with a win, once, and never has the debt the wrong way round. Both give the saved counts beside the right names, so the two sides get the same figure.
- **Suggestions** are all the other members in the trade, once each, under their own names and businesses, with the largest debt first. Of two who are owed the same, the one that shows fewer late referrals is first. Counting those, matching a trade's spelling and breaking other ties are only tested.
- **Repeats.** Neither a new referral nor a correction makes a copy of a job that could still earn the same sender a credit with that receiver, in that trade. What counts as the same job is only tested, and a small change of wording makes it another job (see NOTES.md).
- **Lists.** The chair's two lists have just the unanswered referrals, oldest first, and just the late ones, earliest due first. Each late one has its due date and how often it was put off. The search for a member's own referrals finds just those that they've given or received, but passing them on to their list and first screen is only tested. So is all else that a list or a referral's page says, such as its customer, its status or that it's overdue.
- **Moves and notes.** A move that's a member's to make is accepted from a screen that's up to date, with its note, however full the history is. A note on its own is accepted while the history has room. A move is refused from a screen that shows another status, or has missed a reopening. That it's refused after a correction that the screen missed is only tested.
- **What's saved** is the move, note, receiver, trade or customer that was asked for. That a valid new referral or correction is accepted is only tested.
- **Following up.** Every accepted referral has a due date, and no other has. A new date is accepted exactly when the receiver asks for a valid one from a screen that's up to date, however full the history is. It's saved and put in the history. A reminder about an outcome is accepted exactly when the rules above allow it. No new date, reminder about an outcome or missed date changes a status or a balance.
- **Admitting and renaming.** An admission admits just that person, and only under the name that the chair's page sent. An invitation saves the name that it was given. A chair's rename changes that name and nothing else. It's accepted exactly when the person is or has been in the circle, still has the name that the page sent, and is given a valid one. That a valid admission or an applicant's own rename is accepted is only tested.

An invitation and a reminder begin with a step that's only tested, which checks that mail is set up and hands the request on.

## What's checked as it runs
- A change that deletes a person but leaves their account saves nothing.
- Canceling an invitation is the only way to delete a person. It checks on every call that no referral or count names them, and panics if one does, and the proof that nothing goes missing rests on that check.
- An invitation checks on every call that it replaces nobody who is outside the circle, and panics if it would. Stet's accounts refuse that first, and the proof about applicants' names rests on this check.
- A new release tests the rows that it starts with, and doesn't start if a count is wrong or a row refers to one that's missing.

## What's only tested
Everything else: the page and the figures on it, what's on the first screen, sign-in, that each account has a person, appointing chairs and that one is always left, keeping applicants out of the directory, email, and that books from earlier builds (test/old_book, test/book_without_due_dates, test/book_before_reopening and test/book_with_many_reopenings) still open. The tests compare the server with plain models of referrals and of names, search for a call that panics or breaks a rule, and cover races, stale screens, lost replies, crashes and outages of the mail relay. Two scripts drive the built server in Chromium: test/browser_files.mjs searches its files for customers after a sign-out, and test/widths.mjs looks for split words and text that runs out of its card. Whoever runs the server can read its files, which aren't encrypted.

## Reading the code
Start with src/state.stet for the data, src/lifecycle.stet for a referral's moves, src/late.stet for chasing its outcome, and src/access.stet for who may see what. src/privacy.stet has only proofs. Most other files in src/ export what the screens in site/src/ call, and each has its tests beside it. src/screens.tests has what must be true of every screen. After changing a saved type, run `stet accept`.

The page uses Stet's look, data table, dialog, toasts, tooltips, tabs, menus, MultiSelect, relative time, avatars and icons. The wanted trade is picked from buttons and not a combobox, so that members see at a glance what the circle offers. The balance bars are drawn by hand, since there's no part for charts.

## Putting it online
Stet's pages are experimental.

**Calls have no rate limit,** apart from those that Stet's accounts put on signing in and the like. Anyone can apply, and can then call as fast as the server answers. If you need a limit, set one in your proxy, or see `config` in src/routes.stet.

**The page can only ask a browser to forget.** It marks each field that can hold a customer's details or a note, and Chromium then keeps none of them in its files. No other browser has been tried. The page can't erase what a browser kept from an earlier release, so on a shared computer, clear its history and autofill data once. Nor can it reach what an extension or a phone's keyboard keeps, or what a member copies, prints or saves.

**A mail that the relay refuses for good is lost,** as with "552 mailbox full" or an unknown address, and only the log says so. Any other mail about a referral or an admission waits for the relay, however long it's down. That includes one whose refusal may be about a sending limit or a setting, such as "554 5.7.1", which is tried every few minutes. A mail with a code or a link for a password doesn't wait like that, so ask for another.

**Back up a book from before there were due dates** before this release first opens it. Each accepted referral that was sent over 30 days ago then gets its mail at once, and the earlier release won't start on the book after that. Back up one from before there was reopening too, since going back to that release takes the backup.

For a hosting service, run `stet release --verify --target x86_64-linux-gnu` and then `stet deploy docker`, which adds a Dockerfile and out/backup. Ship everything in out/, and give it these settings. `stet doc DEPLOY BACKUPS` has the rest.
- HOST=0.0.0.0 serves other machines, and PORT is 8080 by default. HOSTS lists the names that people call it by, separated by commas, such as notes.example.com or a router's nas.lan or nas.fritz.box. The server refuses any other, apart from an address or a local name such as localhost.
- STET_BEHIND_PROXY=https says that a proxy in front of it handles TLS. With no proxy, as on a local network, set it to `none`. Passwords and cookies then travel unencrypted.
- DATA is the folder that it saves in, which has to be on a disk that lasts. After the first start, set DATA_THERE=1, so that it won't start empty if that disk is missing. Back it up with `out/backup --from FOLDER --to NEW_FOLDER`, and never with cp.
- ADMIN_EMAIL and ADMIN_PASSWORD add the first chair. Use an address that's yours, since its mail can reset the password. Any chair can stand down or remove the others. If no chair can sign in, a new address adds another.
- SMTP is the mail relay's HOST:PORT, and SMTP_LOGIN is user:password@HOST if it needs a login. MAIL_FROM is the sender's address, and SITE_URL is where a mail's links lead. Without mail, nobody can apply or be invited.
