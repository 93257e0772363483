# Referral Book

This is a web app for a circle of local businesses that pass customers to one another. When a plumber refers a customer to a tiler, the tiler accepts or declines, and later records whether it became paid work. Only then does the plumber get credit. The book shows each pair's balance, and when you need a tiler, it suggests the one whom you owe most. A chair decides who is in the circle, and can remind members about referrals that are unanswered or late.

SPEC.md is the owner's brief, and NOTES.md has the rules.

## Trying it
You need Stet, and Node 22.15 or later. Start the server from this folder:

    ADMIN_EMAIL=you@example.com ADMIN_PASSWORD=a-long-password stet run

It saves the book in data/, and prints each email in place of sending it. These steps take one referral from Ann to Bo, in one browser.

1. Open http://127.0.0.1:8080, and sign in with that address and password. You're the chair.
2. Go to **Chair**, and then **Manage people**. With **Invite someone**, invite Ann at ann@example.com, and then Bo at bo@example.com. The server prints a link for each of them.
3. Open Bo's link, choose a password, and sign in with it as bo@example.com. Press **List your business**, give it a name, type "Tiler" under **Trades** and press Enter. Then press **Save business**.
4. Open Ann's link, choose a password, and sign in as ann@example.com. Press **Refer a customer**, and choose **Tiler** and then Bo. Give the name "Mrs Patel", a phone number and what she needs, tick the box, and press **Send referral**.
5. Sign out, and sign in as Bo. Open **Mrs Patel**, and press **Accept**, **It became paid work** and **Confirm the win**.
6. Go to **Balances**. Bo sees "You owe 1" beside Ann's name, and when Ann signs in, she sees "Owes you 1" beside his.

People can also apply at the first screen, and wait for a chair to admit them.

## What's proved
The proofs are about the server. They trust Stet's store, and its accounts to say who is calling and in what role. They don't rule out a call failing on a full disk or a panic in a library.

These hold for every change that the server can save, including any that's added later:

- **The circle.** Only a chair changes who is in it, and no chair takes themselves out. Only a chair renames a past or present member, and only its owner describes a business.
- **Referrals.** A member sends one in their own name, to another member. It never changes hands, and neither it, its customer nor anyone it names is deleted. Only the sender corrects the customer, and only while it's unanswered or accepted. Someone who has been removed can't change it.
- **Moves.** A referral makes only the moves in NOTES.md's table, each by the side that's named there. So only the receiver records an outcome, and reopens it three times at most.
- **Credit.** A won referral counts exactly once for its pair, and nothing else counts.
- **Histories.** Only the sender and the receiver add to one, in their own names and with the real time. Nobody rewrites it, it reports no move or date that wasn't made, and its length has a bound.
- **Due dates.** Accepting a referral makes its outcome due 30 days after that day. Only the receiver puts that off, three times at most, and never to over 90 days away.
- **Reminders.** Only a chair sends a reminder to answer. Only the sender or a chair sends one about an outcome, while it's late, and between them once in 168 hours.

These hold for the calls that it has today:

- **Privacy.** Nothing that someone can look up depends on the customer or the history of a referral that isn't theirs. Nor does the answer to their correction, move or note, or the refusal of their new referral. Other calls and the mailer can't open a customer or a history at all.
- **Balances and suggestions** are given to members and to nobody else. The balances have each pair with a win once, with the saved counts beside the right names. The suggestions have each other member in the trade once, with the largest debt first.
- **The chair's lists** have just the unanswered referrals, oldest first, and just the late ones, earliest due first.
- **Valid requests work.** A member's move or new due date, or a chair's rename, is accepted if it's valid and comes from a screen that's up to date. So is a note while the history has room, and a reminder about an outcome that the rules allow.
- **What's saved** is the receiver, customer, move, note or date that was asked for. Nobody is admitted under a name other than the one that the chair's page sent.
- **Repeats.** Neither a new referral nor a correction copies a job that could still earn its sender a credit with that receiver, in that trade.

## What's checked as it runs
- A change that deletes a person but leaves their account saves nothing.
- Canceling an invitation is the only way to delete a person. It checks on every call that no referral or count names them, and panics if one does. The proof that nobody who is named is deleted rests on that check.
- An invitation checks on every call that it replaces nobody who is outside the circle, and panics if it would. The proof about who renames whom rests on that check.
- A new release tests the rows that it starts with, and doesn't start if a count is wrong or a row refers to one that's missing.

## What's only tested
Take anything that isn't listed above as only tested. That includes:

- Everything that the page shows and sends, and every email. So it's only tested that no customer gets into an email, the log or what a browser keeps.
- Which referrals are in a member's own list and on their first screen, and what the server says there about each, such as its customer or its status.
- Signing in, appointing chairs, and that one chair is always left.
- That a valid new referral, correction, admission or reminder to answer is accepted, and the step before an invitation or a reminder that checks that mail is set up.
- Which names and email addresses are valid, which spellings are the same trade, what counts as the same job, and how ties among suggestions are broken.
- Counting towards the limit of 50 referrals a day, and the limit of one reminder to answer a day.
- That a history's entry for a move or a correction says what was done, and that a move is refused from a screen that has missed a correction.
- That the books in test/, which earlier builds saved, still open.

The tests compare the server with plain models of referrals and of names, and search for a call that panics or breaks a rule. They also cover races, stale screens, lost replies, crashes, outages of the mail relay, and the steps under "Trying it". Two scripts drive the built server in Chromium: test/browser_files.mjs searches its files for customers after a sign-out, and test/widths.mjs looks for split words and text that runs out of its card. Nothing checks whether the time that a reply takes gives anything away.

## Working on it
`stet prove` runs the proofs, and `stet test --scripts` runs the tests. After changing a saved type, run `stet accept`. `stet run --watch` rebuilds as you edit, but serves the page at port 8081, so change the port in a mail's link to that.

| To find | Read |
|-|-|
| What's saved | src/state.stet |
| The rules that every change has to follow | src/state_rules.stet, and src/rules.stet for the test behind each |
| The words that claims use | src/state_vocabulary.stet |
| A referral's moves, and who may make each | src/lifecycle.stet |
| Who may see what | src/access.stet, and src/privacy.stet for the proofs |
| How the two reminders differ | src/reminders.stet |
| The helpers that tests share | src/scenes.tests |
| What must be true of every screen | src/screens.tests |

Most other files in src/ export what the screens in site/src/ call, and have their tests beside them.

The page uses Stet's look, data table, dialog, toasts, tooltips, tabs, menus, MultiSelect, relative time, avatars and icons. The wanted trade is picked from buttons and not a combobox, so that members see at a glance what the circle offers. The balance bars are drawn by hand, since there's no part for charts.

## Putting it online
Stet's pages are experimental. Whoever runs the server can read its files, which aren't encrypted.

**Calls have no rate limit,** apart from those that Stet's accounts put on signing in and the like. Anyone can apply, and can then call as fast as the server answers. If you need a limit, set one in your proxy, or see `config` in src/routes.stet.

**The page can only ask a browser to forget.** It marks each field that can hold a customer's details or a note, and Chromium then keeps none of them in its files. No other browser has been tried. The page can't erase what a browser kept from an earlier release, so on a shared computer, clear its history and autofill data once. Nor can it reach what an extension or a phone's keyboard keeps, or what a member copies, prints or saves.

**A mail that the relay refuses for good is lost,** as with "552 mailbox full" or an unknown address, and only the log says so. Any other mail about a referral or an admission waits for the relay, however long it's down. That includes one whose refusal may be about a sending limit or a setting, such as "554 5.7.1", which is tried every few minutes. A mail with a code or a link for a password doesn't wait like that, so ask for another.

**Back up a book from before there were due dates** before this release first opens it. Each accepted referral that was sent over 30 days ago then gets its mail at once, and the earlier release won't start on the book after that. Back up one from before there was reopening too, since going back to that release takes the backup.

For a hosting service, run `stet release --verify --target x86_64-linux-gnu` and then `stet deploy docker`, which adds a Dockerfile and out/backup. Ship everything in out/, and give it these settings. `stet doc DEPLOY BACKUPS` has the rest.
- HOST=0.0.0.0 serves other machines, and PORT is 8080 by default. HOSTS lists the names that people call it by, separated by commas, such as notes.example.com or a router's nas.lan or nas.fritz.box. The server refuses any other, apart from an address or a local name such as localhost.
- STET_BEHIND_PROXY=https says that a proxy in front of it handles TLS. With no proxy, as on a local network, set it to `none`. Passwords and cookies then travel unencrypted.
- DATA is the folder that it saves in, which has to be on a disk that lasts. After the first start, set DATA_THERE=1, so that it won't start empty if that disk is missing. Back it up with `out/backup --from FOLDER --to NEW_FOLDER`, and never with cp.
- ADMIN_EMAIL and ADMIN_PASSWORD add the first chair. Use an address that's yours, since its mail can reset the password. Any chair can stand down or remove the others. If no chair can sign in, a new address adds another.
- SMTP is the mail relay's HOST:PORT, and SMTP_LOGIN is user:password@HOST if it needs a login. MAIL_FROM is the sender's address, and SITE_URL is where a mail's links lead. Without mail, nobody can apply or be invited.
