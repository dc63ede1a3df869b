# Equal Words

A forum for student union elections. Students ask and back questions. Every candidate has the same
allowance of words for the whole campaign, and everyone sees what they have left and what they've
skipped. Naming a rival gives that rival one free reply, directly beneath the answer, and an
election officer can grant the same for an indirect attack. NOTES.md has the rules in full.

## Starting it

    ADMIN_EMAIL=you@example.com ADMIN_PASSWORD=a-long-password stet run --watch

Open http://127.0.0.1:8081. It needs Node 22.15 or later, and prints any mail in place of sending
it. It starts with no settings too, but then nobody can set up an election.

1. Have the candidates create their accounts.
2. Sign in as the admin, who is also an officer, and choose **New election**.
3. Draw up the ballot at the **Officer's desk**, and open the campaign.

Admins appoint more officers under **People**, and can demote or disable each other.

## What's proved
`stet prove` shows that no mutation can break these. The server also tests the first six on every
change before it's saved.

- No candidate spends more than their election's one allowance. What they've spent is the words in
  all of their answers, including the deleted ones, and never goes down.
- Only a candidate can post or delete their own words, and nobody can edit them. They answer only
  while the campaign is open, and can't ask questions in it.
- Each rival who is found to be named in an answer gets a free reply. The only other way to get one
  is from an officer who isn't standing in that election.
- Only that rival can use it, and only once. It isn't longer than the answer, it costs nothing, it
  gives nobody another, and it's never taken away.
- The allowance and the ballot don't change once the campaign opens.
- An entry in the officers' record is never changed or removed.
- However a text is spelled or spaced, it costs at least a word for each full ten characters, apart from
  blanks at its ends.
- The saved text of a deleted answer can be read only for its author, an officer or a rival with a
  right of reply to it. An appeal can be read only for its maker or an officer.

The proofs trust Stet's store to make one change at a time, and cover only the data that this
version has saved.

## What's only tested
`stet test --scripts` runs these.

- Counting the words in ordinary writing, and finding the names in an answer. A disguised name, as in
  "#StopPriya", isn't found, and is for the officer to rule on.
- That whatever is fair is accepted, by generated campaigns against a plain model.
- Posting twice at once, lost replies, crashes and deadlines. test/rush.py races the built server.
- That no query gives away an email address, an appeal, a deleted answer, or who asked an unsigned
  question or backed one. Whoever runs the server can still find those in its data.
- That each ruling goes on the record, and each rival is emailed.
- Everything on the page, including the counts of skipped questions.

## Finding your way
- src/rows.stet and src/state.stet have the data, src/rules.stet the rules for changing it, and
  src/access.stet who may see and do what. The other files in src/ export what the page calls.
- share/ counts words and finds names, for the server and the page alike.
- site/src/ is the page, which starts in app.stet.
- After changing a saved type, run `stet accept` and commit saved/.

The page uses Stet's look, data table, pagination, dialogs, toasts, tabs, menus, tooltips and
combobox. An election's sections are links and not the tabs widget, since each has its own address.
The order of the questions is the look's segmented control, since it sorts one list and has no
panels. There's no part for charts, so the bars of words are plain elements.

## Putting it online
For a hosting service, run `stet release --verify --target x86_64-linux-gnu` and then `stet deploy docker`, which adds a Dockerfile and out/backup. Ship everything in out/, and give it these settings. `stet doc DEPLOY BACKUPS` has the rest.
- HOST=0.0.0.0 serves other machines, and PORT is 8080 by default. HOSTS lists the names that people call it by, separated by commas, such as notes.example.com or a router's nas.lan or nas.fritz.box. The server refuses any other, apart from an address or a local name such as localhost.
- STET_BEHIND_PROXY=https says that a proxy in front of it handles TLS. With no proxy, as on a local network, set it to `none`. Passwords and cookies then travel unencrypted.
- DATA is the folder that it saves in, which has to be on a disk that lasts. After the first start, set DATA_THERE=1, so that it won't start empty if that disk is missing. Back it up with `out/backup --from FOLDER --to NEW_FOLDER`, and never with cp.
- ADMIN_EMAIL and ADMIN_PASSWORD add an admin. Use an address that's yours, since its mail can reset the password. If no admin can sign in, a new address adds another.
- SMTP is the mail relay's HOST:PORT, and SMTP_LOGIN is user:password@HOST if it needs a login. MAIL_FROM is the sender's address, and SITE_URL is where a mail's links lead.
