# Equal Words

A forum for student union elections. Students ask and back questions, and can reword their own once.
Every candidate has the same allowance of words for the whole campaign, and everyone sees what they
have left and what they've skipped. Naming a rival gives that rival one free reply, directly beneath
the answer, and an election officer can grant the same for an indirect attack. Anyone can report a
post, and an officer can take it down or put it back, on the public record. NOTES.md has the rules
in full.

## Starting it

    ADMIN_EMAIL=you@example.com ADMIN_PASSWORD=a-long-password stet run --watch

Open http://127.0.0.1:8081. It needs Node 22.15 or later, and prints any mail in place of sending
it. It starts with no settings too, but then nobody can set up an election.

1. Have the candidates create their accounts.
2. Sign in as the admin, who is also an officer, and choose **New election**.
3. Draw up the ballot at the **Officer's desk**, and open the campaign.

Admins appoint more officers under **People**, and can demote or disable each other.

## What it doesn't prevent
- **Words that are run together with no capital after a small letter** are charged only by their
  length, at a word for each full ten characters. So "wewillcuttherentandfixthegym" costs 2 and not
  9, and the same goes for all capitals, or a digit between the words.
- **A disguised name,** as in "#stoppriya", isn't found, and is for the officer to rule on.
- **A candidate could use a second account** to ask questions for free, even under a rival's name,
  since anyone who confirms an email address may join. To prevent that, a union sets
  `anyone_may_join` to false in share/joining.stet, and invites each of its students once, under
  **People**.
- **A taken-down text can be repeated** by anyone who may still read it, in a new answer, a reply or
  an officer's public reason. A post can be taken down in turn, but a reason stays on the record.

## What's proved
`stet prove` shows all of these.

**No mutation can break these,** and the server also tests them on every change before it's saved.
- No candidate spends more than their election's one allowance. What they've spent is the words in
  all of their answers, including any that were deleted or taken down, and never goes down.
- An answer or a reply counts as at least a word for each full ten characters that are saved of it.
- Only a candidate can post or delete their own words, and nobody can edit them. They answer only
  while the campaign is open, and never a removed question. They can't ask or back questions in it.
- No answer is added to a question that its author has answered three times, counting any that were
  deleted or taken down.
- An answer or a reply leaves the page only if its author deletes it, or one of that election's
  officers takes it down. It returns only if such an officer puts it back, with its own text, length
  and time, and never once it's deleted. Nobody has two answers to a question on show.
- Taking down or putting back changes nobody's words, and doesn't give, use or remove a free reply.
- Someone reports only in their own name, only what's on show, and never their own answer or reply.
  They report a post once, and have ten reports waiting in an election at most. A report stops
  waiting only when an officer dismisses it or its post leaves the page, and never waits again. None
  waits on a post that has left.
- No report is erased, and none is added for someone who has thirty saved in that election.
- Only its asker rewords a question, once at most, while the campaign is open. They can't if it's
  removed or has an answer, even one that was deleted or taken down.
- Rewording keeps the first wording, and changes nothing else about the question. Nor does it change
  any backer, report, answer, words spent or entry on the record.
- A candidate asks or rewords no question in any election, from when their own opens until it's over
  for them.
- Each rival who is named in an answer gets a free reply. The only other way to get one is from an
  officer who isn't standing in that election. Nobody gets one who isn't on the ballot.
- Only that rival can use it, and only once. It isn't longer than the answer, it costs nothing, it
  gives nobody another, and it's never removed.
- A new free reply isn't due for at least a day, whether it's named or granted, and moving the
  closing time doesn't take that day away. None is used after it's due.
- The allowance and the ballot don't change once the campaign opens, and the closing time isn't
  moved into the past, or brought forward to less than a day away. No officer is put on a ballot.
- Nobody is added to a ballot without their name being compared with each of the others. That the
  comparison stops one name from hiding another is only tested.
- Each opening, moved closing time, removed question, grant, taking down and putting back is saved
  with an entry on the officers' record that says so. There are only as many entries for removals
  and grants as there were of those, an entry's opening or closing time is true, an entry about a
  post says what happened to it, and no entry is changed or removed.
- Deleting an answer keeps a copy of exactly its text, which belongs to its author and never changes.

**Accounts.** Nobody can disable a candidate's account until a day after answers close, or while
they have a free reply that they can still use.

**Answering a reworded question.** An answer is accepted only if the wording that's sent with it is
the question's own at that moment or, if none is sent, the question was never reworded. That the
page sends the wording that it showed is only tested.

**Words and names.**
- A text costs its words as NOTES.md defines them, or a word for each full ten characters if that's
  more. So no punctuation between words makes them cheaper, apart from the listed contractions and
  the marks inside a number, and a capital after a small letter always starts another word. Which
  characters are letters, capitals, accents, invisible, emoji or punctuation is only tested.
- A rival is named just when one of their names is in the text, and isn't inside a longer one. Their
  names include their whole name, its parts and their nicknames. Splitting a name or a hashtag into
  parts, leaving out initials, and reading case, styles, accents, pauses and "don't" are only tested.

**What the queries send.** These stop at the server's reply, so drawing it is only tested.
- An election has every candidate on its ballot, with the words that they have left and the number
  of questions that they've answered and skipped. A question lists just those who did each.
- A question is sent with its saved wording and any first wording, or with neither if it's removed.
  The desk's copy of those is only tested.
- A question's page has every answer to it. Wherever that page or a candidate's has an answer, it
  has its saved text and author, all of its own free replies, and no others. A post that's taken
  down has the reason and its length in place of its text.
- The kept text of a deleted answer can be read for its author, a rival with a right of reply to it,
  or an officer who didn't stand in that election, and for nobody else. An appeal can be read for
  just its maker and such an officer.
- The text of a taken-down post can be read for its author, such an officer or, if it's an answer, a
  rival with a right of reply to it, and for nobody else.
- A report's note, and the reason for dismissing it, can be read only for its reporter and such an
  officer. Anyone else gets an empty desk and a count of 0. That no other reply gives away that a
  report exists is only tested.

The proofs trust Stet's store to make one change at a time, and to find the rows that it holds. They
cover the calls that return, and the changes that this version makes. Of older data, a start tests
only that the words spent add up, and that each answer's question is in its election.

## What's checked as it runs
That no candidate is made an officer before their election is over for them is tested on every
change. It's proved only for `people.set_role`.

## What's only tested
`stet test --scripts` runs these.

- That ordinary writing costs what a reader would expect, and names whom a reader would expect.
- That whatever is fair is accepted, by generated campaigns against a plain model. That also checks
  the order of answers, the counts of free replies, that a candidate's page leaves nothing out, what
  the desk lists and in what order, and what each reporter is shown.
- That no request gets a 500, by a search of generated requests.
- Posting twice at once, answering while a question is reworded, lost replies, crashes and
  deadlines. test/rush.py races the built server.
- That rewording sends no mail, and keeps a question's place in both orders.
- That no query or mutation gives away an email address, an appeal, a report, a deleted answer, a
  taken-down post, or who asked an unsigned question or backed one, even by a count or a refusal.
  Whoever runs the server can still find those in its data.
- That candidates are emailed about a free reply, a moved closing time or a ruling on their post,
  and that just an election's officers are emailed about its reports and appeals.
- The limits on questions and appeals.
- That a disabled account isn't put on a ballot.
- That older data opens with its prices, deadlines and reports, on samples in src/old_data/,
  src/before_reports/ and src/before_rewording/.
- Everything on the page, including that a reply is drawn directly beneath its answer, the deadlines
  and warnings that it shows, and that a post's letters are drawn in order, in no more paragraphs
  than it has words.

## Finding your way
- src/rows.stet and src/state.stet have the data, src/rules.stet the rules for changing it, and
  src/access.stet who may see and do what. The other files in src/ export what the page calls.
- share/ counts words and finds names, for the server and the page alike.
- A `spec fn` says what a claim means, apart from the code that it checks, so don't merge the two.
- site/src/ is the page, which starts in app.stet.
- After changing a saved type, run `stet accept` and commit saved/. Commit proofs/ too when
  `stet prove` adds to it.

The page uses Stet's look, data table, pagination, dialogs, toasts, tabs, menus, tooltips and
combobox. An election's sections are links and not the tabs widget, since each has its own address.
The order of the questions is the look's segmented control, since it sorts one list and has no
panels. The desk's reports are cards like its appeals, and not a table, since each has a whole post
and a list of notes. There's no part for charts, so the bars of words are plain elements.

## Putting it online
For a hosting service, run `stet release --verify --target x86_64-linux-gnu` and then `stet deploy docker`, which adds a Dockerfile and out/backup. Ship everything in out/, and give it these settings. `stet doc DEPLOY BACKUPS` has the rest.
- HOST=0.0.0.0 serves other machines, and PORT is 8080 by default. HOSTS lists the names that people call it by, separated by commas, such as notes.example.com or a router's nas.lan or nas.fritz.box. The server refuses any other, apart from an address or a local name such as localhost.
- STET_BEHIND_PROXY=https says that a proxy in front of it handles TLS. With no proxy, as on a local network, set it to `none`. Passwords and cookies then travel unencrypted.
- DATA is the folder that it saves in, which has to be on a disk that lasts. After the first start, set DATA_THERE=1, so that it won't start empty if that disk is missing. Back it up with `out/backup --from FOLDER --to NEW_FOLDER`, and never with cp.
- ADMIN_EMAIL and ADMIN_PASSWORD add an admin. Use an address that's yours, since its mail can reset the password. If no admin can sign in, a new address adds another.
- SMTP is the mail relay's HOST:PORT, and SMTP_LOGIN is user:password@HOST if it needs a login. MAIL_FROM is the sender's address, and SITE_URL is where a mail's links lead.
