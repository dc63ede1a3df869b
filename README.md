# Equal Words

A forum for student union elections. Students ask and back questions, and can reword their own once.
Every candidate has the same allowance of words for the whole campaign, and everyone sees what they
have left and what they've skipped. Naming a rival gives that rival one free reply, directly beneath
the answer, and an election officer can grant the same for an indirect attack. Anyone can report a
post, and an officer can take it down or put it back, on the public record. NOTES.md has the rules
in full.

## Starting it

    ADMIN_EMAIL=you@example.com ADMIN_PASSWORD=a-long-password stet run --watch

Open http://127.0.0.1:8081. It needs Node 22.15 or later, and prints any mail in place of sending
it. It starts with no settings too, but then nobody can set up an election.

1. Have the candidates create their accounts.
2. Sign in as the admin, who is also an officer, and choose **New election**.
3. Draw up the ballot at the **Officer's desk**, strike out any part of a name that rivals would
   write by accident, and open the campaign.

Admins appoint more officers under **People**, and can demote or disable each other.

## What it doesn't prevent
- **Words that are run together with no capital after a small letter** are charged only by their
  length, at a word for each full ten characters. So "wewillcuttherentandfixthegym" costs 2 and not
  9, and the same goes for all capitals, or a digit between the words.
- **An ordinary word can name a rival,** if it's part of their name and has a capital, or isn't
  among the thousand or so commonest. So "The rent is too high" names Nguyễn Thế Anh, and "The Law
  school" names Alex Smith (Law). An officer prevents that by striking out the part, but only until
  the campaign opens. A name of one word, or a nickname, counts whatever is struck out.
- **A capital letter after a name is read as an initial,** so "Tell Sam I disagree" names Sam I. and
  no other Sam. The others can appeal.
- **A disguised name,** as in "#stoppriya", isn't found, and is for the officer to rule on.
- **A candidate could use a second account** to ask questions for free, even under a rival's name,
  since anyone who confirms an email address may join. To prevent that, a union sets
  `anyone_may_join` to false in share/joining.stet, and invites each of its students once, under
  **People**.
- **A taken-down text can be repeated** by anyone who may still read it, in a new answer, a reply or
  an officer's public reason. A post can be taken down in turn, but a reason stays on the record.

## What's proved
`stet prove` shows all of these. Here "an officer" is one who didn't stand in that election. An
election is *over* for a candidate a day after answers close, or later if they still have a free
reply to use.

### What can be saved
No change to the data can break these, and the server also tests each change before saving it.

**Answers**
- No candidate spends more than the allowance, which is the same for all. Every answer counts, even
  one that was deleted or taken down, and nothing is refunded.
- An answer or a reply counts as at least one word for each full ten characters.
- Only candidates post, each in their own name, and nobody can edit a post.
- They answer only while the campaign is open, and never a removed question.
- A candidate has one answer to a question on show at most. They can't add another once they've
  posted three, counting any that were deleted or taken down.
- Deleting an answer keeps an exact copy of its text, which never changes.

**Free replies**
- Each rival whose name is found in an answer gets a free reply. Finding names is only partly
  proved, as "Words and names" says below.
- The only other way to get one is from an officer. Nobody who isn't on the ballot gets one.
- Only that rival can use it, and only once. It can't have more words than the answer. It costs
  nothing, and earns nobody another.
- Nobody can take away the right to reply. Once posted, a reply can be taken down like any post.
- A rival has at least a day to use a new free reply, even if the closing time is moved. They can't
  use it after its deadline.

**Questions**
- A candidate can't ask or back questions in their own election. Nor can they ask or reword in any
  other, from when theirs opens until it's over.
- Only its asker rewords a question, once at most, while the campaign is open. They can't if it's
  removed or has an answer, even one that was deleted or taken down.
- Rewording keeps the first wording, and changes nothing else about the question. Nor does it change
  any backer, report, answer, words spent or entry on the record.

**Reports and taking down**
- An answer or a reply leaves the page only if its author deletes it or an officer takes it down.
  Only an officer can put it back, just as it was, and never once it's deleted.
- Taking down or putting back changes nobody's remaining words, and doesn't give, use or remove a
  right of reply.
- People report only in their own name, only what's on show, and never their own answer or reply.
- Each person can report a post once. In one election they can have ten reports waiting, and can't
  add any once they have thirty saved. No report is erased.
- A report waits until an officer dismisses it or its post leaves the page, and never waits again.

**The ballot and the record**
- Once the campaign opens, the allowance and the ballot are fixed, with its order, nicknames and
  strikes. The closing time can't then be moved into the past, or brought forward to less than a day
  away.
- Nobody with an officer's or an admin's role is put on a ballot.
- Each new name on a ballot passes a check against the others. That the check stops one name from
  hiding another is only tested.
- Each opening, moved closing time, removed question, grant, taking down and putting back goes on
  the officers' record. There's no entry without such a decision, and none is changed or removed.

### Accounts
Nobody can disable a candidate's account until their election is over.

### Answering a reworded question
An answer to a reworded question is accepted only if it's sent along with the current wording. That
the page sends the wording that it showed, and warns the candidate of a change, is only tested.

### Words and names
- A text costs its number of words, or one word for each full ten characters if that's more.
  A capital after a small letter starts a new word. Punctuation separates words too, except inside a
  number or a contraction that NOTES.md lists.
- Once a text is split into words, a rival is found wherever those words match one of their names,
  unless that's inside a longer name. A one-word name that's on a fixed list of everyday words needs
  its capital.
- A rival's whole name and nicknames are always looked for, whatever is struck out. So is each other
  part that isn't an initial, unless it's struck out.
- An ending after an apostrophe never stands for an initial. A name that's found with a small letter
  for its initial also names each rival who has the rest of it.

**It isn't proved that this agrees with a reader.** These are only tested: which characters are
letters, capitals, emoji or punctuation; splitting a name or a hashtag into parts; ignoring case,
accents and fancy letters; where a name ends; telling Don from "Don't"; which parts a strike covers;
what's an ending or a small initial; and which words are everyday ones. REVIEWS.md has cases that
still go wrong. For example, "#MacOut" doesn't name Mac Evans, and "OBrien" doesn't name Pat
O'Brien.

### What the server sends
How the page draws these is only tested.
- An election comes with every candidate on its ballot, their words left, and how many questions
  they've answered and skipped.
- A question comes with just who has answered it and who has skipped it. It has its saved wording
  and any first wording, or neither if it's removed. The desk's copy of those is only tested.
- A question's page has every answer to it. There and on a candidate's page, an answer has its saved
  text and author, and all of its own free replies and no others. A post that's taken down has the
  reason and its length in place of its text.

### Who can read what
Nobody can read these texts but the people who are listed.
- A deleted or taken-down answer: its author, the officers, and rivals with a right of reply to it.
- A taken-down reply: its author and the officers.
- An appeal: the candidate who made it, and the officers.
- A report's note, and the reason for dismissing it: its reporter and the officers. Anyone who isn't
  an officer gets an empty desk.

That nobody else can even tell that a report or an appeal exists is only tested.

### Where the proofs stop
They trust Stet's store to make one change at a time, and to find the rows that it holds. They cover
the calls that return, and the changes that this version makes. For data that an older version
saved, the server checks just two things as it starts: that the words spent add up, and that each
answer's question is in its election.

## What's checked as it runs
That no candidate is made an officer before their election is over for them is tested on every
change. It's proved only for `people.set_role`.

## What's only tested
`stet test --scripts` runs these.

- That samples of ordinary writing cost what a reader would expect, and name whom they'd expect.
- That the warning before an answer is posted lists just the rivals who then get a reply.
- That a strike saves just the part that the officer chose, and stops another who is about to open
  the campaign.
- That candidates are in alphabetical order, whatever spaces or invisible characters they typed.
- That no direction character that anyone typed reaches a screen or a mail, and that officers and
  voters get a question in the same direction.
- That whatever is fair is accepted, by generated campaigns against a plain model. That also checks
  the order of answers, the counts of free replies, that a candidate's page leaves nothing out, what
  the desk lists and in what order, and what each reporter is shown.
- That no request gets a 500, by a search of generated requests.
- Posting twice at once, answering while a question is reworded, lost replies, crashes and
  deadlines. test/rush.py races the built server.
- That rewording sends no mail, and keeps a question's place in both orders.
- That no query or mutation gives away an email address, an appeal, a report, a deleted answer, a
  taken-down post, or who asked an unsigned question or backed one, even by a count or a refusal.
  Whoever runs the server can still find those in its data.
- That candidates are emailed about a free reply, a moved closing time or a ruling on their post,
  and that just an election's officers are emailed about its reports and appeals.
- The limits on questions and appeals.
- That the list of questions leaves none out, its search, orders and counts of backers, and that the
  officers' record is sent as it's saved.
- That a disabled account isn't put on a ballot.
- That older data opens with its prices, deadlines, reports and open ballots, on samples in
  src/before_capitals/, src/before_reports/, src/before_rewording/ and src/before_strikes/.
- Everything on the page, including that a reply is drawn directly beneath its answer, the deadlines
  and warnings that it shows, and that a post's letters are drawn in order, in no more paragraphs
  than it has words.

## Finding your way
- src/rows.stet and src/state.stet have the data, src/rules.stet the rules for changing it, and
  src/access.stet who may see and do what. The other files in src/ export what the page calls.
- share/ counts words, finds and sorts names, and drops direction characters, for the server and the
  page alike.
- A `spec fn` says what a claim means, apart from the code that it checks, so don't merge the two.
- site/src/ is the page, which starts in app.stet.
- After changing a saved type, run `stet accept` and commit saved/. Commit proofs/ too when
  `stet prove` adds to it.

The page uses Stet's look, data table, pagination, dialogs, toasts, tabs, menus, tooltips and
combobox. An election's sections are links and not the tabs widget, since each has its own address.
The order of the questions is the look's segmented control, since it sorts one list and has no
panels. The desk's reports are cards like its appeals, and not a table, since each has a whole post
and a list of notes. There's no part for charts, so the bars of words are plain elements.

## Putting it online
For a hosting service, run `stet release --verify --target x86_64-linux-gnu` and then `stet deploy docker`, which adds a Dockerfile and out/backup. Ship everything in out/, and give it these settings. `stet doc DEPLOY BACKUPS` has the rest.
- HOST=0.0.0.0 serves other machines, and PORT is 8080 by default. HOSTS lists the names that people call it by, separated by commas, such as notes.example.com or a router's nas.lan or nas.fritz.box. The server refuses any other, apart from an address or a local name such as localhost.
- STET_BEHIND_PROXY=https says that a proxy in front of it handles TLS. With no proxy, as on a local network, set it to `none`. Passwords and cookies then travel unencrypted.
- DATA is the folder that it saves in, which has to be on a disk that lasts. After the first start, set DATA_THERE=1, so that it won't start empty if that disk is missing. Back it up with `out/backup --from FOLDER --to NEW_FOLDER`, and never with cp.
- ADMIN_EMAIL and ADMIN_PASSWORD add an admin. Use an address that's yours, since its mail can reset the password. If no admin can sign in, a new address adds another.
- SMTP is the mail relay's HOST:PORT, and SMTP_LOGIN is user:password@HOST if it needs a login. MAIL_FROM is the sender's address, and SITE_URL is where a mail's links lead.
