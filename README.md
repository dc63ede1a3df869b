# Equal Words

Equal Words is a forum for student union elections, in which no candidate can drown out the others.
Students ask questions, and back the ones that they want answered. Every candidate has the same
allowance of words for the whole campaign, and chooses which questions to spend it on. Everyone sees
how many words each has left, and which questions they've skipped.

An answer that names a rival gives that rival one free reply, directly beneath it. An election
officer can grant the same for an indirect attack. Anyone can report a post, and an officer can take
it down or put it back, on the public record. NOTES.md has the rules that aren't given here.

## Try an election

You need Stet, and Node 22.15 or later. Start the forum from this folder:

    ADMIN_EMAIL=you@example.com ADMIN_PASSWORD=a-long-password stet run --watch

Those two settings add an admin, without whom nobody can set up an election. The forum saves its
data in data/, and prints each mail in the terminal in place of sending it. Open
http://127.0.0.1:8081, and play each person in turn, with **Sign out** between them.

1. **Join as Ann.** Choose **Create an account**. Enter `ann@example.com`, `Ann Abara` and
   `a-long-password`, and press **Join**. The terminal prints a code like this one:

       mail: not sent, to "ann@example.com": "Your code to join"
       mail:   65pd-2f4j-qkad

   Type yours under **Code**, and press **Join** again.
2. **Join as Bo** in the same way, with `bo@example.com` and `Bo Berg`.
3. **Set up an election.** Sign in as `you@example.com` with `a-long-password`, and choose
   **New election**. Call it `President`, give each candidate `100` words, have answers close next
   week, and press **Create**. That takes you to the officer's desk.
4. **Draw up the ballot.** Type `Ann` under **Student**, choose her, and press **Add to the
   ballot**. Do the same for `Bo`. Then press **Open the campaign** and **Open it**.
5. **Ask a question,** as anyone but a candidate may. Choose **Questions**, type
   `What will you do about rent?` and press **Ask**.
6. **Answer it.** Sign in as Ann, and choose **President** and then the question. Type
   `I will freeze the rent, unlike Bo.` The page warns you, "This names Bo Berg, who gets a free
   reply of up to 7 words." Press **Post answer** and **Spend them**. The terminal prints Bo's mail.
7. **Use the free reply.** Sign in as Bo, and go to the same question. Under **Your free reply**,
   type `I would freeze it too.` Press **Post reply** and **Use it**.

Bo's reply is now beneath Ann's answer, marked "Free reply · 5 of 7". **Words left** shows 93 for
Ann, and still 100 for Bo. A reply isn't an answer, so he's also shown as having skipped the
question.

In a real election, read what counts as naming each candidate before you open the campaign, and
strike out any part of a name that rivals would write by accident. Admins appoint more officers
under **People**, and can demote or disable each other.

## What's proved

`stet prove` shows that what follows is true for every input. The server also tests each change
against the rules about what can be saved, before it saves it.

Here "an officer" is one who didn't stand in that election. An election is *over* for a candidate a
day after answers close, or later if they still have a free reply to use.

### The brief's promises
These are the promises in SPEC.md.
- **Every candidate has the same allowance, and nobody overspends,** even by posting twice at once.
- **Deleting an answer refunds nothing.** Every answer counts, even one that was taken down.
- **Each rival whose name is found in an answer gets one free reply.** Finding names is only partly
  proved, as "Counting words and finding names" says below.
- **The only other way to get one is from an officer.** Nobody who isn't on the ballot gets one.
- **Only that rival can use it,** and only once.
- **A free reply can't have more words than the answer.** It costs nothing, and never earns anyone
  another.
- **Each answer is sent with all of its own free replies, and no others.** That the page draws them
  directly beneath it is only tested.
- **Voters are sent every candidate's words left,** and how many questions each has answered and
  skipped. A question comes with just who has answered it and who has skipped it. How the page draws
  those is only tested.

### Answers and free replies
- Only candidates post, each in their own name, and nobody can edit a post.
- They answer only while the campaign is open, and never a removed question.
- A candidate has one answer to a question on show at most. They can't add another once they've
  posted three, counting any that were deleted or taken down.
- An answer or a reply counts as at least one word for each full ten characters.
- Deleting an answer keeps an exact copy of its text, which never changes.
- Nobody can take away the right to reply. Once posted, a reply can be taken down like any post.
- A rival has at least a day to use a new free reply, even if the closing time is moved. They can't
  use it after its deadline.

### Questions
- A candidate can't ask or back questions in their own election. Nor can they ask or reword in any
  other, from when theirs opens until it's over.
- Only its asker rewords a question, once at most, while the campaign is open. They can't if it's
  removed or has an answer, even one that was deleted or taken down.
- Rewording keeps the first wording, and changes nothing else about the question. Nor does it change
  any backer, report, answer, words spent or entry on the record.
- An answer to a reworded question is accepted only if it's sent along with the current wording.
  That the page sends the wording that it showed, and warns of a change, is only tested.

### Reports and taking down
- An answer or a reply leaves the page only if its author deletes it or an officer takes it down.
  Only an officer can put it back, just as it was, and never once it's deleted.
- Taking down or putting back changes nobody's remaining words, and doesn't give, use or remove a
  right of reply.
- People report only in their own name, only what's on show, and never their own answer or reply.
- Each person can report a post once. In one election they can have ten reports waiting, and can't
  add any once they have thirty saved. No report is erased.
- A report waits until an officer dismisses it or its post leaves the page, and never waits again.

### The ballot and the record
- Once the campaign opens, the allowance and the ballot are fixed, with its order, nicknames and
  strikes. The closing time can't then be moved into the past, or brought forward to less than a day
  away.
- Nobody with an officer's or an admin's role is put on a ballot.
- Nobody can disable a candidate's account until their election is over.
- Each new name on a ballot passes a check against the others. That the check stops one name from
  hiding another is only tested.
- Each opening, moved closing time, removed question, grant, taking down and putting back goes on
  the officers' record. There's no entry without such a decision, and none is changed or removed.

### What a reader is sent
- A question has its saved wording and any first wording, or neither if it's removed. The desk's
  copy of those is only tested.
- A question's page has every answer to it. There and on a candidate's page, an answer has its saved
  text and author. A post that's taken down has the reason and its length in place of its text.

Nobody can read the texts below but the people who are listed. That nobody else can even tell that a
report or an appeal exists is only tested.

| Text | Who can read it, besides the officers |
|-|-|
| A deleted or taken-down answer | Its author, and rivals with a right of reply to it |
| A taken-down reply | Its author |
| An appeal | The candidate who made it |
| A report's note, and the reason for dismissing it | Its reporter |
| The desk's list of reports | Nobody |

### Counting words and finding names
- A text costs its number of words, or one word for each full ten characters if that's more.
  A capital after a small letter starts a new word. Punctuation separates words too, except inside a
  number or a contraction that NOTES.md lists.
- Once a text is split into words, a rival is found wherever those words match one of their names,
  unless that's inside a longer name. A one-word name that's on a fixed list of everyday words needs
  its capital.
- A rival's whole name and nicknames are always looked for, whatever is struck out. So is each other
  part that isn't an initial, unless it's struck out.
- An ending after an apostrophe never stands for an initial. A name that's found with a small letter
  for its initial also names each rival who has the rest of it.

It isn't proved that this agrees with a reader, and "Known faults" has cases where it doesn't.

### Where the proofs stop
They trust Stet's store to make one change at a time, and to find the rows that it holds. They cover
the calls that return, and the changes that this version makes. For data that an older version
saved, the server checks just two things as it starts: that the words spent add up, and that each
answer's question is in its election.

One rule is checked on every change, and proved only for `people.set_role`. It's that no candidate
is made an officer before their election is over.

## What's only tested

`stet test --scripts` runs the tests, which try these on samples and on generated input.

**The page.** Nothing that it draws is proved. The tests follow the example above, and read back the
posts, figures, deadlines and warnings on its screens. They also check that:
- the warning before an answer is posted lists just the rivals who then get a reply;
- a post's letters are drawn in order, in no more paragraphs than it has words;
- no direction character that anyone typed reaches a screen or a mail, and officers and voters get a
  question in the same direction.

**Reading a text as a person would.** Samples of ordinary writing cost what a reader would expect,
and name whom they'd expect. The proofs take these for granted:
- which characters are letters, capitals, emoji, apostrophes or other punctuation;
- how a name or a hashtag is split into parts, where a name ends, and which parts a strike covers;
- that case, accents and fancy letters are ignored, and that Don is told from "Don't";
- what's an ending or a small initial, and which words are everyday ones.

**Accepting what's fair.** Generated campaigns are compared with a plain model, which shows that
whatever is fair is accepted. That also checks the order of answers, the counts of free replies,
that a candidate's page leaves nothing out, what the desk lists and in what order, and what each
reporter is shown. A search of generated requests finds none that gets a 500.

**Lists and limits.** The tests check that:
- candidates are in alphabetical order, whatever spaces or invisible characters they typed;
- the list of questions leaves none out, and has the right search, orders and counts of backers;
- a reworded question keeps its place in both orders;
- the officers' record is sent as it's saved;
- the limits on questions and appeals hold, and a disabled account isn't put on a ballot;
- a strike saves just the part that the officer chose, and stops another who is about to open the
  campaign.

**Secrets.** No query or mutation gives away an email address, an appeal, a report, a deleted
answer, a taken-down post, or who asked an unsigned question or backed one, even by a count or a
refusal. Whoever runs the server can still find those in its data.

**Mail.** Candidates are emailed about a free reply, a moved closing time or a ruling on their post.
Just an election's officers are emailed about its reports and appeals. Rewording sends no mail.

**Races and failures.** The tests post twice at once, answer while a question is reworded, lose
replies, crash the server and cross its deadlines. test/rush.py races the built server.

**Older data.** What an older version saved opens with the same prices, answers, free replies,
deadlines, reports and open ballots, even where today's rules would give others. Any mail that was
waiting is sent. The samples are the folders in src/ whose names start with `before_`.

## Known faults

Each of these falls short of a rule in NOTES.md. The rule is still what the forum should do.
- **Some ways of writing a name give no reply,** though naming a rival should. The rival has to
  appeal.

  | Written | Doesn't name |
  |-|-|
  | "OBrien" or "#StopOBrien" | Pat O'Brien |
  | "AJ" or "#STOPSmith" | A.J. Smith |
  | "Kate" | Kate/Katherine Li |
  | "김" | 김 민수 |
  | "#MacOut" | Mac Evans |
  | "Ⓟⓡⓘⓨⓐ" or "ᴘʀɪʏᴀ", though fancy letters shouldn't matter | Priya Raman |

- **Two warnings are missed if the change comes while the same page is saving something else.** A
  candidate should be stopped once if the question was reworded, but their answer is posted under
  the new wording. An officer should be stopped if a new report has come in, but their first press
  dismisses that too. The page has drawn the change in both cases.
- **The settings can get stuck on a value that was never saved.** If an officer types a new
  allowance and opens the campaign without saving it, the field locks with that value. Saving a
  closing time or a title should work, but is refused until they reload. An unsaved closing time
  does the same once answers close.
- **A degree sign costs a word,** so "Halls at 19°C" costs 5. Only letters, digits and emoji should
  make words.
- **A student can't withdraw a question once answers close,** though they should be able to until
  someone answers it.

## What it doesn't prevent

**Getting words cheaply**
- Words that are run together with no capital after a small letter are charged only by their length.
  So "wewillcuttherentandfixthegym" costs 2 and not 9. The same goes for all capitals, or for a
  digit between the words, or a letter that looks like a dot, such as U+1427.
- A candidate can campaign for free in another election's questions until their own opens, and what
  they asked stays on show.
- A candidate could use a second account to ask questions for free, even under a rival's name, since
  anyone who confirms an email address may join. To prevent that, a union sets `anyone_may_join` to
  false in share/joining.stet, and invites each of its students once, under **People**.
- A disabled account's backing still counts, so disabling extra accounts doesn't undo it.

**Trouble with names**
- An ordinary word can name a rival, if it's part of their name and has a capital, or isn't among
  the thousand or so commonest. So "The rent is too high" names Nguyễn Thế Anh, and "The Law school"
  names Alex Smith (Law). An officer prevents that by striking out the part, but only until the
  campaign opens. A name of one word, or a nickname, counts whatever is struck out.
- A capital letter after a name is read as an initial, so "Tell Sam I disagree" names Sam I. and no
  other Sam. The others can appeal.
- A disguised name, as in "#stoppriya", isn't found, and is for the officer to rule on.
- An appeal that no officer reads in time is lost. It leaves the desk a day after answers close, and
  can't then be granted.
- Names and nicknames that are made to be slow can make a long answer take seconds.

**What officers can do, or miss**
- An officer can change an open election's description, even to "Vote Ann", and can dismiss the
  reports of their own question. Neither goes on the record.
- An officer isn't stopped if another moves the closing time while they're opening the campaign. It
  could then close within minutes, for good.
- A rewording doesn't stop a removal, so an officer can remove wording that they haven't read. That
  can't be put back, and the record doesn't say which question it was.
- A dismissal outlives a rewording. Its reporter can't report the new wording, and sees the old
  reason beside it.
- A taken-down text can be repeated by anyone who may still read it, in a new answer, a reply or an
  officer's public reason. A post can be taken down in turn, but a reason stays on the record.

**Rough edges**
- A few invisible characters pass as text. A rewording or a reason can be just a soft hyphen, and a
  rewording can add nothing but a zero-width space.
- The Reword and Report dialogs close if other students push their question onto the next page of
  the list. What was typed is then only quoted in a notice.

## Finding your way
- src/rows.stet and src/state.stet have the data, src/rules.stet has the rules for changing it, and
  src/access.stet says who may see and do what. Most other files in src/ export what the page calls.
- src/member_mail.stet sends the mail to candidates and officers. Each kind has a file beside it,
  which says who is told and what.
- share/ counts words, finds and sorts names, and drops direction characters, for the server and the
  page alike. Finding names starts in share/naming.stet, which says where each step is.
- site/src/ is the page, which starts in app.stet.
- A `spec fn` says what a claim means, apart from the code that it checks. The store's rules and
  src/model.tests repeat the code on purpose too, so don't merge any of them with it.
- After changing a saved type, run `stet accept` and commit saved/. Commit proofs/ too when
  `stet prove` adds to it.

The page uses Stet's look, data table, pagination, dialogs, toasts, tabs, menus, tooltips and
combobox. An election's sections are links and not the tabs widget, since each has its own address.
The order of the questions is the look's segmented control, since it sorts one list and has no
panels. The desk's reports are cards like its appeals, and not a table, since each has a whole post
and a list of notes. There's no part for charts, so the bars of words are plain elements.

## Putting it online
For a hosting service, run `stet release --verify --target x86_64-linux-gnu` and then `stet deploy docker`, which adds a Dockerfile and out/backup. Ship everything in out/, and give it these settings. `stet doc DEPLOY BACKUPS` has the rest.
- HOST=0.0.0.0 serves other machines, and PORT is 8080 by default. HOSTS lists the names that people call it by, separated by commas, such as notes.example.com or a router's nas.lan or nas.fritz.box. The server refuses any other, apart from an address or a local name such as localhost.
- STET_BEHIND_PROXY=https says that a proxy in front of it handles TLS. With no proxy, as on a local network, set it to `none`. Passwords and cookies then travel unencrypted.
- DATA is the folder that it saves in, which has to be on a disk that lasts. After the first start, set DATA_THERE=1, so that it won't start empty if that disk is missing. Back it up with `out/backup --from FOLDER --to NEW_FOLDER`, and never with cp.
- ADMIN_EMAIL and ADMIN_PASSWORD add an admin. Use an address that's yours, since its mail can reset the password. If no admin can sign in, a new address adds another.
- SMTP is the mail relay's HOST:PORT, and SMTP_LOGIN is user:password@HOST if it needs a login. MAIL_FROM is the sender's address, and SITE_URL is where a mail's links lead.
