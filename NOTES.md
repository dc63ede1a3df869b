# Notes

## Open questions
None.

## Rules that must always hold
An election is *over* for a candidate 24 hours after its answers close. If they then have a granted
reply that they can still use, it's over when they use that, or its time runs out.

**Words**

1. Every candidate in an election has the same allowance of words, and none spends more, even by
   posting twice at once.
2. An answer costs exactly the words in it. Deleting a post, taking it down and putting it back
   never change anyone's remaining words or rights of reply.
3. Swapping the space between two words for a capital after a small letter never makes them count
   as one.
4. A candidate can't get free words by asking or rewording a question in any election, from when
   their own campaign opens until it's over for them. Nor can they back one in their own.
5. Voters are shown every candidate's remaining words and skipped questions, as they're saved.

**Posts**

6. Only a candidate can post their answers and replies, and nobody can edit one. A post leaves the
   page only by its author's deletion or a ruling on the public record, and returns only by such a
   ruling. What returns, and the copy that's kept of a deleted answer, is exactly what was posted.
7. Nothing is answered before the campaign opens or after it closes, and a removed question isn't
   answered at all.
8. A candidate posts three answers at most to one question, counting any that were deleted or taken
   down.
9. Only its asker rewords a question, once at most, and never after a candidate has answered it.
   That changes nothing but the wording.
10. Nobody pays for an answer to wording that they weren't shown.

**Free replies**

11. An answer that names a rival gives that rival one free reply, and no strike stops their whole
    name or nickname from doing so. The only other way to get one is from an election officer, for
    an answer.
12. Only the rival concerned can use a free reply. They can use it once, have at least a day to do
    so, and nobody can take it away.
13. A free reply is no longer than the answer, costs nothing, and never earns anyone another.
14. A free reply is shown to everyone, directly beneath its own answer. If it's taken down, the
    notice is shown there.

**The ballot and the officers**

15. Once the campaign has opened, the allowance and the ballot can't change, and nor can what counts
    as naming a candidate.
16. Of any two names that are put on a ballot, each has a part that the other lacks. So two Sam Lees
    both need an initial, or the like.
17. Nobody's time to answer is cut short with less than a day's notice.
18. Nobody is ever the officer of an election that they stand or stood in. An officer can't be put
    on a ballot, and a candidate can't be made an officer until their election is over for them.
19. Nobody's account is disabled while they're on a ballot, until that election is over for them,
    even if it's abusive or stolen.
20. Each opening, moved closing time, removed question, grant, taking down and putting back goes on
    the officers' public record, and nothing else does. The record is only ever added to.

**Who reads what**

21. A deleted answer's text, and a taken-down post's, reaches only its author and the officers. An
    answer's also reaches the rivals with a right of reply to it, whether or not they've used that.
22. A report or an appeal is known only to the officers and the person who made it. So is the reason
    for dismissing or declining one.
23. Officers and voters read the same words, in the same order.

## Other rules
These are the ones that neither SPEC.md nor README.md gives.

### Who does what
- **A visitor** can only sign in or join.
- **A student** reads every election, asks and backs questions, and rewords or withdraws their own
  until someone answers.
- **A candidate** is a student whom an officer has put on a ballot. In other elections they can
  still back questions, and withdraw one that they asked earlier.
- **An election officer** sets up elections and their ballots, strikes out parts of names, opens
  campaigns, moves the closing time, grants free replies, declines appeals, removes questions,
  dismisses reports, and takes down and puts back answers and replies. They can invite students, and
  disable those who aren't candidates.
- **An admin** is an officer who can also give roles.

### Elections and ballots
- The allowance is from 1 to 100,000 words.
- The closing time can be moved to any time in the next year, until it has passed. Putting it later
  needs no notice.
- An officer may reword an election's title and description at any time. They can discard it until
  it opens, and not after.
- A search for a student to put on the ballot offers eight at most. It leaves out anyone who is
  already on it, or couldn't be.
- Case and accents make no difference to the candidates' alphabetical order. A ballot that an older
  version saved and hadn't opened is put in that order.

### Counting words
- A word is a run of letters or digits. Hyphens and other punctuation separate words, but "don't"
  and "1,500" are one each. An emoji or a Chinese or Japanese character is a word by itself.
- An apostrophe joins only the endings 'd, 'll, 'm, 're, 's, 't and 've, and the beginnings c', d',
  j', l', m', n', o' and y'. So "ma'am" and "Hawaiʻi" are two each.
- A capital after a small letter starts a new word in any alphabet, and whatever accents or
  invisible characters are between them. So "TikTok" and "McDonald" cost two, and "MPs" one.
- A post can't be over 6,000 characters. The price that it was saved with is also the length of any
  reply to it.

### Naming a rival
- A rival is named by their name on the ballot, any part of it, or a nickname that the officer has
  listed. Case, accents and fancy letters don't matter, apart from the capital that an everyday word
  needs when it stands alone. Those words are in share/everyday_words.stet.
- A name that two rivals share names both, but "Sam Lee" doesn't also name Sam Okafor. Of two names
  that only overlap, both count. A stop, a dash, a bracket or a new line ends a name.
- The ending of a contraction, as in "WE'RE", is never a name, and "Sam's" is just Sam.
- A small letter never tells two rivals apart. "Sam a" names Sam A. and every other Sam, even one
  whose Sam is struck out, and "sam j. lee" names Sam J. Lee and any other Sam Lee. A letter that's
  joined on both in the name and in the text, as in "Min-a" or "o'brien", isn't an initial. An
  everyday word beside a small "a" or "i" still needs its capital, so "a green campus" doesn't name
  A. Green.
- A name also counts where it's run into other words, if a capital, a digit or a change of script
  sets it off, as in "#StopPriya". "McDonald" doesn't name Donald. That goes for a name with a
  capital inside too, so "#StopJoAnn" names JoAnn and not Ann. Everyday words that only happen to
  spell a name don't count, so "#GoToThePolls" doesn't name Goto.
- These are disguises, which give no reply by themselves: "P r i y a", a lookalike letter, a name
  with an ending on it, as in Korean, and "Priya" if the ballot has "PriyaRaman".
- A new answer is read by these rules even if an older version opened its ballot.

### Striking out a part of a name
- Until the campaign opens, an officer can strike out any part of a candidate's name, or restore it.
  Taking a candidate off the ballot drops their strikes.
- A struck part doesn't name that candidate by itself, even with a capital, unless it's also their
  nickname or whole name. They can still appeal, and a rival who shares that part is still named by
  it. The name is shown unchanged, and the desk shows what counts.
- Parts that differ only in case, accents or a period, as "Jr." and "Jr" do, are struck together. An
  initial names nobody by itself, so it can't be struck.

### Questions
- Questions can be asked only while the campaign is open. A student may ask ten in each election,
  counting any that were removed, and not any that they withdrew.
- A skipped question is any that a candidate has no answer to on show, however new it is. So
  deleting an answer or taking it down makes its question skipped again.
- A removed question can't be put back. Its answers and their replies stay, and it isn't counted as
  answered or skipped.

### Rewording a question
- The new wording has the limits of a new question. One that's the same as the old, apart from the
  spaces around it or direction characters, is refused. No refusal uses up the asker's one chance.
- Lists and search have only the new wording, and mark it "Reworded". The question's own page and
  the desk show the first wording too.
- An answer to the first wording that arrives after the change is refused, and costs no words and
  no try. The candidate sees the new wording, keeps what they typed, and can send it again. If it
  changes while they have the page open, their next sending is stopped in the same way.
- A page from before questions could be reworded can't answer a reworded one until it's reloaded.

### Answers, free replies and appeals
- Answers are shown in the order that they were posted.
- Free replies, appeals and grants go on for 24 hours after answers close, so that a last-minute
  attack can be answered. A granted reply can be used until then, or for 24 hours from its grant if
  that's later. The rival is shown that deadline, and voters are told that the reply may still come.
- A rival may appeal once about each answer. An officer can still grant a reply after declining.

### Deleting, taking down and putting back
- A candidate can delete their post at any time, even after the election has closed or once it's
  taken down. It's then like any deleted one.
- An officer can take down any answer or free reply that's on show, or put it back, at any time and
  with a public reason. It returns to its old place, with its old time. That's refused if its author
  has another answer to that question on show.
- Once an answer is deleted or taken down, its author may pay for another while they have a try
  left. They're warned before they delete their last. Rivals can still reply to it, appeal and be
  granted a reply.

### Reports
- Anyone who is signed in can report a question, an answer or a free reply, even after the election
  has closed. A report needs a note of up to 300 characters. No number of them hides anything.
- Rewording a post, or taking it down and putting it back, doesn't let anyone report it again.
- A report that's over someone's thirty is refused with the cause. A withdrawn question's reports
  still count, but are shown to nobody. Any that an older version erased with one don't count.
- Beside the post, its reporter sees that their report is waiting, why it was dismissed, or just
  that they reported it.
- The desk lists the waiting reports by post, and the post that has waited longest is first. Its
  count has one for each such post, and one for each appeal.
- An officer dismisses all of a post's waiting reports together, with a reason. If another has come
  in since they looked, or the question has been reworded, they're told, and have to press again.

### Mail
- Candidates are told of a moved closing time only once their campaign is open, and the mail gives
  the new time in UTC.
- The mail about taking a post down or putting it back gives the officer's reason.
- Officers are told when a post with no waiting report gets one, and when an appeal is made. That
  leaves out anyone who hasn't accepted their invitation, or has stopped being an officer by the
  time that it's sent. The mail links to the desk, and quotes nothing.
- None of these goes to a disabled account.

### How text is shown
- The spaces around a post aren't saved, and a line with no word in it isn't drawn as a paragraph.
- The invisible characters that change a text's direction aren't shown, however long ago they were
  saved. Only a field that's being typed in has them. A title that has nothing else is shown as
  "Untitled".
- Hebrew and Arabic run from right to left, and a question runs in the direction of its first
  letter.
