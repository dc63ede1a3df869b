# Notes

## Open questions
None.

## Rules that must always hold
1. Every candidate in an election has the same allowance of words.
2. No candidate spends more than the allowance, even by posting twice at once.
3. An answer costs exactly the words in it, and deleting it refunds nothing.
4. Only a candidate can post or delete their answers and replies, and nobody can edit one.
5. An answer that names a rival gives that rival one free reply.
6. The only other way to get a free reply is from an election officer, for an answer.
7. Only the rival concerned can use a free reply. They can use it once, and nobody can take it away.
8. A free reply is no longer than the answer, and costs nothing.
9. A free reply never earns anyone another.
10. The allowance and the ballot can't change once the campaign has opened.
11. Nothing is answered before the campaign opens or after it closes, and a removed question isn't
    answered at all.
12. Nobody is the officer of an election that they stand in. An officer can't be put on a ballot,
    and a candidate can't be made an officer until their election is over for them.
13. A candidate can't get free words by asking or rewording a question in any election, from when
    their own campaign opens until it's over for them. Nor can they back one in their own.
14. Each opening, moved closing time, removed question, grant, taking down and putting back goes on
    the officers' public record, and nothing else does. The record is only ever added to.
15. The copy that's kept of a deleted answer is just what its author posted.
16. Voters are shown every candidate's remaining words and skipped questions, as they're saved.
17. A free reply is shown to everyone, directly beneath its own answer. If it's taken down, the
    notice is shown there.
18. Nobody's account is disabled while they're on a ballot, until that election is over for them.
19. Of any two names that are put on a ballot, each has a part that the other lacks. So two Sam Lees
    both need an initial, or the like.
20. Swapping the space between two words for a capital after a small letter never makes them count
    as one.
21. Nobody's time to answer is cut short with less than a day's notice.
22. Every new free reply, whether named or granted, can be used for at least a day.
23. A candidate posts three answers at most to one question, counting any that were deleted or
    taken down.
24. A candidate's words leave the page only by their own deletion or a ruling on the public record,
    and return only by such a ruling, exactly as posted.
25. Taking down and putting back never change anyone's remaining words or rights of reply.
26. Taken-down text and reports reach only those who are named below.
27. Only its asker rewords a question, once at most, and never after a candidate has answered it.
28. Nobody pays for an answer to wording that they weren't shown.
29. Rewording changes nothing but the wording.
30. No strike stops a rival's whole name or nickname from earning them a reply.
31. What counts as naming a candidate is fixed once the campaign opens.
32. Officers and voters read the same words, in the same order.

## Who may see and do what
- **A visitor** can only sign in or join. Anyone who confirms an email address may join.
- **A student** reads every election, asks questions, backs the ones that they want answered, and
  rewords or withdraws their own until someone answers. Nobody is shown who backed a question, or
  who asked one that's unsigned. Anyone who is signed in can report a post.
- **A candidate** is a student whom an officer has put on a ballot. In that election they answer,
  reply, delete their own words and appeal for a reply, but don't ask or back questions. In the
  others they can still back questions, and withdraw one that they asked earlier.
- **An election officer** sets up elections and their ballots, strikes out parts of names, opens
  campaigns, moves the closing time, grants free replies, declines appeals, removes questions,
  dismisses reports, and takes down and puts back answers and replies. They can invite students, and
  disable those who aren't standing.
- **An admin** is an officer who can also give roles.
- **A deleted answer's text** is shown only to its author, the officers, and the rivals who have a
  right of reply to it.
- **A taken-down post's text** is shown only to its author, the officers and, for an answer, the
  rivals who have a right of reply to it, whether or not they've used that.
- **A report,** and the reason for dismissing it, is known only to the officers and its reporter.
- **An appeal,** and the reason for declining one, is shown only to the officers and the candidate
  who made it, so it can't be used as free words.
- **Someone who stood in an election** is never one of its officers, even once they have that role.

## Other rules
- A word is a run of letters or digits. Hyphens and other punctuation separate words, but "don't"
  and "1,500" are one each. An apostrophe joins only the endings 'd, 'll, 'm, 're, 's, 't and 've,
  and the beginnings c', d', j', l', m', n', o' and y', so "ma'am" and "Hawaiʻi" are two each. An
  emoji or a Chinese or Japanese character is a word by itself. A text costs at least one word for
  each ten characters, and can't be over 6,000 characters.
- A capital that follows a small letter starts a new word, in any alphabet, and whatever accents or
  invisible characters are between them. So "TikTok" and "McDonald" cost two, and "MPs" one. A post
  keeps the price that it was saved with, and that's also the length of any reply to it.
- The spaces around a post aren't saved, and a line with no word in it isn't drawn as a paragraph.
- The invisible characters that change a text's direction are left out of every screen and mail, in
  anything that a person typed, however long ago it was saved. Only a field that's being typed in
  has them. A title that has nothing else is shown as "Untitled". Hebrew and Arabic still run from
  right to left, and a question runs in the direction of its first letter.
- A rival is named by their name on the ballot, any part of it, or a nickname that the officer has
  listed. Case, accents and fancy letters don't matter, but an everyday word, such as Will or Thế,
  needs its capital when it stands alone. A name that two rivals share names both. A name doesn't
  count inside a longer one, so "Sam Lee" doesn't also name Sam Okafor. Of two names that only
  overlap, both count. A stop, a dash, a bracket or a new line ends a name.
- The everyday words are about a thousand of the commonest in English and on a campus, and are
  listed in share/everyday_words.stet. The ending of a contraction, as in "WE'RE", is never a name.
- A small letter, or an ending after an apostrophe, is never the initial that tells two rivals
  apart. "Sam's" is just Sam. "Sam a" names Sam A. and every other Sam, even one whose Sam is struck
  out, and "sam j. lee" names Sam J. Lee and any other Sam Lee. A letter that's joined on both in
  the name and in the text, as in "Min-a" or "o'brien", isn't an initial. An everyday word beside a
  small "a" or "i" still needs its capital, so "a green campus" doesn't name A. Green.
- Until the campaign opens, an officer can strike out any part of a candidate's name, or restore it.
  A struck part doesn't name that candidate by itself, even with a capital. Their whole name, other
  parts and nicknames still do, even if one is the same word, and they can still appeal. A rival who
  shares that part is still named by it. The name is shown unchanged, and the desk shows what
  counts.
- A ballot that an older version opened has no strikes, and its new answers are read by today's
  rules. Its saved answers keep the replies that they gave.
- Strikes are part of the ballot, so a new one stops an officer who is about to open the campaign.
  Parts that differ only in case, accents or a period, as "Jr." and "Jr" do, are struck together. An
  initial names nobody by itself, so it can't be struck.
- A name also counts where it's run into other words, if a capital, a digit or a change of script
  sets it off, as in "#StopPriya". "McDonald" doesn't name Donald. That goes for a name with a
  capital inside too, so "#StopJoAnn" names JoAnn and not Ann. Everyday words that only happen to
  spell a name don't count, so "#GoToThePolls" doesn't name Goto.
- A disguised name gives no reply by itself, and is for the officer, on appeal. That goes for
  "#stoppriya", "P r i y a", a lookalike letter, a name with an ending on it, as in Korean, and
  "Priya" if the ballot has "PriyaRaman".
- A right of reply outlives its answer, so deleting an attack or taking it down doesn't silence the
  reply. Appeals and grants go on too.
- A skipped question is any that a candidate has no answer to on show, however new it is. Deleting
  an answer or taking it down makes its question skipped again.
- Nobody disables a standing candidate, even if their account is abusive or stolen. Nobody leaves an
  open ballot.
- A candidate has one answer to a question on show at a time. Once it's deleted or taken down they
  may pay for another, until they've posted three. They're warned before they delete the last. Any
  more that an older version saved all stay.
- Questions can be asked only while the campaign is open. A student may ask ten in
  each election, counting any that were removed.
- Free replies, appeals and grants go on for 24 hours after answers close, so that a last-minute
  attack can be answered. A granted reply can be used until then, or for 24 hours from its grant if
  that's later. The rival is shown that deadline, and voters are told that the reply may still come.
  It extends nothing else. One that an older version granted has only the usual deadline.
- An election is over for a candidate 24 hours after its answers close, unless they have a granted
  reply that they can still use. Then it's over when they use that, or its time runs out.
- The closing time can be moved to any time in the next year, until it has passed. Once the campaign
  is open, it can be brought forward only to a time that's at least 24 hours away. It can be put
  later by any amount.
- An officer may reword an election's title and description at any time, off the record.
- A removed question's text is hidden, in both wordings if it had two, and it takes no more answers.
  Its answers and their replies stay, and it isn't counted as answered or skipped.
- An election can be discarded until it opens, and not after.
- Answers are shown in the order that they were posted, and candidates in alphabetical order. Case,
  accents, extra spaces and invisible characters make no difference to that. A ballot that an older
  version opened keeps its order, and one that it hadn't opened is put in order.
- A candidate can delete their words even after the election has closed.
- A rival may appeal once about each answer. An officer can still grant a reply after declining.
- A candidate is emailed when they get a free reply, and whenever their open campaign's closing time
  moves. That mail gives the new time in UTC.

## Rewording a question
- Its asker can reword it while the campaign is open, unless it's removed or has been answered. An
  answer that was deleted or taken down still counts.
- The new wording has the limits of a new question. One that's the same as the old, apart from the
  spaces around it or direction characters, is refused. No refusal uses up their one chance.
- It keeps its link, time, backers, reports and place in both orders. It stays signed or unsigned,
  and is still one of their ten. No mail is sent, and nothing goes on the record.
- Lists and search have only the new wording, and mark it "Reworded". The question's own page and
  the desk show the first wording too.
- An answer to the first wording that arrives after the change is refused, and costs no words and
  no try. The candidate sees the new wording, keeps what they typed, and can send it again. If it
  changes while they have the page open, their next sending is stopped in the same way.
- A page that was opened before this version can't answer a reworded question until it's reloaded.

## Reports and taking down
- A question, or someone else's answer or free reply, can be reported while it's on show, even after
  the election has closed. A report needs a note of up to 300 characters. No number of them hides
  anything.
- Each person can report a post once, even if it's later reworded, or taken down and put back. They
  can have ten reports waiting in one election.
- Each person can make thirty reports in all in one election, and more are refused with the cause.
  A withdrawn question's reports are kept and still count, but are shown to nobody. An older
  version's reports count too, apart from those that it erased along with a withdrawn question.
- The desk lists the waiting reports by post, and the post that has waited longest is first. Its
  count has one for each such post, and one for each appeal.
- An officer dismisses all of a post's waiting reports together, with a reason, off the record. If
  another has come in since they looked, or the question has been reworded, they're told, and have
  to press again.
- A report stops waiting for good once its post leaves the page. Beside the post, its reporter sees
  that it's waiting, why it was dismissed, or just that they reported it.
- Each of an election's officers is emailed when a post with no waiting report gets one, and when an
  appeal is made. That leaves out anyone who is disabled, hasn't accepted their invitation, or has
  stopped being an officer by the time that it's sent. The mail links to the desk, and quotes
  nothing.
- An officer can take down any answer or free reply that's on show, at any time, with a public
  reason. Everyone sees that, and its length, in its place. Nothing is refunded, and a reply stays
  used.
- An officer can put it back at any time, with a public reason, in its old place and with its old
  time. That's refused if its author has deleted it, or has another answer to that question on show.
  A removed question can't be put back.
- Its author is emailed the reason for each, unless their account is disabled.
- Its author can still delete a taken-down post. It's then like any deleted one, and the record
  stays.
