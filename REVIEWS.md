# Reviews

## 2027-01-09, of b7c0f84

On the built server I tried about 80 names and texts, strangers and wrong roles, the races in
test/rush.py, a kill and restart, a data file cut short, a mail relay that was down or refused one
address, and an election of 600 questions and 4,800 answers. On the page I crossed an answer with a
rewording, a withdrawal, a removal and the closing time, with reloads and outages, and looked at the
longest texts in Chromium. I found no overspending, leak, panic or lost saved data.

### Bugs, worst first
1. **Words as common as "the" give a rival free replies.** Put Nguyễn Thế Anh on the ballot, and
   have Ann answer "I will cut the rent".
   - Right: nobody gets a reply. NOTES.md says that an everyday word needs its capital to be a name.
   - Seen: he gets a free reply of 5 words and a mail, and can post the reply. So nearly every
     answer by a rival would give him as many free words, which undoes the equal allowance, and
     nobody can take a reply away. The same goes for "my" (Trần Mỹ Linh), "you" (Wei You), "than"
     (Aung Than), "soon" (Kim Soon-ja), "dean" (Dean Cole) and "We're" (Re-Open Nominations).
2. **A name with a capital inside it is missed in a hashtag, or given to the wrong rival.** Put
   DeShawn Carter, Maria DiMarco, JoAnn Price and Ann Abara on the ballot, and have another
   candidate answer "#StopDeShawn", "DeShawn2027 is a joke", "#DiMarcoOut" or "#StopJoAnn".
   - Right: DeShawn, Maria or JoAnn gets the reply. By NOTES.md a name counts where a capital or a
     digit sets it off, and "#StopCarter" does work.
   - Seen: the first three give nobody a reply, and "#StopJoAnn" gives one to Ann and none to JoAnn.
     "#MacOut" misses Mac Evans too.
3. **A candidate can put themselves first in every list.** Join with the name " Zed Zulu", with a
   space in front, and have the officer leave "Name on the ballot" blank.
   - Right: he's last, since NOTES.md says that candidates are in alphabetical order.
   - Seen: he's above Ann Abara, and the page shows no space. The ballot is fixed once it opens.
4. **A name in circled letters gives no reply.** With Priya Raman on the ballot, answer "Ⓟⓡⓘⓨⓐ lies".
   - Right: she gets one, as she does for "𝐏𝐫𝐢𝐲𝐚 lies". NOTES.md says that fancy letters don't matter.
   - Seen: she gets none. Nor does she for "ᴘʀɪʏᴀ lies", though that may count as a disguise.
5. **A rewording doesn't stop an answer if it comes during another save.** Ann types "Yes I will"
   under "Freeze rent?", and reports the question on a slow line (`:late_request(4s)`). While the
   report is on its way, Sue rewords it to "Double rent?". Ann then posts her answer.
   - Right: it's stopped once. NOTES.md says so for any change while she has the page open.
   - Seen: it's posted under "Double rent?" and costs 3 words. The heading had changed, but nothing
     told her. Without the report it's stopped as it should be.
6. **A degree sign costs a word.** Answer "Halls at 19°C".
   - Right: 4 words at most. By NOTES.md only letters, digits and emoji make words.
   - Seen: it costs 5.

### For the owner to decide
I saw each of these. All but the last two are gaps that README.md or NOTES.md already names.
- **A dismissal outlives a rewording.** Uma's report of "Freeze rent?" is dismissed, and Sue rewords
  it to "Bo is a thief and lives in Elm House". Uma has no Report button, and beside the new text
  she reads "An officer dismissed your report: It's harmless".
- **A candidate can campaign for free until their own election opens.** Ann, already on its ballot,
  asks "Why does Bo Berg lie about rent? Vote Ann!" in another open election. It stays on show once
  hers opens.
- **A second account can ask under a candidate's name,** and is shown as "Asked by Wei You".
- **Words can be had for a third of their price, and still be easy to read.**
  "weᐧwillᐧcutᐧtheᐧrentᐧandᐧfixᐧtheᐧgym" costs 3 and not 9, since that dot (U+1427) is a letter.
- **An appeal that no officer reads in time is lost.** A last-minute "#stopbo he lies" gives no
  reply. A day after answers close, Bo's appeal leaves the desk and can't be granted.
- **A taken-down answer can be posted again at once,** word for word, if its author pays again.
- **An officer can change an open election's description to "Vote Ann",** with nothing on the record.
- **A student can't withdraw an unanswered question once answers close,** even a signed one.
  NOTES.md says only "until someone answers".
- **A few invisible characters pass as text.** A rewording or a takedown's reason that is just a
  soft hyphen (U+00AD) is accepted. So is a rewording that only adds U+200B to the old text.

## 2027-01-09, a second review, of 1dbe67c

The code hasn't changed since the review above, so I looked elsewhere. On the built server I tried
invitations and roles, 20,000 accounts, the longest answers on a ballot of 30, the pages that the
server draws for each kind of reader, and a second server on the same data. On the page I tried the
ballot and the settings with two officers, changes of the clocks, a shared browser, an ended session,
a list that moves under a dialog, right-to-left text, a phone's width and 1,200 random steps. I also
tried about 100 more names and texts. I found no overspending, leak, panic, slowness or lost saved
data.

### Bugs, worst first
1. **"Sam's" is taken for "Sam S", so the Sam who is attacked gets no reply.** Put Sam Singh and Sam
   Kerr on the ballot, with the nicknames "Sam S" and "Sam K". Have Singh answer "Sam's plan is a
   joke".
   - Right: Kerr gets a reply, as he does for "Sam is lying". By NOTES.md a name that two rivals
     share names both.
   - Seen: nobody gets one. If a third candidate writes it, only Singh does. The same happens with
     the ballot names "Sam S." and "Sam K.", and when "Sam A." writes "Give Sam a calculator".
2. **The desk can show an officer different words from those that voters read.** Ask "Why is Bo live
   on stage?", with U+202E before "live" and U+202C after it, and report it.
   - Right: both see the same text, since the officer rules on it. NOTES.md says that such
     characters have no effect in a post.
   - Seen in Chromium: the list and the question's page say "Why is Bo evil on stage?", and the desk
     says "Why is Bo live on stage?".
3. **A candidate's name can turn their rivals' names backward.** Join as "Ann Abara" with U+202E at
   the end, and have the officer leave "Name on the ballot" blank.
   - Right: voters can read who skipped a question, as SPEC.md asks.
   - Seen in Chromium: "Skipped by Ann AbaraeloC yC dna ,greB oB ,". The line about her unused reply
     is backward too, so its 12 words are drawn as "21". The ballot is fixed once it opens.
4. **A new report can be dismissed with no warning.** Tom has reported an answer, and an officer has
   the desk open. They save the settings on a slow line (`:late_request(4s)`), and meanwhile Sue
   reports the same answer. They then press Dismiss. This is like bug 5 above, on another screen.
   - Right: they're told, and have to press again, as NOTES.md says. Without the save, they are.
   - Seen: the first press dismisses both, and Sue can't report it again. The desk had drawn her
     note, and the dialog's title counted it.
5. **A right-to-left question with an English word in it is drawn out of order.** Ask
   "האם תתמכו ב-NUS בשנה הבאה?".
   - Right: it starts at the right, and runs to the left.
   - Seen in Chromium: the list has its first half on the left, so a reader meets the second half
     first.
6. **The settings can get stuck on a value that was never saved.** Type 50 in "Words for each
   candidate" in place of 20, don't save, and open the campaign. Then move the closing time and save.
   - Right: the locked field shows 20, and the closing time moves.
   - Seen: it shows 50 and can't be changed, and the save is refused with "the allowance is fixed".
     A reload clears it. An unsaved closing time does the same to a new title once answers close.

### For the owner to decide
I saw each of these.
- **A campaign can be opened with a closing time that the officer hasn't seen.** While one is asked
  "Open the campaign?", another moves the closing time to ten minutes away. The dialog doesn't give
  the time, and nothing stops them, as a changed ballot does. Ten minutes later it's closed for good.
- **A rewording doesn't stop a removal,** as it does a dismissal. An officer is removing "Freeze
  rent?" as a repeat, and Sue rewords it to "Night buses?". That's removed, and can't be put back.
  It leaves her list too, and the record doesn't say which question it was.
- **An officer can dismiss the reports of their own question.** One asks "Bo is a thief", unsigned,
  sees that Tom has reported it, and dismisses that, off the record.
- **Some ordinary ways of writing a name give no reply.** They are "OBrien" and "#StopOBrien" for Pat
  O'Brien, "AJ" and "#STOPSmith" for A.J. Smith, "Kate" for Kate/Katherine Li, and "김" for 김 민수.
- **A disabled account's backing still counts,** so disabling someone's extra accounts doesn't undo
  what they did to Most wanted.
- **The Reword and Report dialogs close by themselves** if other students push their question onto
  the next page of the list. What was typed is only quoted in a notice.
