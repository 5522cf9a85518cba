# Notes

## Open questions
None.

## Rules that always hold

### Who may do what
- **Visitors** can only sign in. Nobody joins without an invitation.
- **Staff** read the notices that are for them, answer their questions, and ask about them underneath. They never see results, a colleague's answers or anyone's record.
- **Managers** read every notice and its results. They post, clarify, reply, remind and archive, and they invite staff, correct their names and put them in teams. Any of them may look after any notice, but only its writer may edit, revise or delete it. They can see the right choice, so they never answer.
- **Admins** are managers who also give out roles, and who may edit, revise or delete another's notice.
- Nothing that staff are sent depends on whether a colleague has tried, or was right. So only managers see the unclear mark.
- What someone has asked is shown to all only because a manager switched on Show to all for it.
- Staff can't rename anyone, and a manager's or an admin's name is changed only by that person.

### Questions and answers
- Only a manager can post or change a notice, and nobody can post, clarify, ask or reply under someone else's account.
- Every notice has one question, with two to six choices, of which exactly one is right.
- Staff never see which choice is right until they've picked it. A pick that's refused doesn't tell them.
- You acknowledge a notice by picking the right choice, and in no other way. You may try again until you do.
- Nobody can answer for you, and nobody can undo your first attempt or your acknowledgement.
- Once anyone has tried a question, it can't change, and nor can its choices or which one is right.

### Unclear notices
- Only each person's first attempt counts, however many times they try.
- A notice becomes unclear just when a third or more of all its first attempts are wrong, and at the same time so are a third or more of those since its last clarification, of which there must be at least one. There's no minimum, so 1 of 1 marks a new notice.
- It stays marked until a manager adds a clarification, however many right answers follow. So does one that an earlier release marked.
- A clarification is never changed or taken back, for as long as its notice exists.

### Editions and records
- Only a notice's latest edition can be on the board or be answered. A replaced one stays replaced, and can't be put back, edited, revised, clarified, asked about or reminded of.
- An attempt or an acknowledgement counts only for the edition it was made on. Revising never changes or removes one, or the wording that it was made on.
- A revision never replaces an edit or a clarification made since it began, unless its reviser has said that they've read it.
- No edition of a revised notice can be deleted.
- Staff open only the editions that are for their team, and get no link to any other, and none of its wording, even in a comparison. Nor are they told whether its lines moved. Acknowledging one edition reveals nothing that another holds back.
- Every line that a comparison lists is in the one text and not in the other, and it leaves no such line out.
- Two editions are called the same only if their titles and their lines, in order, are the same, apart from blank lines and spaces at either end.
- Looking at the differences is never an attempt or an acknowledgement.
- A person's record agrees with the roster of every notice on the board, and has each of their acknowledgements once. It shows nothing about picks or tries.
- A spreadsheet shows any name or title in a record's download as text, in one cell, and never runs it as a formula.

## Other rules
- A notice's title, text and What changed are fixed along with its question, so that what people acknowledged stays as it was. From then on it can be archived or revised, but not deleted.
- If someone's answer fixes the wording before an edit is saved, the form shows that manager's changes as not saved, for them to copy. That includes added and removed choices, a new right choice, and changes from an earlier visit that was neither saved nor canceled. They stay on that device until the manager saves, cancels or signs out. They also go when a half-written notice would.
- An admin's edit stays under the writer's name. A revision goes under the reviser's, so after an admin's, the earlier writer can't edit or revise the new edition.
- A revision goes on the board, even if the edition that it replaces was archived. It starts with no attempts, acknowledgements, mark, clarifications, questions or reminder.
- Every edition after the first has a What changed, of up to 300 characters. A first edition has none, and nor does a copy, which is an unrelated notice.
- A revision begins when its form first opens, even if its draft is picked up later. Discarding a draft begins afresh, and so does opening the form again with nothing typed.
- A revision is refused if the old edition was revised, edited or clarified since it began. After an edit or a clarification, the reviser can say that they've read it, which is kept with the draft, and post what the form shows. They're also asked to read it if their draft doesn't say when it began, as an earlier release's doesn't. Archiving, a reminder, an answer or an edit that has been undone doesn't stop it.
- An edition's screen tells you the last earlier edition that you acknowledged, and when, even if that one is no longer for your team. A replaced one links to the latest only if you may open that.
- Every edition after the first has See the differences, even if it's archived or replaced. It begins closed. It compares the edition with the last earlier one that you acknowledged, or with the one just before if there's none. A manager always gets the one just before, even if they acknowledged one as staff. If that edition isn't for your team, you're only told that it can't be compared, and no other is used in its place.
- A comparison gives the earlier title if that differs, and then the lines that the text no longer says and now says, each once and in its text's order. Questions, choices and clarifications aren't compared.
- Take the lines that both texts have, in each text's order and with their repeats. If those two sequences differ, a comparison says that lines have moved or repeat differently, before anything that it lists. It says "the same" just when they're equal and there's nothing to list.
- A line ends at a typed line break. Blank lines don't count, and nor do spaces at either end of a line or of a title, including tabs and no-break spaces. Any other difference does, even capitals.
- On a replaced edition, your answer is said to have been right for that edition. On any other, even an archived one, it's "That's right."
- Managers can still reply to, show and remove what was asked on a replaced edition. What's waiting there counts toward the latest edition's "to reply to", while that's on the board.
- Managers see the history on every notice, even one that has only its first edition.
- A record lists acknowledgements by the time that they show, newest first. Nobody is outstanding there on an archived or replaced edition, though its own roster still says who hadn't acknowledged it. Either list takes one line when it's empty.
- In a download, a name or a title that has a digit, or could be taken for a formula, gets a ' in front, which some spreadsheets show. Otherwise "1 May" would become a date. Due is filled in on acknowledged rows too.
- A question's choices have to differ by more than capitals, spaces at either end, or the number of spaces between two words. A missing or an invisible space does count as a difference, so "4°C" and "4 °C" can both be choices, and so can two that look the same.
- An answer is refused, and isn't counted, if the notice was edited or clarified after the person's screen showed it.
- A notice is for everyone, or for some teams. Each person is in one team at most, and gets its open notices as soon as they join it, even the old ones.
- A post or an edit that names a team twice is refused. If an earlier release saved one, it's shown with each team once.
- A notice's teams and due date can be changed at any time. A new due date is refused once it's over in every time zone, which is at noon UTC on the next day. Until then it's accepted, even if that's yesterday for its writer, or the day before in the farthest east. An overdue notice can still be acknowledged.
- Staff see what they have to acknowledge by its due date, and otherwise oldest first.
- A team can only be removed while no person or notice uses it, and that includes a replaced edition. A form that had it ticked shows it as removed, and can't be saved until it's unticked.
- Managers see who has acknowledged, and totals of first attempts, but no list of who picked what. With few answers they could work it out, so answers aren't anonymous.
- Someone who is disabled, promoted or moved to another team is no longer outstanding. Their first attempt still counts, and their acknowledgement stays. Someone who has only been invited is outstanding.
- A former manager answers like anyone else, even on a notice that they wrote, and their first attempt counts.
- An unclear notice may be archived. It keeps its mark, but no longer shows as needing a manager.
- An archived notice can be read, but not answered, clarified or asked about until it's put back. Archiving doesn't reveal the right choice.
- What a colleague has asked could give the answer away, so you only see it once you've acknowledged, unless a manager has chosen to show it sooner. You see your own, and its reply, for as long as you may open that edition. If you change team and it's no longer for you, you see neither.
- A reply is refused if Show to all was switched while it was being written, and Show to all is refused if the reply has changed since it was shown. Either can be sent again. Hiding always works.
- Each person can have ten questions waiting for a reply on a notice. They can ask another once one has a reply, or is removed. Managers have no quota.
- Each thing that's asked gets one reply, which any manager can correct. Its asker can remove it until then, and a manager can at any time.
- A clarification doesn't undo anyone's acknowledgement. Those who had acknowledged see it flagged on their board, or in the archive, until they open the notice, and so does someone who gets a new or corrected reply. That holds whatever the server's clock does. If there's both, the flag names the later one. The Archive tab has a dot while anything there is flagged.
- A half-written notice is kept on its writer's device until they sign out, their session expires or someone else signs in there. It's only shown at the address of its own form. So once the notice that it copies or revises has been deleted, or the one that it revises has been replaced, nothing on the page links to it.
- Each line that anyone typed runs in the direction of its own first letter, wherever it's shown or typed, and left to right if it has none. The browser goes by Unicode's rule, in which a few marks, such as ؟, count as letters. A card's excerpt keeps its line breaks if it has any Hebrew, Arabic or the like. While a dialog is open, a message that quotes unsaved text from behind it runs left to right.
- Whatever anyone typed wraps, within a word if it must, on every screen and dialog that's 320 pixels wide or more. A card's excerpt is still shortened, and a field of one line scrolls as it's typed in.
- Posting sends no email. A manager can email a notice's outstanding people, once an hour at most. If mail is held up, only those who are still outstanding get it, and only once.
- A manager can correct the name of any member of staff, whether they've joined or not. The new name shows wherever the old one did, and their answers, team and sign-in stay as they were. Names needn't differ.
- A second invitation that would rename a manager or an admin is refused, unless it makes them staff. The first can be withdrawn instead.
