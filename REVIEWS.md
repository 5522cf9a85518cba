# Reviews

## 2027-01-08, at d3ecc9e
**Tried on the built server:** 500 generated comparisons against a plain model, odd titles, names and addresses in downloads and invitations, the edges of due dates, a mail relay that refuses some people, two admins demoting each other, racing picks with a kill and a restart, and 2,000 notices with 1,000 staff (the slowest call took 0.6 s). **Tried on the page:** drafts through reloads and other people's changes, screens that are out of date or hidden, a bad network, and a phone's width.

I found no way for staff to learn a right choice, and no wrong count, mark or comparison. There was no spreadsheet to open a download in.

### Bugs, worst first
1. **A revision that's picked up again undoes someone else's edit, with no warning.**
   - Input: Maya posts "Fridge checks" for everyone, opens Revise, and types a title and What changed. The admin edits the notice, giving it a new text and right choice, and making it for Office only. Maya reloads, or goes to the board and back to Revise. The form has the admin's version, and offers her draft, of which it lists only those two fields. She presses Continue here, and then Post new edition.
   - Right: it's refused until she has read the edit, as it is if she stays on the form (NOTES.md, "A revision is refused if…"). At the least, fields that she never touched keep the admin's changes.
   - Seen: it's posted. Edition 2 has the old text and the old right choice, and is for everyone, so Ann, who isn't in Office, has it on her board. A change of teams alone is undone too, on a notice that has been tried.
2. **What a manager has typed under Edit is erased when someone answers.**
   - Input: Maya opens Edit on an untried notice, and rewrites its text. Before she saves, Ann picks a choice.
   - Right: the edit can't be saved, but her words stay where she can copy them into a revision. NOTES.md keeps a half-written notice, and the page quotes a half-written question or clarification when its form goes.
   - Seen: the form says that the wording is fixed, and the old text replaces hers. A reload, Back and Revise don't bring it back.
3. **A choice with a link or a long address runs off a phone's screen.**
   - Input: the choice `https://intranet.example.com/food_safety/fridge_temperature_log_2027`, or "Email occupationalhealth.referrals@examplehospital.org", on a screen 390 pixels wide.
   - Right: it wraps, as the same link does in the text and the question. README.md says that staff will mostly be on phones.
   - Seen: the page scrolls sideways. The link makes it 585 pixels wide, so its end, which may be all that tells two choices apart, is off the screen. When it's the wrong choice that drew the most, the manager's unclear warning runs off too.
4. **Yesterday is accepted as a new due date.**
   - Input: at 09:00 UTC on March 1, in a browser on UTC, Maya posts a notice that's due on February 28.
   - Right: it's refused. NOTES.md says "A new due date can't be in the past."
   - Seen: it's posted, and staff at once see "Was due Feb 28". The built server did refuse yesterday at 12:55 UTC.

### For the owner to decide
I saw each of these. Most look deliberate, but each could hurt someone.
- **Someone who changes team loses what they acknowledged.** Ann acknowledges edition 1 for Kitchen and leaves Kitchen, and edition 2 is for everyone. She's told that she acknowledged edition 1, but gets no differences (the open question in NOTES.md). She can't open it either, so she can't read a reply to what she asked there, though NOTES.md says "You always see your own, and its reply."
- **A screen that's left open uses up a flag.** Ann acknowledges, and leaves the notice showing. Three hours later Maya clarifies it. That counts as read, so Ann's board never flags it. A hidden tab keeps the flag.
- **A half-written edit isn't kept as a new notice or a revision is.** It was gone 25 hours after its tab was closed, with the manager still signed in.
- **"4°C" and "4 °C" can be a question's right and wrong choices,** though NOTES.md says that choices differ by more than spacing. So can "Yes" with and without a zero-width space, which look the same.
- **A manager can take another's name,** even "Admin", and staff then can't tell whose notice or reply it is.
- **A former manager's first attempt counts on their own notice,** though they know the answer, which makes it less likely to be marked unclear.

## 2027-01-08, second review, at 1f9bcfb
The code hasn't changed since the review above, so its bugs are still open. This one looked elsewhere.

**Tried on the built server, with Chromium:** signing out and ended sessions across tabs, passwords and invitation links, a change of role with a screen open, two managers editing one notice, Back and Forward, double clicks, searching a roster, dark mode, long names and titles at 320, 390 and 768 pixels, and whether live updates tell staff that a colleague has picked. **Tried without a page:** restarts with other ADMIN_EMAIL and SITE_URL settings, two servers on one folder, data files cut short or missing, a relay that stalls or defers some reminders, and 200 people answering with their boards open on 500 notices (the slowest pick took 25 ms). **In scenes:** sessions and invitations that expire, and random steps.

I found three bugs, all on the page. I found no wrong count, mark or record, and nothing sent to staff that gives a right choice away. I didn't try Safari, Firefox or a backup.

### Bugs, worst first
1. **A half-written copy or revision is out of reach once its notice is deleted or revised.**
   - Input: Maya chooses Copy to a new notice, and rewrites the text. She goes to the board, opens the original, deletes it, and presses New notice. Or she starts a revision and goes to the board, and the admin then revises that notice.
   - Right: the page leads her back to what she wrote, at least to copy it. NOTES.md says that a half-written notice is kept on its writer's device, and the page does show her words if she's still on the form.
   - Seen: nothing mentions the draft. New notice is blank, and it's not on the board or on either edition, whose old one no longer offers Revise. It's still stored, but only shows at the old form's address, which nothing links to.
2. **A Hebrew or Arabic line with an English word in it is shown with its halves swapped.**
   - Input: the text `קודם לרשום ב Excel ואז לנעול את הדלת`, which is "First log it in Excel and then lock the door".
   - Right: read from the right, its words come in the order that they were typed.
   - Seen: read from the right, it says "and then lock the door Excel first log it in". So does See the differences. An Arabic text and Arabic choices were swapped in the same way, which matters when the question is what comes first.
3. **A link is cut off where you confirm removing a question.**
   - Input: on a screen 390 pixels wide, Ann asks "Is it https://intranet.example.com/food_safety/fridge_temperature_log_2027", and presses Remove.
   - Right: it wraps, as it does under the notice.
   - Seen: it runs off the dialog's edge, needing 495 pixels of 352. This is like bug 3 above, in another place.

### For the owner to decide
I saw each of these.
- **A second invitation takes someone out of their team, with no warning.** Sam Lee is invited to Kitchen, and hasn't joined. A manager invites the same address as "Sam", leaving the form at No team, and is only told that it's on its way. Sam is renamed, and is no longer outstanding on Kitchen's notices.
- **A due date never shows its year.** On January 8, 2027, notices that are due tomorrow and in 2028 both say "Due Jan 9", on the board and in a record. So does one mistyped as 2072, which would never become overdue.
- **A manager can't tell that an invitation no longer works.** After eight days People still says "Invited", and a reminder asks that person to answer, though they can't sign in or get a new link. Disable and then Enable also ends the link. In between, Invite again is offered, but says "That name or email address already has an account."
- **Cancel erases a half-written revision at one press,** and Back doesn't restore it. Discard notice, in the same place on a new notice, asks first.
- **A manager's screen is only hidden when their session ends.** The right choice is still in the page behind Sign in again, where someone at a shared computer could read it with the browser's tools. Signing out does clear it.
