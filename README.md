# One Question

A staff notice board where acknowledging a notice means answering one question about it. The wrong answers show its writer what was unclear.

Managers post to everyone or to some teams. They see who is outstanding and which wrong choice drew the most first attempts, and they clarify, reply and send reminders. Only they see that a notice is marked unclear. Staff answer, try again if they must, and ask underneath.

When a notice has to change, its writer revises it, and everyone acknowledges the new edition. See the differences shows them which lines changed, and says if any have moved. Each person has a record of the editions that they've acknowledged, which managers can download. NOTES.md has the rules.

People can write in Hebrew or Arabic, though the page's own words are English. The first letter of each line decides which way it runs, so begin a Hebrew line with a Hebrew word. A line with no letter runs left to right.

## Starting it

    ADMIN_EMAIL=you@example.com ADMIN_PASSWORD=a-long-password stet run --watch

That needs Node 22.15 or later. Open http://127.0.0.1:8081, sign in, and invite your staff under People. With no mail settings, `stet run` prints each invitation's link. Any admin can demote or disable another.

The checks are `stet prove --thorough` and `stet test --thorough --scripts`. The tests that measure what's drawn need Chromium.

## What's proved
The proofs are about the server, where each edition is a notice of its own, and what someone asks underneath one is a comment. They assume that Stet's store and sign-in work as they say, and they say nothing of a call that panics, or of how long one takes. They know people by their accounts, so it's only tested that the right name is shown beside a notice, a comment or an acknowledgement.

### The right choice stays hidden
src/privacy.stet has these proofs.
- What staff read, and what they're told when they ask, remove a comment or mark news as read, doesn't depend on any right choice, on whether a colleague has tried or was right, on a count of attempts or on the unclear mark. That includes refusals.
- A refused pick says nothing about which choice is right. An accepted one says only whether the picked choice is right. It's saved as a try, unless they had already acknowledged.
- Whichever choice a manager marks as right when posting, editing or revising, what staff can see is the same.
- Until you acknowledge an edition, the comments listed under it are only your own and those that a manager has shared, whichever other editions you've acknowledged. That a colleague's comment reaches you in no other way is only tested.

These cover the requests about the board that staff can make today. A new one is only tested until it's added to that file. A manager can still give the answer away in their own words, and so can a colleague across the room.

### Every change keeps the rules
These hold for every change that the server can save, even by a mutation that's added later. Each is also checked as a change is saved.
- A notice is never given a list of teams that names one twice.
- Exactly one of a notice's choices is right. Once anyone has tried the question, its wording, its What changed, its choices and its right choice stay as they are, and its notice isn't deleted.
- An answer is saved by the person whom it names. They're a member of staff whom the notice is for, and it isn't archived.
- An acknowledgement is only saved with the right choice, and a right first attempt always acknowledges. No first attempt or acknowledgement is changed or removed.
- The counts that mark a notice have each first attempt once, and no later tries. The notice is marked as soon as a third are wrong, both of them all and of those since its last clarification, and not before.
- A clarification always clears the mark, and nothing else does. It stays as it was written, for as long as its notice exists.
- Only managers change notices, teams and names, and only its writer or an admin edits, revises or deletes a notice.
- An edition is only replaced in the change that adds the next, which takes the next number. That archives it, and leaves the rest of it as it was. From then on it never changes, and nor does its right choice. No edition of a revised notice is deleted.
- A notice, a clarification, a comment and a reply are each first saved under the account that sent them. That an admin's edit leaves a notice with its writer is only tested.
- A comment is only shown to all when a manager switches on Show to all for it. No code outside src/sharing.stet can do that.
- Staff only ask about a notice that's on their board. They can't reply, share a comment, or remove one that's a colleague's or has a reply. Nor can they add one while ten of theirs on that notice are waiting for a reply. Counting those is only tested.

It's also proved that every edition but the latest is replaced and archived, so two are never on the board together.

### What's accepted, and what's sent back
- A pick is accepted just when you're staff, the notice is on your board, your screen is up to date and the choice is one of its own. What's saved is the choice that you sent. If you've already acknowledged a notice on your board, though, any pick on it succeeds and changes nothing.
- A manager whose screen is up to date can always clarify a notice that isn't archived. A post or an edit that's accepted saves what was sent, including the right choice. That a valid one is accepted is only tested.
- A revision is refused if the notice has been edited or clarified since the version that the page says the reviser read. That the page names the right version is only tested.
- A revision puts what was sent on the board under the reviser's name, with no clarifications, and touches no answer, count or comment. That a valid one is accepted, and that it starts with no answers or comments, is only tested.
- Staff can open just the notices that are for them, and their board and archive list all of those and no others. Managers can open every notice, and their archive lists every archived one. That a manager's board leaves none out, and has the right totals, is only tested.
- A replaced edition only links to one that its reader may open. That this is the latest is only tested.
- Every edition after the first comes with a comparison. Each line that it lists is in the one text and not in the other, and it has every such line, once. It gives the earlier title just when that differs. Blank lines, and spaces at either end of a line or a title, don't count. The order of the lines that it lists is only tested.
- A comparison says that lines have moved just when those that both texts have come in another order, or repeat differently. It's empty just when the titles and the lines, in order, are the same. That the page then says "the same", and only then, is only tested.
- A comparison gives the other edition's number, and shows the differences just when its reader may open that edition. A manager's is with the edition just before. A member of staff's is with that one, or with one that they acknowledged. That it's the last earlier edition of this notice that they acknowledged is only tested.
- A notice's screen is sent all of its clarifications.
- A notice's screen, the board and the archive are told that you've acknowledged just when you have.
- A comment is accepted, and saved as written, just when you're staff, the notice is on your board and fewer than ten of yours are waiting there.
- Switching on Show to all is refused if the comment's reply has changed since the screen showed it. A reply is refused if its screen is wrong about whether the comment is shown to all. That each is otherwise accepted is only tested.
- Rename, under People, is only accepted for a member of staff, and changes nothing but that person's name. That it's then accepted, and saves what was typed, is only tested.
- The mark that a manager is sent with a notice is its own, on its screen, on the board and in the archive. Staff are never sent one.
- The results count the saved first attempts at each choice, overall and between clarifications. They name every wrong choice that drew the most, and no other, and they name at least one if any first attempt went to a wrong choice.
- Of the accounts that are staff and not disabled, those outstanding are just the ones whom the notice is for, and who haven't acknowledged it. Those listed as having acknowledged are just the ones who did.
- A person's record lists a notice as outstanding just when it's on the board and they're outstanding on it. It has each of their acknowledgements once, and no others. Each row has its edition's own title, number, due date and status, and their time. The order of the rows is only tested.

For the roster, the record and the marks on a manager's board, the proofs cover building the lists. The code that fetches the accounts and sends the lists on is only tested.

### Rows that another release saved
Nothing proves that data from another release kept these rules. Instead, the server checks it, and won't start unless the counts match the answers, each answer is filed under the person who gave it, and no count belongs to an untried notice or to a clarification that doesn't exist. The proofs about the roster and about clearing the mark rest on the last two checks.

## What's only tested
- That visitors are refused, and that staff are refused by the exports for managers.
- That the whole server keeps its secrets, through every route that it has. Tests change the right choice, a colleague's pick, whether they've made one, or their comment, and compare what staff are sent. For the right choice, they also send every pick after a rewording, a clarification, an archiving, a change of teams and a revision.
- That staff are sent none of the wording of an edition that isn't for their team, nor the order of its lines, and are told the last earlier one that they acknowledged.
- That opening See the differences is no attempt or acknowledgement. They come with the notice, from a query, which can't save anything.
- That the marks, results, rosters, totals, histories, records and comparisons that the server sends match a plain model, through generated picks, revisions, changes of team and role, and crashes.
- That a revision's form warns and refuses just when a plain model does, through generated edits, clarifications, answers, reloads, new tabs and discarded drafts, and then posts what it showed.
- That the flags for news match a plain model, through generated clarifications, replies, crashes and jumps of the clock.
- That what's waiting on a replaced edition counts toward the latest, and the dot on Archive.
- A record's download. Tests read it back as CSV, and look for the mark that keeps a cell as text. None opens it in a spreadsheet.
- That earlier releases' data opens with its marks and unread news, shows each team once, and can be revised and compared. src/upgrade.tests, src/hot_holding.tests and src/closing_up.tests each use a small data folder that one saved.
- Reminders, who gets them and what they say, due dates, removing a team, and accounts, including that an invitation can't rename a manager.
- That what a manager had changed under Edit is shown as not saved once the wording is fixed. Tests compare it with a plain model, through generated changes.
- That a manager's drafts and unsaved wording are erased from the device when they sign out.
- That each typed line runs the way of its first letter. test/directions.py measures that in Chromium on each screen and dialog, though for a field it only checks the style. No other browser or mail program has been tried.
- That typed text wraps. test/wrapping.py puts the longest words that the limits allow on each screen and dialog, at seven widths from 320 pixels up.
- All that the page shows, including that it sends the choice that you pressed, and what happens with screens that are out of date, people who act at once, lost replies and crashes.

The limits on texts, and that a question has two to six choices, are checked as each request is read.

## Finding your way
- src/saved/ has the rows, src/state.stet the tables and the list of rules, and src/rules.stet what each rule means. src/privacy.stet has proofs and nothing that runs.
- src/access.stet says who may see and do what. The rest of src/ exports what the screens in site/src/ call.
- The page uses Stet's look, data table, dialogs, menus, tabs, toasts, avatars and icons. It leaves out combobox's MultiSelect, since a few teams are easier to see and tick as checkboxes. It has no tooltips or shortcuts, since staff will mostly be on phones. A notice's history is a list and not a data table, since each entry has a paragraph and sits in a narrow column. See the differences leaves out extra/diff_view, which needs both whole texts and lists a moved line as a change.

## Putting it online
Stet's pages are experimental, and `stet doc KNOWN.pages` lists their known bugs.

For a hosting service, run `stet release --verify --target x86_64-linux-gnu` and then `stet deploy docker`, which adds a Dockerfile and out/backup. Ship everything in out/, and give it these settings. `stet doc DEPLOY BACKUPS` has the rest.
- HOST=0.0.0.0 serves other machines, and PORT is 8080 by default. HOSTS lists the names that people call it by, separated by commas, such as notes.example.com or a router's nas.lan or nas.fritz.box. The server refuses any other, apart from an address or a local name such as localhost.
- STET_BEHIND_PROXY=https says that a proxy in front of it handles TLS. With no proxy, as on a local network, set it to `none`. Passwords and cookies then travel unencrypted.
- DATA is the folder that it saves in, which has to be on a disk that lasts. After the first start, set DATA_THERE=1, so that it won't start empty if that disk is missing. Back it up with `out/backup --from FOLDER --to NEW_FOLDER`, and never with cp. Do that before an upgrade too, since an earlier release may refuse data that a later one has saved.
- ADMIN_EMAIL and ADMIN_PASSWORD add an admin. Use an address that's yours, since its mail can reset the password. If no admin can sign in, a new address adds another.
- SMTP is the mail relay's HOST:PORT, and SMTP_LOGIN is user:password@HOST if it needs a login. MAIL_FROM is the sender's address, and SITE_URL is where a mail's links lead.
