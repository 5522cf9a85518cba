# One Question

A staff notice board where acknowledging a notice means answering one question about it. The wrong answers show its writer what was unclear.

Managers post to everyone or to some teams. They see who is outstanding and which wrong choice drew the most first attempts, and they clarify, reply and send reminders. Staff answer, try again if they must, and ask underneath. NOTES.md has the rules.

## Starting it

    ADMIN_EMAIL=you@example.com ADMIN_PASSWORD=a-long-password stet run --watch

That needs Node 22.15 or later. Open http://127.0.0.1:8081, sign in, and invite your staff under People. With no mail settings, `stet run` prints each invitation's link. Any admin can demote or disable another.

The checks are `stet prove --thorough` and `stet test --thorough --scripts`.

## What's proved
These hold for every change that the server can save, assuming that Stet's store works as it says.
- Once anyone has tried a question, its wording, its choices and its right choice stay as they are, and its notice isn't deleted.
- A notice's right choice is one of its choices, and an acknowledgement is only ever saved with that one. That the saved choice is the one you pressed is only tested.
- Nobody answers for someone else, and no first attempt or acknowledgement is changed or removed.
- The count that marks a notice unclear has each person's first attempt once, and none of their later tries.
- That count is marked just when its wrong attempts reach a third, and then stays marked. Showing the mark, and clearing it with a clarification, are only tested.
- A clarification stays as it was written, for as long as its notice exists.
- Only managers change notices and teams, and they post in their own name. Staff ask in their own name, and can't reply.
- Given each choice's count, the one that's named as drawing the most is a wrong one that somebody picked, and no wrong one drew more. Working out those counts, and naming every choice that ties, are only tested.

## What's only tested
- **Staff can't learn the right choice from the server until they pick it.** The compiler limits which functions can read it. Tests then change the right choice, a colleague's wrong pick or a colleague's comment, and compare what staff are sent. A manager can still give it away in their own words, and so can a colleague across the room.
- Who may read which notice, who may edit one, who is outstanding, reminders, and accounts.
- All that the page shows, including with screens that are out of date, people who act at once, lost replies and crashes.

## Finding your way
- src/saved/ has the rows, src/state.stet the tables and the list of rules, and src/rules.stet what each rule means.
- src/access.stet says who may see and do what. The rest of src/ exports what the screens in site/src/ call.
- The page uses Stet's look, data table, dialogs, menus, tabs, toasts, avatars and icons. It leaves out combobox's MultiSelect, since a few teams are easier to see and tick as checkboxes. It has no tooltips or shortcuts, since staff will mostly be on phones.

## Putting it online
Stet's pages are experimental, and `stet doc KNOWN.pages` lists their known bugs.

For a hosting service, run `stet release --verify --target x86_64-linux-gnu` and then `stet deploy docker`, which adds a Dockerfile and out/backup. Ship everything in out/, and give it these settings. `stet doc DEPLOY BACKUPS` has the rest.
- HOST=0.0.0.0 serves other machines, and PORT is 8080 by default. HOSTS lists the names that people call it by, separated by commas, such as notes.example.com or a router's nas.lan or nas.fritz.box. The server refuses any other, apart from an address or a local name such as localhost.
- STET_BEHIND_PROXY=https says that a proxy in front of it handles TLS. With no proxy, as on a local network, set it to `none`. Passwords and cookies then travel unencrypted.
- DATA is the folder that it saves in, which has to be on a disk that lasts. After the first start, set DATA_THERE=1, so that it won't start empty if that disk is missing. Back it up with `out/backup --from FOLDER --to NEW_FOLDER`, and never with cp.
- ADMIN_EMAIL and ADMIN_PASSWORD add an admin. Use an address that's yours, since its mail can reset the password. If no admin can sign in, a new address adds another.
- SMTP is the mail relay's HOST:PORT, and SMTP_LOGIN is user:password@HOST if it needs a login. MAIL_FROM is the sender's address, and SITE_URL is where a mail's links lead.
