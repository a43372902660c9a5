# News From Your Nest

A sponsorship book for a penguin colony. It works out what each sponsor hasn't been told, and holds renewal requests until bad news has been delivered.

- **Field staff** keep each nest's log, and never see sponsors.
- **Supporter staff** work down a list that has losses at the top. Each sponsor's page has their untold story and a draft letter. They write outside the app, tick what they covered, and follow renewals on a board.
- **Admins** do both, and invite the team. Any admin can demote or disable another.

NOTES.md has the rules, and the questions that the brief left open.

## Starting it
It's written in Stet, whose tests and `--watch` need Node 22.15 or later.

    ADMIN_EMAIL=you@example.com ADMIN_PASSWORD=a-long-password stet run --watch

Open http://127.0.0.1:8081, sign in, and invite people from Team. Their invitations are printed in the terminal. The server also starts with no settings, but nobody can sign in until it has been given an admin.

    stet prove --thorough
    stet test --thorough --scripts    # The scripts use Python 3 and Chromium.

## What's proved
These are proved of the server, and take Stet's store on trust.
- No mutation opens a renewal request while a loss at any of that sponsor's nests is untold. The search for such a loss misses none, and finds none that isn't there.
- Any event from the start of a sponsorship that hasn't ended counts, however late it's entered, unless it's withdrawn. What counts from before the start, or once it has ended, is only tested.
- Marking a sponsor as told marks all that the page sent, nothing else, and for nobody else. That the page sends just what was shown and ticked is only tested.
- A story has every untold event, in order of date. That it has nothing more, apart from the corrections that are owed, is only tested.
- The list has every sponsor, and those with an untold loss come before the rest.
- Changing a sponsorship's dates, or ending it, never hides an untold loss.
- No event is rewritten, deleted or dated in the future. Working out the latest date on Earth is only tested.
- Only one function can open a sponsor's saved details or history, and it refuses field staff. That they can't learn even whether a nest is sponsored is only tested, by comparing their replies with a sponsor and without one.
- Erasing a sponsor leaves no row of theirs in the book's tables. The store's files and backups may still hold older copies.

## What's only tested
- Who may change what. That's also checked on every save.
- Everything on the page, by scenes that read back its lists, figures and drawings.
- Corrections, undoing a letter, when a renewal is due, and what's in a nest. Made-up runs of work compare the story and the hold with a plain model.
- Stale screens, people acting at once, lost replies and restarts.
- A book of 300 nests, 3,000 events and 1,500 sponsors, on the built server. Each list is worked out afresh, which took about 30 ms at that size.

## Reading the code
Start with src/untold.stet, which says what's untold, and src/state.stet, which has the tables and their rules. The rows are in src/log.stet and src/book.stet, and src/access.stet says who may see them. The page is in site/, what both sides use is in share/, and src/scenes/ has the tests that play whole jobs through.

The page uses Stet's look, data table, dialogs, menus, combobox, toasts, avatars and icons. The list of whom to tell isn't a data table, since nobody should be able to sort a loss off the top, and the team is a short list too. Renewals are lanes and not tabs, so that held ones stay in view. Tooltips are left out because the reason for a hold has to show on a phone, and shortcuts because a tick should be deliberate.

## Putting it online
Stet's pages are experimental.

For a hosting service, run `stet release --verify --target x86_64-linux-gnu` and then `stet deploy docker`, which adds a Dockerfile and out/backup. Ship everything in out/, and give it these settings. `stet doc DEPLOY BACKUPS` has the rest.
- HOST=0.0.0.0 serves other machines, and PORT is 8080 by default. HOSTS lists the names that people call it by, separated by commas, such as notes.example.com or a router's nas.lan or nas.fritz.box. The server refuses any other, apart from an address or a local name such as localhost.
- STET_BEHIND_PROXY=https says that a proxy in front of it handles TLS. With no proxy, as on a local network, set it to `none`. Passwords and cookies then travel unencrypted.
- DATA is the folder that it saves in, which has to be on a disk that lasts. After the first start, set DATA_THERE=1, so that it won't start empty if that disk is missing. Back it up with `out/backup --from FOLDER --to NEW_FOLDER`, and never with cp.
- ADMIN_EMAIL and ADMIN_PASSWORD add an admin. Use an address that's yours, since its mail can reset the password. If no admin can sign in, a new address adds another.
- SMTP is the mail relay's HOST:PORT, and SMTP_LOGIN is user:password@HOST if it needs a login. MAIL_FROM is the sender's address, and SITE_URL is where a mail's links lead.
