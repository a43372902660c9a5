# News From Your Nest

This is a sponsorship book for a penguin colony, whose supporters each pay for a nest. It works out what each sponsor hasn't been told, and it won't let anyone ask them to renew until they've heard the bad news.

Field staff keep a log for each nest, and never see sponsors. Supporter staff write to sponsors outside the app, tick what they covered, and follow renewals. Admins do both jobs, and invite the team. NOTES.md has the detailed rules.

## Trying it
The app is written in Stet, and this command also needs Node 22.15 or later. It starts an empty book in the folder data/.

    ADMIN_EMAIL=you@example.com ADMIN_PASSWORD=a-long-password stet run --watch

1. Open http://127.0.0.1:8081, and sign in with that email and password.
2. Go to **Nests**, and press **Add a nest**. Enter the code A1 and the area Cove, and press **Add nest**.
3. Go to **Sponsors**, and press **Add a sponsor**. Enter the name Ada, and pick nest A1. Have her start on February 1, 2026, paid until February 1, 2027, and press **Add sponsor**.
4. Go to **Nests**, and open A1. Choose **Nest lost**, date it December 20, 2026, and press **Add to the log**.
5. Go to **Renewals**. Ada is due to renew, but she's under "Held by a loss".
6. Go to **To tell**, and open Ada, who is under "A loss to hear about". Her **Open request** button is locked.
7. Open **A draft to start from**, which says "On December 20, 2026, nest A1 was lost." This is where you would write to her.
8. Tick the loss, and press **Mark 1 of 1 as told**. The page says "Ada has heard everything so far."
9. Press **Open request**, and ask her to renew. **Renewals** now has her under "Waiting for a reply".

On **Team**, you can change the name "Admin", which signs your drafts, and invite people. Their invitations are printed in the terminal.

To write to many sponsors at once, press **Mail everyone** on To tell. Download the letters for a mail merge, and mark them as sent once they've gone out. If a letter bounces, undo it in the sponsor's history. If an entry was untrue, correct it or withdraw it, and whoever was told of it is owed a correction.

## Limits that could catch you out
- A loss is an entry for eggs, chicks, an adult or the whole nest lost. A death that's only in a note or a reason holds no renewal.
- A draft has only what's ticked. If you tick a correction but not the loss that replaced the wrong one, it reads as though nothing was lost. That untold loss still holds the renewal.
- If a loss is redated to more than 90 days before a sponsor's start, and they hadn't heard of it yet, they never will.
- "Fix a typo" owes nobody a correction, so use "Correct it" for a note that was untrue.
- Removing a sponsorship doesn't warn an admin that it has an untold loss.
- A mailing's tick buttons take in letters that a search hides, or that had no email when they were downloaded.
- If news is ticked by hand while its letter waits in a mailing, undoing that tick forgets that the mailing's letter also told it.
- A reload forgets which news is new, and Back forgets who was left out of a new mailing.
- Erasing a sponsor leaves a mailing's name as it is, even if that names them.
- The code "A 1" is accepted beside A1, and nests can't be merged. The nest picker doesn't put an exact code first.
- A very popular nest's page can lose its list of sponsors, as with 1,500 sponsors who each have 130 untold notes of 200 characters. A mailing to that many can't be marked as sent all at once if each letter has 55 of the longest notes.

## What's proved
These are proved of the server, for calls that don't panic and fit its limits on size. They take Stet's store on trust, and that a withdrawal has an id of its own and a corrected loss has one entry that stands, which are both checked on every save.

- **A story is complete.** It has every untold event and every correction that's owed, each once and in order of date, and nothing else. The list of sponsors has everyone, and those with an untold loss come first.
- **Only what's ticked is told.** Marking a sponsor as told covers all that the page sent and nothing else, for nobody else, and supporter staff can always mark an untold event. Something counts as told just if a letter in their history covered it and wasn't undone.
- **No renewal request opens while that sponsor has an untold loss.** That one opens otherwise is only tested. Someone who is in the book twice counts as two sponsors.
- **An untold loss stays owed** until it's told or withdrawn, or an admin waives it, removes its sponsorship or erases the sponsor. Undoing a letter makes each loss in it that still stands untold again.
- **A mailing tells nobody anything until it's marked as sent,** and then only what each ticked letter held. A letter holds the sponsor's whole story when it's prepared, and its words and news never change. While it waits, it's flagged if the story's news, notes or corrections differ.
- **The record is kept.** No event is deleted, and a fix changes only its note, and not which news anyone is owed. A line of history can only be undone, or erased with its sponsor. Erasing leaves none of their rows, though files and backups may have older copies.
- **The nest log tells field staff nothing about sponsors.** Apart from timing and new ids, the ten calls in src/privacy.stet answer them as they would with no sponsors at all.

## What's only tested
- Everything that the page shows and sends is only tested, and so is the wording of drafts and downloads. The download was read by a model of a spreadsheet, and not by a real one.
- Only tests show that every other call refuses field staff and gives nothing away. Who may change what is also checked on every save.
- They also cover that a tick keeps the words that it had, duplicate sponsors, a nest's state, whom a mailing is offered for, and the dates of sponsorships and renewals.
- Made-up runs of work are compared with a plain model of the book. Other tests have stale screens, people acting at once, lost replies and restarts.
- The built server is run with 300 nests, 3,000 events and 1,500 sponsors, where each list takes about a tenth of a second or less.

## Working on it
These two commands check all of that. The scripts use Python 3 and Chromium.

    stet prove --thorough
    stet test --thorough --scripts

The server is in src/, the page is in site/, and share/ has what both use. Start with src/untold.stet, which says what's untold, and src/state.stet, which has the tables and their rules. Then src/story.stet prepares a story, and src/letters.stet records its telling. The tests in src/scenes/ play whole jobs through, including the example above, with the helpers in src/helpers/.

The page uses Stet's look, data table, dialogs, menus, combobox, toasts, avatars and icons. To tell isn't a data table, since nobody should sort a loss off the top, and nor are the short list of the team or the narrow list of a nest's sponsors. A mailing's tables have their own checkboxes, since the table's selection can't leave out letters that aren't waiting, or take in a sponsor who arrives. Renewals are lanes and not tabs, so that held ones stay in view. There are no tooltips, since the reason for a hold has to show on a phone, and no shortcuts, since a tick should be deliberate.

## Putting it online
Stet's pages are experimental.

For a hosting service, run `stet release --verify --target x86_64-linux-gnu` and then `stet deploy docker`, which adds a Dockerfile and out/backup. Ship everything in out/, and give it these settings. `stet doc DEPLOY BACKUPS` has the rest. Back up before you upgrade, since an earlier release may refuse what a later one has saved.
- HOST=0.0.0.0 serves other machines, and PORT is 8080 by default. HOSTS lists the names that people call it by, separated by commas, such as notes.example.com or a router's nas.lan or nas.fritz.box. The server refuses any other, apart from an address or a local name such as localhost.
- STET_BEHIND_PROXY=https says that a proxy in front of it handles TLS. With no proxy, as on a local network, set it to `none`. Passwords and cookies then travel unencrypted.
- DATA is the folder that it saves in, which has to be on a disk that lasts. After the first start, set DATA_THERE=1, so that it won't start empty if that disk is missing. Back it up with `out/backup --from FOLDER --to NEW_FOLDER`, and never with cp.
- ADMIN_EMAIL and ADMIN_PASSWORD add an admin, who is called "Admin" until that's changed on Team. Use an address that's yours, since its mail can reset the password. If no admin can sign in, a new address adds another.
- SMTP is the mail relay's HOST:PORT, and SMTP_LOGIN is user:password@HOST if it needs a login. MAIL_FROM is the sender's address, and SITE_URL is where a mail's links lead.
