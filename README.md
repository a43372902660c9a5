# News From Your Nest

A sponsorship book for a penguin colony. It works out what each sponsor hasn't been told, and holds renewal requests until bad news has been delivered.

- **Field staff** keep each nest's log, and never see sponsors.
- **Supporter staff** work down a list that has losses at the top. Each sponsor's page has their untold story and a draft letter. They write outside the app, tick what they covered, and follow renewals on a board. A nest's page shows them its sponsors, and what each has yet to hear from it.
- **Admins** do both, and invite and rename the team. Any admin can demote or disable another. They can also waive a loss that came back with an undone letter, or the loss that corrects it, if no sponsorship covers it.

A nest's **state**, such as "2 eggs", is worked out from its log. An entry about eggs or chicks starts a new season if the last such entry is more than 180 days older. **The app goes by that gap, and not by the calendar,** so after a shorter one, last season's chicks may still be counted, unless "Pair back for the season" is entered.

Field staff and admins can **fix a typo** in an entry's note. Whoever has yet to hear of the entry gets the new words, and whoever has been told is owed nothing more. **The app can't tell a typo from a change of meaning,** so if the note was untrue, use "Correct it", or those who were told will never hear so. A letter that's already waiting in a mailing keeps the old words, and is flagged as out of date.

Whoever was told of an entry that's then corrected or withdrawn is owed a **correction**. If its replacement is corrected or withdrawn in turn, the correction gives only the latest reason, so write each reason to be read alone. If a loss stands in the wrong entry's place, and the rest of their story leaves it out, the correction ends by naming it. **A correction that's been told isn't owed again,** even if the log later takes back its reason, or the loss that it ended with. They're only owed another if they were told of the replacement too. A chain of corrections that an earlier release saved isn't followed.

To write to many sponsors at once, supporter staff and admins prepare a **mailing**, from To tell or from a nest's page. It keeps one letter for each sponsor, with their whole story as it was then. They read the letters, download them as CSV for a mail merge, and mark them as sent once they've gone out, or drop them. A waiting letter is flagged if the story has since gained or lost any news, or has other words for a note or a correction. The CSV's first column has each letter exactly as it's read. In its other columns, text that a spreadsheet would run, or change as a number, has a ' before it, which Excel shows. Excel can't hold a letter of over 32,767 characters in one cell.

A sponsor is refused as a duplicate if their name and email match another's, or if their name and postal address do and they don't have two different emails. Only the letters and digits of a name or an address are compared, and nothing more is guessed, so "O'Neil" matches "oneil", but "St" and "Street" count as different.

NOTES.md has the rules. REVIEWS.md has the bugs that reviews have found.

## Starting it
It's written in Stet, whose tests and `--watch` need Node 22.15 or later.

    ADMIN_EMAIL=you@example.com ADMIN_PASSWORD=a-long-password stet run --watch

Open http://127.0.0.1:8081, sign in, and go to Team. You start out as "Admin", which would sign your drafts, so change your name there, and then invite people. Their invitations are printed in the terminal. The server also starts with no settings, but nobody can sign in until it has been given an admin.

    stet prove --thorough
    stet test --thorough --scripts    # The scripts use Python 3 and Chromium.

## What's proved
These are proved of the server, for calls that don't panic, and take Stet's store on trust. Three limits apply to all of them:
- They're about what's saved, and what the server answers. What the page shows and sends, and the wording of a draft or a download, is only tested.
- Where something is said to be accepted, its save still has to pass the checks in the next section, and fit the server's limits on size.
- A loss means an entry for eggs, chicks or an adult lost, or the whole nest. A death that's only in a note or a reason holds no renewal.

**What's untold**
- A sponsorship covers exactly the events that NOTES.md says, including those from before its start, and once it has ended. When a loss was entered makes no difference. That the right dates are saved on it is only tested.
- An event is a sponsor's news if one of their sponsorships covers it. So is a loss that an undone letter brought back, and a loss that corrects that one. Their news is untold until it's told or withdrawn.
- A story has every untold event, and a correction for each withdrawn entry that they were told of, until they've been told that too. It has nothing else, and nothing that's already told. Each item has its event's own nest, date and words.
- A correction has the note as it was recorded in that sponsor's history, even if it has since been fixed. It gives the reason of the last withdrawal in its chain of replacements, which is followed as far as a correction that an earlier release saved. Nothing can show that the reason is true.
- A correction carries the kind, date and count of the entry at the end of that chain, just if that's a loss that stands and isn't in their story.
- No item is in a story twice, provided that each withdrawal has an id of its own, which is checked on every save.
- A story is in order of date. The order within a day is only tested.
- The server's list has every sponsor, and those with an untold loss come before the rest. Only tests check the rest of its order, the news beside each name, that it has nobody twice, and that supporter staff always get it.

**Letters**
- Every mutation keeps it true that something counts as told just if a letter in that sponsor's history covered it and wasn't undone. Nothing can show that the letter was really sent.
- Marking a sponsor as told marks all that the page sent, nothing else, and for nobody else. The letter that's recorded holds only their own news, including any that was withdrawn before it was ticked.
- That letter has each note as it reads now, or as it read when it was ticked. A correction's reason and ending are as they read now, unless the page says how they read when it was ticked. That a tick then gets the earlier words, of a note or a correction, is only tested.
- Supporter staff can always mark untold events as told. That they can tick a correction or a withdrawn entry is only tested.
- They can undo any letter, once. That takes back just what it covered, and the letter is kept.
- A loss that stops counting as told is untold again, unless it's withdrawn or the sponsor is erased.
- If that loss has been corrected to another, undoing its letter makes the replacement their news, unless it has been waived since the letter. An undo brings back no other event that their sponsorships don't cover. This trusts ids to say which line of history came first, and doesn't follow a correction that was saved before the app had mailings.
- No line of history is otherwise changed, or removed unless its sponsor is erased.

**Mailings**
- Preparing a mailing, or dropping letters, changes nothing but the mailings. So it tells nobody anything, and lifts no hold.
- Each letter that's prepared is waiting, is for a sponsor who was chosen, and holds their whole story at that time. That its words are the draft of that story, and that everyone chosen gets one or is counted as left out, is only tested.
- No mutation changes a saved letter's words or news, makes it wait again, or removes it unless its sponsor is erased. None renames or deletes a mailing.
- Marking letters as sent marks as told all that each ticked letter held, for its own sponsor, and nothing else for anyone. What was already told keeps its earlier letter. Marking or dropping changes just the ticked letters, and only if all were waiting. That fair ticks are accepted, and that an email or an address is needed, is only tested.
- A waiting letter's flag says that it's missing a loss just if the sponsor has an untold loss that it doesn't hold. It has no flag at all just if it holds the same news as their story, with the same notes, reasons and endings.

**The hold**
- No mutation opens a renewal request while that sponsor has an untold loss, even one in a waiting letter. The search for such a loss misses none, and finds none that isn't there. That a request is accepted otherwise is only tested. Someone who is in the book twice counts as two sponsors, so a loss on one page doesn't hold the other.
- While a sponsor has an untold loss, the server never says that one of their nests is ready to ask, or is asked with no hold. It never says that one is held at any other time. Their page gets all their nests, but which ones the board gets is only tested.
- Every mutation leaves an untold loss untold, unless it tells or withdraws it, or an admin waives it, removes that nest's sponsorship or erases the sponsor. So changing a sponsorship's dates, or ending it, never hides one.
- Correcting a loss withdraws it, and so can lift a hold. If it was a sponsor's news only because of an undone letter, a loss that replaces it is theirs too. If it was theirs only by a sponsorship, they hear of the replacement just if that's covered too, even if they were told of the first.
- Admins, and only they, can waive an untold loss, just if none of that sponsor's sponsorships covers it. That clears no other loss, for them or anyone else, marks nothing as told, and puts who, what and why in their history.
- Removing a sponsorship clears what's untold at that nest for that sponsor, and nothing else.

The last four take it that a corrected loss has only one entry that isn't withdrawn, which is checked on every save.

**The log, and privacy**
- An entry that's accepted is saved at its nest as it was typed. Withdrawing one touches no other, and correcting one always leaves its replacement at the same nest, as the next link in its chain. That a fair entry is accepted, and that the nest's log then lists it with the right names, is only tested.
- No event is deleted or dated in the future, and no nest is deleted. No mutation changes an entry's kind, date, count or nest, or who entered it and when. Its note only changes while it stands, and the earlier words are kept.
- A fix saves the note as it was typed, with who fixed it, and changes nothing else. Everyone is owed the same news and corrections after it as before, so it neither starts nor lifts a hold.
- A fix of up to 1,000 characters is refused just if the note is unchanged, it leaves a field note blank, it duplicates another entry that stands, the entry was withdrawn or has been fixed since the form was opened, or that person may not change the log. Which roles may change the log is only tested.
- Apart from the stored rules, only one function can open a sponsor's saved details, their history or a mailing, and it refuses field staff.
- Reading and changing the nest log tells field staff nothing about sponsors. They get the same reply or refusal, and leave the same log, as they would with no sponsors at all. That's proved of the four queries and six mutations that src/privacy.stet lists, apart from timing and the making of ids.
- For any other call, only tests keep field staff from learning which nests are sponsored, for what dates, which events have been told, and whether letters are waiting.
- Admins, and only they, can erase a sponsor. That leaves no row of theirs in the book's tables, including their letters in every mailing, and changes nobody else's. A mailing's name stays, even if it names them, and the store's files and backups may still hold older copies.

## What's checked as it runs
A save that breaks one of these is refused, and src/state.tests breaks each on purpose.
- Who may change what, going by the table of roles in src/access.stet. That includes that only an admin can remove a sponsorship that has an untold loss, or clear a loss from an undone letter.
- A line of history that names a mailing covers only what that sponsor's letter held, and is added only as that letter is marked as sent.
- Each withdrawal has an id of its own, and a corrected loss has only one entry that isn't withdrawn.

The store also refuses a second waiting letter for a sponsor. A new release checks the last item above, and that what's told matches the letters, on all the rows that an earlier one saved. It doesn't start if either is false.

## What's only tested
- That every other export refuses field staff and gives nothing away. Their replies from every route are compared with and without sponsors who have been told, are owed a correction or a bounced loss, have been asked to renew, have a letter waiting or have left. A new export that they can call fails the tests until it's listed.
- Everything on the page, by scenes that read back its lists, figures and drawings. Made-up runs tick and save on an open story while colleagues change it, and made-up stories check the draft letter.
- That nobody is entered twice. Made-up runs add and edit look-alike sponsors, in books that already have some twice.
- Whom a mailing is offered for, the order of its letters, and the list of a nest's sponsors.
- The download. Made-up notes, names and addresses are read back as CSV, and by a model of a spreadsheet that's set to commas, semicolons or tabs, in which no cell may start a formula. No real spreadsheet was tried.
- When a renewal is due, what each change of dates or payment saves, and renaming people.
- A nest's state. Made-up logs that span seasons check that no loss leaves it looking better.
- Whole runs of work, against a plain model with two sponsors and two nests. The runs enter, fix, withdraw and correct events, tell and undo news and corrections, prepare, send and drop mailings, waive losses, ask and pay, and add, end, resume, redate and remove sponsorships, over several days.
- Stale screens, people acting at once, lost replies and restarts.
- A book of 300 nests, 3,000 events and 1,500 sponsors, on the built server. Every note in it has been fixed. Each list is worked out afresh, which took up to 75 ms at that size, and a letter that covered every event took about 40 ms. By hand, with ten times the events and nearly all of them told, the slowest list took 300 ms.
- A mailing to those 1,500 sponsors, on the built server, where each step took up to 100 ms, and one in Chromium at a phone's size. With 40 of the longest notes in every letter, each step took about a second, and the server 800 MB. With 55, it refuses to mark them all as sent at once.
- An entry that those sponsors were told of, and that's then corrected 200 times. Each story follows the whole chain, so their list took 350 to 700 ms.

## Reading the code
Start with src/untold.stet, which says what's untold, and src/state.stet, which has the tables and their rules. src/story.stet adds the corrections, and src/corrections.stet follows their chains. Mailings are prepared in src/mailings.stet, read in src/outbox.stet and marked as sent in src/sending.stet. The rows are in src/log.stet and src/book.stet, and src/access.stet says who may see them. The page is in site/, what both sides use is in share/, and src/scenes/ has the tests that play whole jobs through.

The page uses Stet's look, data table, dialogs, menus, combobox, toasts, avatars and icons. The list of whom to tell isn't a data table, since nobody should be able to sort a loss off the top, and the team is a short list too. Nor are a nest's sponsors, who each have a list of news in a narrow column. A mailing's tables have their own checkboxes, since the table's selection can't leave out letters that aren't waiting, or take in a sponsor who arrives while it's open. Renewals are lanes and not tabs, so that held ones stay in view. Tooltips are left out because the reason for a hold has to show on a phone, and shortcuts because a tick should be deliberate.

## Putting it online
Stet's pages are experimental.

For a hosting service, run `stet release --verify --target x86_64-linux-gnu` and then `stet deploy docker`, which adds a Dockerfile and out/backup. Ship everything in out/, and give it these settings. `stet doc DEPLOY BACKUPS` has the rest. Back up before you upgrade, since an earlier release may refuse what a later one has saved.
- HOST=0.0.0.0 serves other machines, and PORT is 8080 by default. HOSTS lists the names that people call it by, separated by commas, such as notes.example.com or a router's nas.lan or nas.fritz.box. The server refuses any other, apart from an address or a local name such as localhost.
- STET_BEHIND_PROXY=https says that a proxy in front of it handles TLS. With no proxy, as on a local network, set it to `none`. Passwords and cookies then travel unencrypted.
- DATA is the folder that it saves in, which has to be on a disk that lasts. After the first start, set DATA_THERE=1, so that it won't start empty if that disk is missing. Back it up with `out/backup --from FOLDER --to NEW_FOLDER`, and never with cp.
- ADMIN_EMAIL and ADMIN_PASSWORD add an admin, who is called "Admin" until that's changed on Team. Use an address that's yours, since its mail can reset the password. If no admin can sign in, a new address adds another.
- SMTP is the mail relay's HOST:PORT, and SMTP_LOGIN is user:password@HOST if it needs a login. MAIL_FROM is the sender's address, and SITE_URL is where a mail's links lead.
