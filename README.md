# Seats for Every Voice

A sign-up for Chilean public dialogue sessions about the constitution, in Spanish and English. A facilitator posts a session with minimums by age group and by home district. Residents give those two details and ask for a seat. The app keeps just enough seats open to reach the promised mix, and whoever has to wait is shown sessions that can take them. Nobody is given two seats at the same time, but they can move from one to another. A canceled session can be reopened until its starting time. [NOTES.md](NOTES.md) has the rules and their limits.

## Starting it
It's written in Stet, and its tests and `stet run` need Node 22.15 or later.

    ADMIN_EMAIL=you@example.com ADMIN_PASSWORD=… stet run --watch    # serves http://127.0.0.1:8081

Sign in as that admin, and post a session under Tables, or make someone a facilitator under People. Anyone can join as a resident, with a code that's mailed to them. `stet run` prints the mail. Admins can demote or disable each other.

    stet prove             # proves the claims
    stet test --scripts    # runs the tests, and those in test/, which start the built server

## Comunas
A comuna field knows only the 346 names that are listed in share/districts.stet, such as Natales, and not others that people use, such as Puerto Natales. A name that's typed in full means the comuna of that name, so "San Pedro" is the one in Metropolitana. Each suggestion shows its region, and so does the line that tells a resident how they're counted.

## What a resident can work out
The app never shows a resident another person's details, but **it can't keep them secret once all of a table's empty seats are kept.** That can be so from the first guest on. Whether you'd get a seat then depends on who is seated, and anyone with an account can try any details as their own. At a table of four, five tries can reveal the one guest's exact age group and comuna, though not their name. The details form warns of this, and [NOTES.md](NOTES.md) has the whole limit under "What can be worked out". That also says how the counts at overlapping tables can give away where else a guest has a place.

## What mail can't promise
The app gives the relay a guest's mails about a session one at a time, in the order of events. But:
- **It has no say in the order beyond the relay.** The relay or the guest's mailbox may deliver or show them in another, or lose one. Each links to the session's page, which is always up to date.
- A mail that's already on its way may be out of date when it arrives. The newer one follows it.
- If the relay has taken a whole mail, and the connection breaks, the server stops or ten minutes pass before it says so, the app tries again. The guest may then get it twice, and the app can't tell when the relay passes on the first copy.
- A mail is given up if the relay refuses it for good, or after three days. That's logged.

## What's proved
These limits go for every rule below:
- The proofs say what a call does if it's accepted. That valid calls are accepted is only tested.
- They stop at the server's reply. Nothing is proved about the page, or about what a mail says.
- They go by the start and end that are saved for a session. Working those out from its day, time and length is only tested.
- They take Stet's store on trust, including that a refused call saves nothing.

**At each table** (src/seating.stet)
- Whatever is done to a table, its empty seats cover the total age shortfall and the total district shortfall. So it's never over its size, and once it's full it has met every minimum.
- A table seats a newcomer exactly when that stays true, and otherwise puts them at the end of its line.
- Nobody waits for a seat that they could take, and nobody has two places at one table.
- When someone leaves or corrects their details, or the mix is edited, nobody else loses a seat. Each seat that opens goes to whoever has waited longest among those who can take it and have no seat at the same time. Someone who has one leaves the line exactly when their turn comes, and the rest of the line keeps its order.
- After a correction, the table has the corrected details, and everyone else's as they were.

**Across tables** (src/turns.stet, src/seats.stet)
- Asking, leaving and taking a guest off a list each follow the rules above, for the right person at the right table. Whoever gets a seat by it leaves each open line that overlaps it, and nothing else happens to any table.
- So does an edit, by the hours and the mix that it saves. That it saves what the facilitator typed is only tested.
- So does a correction, or disabling an account, at each of that person's open tables, soonest first. That ties go in order of posting is only tested.
- Someone with a seat at an overlapping session gets no new place by asking.
- Someone who moves gets their new seat by the usual rule, and has none left that overlaps it. They only lose a seat if it overlaps the new one, they confirmed giving it up, and its session hasn't begun. The rest is only tested: that they keep the lines that don't overlap it, the order in which their old seats are given out, and that the move is refused after an edit to either session.
- Leaving gives up only the kind of place that was named, so someone who asks to leave a line never loses a seat by it.
- A new table has the mix that was posted.

**Reopening** (src/hosting.stet, src/turns.stet)
- Only a session's facilitator or an admin reopens it, and only before its starting time. Its details and its mix stay the same, and reopening an open one changes nothing.
- The table gains nobody and keeps no disabled account. Its guests are counted by the details that they have saved by then.
- Nobody has a seat there that overlaps another of theirs. Those who are seated leave each open line that overlaps it, and nothing else happens to any other table.
- Guests keep their seat or stay on the list, unless their account is disabled, they have another seat at the same time, or they were seated and their new details no longer count toward a minimum that the old ones did. That those last keep their seat if there's still room is only tested.

**For every mutation,** including any that's added later (src/state.stet)
- Every guest at an open table is counted by the details that they have saved. That holds from a new server on, unless its clock is set back past a session's start.
- Nobody is given a seat that overlaps another of theirs, even by a reopening. But an edit to a session's hours can make two seats overlap that someone already has.
- Nobody sets another's details, or signs someone else up. Nobody can send another from a seat back to the line.
- Only a session's facilitator or an admin changes its mix, or takes someone else off its lists. The exception is a guest in line who has a seat at the same time, whom anyone's change may take out of that line.
- Only a facilitator or an admin posts a session, and only its own facilitator or an admin changes it. Once its starting time has come, neither it nor its lists change. While it's canceled, the only change is reopening it.

**What people are told**
- Each figure that a facilitator is sent about a table is right for those who are seated there: how many each promised group lacks, the two shortfalls, and the seats that are kept. An empty seat that isn't kept suits any age group and district. Each group's head count is right too, and is sent just to the session's own facilitator and admins.
- A resident is told truly whether they have a seat, where they are in line, or whether the table has room for them. The list of sessions has just those that are open, and My seats has just those where they have a place.
- A session is sent as under way exactly from its start until its end, and as ended from then on, unless it's canceled.
- A suggested session is open, would seat the resident, and overlaps no seat of theirs at a session that isn't canceled. If fewer than three are suggested, no other would do. A session's listing names an overlapping seat of theirs exactly when there is one, and its page is sent just the seats and open lines of theirs that overlap it.
- The list of open sessions, and each session's listing, tell a visitor or a resident nothing about other guests but the two counts, their own places, and whether they'd get a seat with the details that they have saved (src/privacy.stet).
- The facilitators' overview, a table's own reply and the guest list tell someone who can't manage a table nothing about its guests but what a resident is told, and how many each minimum lacks.
- Those two rules are about one reply at a time, and say nothing of its timing. They don't limit what can be worked out from many replies, or by a facilitator who changes their own table and watches its lists.
- The function that gives a guest list refuses everyone but the session's facilitator and admins, and the one that says what a table lacks refuses residents.
- Saved details and guest lists can only be opened by the functions listed in src/main.stet. But some of those open anyone's, as for a reopening, and any of the server's code can look up who has a place where, or compare a private row with a guess. That no other reply or mail gives these away is only tested.

## What's checked on every save
The rules for every mutation are checked as well as proved. These are only checked, so a later mutation that broke one would be refused when it ran:
- The line keeps its order, a newcomer goes last, and nobody is passed over for a seat that they could take.
- Whoever gets a seat, or gets one back, is in no open line that overlaps it.
- Only an admin sets someone else's name, and every session has a table.

## What's only tested
- Sign-ups and moves at the same moment, at one table and at several that overlap, in simulation and on the built server, and in simulation a sign-up that races a departure or a correction. The store makes changes one at a time.
- That the whole server's lists, refusals and mail match a plain model's, on drawn runs of every kind of change at four tables whose hours keep changing. That includes who is mailed, and which sessions each mail names.
- That a reopening mails each guest once, with where they stand, even when requests for it arrive at the same moment, in simulation and on the built server. Who is offered it on the page is only tested too.
- That a move, or a reopening and its mail, is saved whole or not at all when the server crashes or its disk fails.
- That the two shortfalls say exactly whether the minimums can still be met, against a search of each way to fill a small table.
- That the other replies, such as My seats, suggestions and refusals, tell a resident no more than a listing does. Each test plays two worlds that differ only in other people, at a roomy table, or at a tight one with a line. Whether a correction is accepted is one more answer that depends on who is seated, so at the tight table only one accepted and one refused correction are compared.
- That no route tells a guest's facilitator, or another resident, where else they have a place.
- That no other route tells a facilitator how far past its minimum a group is at someone else's table.
- That a form saves the comuna that was typed, or else stops and saves nothing, and that every comuna field shows regions. The tests draw what's typed.
- That changing the language keeps the rest of the address on each screen, so that a mailed link still works, once.
- That each details form has its warning in both languages, and that no other sentence promises more. That last test only searches the sentences for words such as "sees" and "private".
- That pages and mail give the hours that the venue's clocks show. The tests compare them with Chile's clocks for 2030, written out by hand, on both nights when those change.
- That an edit sends one mail to each guest whom it affects, and none for a new topic or description. The test draws edits.
- That after a mail outage, guests are told what they missed, and nothing that's no longer true. The test draws runs of events. It doesn't hold for an outage of over three days.
- That a guest's mails about a session reach the relay in order, and that one address holds up no other. That's on drawn runs with a relay that's slow, is down or puts off an address, and on the built server with one that hangs.
- That a table with 100,000 waiting can be changed, reopened, saved and read back within a test's time limit, and that a seat is given out in time when two such lines overlap.
- The order in which sessions are listed or suggested, other mail, accounts, crashes and lost replies, and what the screens show. Only a few of the page's Spanish sentences are tested.

## Where things are
- share/mix.stet has the arithmetic, and src/seating.stet has the admissions and the line. Start there. src/turns.stet makes one table's change, and takes whoever it seats out of other lines.
- src/state.stet has what's saved and its rules, and src/access.stet says who may see and do what. src/privacy.stet proves what residents and other facilitators aren't told, and its tests show what they can work out.
- src/sessions, seats, tables and hosting.stet are what the page calls. Each file's tests are beside it, src/overlaps.tests has the cases about overlaps and moves, and src/reopening.tests has those about reopening.
- src/local_time.stet works out the hours that pages and mail give, src/guest_mail.stet writes the mail, and src/outbox.stet sends it in order.
- site/ is the page, and src/screens/ tests it. Its Spanish is in site/catalogs/es.json, and `stet build` lists any sentence that's missing there.

The page uses Stet's look, data tables, comboboxes, dialogs, menus, tabs, toasts and icons. It leaves out `combobox.MultiSelect` for a session's districts, since each needs a number field beside it. It leaves out `SearchableSelect` and `SelectField` for comunas, since they can't show a region beside a name unless that has to be typed too. Residents get sessions as cards and not as a data table, since each has a drawing of its seats.

## Putting it online
Stet's pages are experimental, and `stet doc KNOWN.pages` lists their known bugs.

An upgrade keeps the data and any unsent mail, but an earlier build may refuse the data afterward, so back it up first.

Chile's clock changes are built into the program, so build it again with a newer Stet if the government moves them.

For a hosting service, run `stet release --verify --target x86_64-linux-gnu` and then `stet deploy docker`, which adds a Dockerfile and out/backup. Ship everything in out/, and give it these settings. `stet doc DEPLOY BACKUPS` has the rest.
- HOST=0.0.0.0 serves other machines, and PORT is 8080 by default. HOSTS lists the names that people call it by, separated by commas, such as notes.example.com or a router's nas.lan or nas.fritz.box. The server refuses any other, apart from an address or a local name such as localhost.
- STET_BEHIND_PROXY=https says that a proxy in front of it handles TLS. With no proxy, as on a local network, set it to `none`. Passwords and cookies then travel unencrypted.
- DATA is the folder that it saves in, which has to be on a disk that lasts. After the first start, set DATA_THERE=1, so that it won't start empty if that disk is missing. Back it up with `out/backup --from FOLDER --to NEW_FOLDER`, and never with cp.
- ADMIN_EMAIL and ADMIN_PASSWORD add an admin. Use an address that's yours, since its mail can reset the password. If no admin can sign in, a new address adds another.
- SMTP is the mail relay's HOST:PORT, and SMTP_LOGIN is user:password@HOST if it needs a login. MAIL_FROM is the sender's address, and SITE_URL is where a mail's links lead.
