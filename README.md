# Seats for Every Voice

A sign-up for Chilean public dialogue sessions about the constitution, in Spanish and English. A facilitator posts a session with minimums by age group and by home district. Residents give those two details and ask for a seat. The app keeps just enough seats open to reach the promised mix, and whoever has to wait is shown sessions that can take them. [NOTES.md](NOTES.md) has the rules and the open questions.

## Starting it
It's written in Stet, and its tests and `stet run` need Node 22.15 or later.

    ADMIN_EMAIL=you@example.com ADMIN_PASSWORD=… stet run --watch    # serves http://127.0.0.1:8081

Sign in as that admin, and post a session under Tables, or make someone a facilitator under People. Anyone can join as a resident, with a code that's mailed to them. `stet run` prints the mail. Admins can demote or disable each other.

    stet prove             # proves the claims
    stet test --scripts    # runs the tests, and those in test/, which start the built server

## What's proved
- Whatever is done to a table, its empty seats cover the total age shortfall and the total district shortfall. So it's never over its size, and once it's full it has met every minimum.
- A table seats a newcomer exactly when that stays true, and otherwise puts them at the end of its line.
- Nobody waits for a seat that they could take, and nobody has two places at one table.
- When someone leaves a table or corrects their details, or its mix is edited, nobody else loses a seat or drops off its lists.
- No mutation lets someone set another's details, post a session without being a facilitator or an admin, or change the announcement of a session that they don't manage, or that has started or been canceled.
- Saved details and guest lists can only be opened by the functions listed in src/main.stet. The one that returns a guest list refuses everyone but the session's facilitator and admins, and the one that says what a table lacks refuses residents.

The first four are about one table's seating, in src/seating.stet. That the server passes it the right person and details is only tested. The proofs take Stet's store on trust.

## What's checked on every save
A change is refused if it would sign someone else up, take away another's place or change a mix without managing that session, or touch the lists of a session that has closed.

## What's only tested
- Sign-ups at the same moment, in simulation and on the built server. The store makes changes one at a time.
- That the two shortfalls say exactly whether the minimums can still be met, against a search of each way to fill a small table, and that the line moves in order, against a plain model.
- That no reply tells a resident another's details or who is coming, in two worlds that differ only in that. NOTES.md's first question says what a resident's own answer can give away.
- Suggested sessions, time zones, mail, accounts, crashes and lost replies, and what the screens show. Nothing about the page is proved, and only a few of its Spanish sentences are tested.

## Where things are
- share/mix.stet has the arithmetic, and src/seating.stet has the admissions and the line. Start there.
- src/state.stet has what's saved and its rules, and src/access.stet says who may see and do what.
- src/sessions, seats, tables and hosting.stet are what the page calls. Each file's tests are beside it.
- site/ is the page, and src/screens/ tests it. Its Spanish is in site/catalogs/es.json, and `stet build` lists any sentence that's missing there.

The page uses Stet's look, data tables, comboboxes, dialogs, menus, tabs, toasts and icons. It leaves out `combobox.MultiSelect` for a session's districts, since each needs a number field beside it. Residents get sessions as cards and not as a data table, since each has a drawing of its seats.

## Putting it online
Stet's pages are experimental, and `stet doc KNOWN.pages` lists their known bugs.

For a hosting service, run `stet release --verify --target x86_64-linux-gnu` and then `stet deploy docker`, which adds a Dockerfile and out/backup. Ship everything in out/, and give it these settings. `stet doc DEPLOY BACKUPS` has the rest.
- HOST=0.0.0.0 serves other machines, and PORT is 8080 by default. HOSTS lists the names that people call it by, separated by commas, such as notes.example.com or a router's nas.lan or nas.fritz.box. The server refuses any other, apart from an address or a local name such as localhost.
- STET_BEHIND_PROXY=https says that a proxy in front of it handles TLS. With no proxy, as on a local network, set it to `none`. Passwords and cookies then travel unencrypted.
- DATA is the folder that it saves in, which has to be on a disk that lasts. After the first start, set DATA_THERE=1, so that it won't start empty if that disk is missing. Back it up with `out/backup --from FOLDER --to NEW_FOLDER`, and never with cp.
- ADMIN_EMAIL and ADMIN_PASSWORD add an admin. Use an address that's yours, since its mail can reset the password. If no admin can sign in, a new address adds another.
- SMTP is the mail relay's HOST:PORT, and SMTP_LOGIN is user:password@HOST if it needs a login. MAIL_FROM is the sender's address, and SITE_URL is where a mail's links lead.
