# Seats for Every Voice

This is a web app for signing up to Chilean public dialogue sessions about the constitution, in Spanish and English. A facilitator posts a session, and promises a mix of people at its table by setting minimums for age groups and home districts. Residents give those two details and ask for a seat. They get one if the seats that are left could still meet every minimum. Otherwise they join the waiting list, which the code calls the line, and are shown sessions that can take them.

Nobody is given two seats at overlapping sessions, but they can move from one to another. Guests are mailed when something changes for them. [NOTES.md](NOTES.md) has all of the rules.

## Running it
It's written in Stet, and its tests and `stet run` need Node 22.15 or later.

    ADMIN_EMAIL=you@example.com ADMIN_PASSWORD=a-long-password stet run --watch

Open http://127.0.0.1:8081 and sign in as that admin. You can post a session under Tables, or make someone a facilitator under People. To be a resident, open a private window and create an account, with the code in the mail that the terminal prints. Then choose a session, give your age group and district, and ask for a seat.

`stet prove` proves the claims. `stet test --scripts` runs the tests, along with the scripts in test/, which start the built server.

## An example
Fran posts a table of two seats, and promises one of them to someone of 60 or over. Ann and Bo are both younger. Paste this into a shell in the project's folder. It starts a server with no data, uses curl to make the calls that the page would, and stops the server again.

```sh
stet build >/dev/null
demo=$(mktemp -d) site=http://127.0.0.1:8080
DATA=$demo/data SMTP=log ADMIN_EMAIL=fran@example.com ADMIN_PASSWORD=a-long-password tmp/main >$demo/log 2>&1 &
until curl -s $site/healthz >/dev/null; do sleep 1; done

call() { curl -s -b $demo/$1 -c $demo/$1 -H 'content-type: application/json' -d "$3" $site/_calls/$2; }

call fran account/sign_in '{"email": "fran@example.com", "password": "a-long-password"}' >/dev/null
details='{"title": "Water", "venue": "Public library", "district": "maipu", "day": "2099-03-10", "starts_at": "18:30:00"}'
mix='{"seats": 2, "ages": [{"group": "from_60", "count": 1}], "districts": []}'
session=$(call fran hosting/post "{\"plan\": {\"details\": $details, \"mix\": $mix}}")

for name in ann bo; do
  account="\"name\": \"$name\", \"email\": \"$name@example.com\", \"password\": \"a-long-password\""
  call $name account/join "{$account}" >/dev/null
  until code=$(grep -A1 "to \"$name@" $demo/log | grep -oE '.{4}-.{4}-.{4}$'); do sleep 1; done
  call $name account/join "{$account, \"code\": \"$code\"}" >/dev/null
  call $name seats/set_background '{"background": {"age": "from_30", "district": "renca"}}' >/dev/null
  echo "$name is seated: $(call $name seats/ask "{\"session_id\": $session, \"seen\": $details}")"
done

call fran tables/one "{\"id\": $session}" | grep -oE '"seated":[0-9]+,"waiting":[0-9]+|"kept_seats":[0-9]+'
kill $!
```

Ann gets the seat that's open to anyone. Bo has to wait although a seat is empty, because that one is kept:

```text
ann is seated: true
bo is seated: false
"seated":1,"waiting":1
"kept_seats":1
```

## Limits
**Comunas.** A district is one of the 346 comunas in share/districts.stet. A field knows only the names that are listed there, such as Natales, and not others that people use, such as Puerto Natales. A name that's typed in full means the comuna of that name, so "San Pedro" is the one in Metropolitana. Each suggestion shows its region, and so does the line that tells a resident how they're counted.

**Privacy.** The app never shows a resident another person's details, but **it can't keep them secret once all of a table's empty seats are kept.** That can be so from the first guest on. Whether you'd get a seat then depends on who is seated, and anyone with an account can try any details as their own. The counts at overlapping tables can also give away where else a guest has a place. The details form warns that details can be worked out, and NOTES.md says how.

**Mail.** The app gives the relay a guest's mails about a session one at a time, in the order of events. Beyond the relay, they may be reordered or lost, so each links to the session's page, which is always up to date. A mail that's already on its way may be out of date when it arrives, and the newer one then follows it. If the relay has taken a whole mail, but the connection breaks, the server stops or ten minutes pass before it says so, the app tries again. The guest may then get it twice, and the app can't tell when the relay passes on the first copy. A mail is given up if the relay refuses it for good, or after three days.

NOTES.md ends with the limits that the owner has accepted.

## What's proved
The proofs say what a call does if it's accepted, and they stop at the server's reply. They go by the start and end that are saved for a session, and they take Stet's store on trust.

- **The promised mix stays within reach.** Whatever is done to a table, its empty seats cover the total age shortfall and the total district shortfall. A table seats a newcomer exactly when that stays true, and otherwise puts them at the end of its line.
- **The line is fair.** Nobody waits for a seat that they could take, or has two places at one table. A seat that opens goes to whoever has waited longest among those who can take it and have no overlapping seat.
- **Changes go no further than they should.** Asking, leaving, removing a guest, editing, correcting details and disabling an account each follow those rules, at the right tables. Whoever gets a seat by one leaves each open line that overlaps it, and nothing else happens to any table.
- **Nobody is given a seat that overlaps another of theirs,** though an edit can make two overlap that they already have. Someone who moves gets their new seat by the usual rule, and only loses seats that overlap it, that they confirmed giving up, and whose sessions haven't begun.
- **Guests count as who they say they are.** Everyone at an open table is counted by the details that they have saved, unless the server's clock is set back.
- **Only the right people change things.** Nobody sets another's details, signs someone else up, or sends them from a seat back to the line. Only a session's facilitator or an admin changes it or takes someone else off its lists, except that anyone's change may take a guest with an overlapping seat out of a line. A session that has started doesn't change, and a canceled one can only be reopened.
- **Reopening is fair.** It adds nobody, and guests keep their place unless their account is disabled, they have an overlapping seat, or they were seated and have stopped counting toward a minimum.
- **Replies are true.** That covers where a resident stands, which sessions are listed as open or as theirs, that a suggested one would seat them, whether one is under way, and what a table lacks.
- **Listings keep secrets.** One session's listing, or the list of open ones, tells a resident nothing about other guests but the two counts and their own standing. The facilitators' overview and a table's own reply add only what a table lacks, for someone who doesn't manage it. This is about one reply at a time, and not its timing or what many replies add up to. Only the functions that src/main.stet lists can open saved details and guest lists, but some of those open anyone's, and any of the server's code can look up who has a place where.

A few rules are checked on every save instead, so that a later change to the code would be refused if it broke one. These include that the line keeps its order, that whoever gets a seat is in no overlapping line, and that only an admin sets someone else's name.

## What's only tested
- Everything on the page is only tested, including the comuna fields, and only a few of its Spanish sentences are.
- So is all mail, including who gets it, what it says after an outage, and its order.
- Tests show that valid calls are accepted, that an edit saves what was typed, and that the hours are those of the venue's clocks.
- They cover requests that arrive at the same moment, crashes, failing disks, lost replies, accounts, and a line of 100,000.
- A plain model checks the whole server's lists, refusals and mail on drawn runs of every kind of change. That covers what the proofs leave out, such as the order in which a move's old seats are given out, and who keeps a seat after a reopening if there's still room.
- Tests check the order in which sessions are listed and suggested, and that a move is refused after an edit to either session.
- They compare worlds that differ only in other people, to show that the other replies give away no more than a listing does, and that none says where else a guest has a place.

## Where things are
- share/mix.stet has the arithmetic, and src/seating.stet has one table's seats and line. Start there.
- src/sessions.stet, seats.stet, tables.stet and hosting.stet are what the page calls. src/changes.stet has the path that most changes then take, and src/serving.stet gives out the seats.
- src/state.stet has what's saved. Its parts in src/state/ have the sessions, the lookups, the words for claims, and the rules that every change has to pass.
- src/access.stet says who may see and do what, and src/privacy.stet proves what people aren't told.
- src/letters.stet has the news that's saved for guests. src/outbox.stet sends it in order, src/guest_mail.stet works out each mail, and src/mail_words.stet has its sentences. src/local_time.stet works out the hours.
- Each file's tests are beside it. Those about overlaps, reopening and the order of mail have their own files in src/, and the helpers that tests share are in src/helpers/.
- site/ is the page, and src/screens/ tests it. Its Spanish is in site/catalogs/es.json, and `stet build` lists any sentence that's missing there.

The page uses Stet's look, data tables, comboboxes, dialogs, menus, tabs, toasts and icons. It leaves out `combobox.MultiSelect` for a session's districts, since each needs a number field beside it. It leaves out `SearchableSelect` and `SelectField` for comunas, since they can't show a region beside a name unless that has to be typed too. Residents get sessions as cards and not as a data table, since each has a drawing of its seats.

## Putting it online
Stet's pages are experimental, and `stet doc KNOWN.pages` lists their known bugs.

An upgrade keeps the data and any unsent mail, but an earlier build may refuse the data afterward, so back it up first.

Chile's clock changes are built into the program, so build it again with a newer Stet if the government moves them.

For a hosting service, run `stet release --verify --target x86_64-linux-gnu` and then `stet deploy docker`, which adds a Dockerfile and out/backup. Ship everything in out/, and give it these settings. `stet doc DEPLOY BACKUPS` has the rest.
- HOST=0.0.0.0 serves other machines, and PORT is 8080 by default. HOSTS lists the names that people call it by, separated by commas, such as notes.example.com or a router's nas.lan or nas.fritz.box. The server refuses any other, apart from an address or a local name such as localhost.
- STET_BEHIND_PROXY=https says that a proxy in front of it handles TLS. With no proxy, as on a local network, set it to `none`. Passwords and cookies then travel unencrypted.
- DATA is the folder that it saves in, which has to be on a disk that lasts. After the first start, set DATA_THERE=1, so that it won't start empty if that disk is missing. Back it up with `out/backup --from FOLDER --to NEW_FOLDER`, and never with cp.
- ADMIN_EMAIL and ADMIN_PASSWORD add an admin. Use an address that's yours, since its mail can reset the password. If no admin can sign in, a new address adds another.
- SMTP is the mail relay's HOST:PORT, and SMTP_LOGIN is user:password@HOST if it needs a login. MAIL_FROM is the sender's address, and SITE_URL is where a mail's links lead.
