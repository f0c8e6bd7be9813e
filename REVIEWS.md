# Reviews
The three bugs below have been fixed, and the owner has decided each question. NOTES.md says what holds today.

## 2027-01-09, after "Reopen a canceled session"
One bug was found, in mail. Below, Water is the ticket's session: Ann and Bo are seated, Cy and Dee wait, and Fran facilitates.

### What was tried
- On the built server, with a real SMTP relay: 44,000 random changes against a separate model of NOTES.md, with restarts. 1,300 of them reopened a session. Every list, every refusal and who was mailed all matched.
- Reopening as a stranger, by a repeat, by a late repeat after another cancellation and a restart, and in a race with sign-ups and corrections.
- A table with 5,000 guests, which reopened in 43 ms. The server was killed with its mail queued, and each guest still got one.
- Line breaks, control characters and the longest text in topics, the nights when the clocks change, and the year 9999.
- A relay that refuses, hangs, is slow, or rejects one address.
- The page, in both languages: a lost reply, the starting time passing, and a cancellation or reopening while a dialog or the edit form is open.

### Bugs
**1. If the relay hangs, guests are told that a reopened session is canceled, and that can be their last mail.**
- **Input:** The relay accepts connections but doesn't send its greeting. Fran cancels Water, and reopens it 10 seconds later. After 5 more seconds the relay answers, and works as usual.
- **Right answer:** Each guest gets the one mail that says Water is on again, and none that says it's canceled. That's the ticket's case 6, and NOTES.md says that a mail that has had to wait leaves out what's no longer true.
- **What it did:** All four guests got both mails. The relay had been given none of them before the reopening. That happened in all five runs, with 3 to 100 seconds between canceling and reopening. In four runs, "We're sorry: this session has been canceled" came after "on again" for Ann, Bo or both. They'd stay home, while their seats are held and Cy and Dee wait.
- A relay that only took 4 seconds to accept the cancellations, with the reopening a second after canceling, also left all four with "canceled" last. One that refuses connections at once gave the right answer.

### For the owner to decide
Each of these was seen, and none is counted as a bug.
1. **Should undoing a cancellation at once cost a guest a place?** If an edit has made Ann's seat at Water overlap her seat elsewhere, canceling and reopening gives her Water seat to Cy. If she was only waiting at the other session, she loses her place in that line. She did nothing in between, and the overlap alone would have cost her nothing. NOTES.md asks about the seat, but not about the line.
2. **A facilitator can do that on purpose.** Fran moves Water to the hour of Gabi's session, cancels it, reopens it and moves it back. That takes her seated guests out of Gabi's line, which she can't manage. It also shows her, by name, which of them have a seat at that hour. The accepted limit is only about those in her line.
3. **Should a correction warn of a seat at a canceled session?** Ann has the seat that's kept for 60 or over, and changes her age group while Water is canceled. That's accepted with no warning, and the reopening then takes her off both lists. At an open session it would have been refused.
4. **Should a guest be able to leave a canceled session?** They can't now. So a reopening puts them back, takes them out of overlapping lines that they've joined since, and shows the facilitator the details that they've saved since.
5. **Should mail outlast an outage of three days?** After 70 hours, all four guests were told that Water was canceled. After 74, nobody was, though the session was still far off. NOTES.md doesn't give this limit.
6. **Late mail can mislead in smaller ways.**
   - If Fran changes the hour, cancels and reopens during an outage, guests may only hear "on again, at the time and place below". It has the new hour, but nothing says that it changed.
   - "A seat has opened, and it's yours" is still sent after the session has ended, though "on again" isn't.
   - Canceling, reopening and canceling during an outage sends each guest "canceled" twice.
7. **A resident can still work out another's details,** as README.md and NOTES.md warn. At a table of four with one guest, trying details gave that guest's exact age group and comuna. SPEC.md says that residents never see another person's details, and this isn't among the limits that NOTES.md lists as accepted.

## 2027-01-09, a second review, of forms, accounts and upgrades
Two more bugs were found, both on the page. The code hasn't changed since the review above, so its bug is still open.

### What was tried
All of it was on the built server, and the page was driven in Chromium by keys and mouse.
- The forms to post and edit a session: the comuna fields, a double click, Back, a reload, and two people editing the same comuna and minimums.
- Joining from a session's page on a phone, in Spanish and in another time zone. Addresses with ñ, capitals or an apostrophe. Giving details while another device changes them.
- Invitations that are repeated, disabled or withdrawn, password links, and two admins who remove each other at once.
- A shared computer whose user changes while a dialog is open, Back after signing out, and a facilitator who is demoted or disabled while reading a guest list.
- Upgrading the data of two earlier versions (61e46b3 and 69272a3), with a canceled session and its mail queued. The older also had overlapping seats. The lists and the mail were kept, and the session reopened.
- A second server on the same data, which is refused, data behind a link, and a log cut short, which starts with a warning.
- Searching the lists, odd addresses, and the print layout of a table with 55 guests.
- 6,000 upcoming sessions with the longest descriptions. The server listed them in 0.25 s, and the first screen took 7 s, or 0.6 s with 300.

### Bugs
**1. The edit form drops a comuna that's typed but not picked from its list, and saves the rest with no warning. Guests are mailed the wrong place.**
- **Input:** Water is in Maipú, and Ann is seated. Fran chooses Edit, types "Gimnasio Municipal" as the place and "Renca" as the comuna, and clicks Save while the field shows "Renca".
- **Right answer:** The session moves to Renca, or the form stops and asks her to choose a comuna. It shouldn't save one that she has typed over. The residents' comuna field takes a name that's typed in full, and refuses any other with "Choose one of the options."
- **What it did:** It saved "Gimnasio Municipal, Maipú", showed no message, and mailed Ann that the place had changed to that. It did so in both languages. It works if she clicks the suggestion or presses Enter on it.
- A name with no match does the same. Typing "Puerto Natales", which is listed as "Natales", and pressing Enter saved the form and mailed the new place in Maipú.
- "Add a district" drops its text too, and that can't always be put right. Water has 2 seats, with Ann and Bo seated and Cy and Dee waiting, all from Renca. Fran makes it 3 seats, types "Macul" there and clicks Save. No minimum was added, so Cy got the seat that was meant to be kept. Adding Macul afterward was refused, since the table was full.

**2. Changing the language on an invitation's page makes it say that the invitation has been used or has expired.**
- **Input:** An admin invites Gabi. She opens the mailed link, clicks "Español", types a password and clicks "Guardar contraseña".
- **Right answer:** Her password is set, since the link is new and unused.
- **What it did:** It refused with "Este enlace ya se usó o venció." The address had changed from `/reset#CODE` to `/reset?lang=es`. "Pedir un enlace nuevo" then mailed nothing, since the invitation was under ten minutes old. Opening the first link again works, but the page has just told her that it won't.
- A link for a forgotten password does the same, with "English".

### For the owner to decide
Each of these was seen, and none is counted as a bug.
1. **Should the residents' comuna field show regions, and know common names?** Someone from La Florida who types "Florida" and saves is counted in Florida, in Biobío. "San Pedro" is taken for the one in the Metropolitana region. Only the facilitators' field shows the region. "Puerto Natales", "Puerto Aysén", "Rapa Nui", "Santiago Centro", "Til Til" and "Llay Llay" match nothing.
2. **Should a session that's under way count as past?** Seconds after it starts, My seats puts it under "Past or canceled" and says "You had a seat". A guest who is running late could take that to mean that they've lost it.
3. **Should a disabled facilitator's sessions stay open?** They still take sign-ups, under that facilitator's name. NOTES.md says that only of one who loses the role.
4. **Should a half-written session outlast a reload?** Once a comuna has been picked, a reload empties the form. A notice quotes the text, but not which districts had minimums.
