# Notes

## Open questions
None.

## Rules
Each topic begins with the rules that must always hold, which are marked **Always.** The others are rules that a user would notice, and that neither SPEC.md nor README.md gives.

### Seats
- **Always.** At every table, the empty seats cover the total age shortfall, and also the total district shortfall, even when people ask at the same moment. So a table that fills up has met every minimum.
- **Always.** Whoever asks gets a seat if that would still be true with them seated, and otherwise goes on the waiting list, unless they have an overlapping seat.
- **Always.** Nobody is left waiting for a seat that they could take. A seat that opens goes to whoever has waited longest among those who can take it, and the rest of the line keeps its order.
- **Always.** Nobody has two places at one table, and nobody is signed up by someone else.
- **Always.** Nobody loses a seat or a place in line, unless they give it up, or the session's facilitator or an admin takes them off the list. "Overlaps" and "Canceling and reopening" give the only other ways.
- **Always.** Every guest at an open table, seated or waiting, is counted by the details that they have saved. What a table lacks counts just those who are seated there.
- A table has from 2 to 40 seats. Neither its minimums by age nor those by district may add up to more than that. A district with no minimum is still welcome.
- A kept seat that nobody claims stays empty, unless the facilitator lowers a minimum. An edit to the seats or the minimums is refused if the people who are seated would put them out of reach.
- A resident's details are taken on trust, and may be corrected any number of times. A correction is refused if it would leave them in a kept seat. Closed sessions keep the old details.
- If a session's details change while a resident is asking for a seat, they're asked to read it again. Asking again where one already has a place changes nothing and isn't refused, even if it has come to overlap a seat.
- Someone who gets a seat just as they're leaving the waiting list keeps the seat, and is told so. A facilitator's Remove takes the person off whichever list they're on by then.
- Someone who was taken off a list may ask again. To stop them, an admin disables their account, which also frees their places in open sessions.
- Someone who is waiting is told that any empty seats are kept for the promised mix.
- Someone who would have to wait, or whose session is canceled, is shown up to three sessions that would seat them now and overlap no seat of theirs. Those in their own comuna come first, then those in the nearest regions, and then the soonest.

### Overlaps
Sessions overlap if they share any real time, so one that starts as another ends doesn't overlap it. A canceled session never counts, and one that has begun does.
- **Always.** Nobody is given a seat that overlaps another of theirs, even when requests arrive at the same moment. Asking gets them no place in its line either, and the refusal names the session that's in the way.
- **Always.** Whoever gets a seat, in any way, leaves the line of every open session that overlaps it. Until then they may wait in several.
- **Always.** If someone's turn for a seat comes while they hold an overlapping one, they're passed over. They keep the one that they hold and leave that line, which is served as if they hadn't been in it.
- **Always.** An edit is never refused for making an overlap, and an overlap alone costs nobody a place, whether an edit made it or it was already saved. An edit that also opens seats goes by its new hours.
- **Always.** A move happens whole or not at all. It gives the new seat by the usual rule, and the overlapping seats go to their tables' lines. It never puts anyone in a line, and nobody moves out of a session that has begun.
- **Always.** When one change could seat people at several tables, those are served in order of their start, and then of posting.
- A session's page names each seat of the reader's that overlaps it, and its card names the first. "Only with a seat for me" leaves out a session where that keeps them from asking. Its page also names the lines that a seat there would cost them, and tells someone who is waiting of that rule.
- "Move here" is offered where only the reader's own seats stand in the way, and first names every seat and line that they'd give up. The move is refused if the table can't seat them by then, or its details have changed, or their overlapping seats aren't the same ones, with the same topics, hours and places. A change in their lines doesn't refuse it, and repeating a move changes nothing.
- My seats marks each place at an open session that overlaps a seat, and asks the resident to choose.

### Time
- **Always.** Nothing about a session changes once it has started.
- **Always.** The hours on a page or in a mail are those that the venue's clocks show when the session starts and ends. Every mail about a session gives both.
- A session's day and time have to be in the future. A start that the clocks skip in spring counts as an hour later, and is shown so, in the edit form too. A start that happens twice in autumn means the first.
- From its start until its end, a session that isn't canceled is marked as under way. It leaves the upcoming sessions, and comes first in My seats. Its card and its page tell a seated guest that they have a seat, and someone in line that sign-ups have closed.
- The facilitators' list of past tables has the latest 200. Guest lists are kept for good.

### Canceling and reopening
- **Always.** Reopening is the only change that a canceled session allows. Only its own facilitator or an admin reopens it, and never once its starting time has come.
- **Always.** A reopened session is an open one like any other, with the same link, details, seats and minimums. Every rule here holds of it, and a seat that's given back counts as given.
- It picks up from its lists, in their order, and takes off just these: a disabled account, someone seated who has an overlapping seat, and someone seated whose new details would leave them in a kept seat. That last only happens to someone who has stopped counting toward a minimum. If there's room for some of those, it goes to whoever was seated first. Someone in line who has an overlapping seat stays until their turn comes.
- Reopening a session that's already open succeeds and changes nothing. It's refused if the session has been reopened, edited and canceled again since it was shown.

### Mail
- **Always.** One guest's mails about one session reach the relay in the order of events, and one troublesome address holds up nobody else's mail.
- **Always.** One reopening sends each guest one mail, however often the request arrives.
- Guests are mailed, in both languages, when they move up to a seat, are passed over or taken off a list, or their session is canceled, is reopened, or changes its day, starting time, length or place. One edit sends each guest one mail, however much it did to them. Nobody is mailed about a seat that they got by asking or moving, and nor is a disabled account that a reopening drops.
- A mail about moving up or a reopening names the lines that the guest has left by it. One about being passed over, a reopening, or a new time or place names their other sessions that overlap it, where either place is a seat. One about a reopening also says where they stand. Whoever is passed over, or loses their place by a reopening, is told why.
- A mail goes by how things stand when it's sent. It leaves out what's no longer true, such as that a session is on again once it has ended, and is dropped if that's all of it. A mail that's refused or given up holds up nothing.

### Forms and links
- **Always.** A form never saves a comuna that has been typed over, and never silently drops one that has been typed.
- **Always.** Changing the language keeps the rest of the address, so it never spoils a mailed link, which still works only once.
- The age groups are 18–29, 30–44, 45–59, and 60 or over, and there's none for minors.
- In every comuna field, a name that's typed in full counts as picked, whatever its case, its accents and the spaces around it. A district that's typed in "Add a district" gets a minimum of 1 as the form is sent, unless it's already listed. Any other text, or an empty comuna, stops the form at that field, and nothing is saved. While suggestions are showing, Enter picks the one that's marked.

### Who may see and do what
These must always hold, the table included.

| | May see | May do |
|-|-|-|
| A visitor | Sessions, their promised minimums, their facilitators' names, and how many people are seated and waiting | Create an account |
| A resident | Also their own details and places, and whether each session can take them. Never another person's details, nor who else is coming, nor which groups a table lacks | Give and correct their own details, ask for a seat, move to another, and give it up |
| A facilitator | Also which groups every table lacks, and how many. For their own sessions, each group's head count, and who is seated and waiting, with their details | Post sessions. Edit, cancel or reopen their own, and take someone off its list |
| An admin | Also every head count and guest list, and everyone's email address | Manage any session, invite people, give roles and disable accounts |

- A facilitator who can't manage a table learns nothing about its guests beyond what a resident is told and what the table lacks, whether it's upcoming or past. A group that has enough reads as met, with no head count. Someone who loses the role can no longer manage their own.
- No page, reply or mail tells a facilitator or another resident where else a guest has a place, beyond the guest lists that they may already see.
- Wherever details are given or corrected, the form first says who is shown them, that every facilitator sees what each table lacks, and that others may be able to work them out. No other sentence on the site promises more.

## Limits that the owner has accepted
- There's no cap on one account's places or calls. Two accounts can pass a seat back and forth, and each pass sends them a mail. An admin disables an account that abuses this.
- A waiting list may be any length. Each change to a table saves its whole list, which takes about 20 ms with 5,000 waiting, and other saves wait for it. So does each overlapping line that someone leaves by it.
- A reopening takes a seat from someone who can't be given it back, and takes seated guests out of overlapping lines, even where an edit made the overlap. Its facilitator can bring that about.
- While a session is canceled, guests can't leave it, and a correction doesn't warn about it.
- While the relay puts off a mail, that guest's newer mails about the session wait for its next try, which can be ten minutes away.
- Mail is given up after three days, and a mail that's given up is only logged.
- Late mail may repeat itself, tell of a seat at a session that has ended, or give a reopened session's new hours without saying that they changed.
- Facilitators find a session that's under way under "Past".
- The sessions of a facilitator who is disabled, or loses that role, stay open, and admins manage them.
- A reload may empty a half-written session.
- If the server's own clock is set back past a session's start, the session opens again, with the details that its guests had when it closed.

### What can be worked out
The brief's admission rule makes a resident's own answers depend on other people's details, so some of those can be worked out:
- **By trying details.** While a table has a seat that's open to anyone, all details get the same answer. Once every empty seat is kept, the answer says whether your details are among those that the table lacks. That's so from the start if the minimums by age or by district add up to the seats. Anyone with an account can change their own details as often as they like, without asking for a seat or appearing on any list.
- **That can be exact.** Take 4 seats, with a minimum of 1 for each age group and for each of four comunas, and one person seated. Five tries give that person's age group and comuna. Trying again after each sign-up does the same for each later guest.
- **From the counts alone,** which even a visitor sees. If a table's only minimum is that all its seats go to people of 60 or over, whoever sits down is one, and whoever waits while it has an empty seat isn't.
- **By any facilitator,** who sees what every table lacks, and so can watch that change as someone sits down. That works at any table, however roomy.

One change can alter the counts of several tables at once, so where else a guest has a place can be worked out too:
- **By anyone who watches the counts.** If a line gets shorter just as someone is seated at an overlapping session, that person was in it. If one table gains a guest just as an overlapping one loses a guest or its line moves up, someone has moved between them. If a line gets shorter by more than the seats that were filled, someone in it had an overlapping seat. Whatever could be worked out about that person's details at one table then goes for the other.
- **By a table's own facilitator, with a name.** Their guest list says who was seated, who left and who was passed over at that moment, and the public list of sessions may show just one that overlaps. They can also bring it about, by moving their session to some hour and opening a seat. Whoever then leaves the line in place of being seated has a seat at that hour, and is mailed. So, most likely, does someone who is missing from the list after a reopening.

Apart from that last, none of this gives a name, but someone who knows when a neighbor signed up can supply one. The app doesn't limit or slow such tries. A limit on how often details may change would have to be under five, and wouldn't stop someone with several accounts.
