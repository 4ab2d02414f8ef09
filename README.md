# Start of Shift Briefing

A fire station log. Crews post problems with a station or a vehicle, edit their titles and urgencies, and mark them fixed, and officers keep the roster. From those, each firefighter gets a briefing of what's new, what still stands and what was fixed since they last worked at that station or on that vehicle. They acknowledge it, and a roll call shows officers who hasn't. When an officer takes a vehicle out of service, its crews ride its stand-in, and their briefings follow. NOTES.md has the rules.

## Starting it

    stet build
    SMTP=log ADMIN_EMAIL=you@example.com ADMIN_PASSWORD=… tmp/main

Sign in at http://127.0.0.1:8080. Add stations and vehicles, invite people, and put them on the roster. Nobody can join uninvited, and `SMTP=log` prints each invitation's link in place of mailing it. Officers rename firefighters on the People screen. Admins rename anyone, give out roles, and can demote or disable each other.

To check a change, run `stet prove --thorough` and `stet test --thorough --scripts`. The tests need Node 22.15 or later, and one needs Chromium.

## What's proved and what's tested

The numbers are those of the rules in NOTES.md.

| Rule | Proved | Only tested |
|-|-|-|
| A briefing has what's new, what still stands and what was fixed (1 to 5) | Whatever the roster, the logs, the histories of service and the acknowledgments hold, a briefing that the server sends has each problem that belongs, once, in the right section and with all its entries, and has no other. If you wrote or acknowledged that something was broken while you were away, and it was fixed later, it's listed as fixed. One that came and went without that is left out. Its vehicle is the one that's ridden, and only time ridden counts as worked on it. Where a vehicle has been makes no difference, and a swap makes none to the station's part | That the page draws it all, which is tried with 101 problems in each section and over 100 entries in one. The names of its station and vehicle, the order among equally urgent problems, and the notices, cards and lists around it. That a form stays open through a swap |
| An acknowledgment covers only what was on your screen (6) | The receipts that the page makes from a briefing are for just its entries. The server marks those and no others, and no mutation marks an entry before it's written. A colleague's entry is sent as unread until it's marked, whatever you write after it. The function that says when you're up to date never does while a note is unread | That the button sends the receipts of the briefing as it was opened or last asked for, and that the marks are drawn. Both are compared with a plain model |
| An acknowledgment is accepted, and counts for its own shift and vehicle (14) | The server accepts one just if it's for your own shift, which is due and has the same station, rostered vehicle and start, and it's for the vehicle that you ride, and its receipts are for entries in those logs. A shift shows as acknowledged just if its own person's latest acknowledgment of it was for that station, rostered vehicle and start, and for what they ride now or rode last | That it outlasts a restart or a lost reply |
| Officers see who hasn't acknowledged | A roll call that the server sends has every shift that's due or was missed in the last day, and no other. Each that's due has the right status, and says when it was acknowledged | That no shift is listed twice. The order, the counts of unread notes, "First time", the names of stations and vehicles, and drawing it |
| Nobody acknowledges for someone else (7) | For every mutation | |
| Only you and officers can see what you've read and acknowledged (8) | It makes no difference to another firefighter's reply or refusal from any of the twelve queries that src/privacy.stet lists. Only you or an officer can get the pass that it takes to read it | That mutations, and any query that isn't listed, give nothing away, and that the roll call refuses a firefighter |
| Only officers change the roster, the stations and the vehicles (9), and nobody removes a station or a vehicle | For every mutation | |
| Nobody is given two shifts at once (10) | For every mutation | |
| A log is only added to, under the writer's own account and at the server's time (11) | For every mutation | That it saves what was typed, and the log's own screens |
| Only officers and admins give or change a name (12) | For every mutation | That an officer can rename only firefighters |
| Nobody rides a vehicle while it's out of service, and no change of service alters who rode what before it (13) | For every mutation, at every moment, and for any shift that's recorded later. A briefing's own shift, and each in the roll call, is sent with the id of the vehicle that's ridden now, or will be, or was last | The names and marks that are shown, the roster, and a briefing's lists of shifts. Each vehicle's hours are compared with a plain model |
| Only officers and admins change a vehicle's service, and its history is only added to, under their own account and at the server's time (15) | For every mutation, as is that a stand-in is another vehicle that's in service and covers only one. A change that's accepted was made on the latest service, and takes effect at once, for that vehicle alone | That it saves the reason that was typed, the words of each refusal, and drawing the history |
| A problem is headed, sorted and counted by its latest title and urgency (16) | Each problem in a briefing, and each open one in a log, is sent with its latest title and urgency, and the most urgent come first. The counts of safety problems for the Stations screen go by the latest urgency. The roll call counts unread safety problems for someone just if they have one | A log's fixed problems, that a log has the right problems, how many the roll call counts, and all that's drawn, including what the history says that an edit changed |
| An edit changes only that problem's title and urgency (17) | The server accepts one just if the problem is open, has nothing newer than its sender was shown, and would change. It then has that title and urgency, is still open, and stays in its section of every briefing. No other problem changes, and one that's refused changes nothing. It's an entry like any other, so the proofs of rules 3, 6 and 11 cover it | That a visitor or a bad title is refused. That the form keeps what was typed, and that saving it again doesn't undo a colleague's change |
| Only officers and admins are told who is disabled | The roster's list of shifts to mark "Disabled" is empty for a firefighter | That no other reply tells a firefighter, and that officers see the right shifts marked |

Where the proofs stop:
- That a briefing or a roll call is sent at all, and not refused, is only tested. So is that any mutation but an acknowledgment or an edit accepts a valid request.
- They take Stet's store and sign-in on trust, including that a mutation's user is the one that its change is saved for.
- The rules that are proved for every mutation are about changes, so they say nothing of rows that another release saved. All but rule 13 are also checked at run time. That no station or vehicle takes another's name is only checked at run time.
- An entry is proved to be under its writer's account, but readers see only that account's name. That nobody is given a colleague's is only tested. An officer can still give a name that only looks like another, as with a Cyrillic "о", since the app doesn't guess at letters that look alike.
- The proofs go by the times that were saved. If the server's clock is set back, so that a fix seems to come before its reader's last shift ended, it's left out. An edit that seems to come before its problem's last entry may likewise move it from "New" to "Still stands". A briefing also goes by a change of service that then seems to be in the future, if it's before the shift's end.
- Nothing hides how long a reply takes, or that open pages are told when something has been saved.
- The server can't know that someone really read what they acknowledged.

The compiler checks that only the sign-off panel sends an acknowledgment, and that only its mutation calls the function that saves one. Nothing about what the page draws is proved. Tests open it for several people at once and read it back, with lost replies, screens that are out of date, and restarts.

## The code
Start at src/riding.stet, which decides who rides what, at src/sorting.stet, which decides what's in a briefing, and at src/reading.stet and site/src/receipts.stet, which decide what an acknowledgment covers. src/records.stet and src/state.stet have what's saved and its rules, and src/access.stet says who may see what. src/promises.stet words the rules for the claims, and src/privacy.stet is only a proof. Most other files in src/ export what the screens in site/src/ call, and share/ has what both sides use.

The page uses Stet's look, data table, dialogs, menus, toasts, MultiSelect, relative times, avatars and icons. It leaves out tabs, since a briefing must have nothing hidden when it's acknowledged, and the roster's days are links with addresses of their own. It leaves out extra/sortable too, since moving someone takes a station, a vehicle and hours, and not just a position. The ladder truck's icon is drawn by hand, since Stet's only ladder is a swimming pool's. A history of service is a plain list, since it's read in order.

## What a very long problem costs
There's no quota on writing, and a log is never trimmed. Each update saves its whole problem again, so twice as many updates cost four times as much, and a restart reads all that was saved since the store last compacted its files. In a department with 400 people and 192,000 shifts, one problem with 1,000 of the longest updates added 10 to 15 seconds to a restart, and took up 7.5 GB of disk. In an empty one, it added about a second. An edit costs as a short update does: the 2,000th edit of one problem, with the longest title, took 6 ms.

## What a long history of service costs
Each change saves that vehicle's whole history again, and a shift is sent with all of its swaps. In that large department, a roll call takes about 0.1 seconds. With 500 changes to each of 40 vehicles, all within one shift, it took 0.3 seconds and sent 9 MB, and the changes took up 110 MB of disk.

## Putting it online
Stet's pages are experimental, and `stet doc KNOWN.pages` lists their known bugs.

For a hosting service, run `stet release --verify --target x86_64-linux-gnu` and then `stet deploy docker`, which adds a Dockerfile and out/backup. Ship everything in out/, and give it these settings. `stet doc DEPLOY BACKUPS` has the rest.
- HOST=0.0.0.0 serves other machines, and PORT is 8080 by default. HOSTS lists the names that people call it by, separated by commas, such as notes.example.com or a router's nas.lan or nas.fritz.box. The server refuses any other, apart from an address or a local name such as localhost.
- STET_BEHIND_PROXY=https says that a proxy in front of it handles TLS. With no proxy, as on a local network, set it to `none`. Passwords and cookies then travel unencrypted.
- DATA is the folder that it saves in, which has to be on a disk that lasts. After the first start, set DATA_THERE=1, so that it won't start empty if that disk is missing. Back it up with `out/backup --from FOLDER --to NEW_FOLDER`, and never with cp.
- ADMIN_EMAIL and ADMIN_PASSWORD add an admin. Use an address that's yours, since its mail can reset the password. If no admin can sign in, a new address adds another.
- SMTP is the mail relay's HOST:PORT, and SMTP_LOGIN is user:password@HOST if it needs a login. MAIL_FROM is the sender's address, and SITE_URL is where a mail's links lead.
