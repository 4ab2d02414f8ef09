# Start of Shift Briefing

A fire station log. Crews post problems with a station or a vehicle, edit their titles and urgencies, and mark them fixed, and officers keep the roster. From those, each firefighter gets a briefing of what's new, what still stands and what was fixed since they last worked at that station or on that vehicle. They acknowledge it, and a roll call shows officers who hasn't. When an officer takes a vehicle out of service, its crews ride its stand-in, and their briefings follow. NOTES.md has the rules.

## Starting it

    stet build
    SMTP=log ADMIN_EMAIL=you@example.com ADMIN_PASSWORD=… tmp/main

Sign in at http://127.0.0.1:8080. Add stations and vehicles, invite people, and put them on the roster. Nobody can join uninvited, and `SMTP=log` prints each invitation's link in place of mailing it. Officers rename firefighters on the People screen. Admins rename anyone, give out roles, and can demote or disable each other.

To check a change, run `stet prove --thorough` and `stet test --thorough --scripts`. The tests need Node 22.15 or later, and some need Chromium.

## What's proved and what's tested

The numbers are those of the rules in NOTES.md. "Always" means for every change that the server can make.

| Rule | Proved | Only tested |
|-|-|-|
| A briefing has what's new, what still stands and what was fixed (1 to 5) | The server sends each problem that belongs, once, in the right section and with its whole history, and sends no other. One that came and went while you were away is left out, unless you wrote or acknowledged that it was broken. The vehicle is the one that you ride, wherever it has been, and only time on it counts as worked. A swap doesn't change the station's part | The order among equally urgent problems, and the notices, cards and lists around them |
| An acknowledgment covers only what was on your screen (6) | The page makes a list of exactly the entries in a briefing, and the server marks just the listed ones as read. Nothing is marked before it's written. A colleague's entry stays unread until it's marked, whatever you write after it. The page's test for "You're up to date" never passes while a note is unread | That the button sends the list from when you opened the briefing, or last asked to see what had come in |
| An acknowledgment counts for its own shift and vehicle (14) | The server accepts one exactly when the shift is yours and is due, its station, start, rostered vehicle and ridden vehicle are unchanged, and the listed entries are in those logs. A shift shows as acknowledged exactly when its person's latest acknowledgment of it still matches those four | That it outlasts a restart or a lost reply |
| Officers see who hasn't acknowledged | The roll call has every shift that's due or was missed in the last day, and no other. Each that's due has the right status, and the time of its acknowledgment | That no shift is listed twice. The order, the counts of unread notes, and "First time" |
| Nobody acknowledges for someone else (7) | Always | |
| Only you and officers can see what you've read and acknowledged (8) | It makes no difference to what another firefighter is told by any of the twelve queries in src/privacy.stet, even in a refusal. The check that guards it lets in only you and officers | That saves and other queries give nothing away, and that the roll call refuses a firefighter |
| Only officers change the roster, the stations and the vehicles (9), and nobody removes a station or a vehicle | Always | |
| Nobody is given two shifts at once (10) | Always | |
| A log is only added to, under the writer's own account and at the server's time (11) | Always | That it saves what was typed |
| Only officers and admins give or change a name (12) | Always | That an officer can rename only firefighters |
| Nobody rides a vehicle while it's out of service, and no change of service alters who rode what before it (13) | Always, even for a shift that's recorded later. A briefing and the roll call are sent with the vehicle that's ridden now, or will be, or was last | The vehicles on the roster, their hours, and a briefing's lists of shifts |
| Only officers and admins change a vehicle's service, and its history is only added to, under their own account and at the server's time (15) | Always. A stand-in is another vehicle that's in service, and covers only one. A change takes effect at once, for that vehicle alone | That it saves the reason that was typed, and the words of each refusal |
| A problem is headed, sorted and counted by its latest title and urgency (16) | Each problem in a briefing, and each in a log's list of open ones, has its latest title and urgency, and the most urgent come first. The Stations screen's safety counts go by the latest urgency. The roll call gives someone a safety count exactly when their briefing has an unread safety problem, open or fixed | That the right problems are in a log and in the Stations screen's counts, that a log is sent with that list as it is, and a log's fixed problems. The size of the roll call's count. What the history says that an edit changed |
| An edit never fixes or reopens a problem, or changes any other, and one that's refused saves nothing (17) | All of that. The problem takes the new title and urgency, and stays in its section of every briefing. The server accepts an edit exactly when the problem is open, the edit changes something, and the page has the problem's latest entry. Rules 3, 6 and 11 are proved of edits too | That a visitor or a bad title is refused |
| A colleague's entry stops the first save of an edit, a fix or a reopening (19) | The server accepts none of those unless it comes with the problem's current number of entries. With that, it accepts a fix exactly when the problem is open, and a reopening exactly when it's fixed and some words are given | That a form sends the number from when it opened, until it has been stopped and has shown what came. Tests draw outages, slow saves, restarts, ended sessions and swaps |

Where the proofs stop:
- **Nothing that the page draws is proved,** nor are the names of stations and vehicles, nor that a form stays open with what was typed (20), nor that a crew is refused while a name is unpicked. Tests open the page for several people at once and read it back, with over 100 problems in a section, lost replies, screens that are out of date, and restarts.
- **It isn't proved that a colleague's change stops a form that's already open.** For an edit, a fix, a reopening or a change of service, the server is proved to refuse a save that says it's behind. That the form says so is only tested.
- It's only tested that a briefing or a roll call is sent at all, and that a valid save is accepted, apart from an acknowledgment, an edit, a fix or a reopening.
- The proofs take Stet's store and sign-in on trust, including that a change is saved for the user who made it.
- "Always" says nothing of data that another release saved. Those rules, apart from 13, are also checked on every save. That no station or vehicle takes another's name is checked on every save, and isn't proved.
- An entry is proved to be under its writer's account, but readers see only that account's name. That nobody is given a colleague's is only tested. An officer can still give a name that only looks like another, as with a Cyrillic "о".
- The proofs go by the times that were saved, so setting the server's clock back can make a briefing wrong. A fix that seems to come before your last shift ended is left out, and an edit may move a problem from "New" to "Still stands". A change of service that then seems to be in the future is taken as already made, if it's before the shift's end.
- Nothing hides how long a reply takes, or that open pages are told when something has been saved.
- A briefing starts at its top whenever it's opened (18), which is only tested, in Chromium. The app can't tell what's read from there on, so someone can still scroll past a note and acknowledge it. The compiler does check that only the panel at the end of a briefing sends an acknowledgment, and that nothing else on the server saves one.

## What a very long problem costs
There's no quota on writing, and a log is never trimmed. Each update saves its whole problem again, so twice as many updates cost four times as much, and a restart reads all that was saved since the store last compacted its files. In a department with 400 people and 192,000 shifts, one problem with 1,000 of the longest updates added 10 to 15 seconds to a restart, and took up 7.5 GB of disk. In an empty one, it added about a second. An edit costs as a short update does: the 2,000th edit of one problem, with the longest title, took 6 ms.

## What a long history of service costs
Each change saves that vehicle's whole history again, and a shift is sent with all of its swaps. In that large department, a roll call takes about 0.1 seconds. With 500 changes to each of 40 vehicles, all within one shift, it took 0.3 seconds and sent 9 MB, and the changes took up 110 MB of disk.

## Putting it online
Stet's pages are experimental, and `stet doc KNOWN.pages` lists their known bugs.

For a hosting service, run `stet release --verify --target x86_64-linux-gnu` and then `stet deploy docker`, which adds a Dockerfile and out/backup. Ship everything in out/, and give it these settings. `stet doc DEPLOY BACKUPS` has the rest.
- HOST=0.0.0.0 serves other machines, and PORT is 8080 by default. HOSTS lists the names that people call it by, separated by commas, such as notes.example.com or a router's nas.lan or nas.fritz.box. The server refuses any other, apart from an address or a local name such as localhost.
- STET_BEHIND_PROXY=https says that a proxy in front of it handles TLS. With no proxy, as on a local network, set it to `none`. Passwords and cookies then travel unencrypted.
- DATA is the folder that it saves in, which has to be on a disk that lasts. After the first start, set DATA_THERE=1, so that it won't start empty if that disk is missing. Back it up with `out/backup --from FOLDER --to NEW_FOLDER`, and never with cp.
- ADMIN_EMAIL and ADMIN_PASSWORD add an admin. Use an address that's yours, since its mail can reset the password. If no admin can sign in, a new address adds another.
- SMTP is the mail relay's HOST:PORT, and SMTP_LOGIN is user:password@HOST if it needs a login. MAIL_FROM is the sender's address, and SITE_URL is where a mail's links lead.
