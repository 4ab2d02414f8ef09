# Start of Shift Briefing

A fire station log. Crews post problems with a station or a vehicle and mark them fixed, and officers keep the roster. From those, each firefighter gets a briefing of what's new, what still stands and what was fixed since they last worked at that station or on that vehicle. They acknowledge it, and a roll call shows officers who hasn't. NOTES.md has the rules.

## Starting it

    stet build
    SMTP=log ADMIN_EMAIL=you@example.com ADMIN_PASSWORD=… tmp/main

Sign in at http://127.0.0.1:8080. Add stations and vehicles, invite people, and put them on the roster. Nobody can join uninvited, and `SMTP=log` prints each invitation's link in place of mailing it. Admins give out roles, and can demote or disable each other.

To check a change, run `stet prove --thorough` and `stet test --thorough --scripts`. The tests need Node 22.15 or later.

## What's proved and what's tested

| Rule | Proved | Only tested |
|-|-|-|
| No open problem with your station or vehicle is left out, wherever the vehicle has been | For the list that a briefing is made from | Sending that list, and drawing it |
| Problems are sorted into new, standing and fixed, and one that came and went while you were away is left out | Which section a problem goes in, given your absence, and which of your shifts was your last there | Looking up your shifts and the fixed problems, and working out the absence from them. That's compared with a plain model |
| An acknowledgment covers only what was on your screen | The function that saves one marks the entries that it's given and no others, and a colleague's entry that isn't marked is unread | That it's given just what the page showed |
| Nobody acknowledges for someone else | For every mutation | |
| Only officers change the roster, the stations and the vehicles | For every mutation | |
| Nobody is given two shifts at once | For every mutation | |
| A log is only added to, under the writer's own account and at the server's time | For every mutation | |
| Only you and officers can see what you've acknowledged | Who gets the pass that it takes to read those tables | That no reply gives it away |

Nothing about the page is proved, nor are the roll call's lists and counts. Tests open the page for several people at once and read those back, with lost replies, screens that are out of date, and restarts. The proofs take Stet's store on trust. The server can't know that someone really read what they acknowledged.

## The code
Start at src/sorting.stet, which decides what's in a briefing, and at src/reading.stet and site/src/sign_off.stet, which decide what an acknowledgment covers. src/records.stet and src/state.stet have what's saved and its rules, and src/access.stet says who may see what. Most other files in src/ export what the screens in site/src/ call, and share/ has what both sides use.

The page uses Stet's look, data table, dialogs, menus, toasts, MultiSelect, relative times, avatars and icons. It leaves out tabs, since a briefing must have nothing hidden when it's acknowledged, and the roster's days are links with addresses of their own. It leaves out extra/sortable too, since moving someone takes a station, a vehicle and hours, and not just a position.

## Putting it online
Stet's pages are experimental, and `stet doc KNOWN.pages` lists their known bugs.

For a hosting service, run `stet release --verify --target x86_64-linux-gnu` and then `stet deploy docker`, which adds a Dockerfile and out/backup. Ship everything in out/, and give it these settings. `stet doc DEPLOY BACKUPS` has the rest.
- HOST=0.0.0.0 serves other machines, and PORT is 8080 by default. HOSTS lists the names that people call it by, separated by commas, such as notes.example.com or a router's nas.lan or nas.fritz.box. The server refuses any other, apart from an address or a local name such as localhost.
- STET_BEHIND_PROXY=https says that a proxy in front of it handles TLS. With no proxy, as on a local network, set it to `none`. Passwords and cookies then travel unencrypted.
- DATA is the folder that it saves in, which has to be on a disk that lasts. After the first start, set DATA_THERE=1, so that it won't start empty if that disk is missing. Back it up with `out/backup --from FOLDER --to NEW_FOLDER`, and never with cp.
- ADMIN_EMAIL and ADMIN_PASSWORD add an admin. Use an address that's yours, since its mail can reset the password. If no admin can sign in, a new address adds another.
- SMTP is the mail relay's HOST:PORT, and SMTP_LOGIN is user:password@HOST if it needs a login. MAIL_FROM is the sender's address, and SITE_URL is where a mail's links lead.
