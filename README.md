# Start of Shift Briefing

This is a log for a fire department whose firefighters often fill in at unfamiliar stations. It's a web app with its own server, written in Stet.

Crews report problems with a station or a vehicle, and officers keep the roster. From those, each firefighter gets a briefing of what's new, what still stands and what has been fixed since they last worked at that station or on that vehicle. They acknowledge it, and a roll call shows officers who hasn't. When a vehicle is out of service, its crews ride a stand-in, and their briefings follow.

People get in only by invitation, and each has one of three roles.
- A **firefighter** reads the roster, every log and each vehicle's history of service. On duty or not, they can report a problem, and update, edit, fix or reopen anyone's. They read and acknowledge their own briefings.
- An **officer** also keeps the roster, the stations and the vehicles, takes vehicles out of service and returns them, and reads the roll call and anyone's briefing. They invite, rename and disable firefighters.
- An **admin** also gives out roles, and can rename anyone, themselves included. Admins can demote or disable each other.

## Trying it

Build the server and start it. It saves in the folder data/, and `SMTP=log` has it print each mail in place of sending it.

    stet build
    SMTP=log ADMIN_EMAIL=chief@example.com ADMIN_PASSWORD=change-this-password tmp/main

1. Open http://127.0.0.1:8080, and sign in with that email and password. You're the admin, so you can do all that an officer can.
2. On **Stations**, press "Add station", and add Harbor. Then press "Add a vehicle", and add Engine 1.
3. Open Engine 1, press "Report a problem", and post "Pump slow".
4. On **People**, press "Invite someone", and invite Ann at ann@example.com. The server prints a mail with her link.
5. On **Roster**, press "Add a crew". Type Ann in People, pick her from the list, and press "Add". She's now on Engine 1 for 24 hours, from 7:00 AM today.
6. Open **Roll call**, which has Ann as "Not acknowledged".
7. In a private window, open Ann's link and choose a password, such as anns-own-password. Press "Sign in with it", and sign in as her.
8. Her briefing has "Pump slow" under "New". Press "Acknowledge briefing".
9. Go back to the first window, where the roll call now has Ann as "Acknowledged".

## What's proved and what's only tested

What's proved holds for every input, and what's tested holds for the cases that were tried. The proofs are about the server and a few calculations on the page. **Nothing that the page draws is proved.** Tests open the page for several people at once and read it back, with over 100 problems in a section, lost replies, screens that are out of date, and restarts.

### What a briefing holds
It's proved that the server sends each problem that belongs in a briefing, once, in the right section and with its whole history, and that it sends no other. A problem that came and went while you were away is left out, unless you wrote or acknowledged that it was broken. The vehicle is the one that you ride, wherever it has been, and only time on it counts as worked. A swap doesn't change the station's part.

It's only tested that a briefing is sent at all. So are the order of equally urgent problems, the names of stations and vehicles, and the notices, cards and lists around the problems.

### Acknowledging
It's proved that the page makes a list of exactly the entries in a briefing, and that the server marks just the listed ones as read. Nothing is marked before it's written, and a colleague's entry stays unread until it's marked, whatever you write after it. The page's check for "You're up to date" never passes while a note is unread.

It's also proved that the server accepts an acknowledgment exactly when the shift is yours and is due, the listed entries are in its logs, and its station, start, rostered vehicle and ridden vehicle are unchanged. A shift counts as acknowledged exactly when its person's latest acknowledgment of it still matches those four. The compiler checks that only the panel at the end of a briefing sends an acknowledgment, and that nothing else on the server saves one.

It's only tested that the button sends the list from when you opened the briefing, or last asked to see what had come in, and that an acknowledgment outlasts a restart or a lost reply. That a briefing starts at its top whenever it's opened is only tested, in Chromium.

### The roll call
It's proved that the roll call has every shift that's due or was missed in the last day, and no other. Each that's due has the right status and the time of its acknowledgment. It has a safety count exactly when its briefing has an unread safety problem.

It's only tested that a roll call is sent at all, and that no shift is in it twice. So are its order, the sizes of its counts, and its "First time" mark.

### Editing, fixing and reopening a problem
It's proved that each problem in a briefing, or in a log's list of open ones, has its latest title and urgency, and that the most urgent come first. The safety counts on the Stations screen go by the latest urgency too. An edit gives its problem the new title and urgency, and leaves it in its section of every briefing. It never fixes or reopens a problem or changes any other, and one that's refused saves nothing. All that's proved of entries holds for edits too.

It's also proved that the server accepts an edit, a fix or a reopening only with the problem's current number of entries. With that, it accepts an edit exactly when the problem is open and the edit changes something. It accepts a fix exactly when the problem is open, and a reopening exactly when it's fixed and some words are given.

So the server is proved to refuse a save that says it's behind, but **it's only tested that a form says so,** and therefore that a colleague's entry stops a form that's already open. Those tests try outages, slow saves, restarts, ended sessions and swaps. It's also only tested that a form stays open with what was typed, that a visitor or a bad title is refused, and that the history says what an edit changed. The same goes for which problems are in a log and in the Stations screen's counts, for sending a log with its open list as it is, and for a log's fixed problems.

### Vehicles that are out of service
It's proved that nobody rides a vehicle while it's out of service, and that no change of service alters who rode what before it, even for a shift that's recorded later. A stand-in is another vehicle that's in service, and covers only one. A change takes effect at once, for that vehicle alone, and is refused if it says that it's behind. A briefing and the roll call are sent with the vehicle that's ridden now, or will be, or was last.

It's only tested that a form says when it's behind, and that the reason is saved as it was typed. So are the words of each refusal, the vehicles and their hours on the roster, and those in a briefing's lists of shifts.

### Who may change what
These are proved of every change that the server can make, and are also checked on every save.
- Nobody acknowledges for someone else.
- Only officers and admins change the roster, the stations, the vehicles, a vehicle's service or anyone's name.
- Nobody is given two shifts at once, and no station or vehicle is removed.
- A log or a history of service is only added to, under the writer's own account and at the server's time.

That no station or vehicle takes another's name is checked on every save, and isn't proved. Readers see only an account's name, and it's only tested that nobody is given a colleague's, and that an officer can rename only firefighters. It's also only tested that a log saves what was typed, that a crew is refused while a name is unpicked, and that a valid save is accepted, apart from an acknowledgment, an edit, a fix or a reopening.

### Who may see what you've read
It's proved that the check on what you've read and acknowledged lets in only you and officers. What you've read also makes no difference to what another firefighter is told by any of the twelve queries in src/privacy.stet, even in a refusal.

It's only tested that saves and other queries give nothing away, and that the roll call refuses a firefighter. Nothing hides how long a reply takes, or that open pages are told when something has been saved.

### What the proofs take on trust
They trust Stet's store and sign-in, including that a change is saved for the user who made it. They go by the times that were saved, and the rules about changes say nothing of data that another release saved.

## Limits

**Briefings and the roll call**
- The app can't tell what has been read, so someone can scroll past a note and acknowledge it.
- An acknowledged shift leaves the roll call when it ends, even if a later safety note is unread. That note is unread in the next briefing, but under "Still stands".
- A fix can go unread for good, if it's made late in your shift, or before a shift whose briefing you read but didn't acknowledge.
- A swap just before a shift ends makes it look missed, unless the stand-in's briefing is acknowledged too.
- A swap that's undone at once still counts as leaving one vehicle and working on the other. An unread fix can drop out, and a new problem can move to "Still stands".
- "1 safety" in the roll call may be a problem that's already fixed, if the fix is unread.
- A tab that's left open over a deploy may stop updating, and go on saying "You're up to date". It asks only once to be reloaded.

**Forms and people**
- A tap outside a dialog closes it, and discards what was typed without asking.
- Inviting someone again gives them the role in that form, which starts at "Firefighter".
- An officer can give a name that only looks like a colleague's, as with a Cyrillic "о".

**The server's clock**
- Setting it back can make a briefing wrong, with no warning. A fix that seems to come before your last shift ended is left out, and an edit may move a problem from "New" to "Still stands".
- If it's behind the last change of any vehicle's service, as after it has run fast, more changes are refused until it catches up. Meanwhile that change is taken as already made, for a shift that ends after it.

**Size**
- There's no quota on writing, and a log is never trimmed. Each update or edit saves its whole problem again, so twice as many cost four times as much. With 400 people and 192,000 shifts, one problem with 1,000 of the longest updates took up 7.5 GB of disk, and added 10 to 15 seconds to a restart.
- Each change of service saves that vehicle's whole history again. In that department a roll call takes about 0.1 seconds. With 500 changes to each of 40 vehicles within one shift, it took 0.3 seconds and sent 9 MB, and the changes took up 110 MB of disk.

## Putting it online

Stet's pages are still experimental. For a hosting service, run `stet release --verify --target x86_64-linux-gnu` and then `stet deploy docker`, which adds a Dockerfile and out/backup. Ship everything in out/, and give it these settings. `stet doc DEPLOY BACKUPS` has the rest.
- HOST=0.0.0.0 serves other machines, and PORT is 8080 by default. HOSTS lists the names that people call it by, separated by commas. The server refuses any other, apart from an address or a local name such as localhost.
- STET_BEHIND_PROXY=https says that a proxy in front of it handles TLS. With no proxy, set it to `none`. Passwords and cookies then travel unencrypted.
- DATA is the folder that it saves in, which has to be on a disk that lasts. After the first start, set DATA_THERE=1, so that it won't start empty if that disk is missing. Back it up with `out/backup --from FOLDER --to NEW_FOLDER`, and never with cp.
- ADMIN_EMAIL and ADMIN_PASSWORD add an admin. Use an address that's yours, since its mail can reset the password. If no admin can sign in, a new address adds another.
- SMTP is the mail relay's HOST:PORT, and SMTP_LOGIN is user:password@HOST if it needs a login. MAIL_FROM is the sender's address, and SITE_URL is where a mail's links lead.

## The layout of the code

NOTES.md has the rules, and AGENTS.md has the habits that a change should keep. To check one, run `stet prove --thorough` and `stet test --thorough --scripts`. The tests need Node 22.15 or later, and some need Chromium.

- **src/ is the server,** which starts in main.stet. routes.stet lists the files that the page can call, such as problems.stet and roster.stet. records.stet has the rows that are saved, state.stet has their tables and rules, and access.stet says who may do what.
- **A briefing is worked out in five steps.** riding.stet finds the vehicle that's ridden, and absences.stet finds when the reader last worked there. searching.stet finds the problems to consider, sorting.stet chooses their sections, and briefings.stet sends the result.
- **The claims** stand beside the code that they're about. They're put in the words of src/promises.stet, and src/privacy.stet proves that reading is private.
- **site/src/ is the page,** and app.stet imports each screen. open_form.stet holds the one form about a problem that's open, which is in report_dialog.stet, edit_dialog.stet or step_dialog.stet. The styles are in site/style.css.
- **share/ has what both sides use.** saved/ records the layout of the saved data, and proofs/ keeps the proofs that were slow to find. Stet writes both.
- **The tests are in src/,** beside the server's files, and most drive the page too. helpers.tests has what they share. A rule that spans several files has a file of its own, such as form_stays_open.tests, form_stops_once.tests, or returning.tests for starting a briefing at its top. test/play.sh opens the built app in Chromium.
