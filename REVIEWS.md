# Reviews

## 2027-01-08, after problems could be edited

I tried the built server, by HTTP and in Chromium, and scenes that aren't committed. They covered edits that meet a colleague's edit, update, fix or reopening, a swap or the end of a shift; a lost, slow or offline connection, a reload and an ended session; odd titles; strangers; 20 saves at once; a repeated hour at the clock change; and the gaps below. A briefing of 1,000 problems was drawn in 2 seconds, and was the same after `kill -9`. With its data file cut short, the server refused to start. I found no fault in what a briefing holds, what an acknowledgment covers, or who may do what.

### Bugs, worst first
In both, Ann is on duty on Engine 1 with her briefing open, and Bo has reported "Pump slow" (Important) on it.

**1. An edit that's begun with no connection overwrites a colleague's edit, and isn't refused.**
- Input: Ann's phone loses its connection. She presses "Edit" on "Pump slow", and chooses Minor. Bo saves it as Safety. Her connection comes back, and 12 seconds later she presses "Save" once.
- Right answer: she's refused and asked which to keep, and the problem stays Safety. The ticket says "Saving is refused if someone has edited the problem, or added to it, since it was shown", and NOTES.md says "If both have changed a field, it asks which to keep". That's what happens if she's connected when she presses "Edit".
- What it did: the first press saved, and **the Safety problem became Minor for everyone**. The only sign beforehand was a gray line in the dialog that repeated Bo's edit. If both change the title, hers replaces his in the same way. Seen in Chromium with the built server.
- Scenes showed the same in a log, when the server is restarting as she presses "Edit", and when the form's first request takes 5 seconds and Bo saves within them. An update from Bo in those seconds doesn't stop her either.

**2. "Mark fixed" and "Edit" sometimes aren't stopped by a colleague's note that came after their dialog opened.**
- Input: Ann presses "Acknowledge briefing", and that request takes 6 seconds. Meanwhile she presses "Mark fixed" on "Pump slow", and then Bo adds the update "Worse: no pressure". After her acknowledgment is saved, she presses the dialog's "Mark fixed" once.
- Right answer: she's stopped, and the problem stays open. NOTES.md says that marking a problem fixed "is refused if someone has added to it or edited it since it was shown", and the ticket says so of an edit.
- What it did: the first press marked it fixed. Bo's update was a gray line in the dialog, with no warning. Seen in Chromium with the built server. In a scene, an edit to Minor was saved in the same way.
- Scenes showed two more ways in:
  - Her session ends while either dialog is open, Bo adds that update, and she signs in again. Her first press saves. If Bo made it Safety instead, her Minor replaces that, and she isn't asked.
  - She opens "Mark fixed" with no connection, an officer swaps Engine 1 for a stand-in, Bo adds that update, and she reconnects. Her first press saves. With just the swap, or just the lost connection, she's stopped.

### For the owner to decide
README.md, NOTES.md or the claims allow each of these. I saw each, and it could hurt someone.
- **An unread safety note leaves the roll call when its shift ends.** Ann acknowledged, and an hour before her shift ended Bo raised a problem to Safety. Afterward she was in no part of the roll call. Her next briefing had it as unread, but under "Still stands".
- **A fix that she never read can vanish.** Bo fixed "Pump slow" in that same last hour. Her next briefing didn't mention it, so the last that she'd read was that it's broken. The same goes for a problem that she read before a shift without acknowledging, and that was fixed before it began.
- **A late swap makes an acknowledged shift look missed.** Ann acknowledged at the start, and Engine 1 went out of service 10 minutes before the end. She was then listed under "Ended in the last day without an acknowledgment".
- **"1 safety" in the roll call may be a problem that's already fixed,** if the fix is unread. It looks just like an open danger.
- **A server clock that's set back gives wrong briefings, with no warning.** An hour after Ann's shift, it went back two hours. A fix made then was missing from her next briefing, and a new problem that was edited then moved to "Still stands".
- **A clock that ran ahead blocks changes of service.** Engine 1 was taken out while the clock was a day fast. Once that was put right, it couldn't be returned to service, and the refusal said to wait for the clock to catch up.
- **An officer can invite "bо", with a Cyrillic о,** who then reads as Bo in every log.
- **Some dialogs close while someone is typing.** In a log, "Add update" does if a colleague fixes that problem. On a briefing, "Edit" does when the shift ends, unless it's the first screen and there's a next shift. The page quotes what was typed, but it isn't posted.

## 2027-01-08, a second look at the same code

I tried the built server, by HTTP and in Chromium, where the review above didn't. That covered Back, a reload and a slow script on a briefing that's scrolled; a shared browser, and nine tabs; an upgrade from the release before edits, with tabs open, and going back to it; invitations, roles, passwords, ADMIN_EMAIL, and admins who disable each other at once; a mail relay that's down, stalls or refuses; the roster's forms in five time zones, through an outage and an ended session; paging; and long names on a phone. With 300 people and 72,000 shifts, the briefing, roster, roll call and People screen each came in under a second. I didn't try backups or the Docker image, or repeat the two bugs above.

### One bug

**After Back or a reload, an acknowledgment covers a safety note that was never in view, or a vehicle whose briefing was never read.**
- Input: Ann is on duty at Harbor on Engine 1, and Harbor has eight Important problems. On a phone (390 by 800), she reads down to "Acknowledge briefing", and taps "Roster". Bo reports "Brakes failed" (Safety) on Engine 1. She presses the browser's Back, which returns her to the bottom of the briefing, and presses "Acknowledge briefing".
- Right answer: "Brakes failed" stays unread, and the roll call has her with "1 unread" and "1 safety". SPEC.md and rule 6 say that an acknowledgment "covers only what was on the reader's screen, so a note that a colleague posted meanwhile still shows as unread". That's what happens if she stays on the briefing. NOTES.md lets a note count once the reader "opens the briefing again", but the "Briefing" link starts her at the top, and Back puts her below the note with no word of it.
- What it did: the panel said only "Read everything above? Your officer will see that you have", and then **"You're up to date". The roll call had her as acknowledged, with nothing unread.** The note's heading was 870 pixels above the window, and wasn't in it in any frame. Three problems were enough on a phone, and eight at 1280 by 800.
- The same happens if the note comes while she's still on the briefing, and she then reloads, or leaves and goes Back. The warning "1 note came in after you opened this, and will stay unread" had been showing, and is gone.
- It also gets past a change of vehicle. "Brakes failed" is open on Reserve 9, and while she's on the roster, Olga takes Engine 1 out with Reserve 9 standing in, or changes her shift to Reserve 9. After Back, one press acknowledged **Reserve 9's briefing, though she had read only Engine 1's**, and marked its safety problem as read. So did a reload after that swap. If she stays on the briefing through the swap, she gets "Your vehicle has changed" and "Read from the top".

### For the owner to decide
I saw each of these. No rule forbids it, but it could hurt someone.
- **A swap that's undone at once still changes briefings for good.** Before Ann had read hers, Olga took Engine 1 out by mistake, with Reserve 9 standing in, and returned it 2 seconds later. An unread fix left Ann's briefing, and an unread safety problem moved from "New" to "Still stands". Her first real shift on Reserve 9 no longer counted as her first, and had its safety problem under "Still stands".
- **A tab that's left open over a deploy can go on saying "You're up to date".** After the upgrade that added edits, the first edit stopped Ann's old page from updating, and it said "This page is out of date. Please reload it." Once she dismissed that, it didn't come back. Two minutes later she was still "up to date", and the roll call had her with "2 safety". Following a link put it right.
- **A tap just outside a report's dialog throws away what was typed.** It doesn't ask or quote it, and the form is empty when it's opened again.
- **A name that's typed in a new crew, but not picked, is left off with no warning.** Olga picked Bo, typed "Ann", tabbed on and pressed "Add". "Ann" was still in the field, and only Bo got the shift.
- **Inviting someone again resets their role.** That's the only way offered to replace an expired invitation, and the form starts at "Firefighter". An admin who left it so made an invited officer a firefighter.
