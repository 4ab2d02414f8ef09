# Reviews

## 2027-01-08, after problems could be edited

I tried the built server, by HTTP and in Chromium, and scenes that aren't committed. They covered edits that meet a colleague's edit, update, fix or reopening, a swap or the end of a shift; a lost, slow or offline connection, a reload and an ended session; odd titles; strangers; 20 saves at once; a repeated hour at the clock change; and the gaps below. A briefing of 1,000 problems was drawn in 2 seconds, and was the same after `kill -9`. With its data file cut short, the server refused to start. I found no fault in what a briefing holds, what an acknowledgment covers, or who may do what.

### Bugs, worst first
In both, Ann is on duty on Engine 1 with her briefing open, and Bo has reported "Pump slow" (Important) on it.

**1. An edit that's begun with no connection overwrites a colleague's edit, and isn't refused.**
- Input: Ann's phone loses its connection. She presses "Edit" on "Pump slow", and chooses Minor. Bo saves it as Safety. Her connection comes back, and 12 seconds later she presses "Save" once.
- Right answer: she's refused and asked which to keep, and the problem stays Safety. The ticket says "Saving is refused if someone has edited the problem, or added to it, since it was shown", and NOTES.md says "If both have changed a field, it asks which to keep". That's what happens if she's connected when she presses "Edit".
- What it did: the first press saved, and **the Safety problem became Minor for everyone**. The only sign beforehand was a gray line in the dialog that repeated Bo's edit. If both change the title, hers replaces his in the same way. Seen in Chromium with the built server.
- Scenes showed the same in a log, when the server is restarting as she presses "Edit", and when the form's first request takes 5 seconds and Bo saves within them. An update from Bo in those seconds doesn't stop her either.

**2. "Mark fixed" and "Edit" sometimes aren't stopped by a colleague's note that came after their dialog opened.**
- Input: Ann presses "Acknowledge briefing", and that request takes 6 seconds. Meanwhile she presses "Mark fixed" on "Pump slow", and then Bo adds the update "Worse: no pressure". After her acknowledgment is saved, she presses the dialog's "Mark fixed" once.
- Right answer: she's stopped, and the problem stays open. NOTES.md says that marking a problem fixed "is refused if someone has added to it or edited it since it was shown", and the ticket says so of an edit.
- What it did: the first press marked it fixed. Bo's update was a gray line in the dialog, with no warning. Seen in Chromium with the built server. In a scene, an edit to Minor was saved in the same way.
- Scenes showed two more ways in:
  - Her session ends while either dialog is open, Bo adds that update, and she signs in again. Her first press saves. If Bo made it Safety instead, her Minor replaces that, and she isn't asked.
  - She opens "Mark fixed" with no connection, an officer swaps Engine 1 for a stand-in, Bo adds that update, and she reconnects. Her first press saves. With just the swap, or just the lost connection, she's stopped.

### For the owner to decide
README.md, NOTES.md or the claims allow each of these. I saw each, and it could hurt someone.
- **An unread safety note leaves the roll call when its shift ends.** Ann acknowledged, and an hour before her shift ended Bo raised a problem to Safety. Afterward she was in no part of the roll call. Her next briefing had it as unread, but under "Still stands".
- **A fix that she never read can vanish.** Bo fixed "Pump slow" in that same last hour. Her next briefing didn't mention it, so the last that she'd read was that it's broken. The same goes for a problem that she read before a shift without acknowledging, and that was fixed before it began.
- **A late swap makes an acknowledged shift look missed.** Ann acknowledged at the start, and Engine 1 went out of service 10 minutes before the end. She was then listed under "Ended in the last day without an acknowledgment".
- **"1 safety" in the roll call may be a problem that's already fixed,** if the fix is unread. It looks just like an open danger.
- **A server clock that's set back gives wrong briefings, with no warning.** An hour after Ann's shift, it went back two hours. A fix made then was missing from her next briefing, and a new problem that was edited then moved to "Still stands".
- **A clock that ran ahead blocks changes of service.** Engine 1 was taken out while the clock was a day fast. Once that was put right, it couldn't be returned to service, and the refusal said to wait for the clock to catch up.
- **An officer can invite "bо", with a Cyrillic о,** who then reads as Bo in every log.
- **Some dialogs close while someone is typing.** In a log, "Add update" does if a colleague fixes that problem. On a briefing, "Edit" does when the shift ends, unless it's the first screen and there's a next shift. The page quotes what was typed, but it isn't posted.
