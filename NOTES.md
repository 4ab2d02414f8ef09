# Notes

## Open questions
There are none.

## Who may do what
- A **visitor** sees only the sign-in form. People get in by invitation.
- A **firefighter** reads every log and the roster, reports problems, adds updates, marks problems fixed and reopens them, on duty or not. They read and acknowledge their own briefings.
- An **officer** also keeps the roster, the stations and the vehicles, reads anyone's briefing, sees who hasn't acknowledged, and invites, renames and disables firefighters.
- An **admin** also gives out roles, and can rename anyone, themselves included.

## Rules that always hold
1. Every open problem with my station or my vehicle is in my briefing.
2. It's "new" unless it was open when I last worked there, and then it "still stands". If I've never worked there, it's new.
3. A problem that was open when I left, and has been fixed since, is listed as fixed. So is one that came and went while I was away, if I acknowledged or wrote a report, an update or a reopening in it that was made during that absence.
4. Any other problem that came and went while I was away is left out, even if I opened a briefing that had it, or wrote its fix.
5. A vehicle's problems follow it from station to station.
6. My acknowledgment covers only what was on my screen. Whatever a colleague posted meanwhile stays unread.
7. Nobody can acknowledge a briefing for me, not even an officer.
8. Only officers and I can see what I've read and acknowledged.
9. Only officers change the roster, the stations and the vehicles.
10. Nobody is on two shifts at once.
11. Nothing in a log is ever rewritten or removed, and each entry has its real author and time.
12. Only officers and admins give or change anyone's name.

## Other rules
- Two stations can't share a name, nor two vehicles a call sign, whatever their case, spacing or invisible characters. Neither can be deleted, since logs and shifts refer to them.
- A problem's title and urgency stay as they were reported. A mistake is corrected by an update, or by marking the problem fixed.
- An update and a reopening need a few words, and a fix doesn't. A fixed problem takes no updates until it's reopened.
- Marking a problem fixed, or reopening it, is refused if someone has added to it since it was shown.
- A shift lasts at most 96 hours, even when the clocks change, and starts within two years of today. Past shifts can be recorded and corrected, which changes when someone last worked somewhere.
- A shift may have no vehicle, or one that's based at another station. That doesn't move the vehicle.
- When an officer picks a crew, people who share a name are listed with their email addresses.
- Up to 20 people can be given up to 60 shifts at a time. If one of those clashes, none is saved.
- Someone who is disabled can't be given a shift, and keeps those that they have, which an officer can change or remove. Withdrawing an invitation removes that person's shifts.
- Officers and admins see "Disabled" beside such a person on the roster and in every part of the roll call, until they're enabled again. Firefighters aren't told.
- Times are shown and entered in the device's time zone. A new crew's hours start out as 07:00 to 07:00, and a rotation keeps its hours when the clocks change.
- A form on the roster stays open, with all that it holds, over midnight and whatever a colleague does to its shift. Saving is refused if they've removed that shift, or moved it off the day that's shown. Today's roster moves on to the new day once no form is open.
- The first screen is the briefing for the shift that you're on, or else your next. A shift that's over has none.
- An absence runs from the end of your last shift with that station or vehicle to the start of this one, so the station and the vehicle each have their own. If you've never worked with it, all earlier time is the absence. A shift that hasn't begun doesn't count as worked.
- A problem that's fixed after your shift has begun is listed as fixed, even if it was raised while you were away.
- A problem that's listed as fixed stays so once you've acknowledged the fix. If it's fixed while your briefing is open, acknowledging covers the report that you were shown, so the fix then comes in unread.
- A problem that was fixed when you left, and has been reopened since, is new.
- A briefing can be acknowledged from 12 hours before its shift until that ends. Each shift needs its own acknowledgment, even if its briefing is empty.
- An acknowledgment stops counting if an officer changes the shift's station, vehicle or start. It counts again if they change it back before another is given, and whatever was posted meanwhile is unread.
- A colleague's update, fix or reopening makes a problem unread again, and your own doesn't. What's unread stays so from one shift to the next, for as long as it's in your briefing.
- A note that arrives while a briefing is open shows at once as "Just in". Acknowledging leaves it unread until the reader presses "Show me", or opens the briefing again.
- The roll call lists those on duty and those who start within 12 hours. A shift that ended with no acknowledgment stays there for a day, and an acknowledged one leaves when it ends.
- Names are changed on the People screen, and old entries then show the new one. "Your account" says who can change yours.
- A renaming or an invitation is refused if the name has an invisible character, or is someone else's, whatever its case or spacing. Invited and disabled people's names count. Letters that only look alike still differ.
- People who already share a name keep it, and can be invited again under it, spelled exactly as it's saved. Inviting an address again under another name is a renaming.
- Each admin that ADMIN_EMAIL adds is called "Admin" until they're renamed, even if someone else is.
