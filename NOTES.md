# Notes

## Open questions
None.

## Who may do what
- A **visitor** sees only the sign-in form. People get in by invitation.
- A **firefighter** reads every log, each vehicle's history of service and the roster, reports problems, adds updates, edits anyone's open problem, marks problems fixed and reopens them, on duty or not. They read and acknowledge their own briefings.
- An **officer** also keeps the roster, the stations and the vehicles, takes vehicles out of service and returns them, reads anyone's briefing, sees who hasn't acknowledged, and invites, renames and disables firefighters.
- An **admin** also gives out roles, and can rename anyone, themselves included.

## Rules that always hold
1. Every open problem with my station or the vehicle that I ride is in my briefing.
2. It's "new" unless it was open when I last worked there, and then it "still stands". If I've never worked there, it's new.
3. A problem that was open when I left, and has been fixed since, is listed as fixed. So is one that came and went while I was away, if I acknowledged or wrote a report, an update or a reopening in it that was made during that absence. An edit counts as an update.
4. Any other problem that came and went while I was away is left out, even if I opened a briefing that had it, or wrote its fix.
5. A vehicle's problems follow it from station to station.
6. My acknowledgment covers only what was on my screen. Whatever a colleague posted meanwhile stays unread.
7. Nobody can acknowledge a briefing for me, not even an officer.
8. Only officers and I can see what I've read and acknowledged.
9. Only officers change the roster, the stations and the vehicles.
10. Nobody is on two shifts at once.
11. Nothing in a log is ever rewritten or removed, and each entry has its real author and time.
12. Only officers and admins give or change anyone's name.
13. Nobody rides a vehicle while it's out of service, and no change of service alters who rode what before it.
14. I show as acknowledged only if I acknowledged this shift's briefing for the vehicle that I ride.
15. Only officers and admins change a vehicle's service. Its history is only added to, with each change's real author and time.
16. Every screen heads, sorts and counts a problem by its latest title and urgency.
17. An edit never fixes or reopens a problem, or changes any other, and one that's refused saves nothing.
18. No way of returning to my briefing puts me past a note that my acknowledgment would cover and I wasn't shown.
19. My first save of an edit, a fix or a reopening never goes through over a colleague's entry that came after I opened the form, whatever my connection does.
20. Neither a colleague nor the clock closes a form in which I'm writing about a problem.

## Other rules
- Two stations can't share a name, nor two vehicles a call sign, whatever their case, spacing or invisible characters. Neither can be deleted, since logs and shifts refer to them.
- An edit changes an open problem's title, its urgency or both, at once and with no reason. The title has a report's limits. The problem stays with its station or vehicle, and in its section of each briefing.
- By rule 11, an edit is one more entry in the problem's history, which says what it was before and what it became. Among equally urgent problems, a briefing counts it as the latest news, and a log still goes by when they were reported.
- An edit is refused if it changes nothing, where even a title's case or spacing counts as a change, or if the problem is fixed.
- A report, an update, an edit, a fix or a reopening stays open with all that it holds, in a log or on any briefing, whatever a colleague does to the problem, and when a vehicle is swapped or the shift ends, changes or is removed. It saves where it was begun. If the problem's state now rules it out, saving says so and keeps the text. Going Back to another screen closes it.
- A form repeats what colleagues add to its problem. In an edit, a field that hasn't been touched takes their change, so saving again doesn't undo it. If both have changed a field, it asks which to keep.
- An update and a reopening need a few words, and a fix doesn't. A fixed problem takes no updates until it's reopened.
- An edit, a fix and a reopening go by the problem as the screen had it when the form opened. If someone has added to it or edited it since, even if it has changed back, the next save is stopped, and the form shows what came. Saving again goes through, unless more has come. If nothing came, nobody is stopped.
- A shift lasts at most 96 hours, even when the clocks change, and starts within two years of today. Past shifts can be recorded and corrected, which changes when someone last worked somewhere.
- A shift may have no vehicle, or one that's based at another station. That doesn't move the vehicle.
- A vehicle is taken out of service with a reason of up to 120 characters, and a stand-in or none. The stand-in can be changed or removed later, and the reason can't. Fixing a problem returns nothing to service.
- A change of service takes effect at once. It's stopped once if that vehicle's service has changed since its form opened, even if it has changed back. A return to service has no form, and goes by when the vehicle was shown. A change is refused if it would change nothing.
- If the server's clock is set back to before the last change of any vehicle's service, more changes are refused until it has caught up, since they would break rule 13.
- A stand-in is another vehicle that's in service and isn't already standing in. It keeps its base and any crew of its own, and can't be taken out of service meanwhile. Standing in is in the history of the vehicle that it covers, and not in its own.
- At each moment, someone rostered on a vehicle rides it if it's in service, and otherwise its stand-in, or nothing. That goes for shifts that are recorded or corrected later too. For time to come, things are taken to stay as they are. A change at the very moment that one shift ends and another starts belongs to the second.
- Moving a vehicle, or removing a shift, is stopped once if a change of service has altered it since it was shown.
- Lists of shifts name what's ridden now, or will be, or was ridden last, as in "Reserve 9 for Engine 1" or "Out of service". The roster also gives each vehicle's hours in a shift with a swap.
- A vehicle that's out or standing in is marked in the lists of vehicles, in the roster's picker and on its page. One that's out never reads "All clear". It can still be put on the roster, and its log works as usual.
- When an officer picks a crew, people who share a name are listed with their email addresses.
- A crew isn't added while People holds text that hasn't been picked, other than spaces. The form stays as it is, and says beside that field to pick the name or clear it.
- Up to 20 people can be given up to 60 shifts at a time. If one of those clashes, none is saved.
- Someone who is disabled can't be given a shift, and keeps those that they have, which an officer can change or remove. Withdrawing an invitation removes that person's shifts.
- Officers and admins see "Disabled" beside such a person on the roster and in every part of the roll call, until they're enabled again. Firefighters aren't told.
- Times are shown and entered in the device's time zone. A new crew's hours start out as 07:00 to 07:00, and a rotation keeps its hours when the clocks change.
- A form on the roster stays open, with all that it holds, over midnight and whatever a colleague does to its shift. Saving is refused if they've removed that shift, or moved it off the day that's shown. Today's roster moves on to the new day once no form is open.
- The first screen is the briefing for the shift that you're on, or else your next. A shift that's over has none.
- A briefing's vehicle is the one that you ride now, or will when your shift begins. If yours is out, the briefing says so, with the reason and a link. With no stand-in, it has only the station's problems.
- An absence from a station runs from the end of your last shift there to the start of this one, whatever you ride. One from a vehicle runs from when you last got off it, even earlier in this shift, to when you got on it this time. Only time ridden counts as worked on it, and the briefing gives the time of day if a swap ended that. If you've never worked with it, all earlier time is the absence. A shift that hasn't begun doesn't count as worked.
- A problem that's fixed after your absence has ended is listed as fixed, even if it was raised while you were away.
- A problem that's listed as fixed stays so once you've acknowledged the fix. If it's fixed while your briefing is open, acknowledging covers the report that you were shown, so the fix then comes in unread.
- A problem that was fixed when you left, and has been reopened since, is new.
- A briefing can be acknowledged from 12 hours before its shift until that ends. Each shift needs its own acknowledgment, even if its briefing is empty.
- An acknowledgment stops counting if an officer changes the shift's station, vehicle or start, or if what you ride changes. Rostering you on the stand-in that you already ride is such a change. It counts again if that changes back before another is given, and whatever was posted meanwhile is unread. One that's sent for the previous vehicle is refused. A shift that has ended is judged by what was ridden last.
- After a swap, an open briefing says that it has changed, until its reader starts it again.
- A colleague's update, edit, fix or reopening makes a problem unread again, and your own doesn't. What's unread stays so from one shift to the next, for as long as it's in your briefing.
- A note that arrives while a briefing is open shows at once as "Just in". Acknowledging leaves it unread until the reader presses "Show me", or opens the briefing again.
- A briefing that's opened again, by Back, Forward, a reload or any link, starts at its top. Other screens return to where they were left.
- The roll call lists those on duty and those who start within 12 hours. A shift that ended with no acknowledgment stays there for a day, and an acknowledged one leaves when it ends.
- Names are changed on the People screen, and old entries then show the new one. "Your account" says who can change yours.
- A renaming or an invitation is refused if the name has an invisible character, or is someone else's, whatever its case or spacing. Invited and disabled people's names count. Letters that only look alike still differ.
- People who already share a name keep it, and can be invited again under it, spelled exactly as it's saved. Inviting an address again under another name is a renaming.
- Each admin that ADMIN_EMAIL adds is called "Admin" until they're renamed, even if someone else is.
