# Notes

Comments in the code cite these rules by number. README.md says what each role may do.

## Rules that always hold
1. Every open problem with my station or the vehicle that I ride is in my briefing.
2. It's "new" unless it was open when I last worked there, and then it "still stands". So it's new if I've never worked there, or if it was fixed when I left and has been reopened since.
3. A fixed problem is listed as "fixed meanwhile" in just these cases, and stays listed once I've acknowledged the fix.
   - It was open when I left.
   - It was fixed after my absence ended, even if it was raised while I was away.
   - I wrote or acknowledged a report, an update, an edit or a reopening in it that was made during that absence. That includes acknowledging a briefing that I opened before the fix, which then comes in unread.
4. Any other problem that came and went while I was away is left out, even if I opened a briefing that had it, or wrote its fix.
5. A vehicle's problems follow it from station to station.
6. My acknowledgment covers only what was on my screen. Whatever a colleague posted meanwhile stays unread. It shows at once as "Just in", and no acknowledgment covers it until I press "Show me" or open the briefing again.
7. Nobody can acknowledge a briefing for me, not even an officer.
8. Only officers and I can see what I've read and acknowledged.
9. Only officers change the roster, the stations and the vehicles. Nobody removes a station or a vehicle.
10. Nobody is on two shifts at once.
11. Nothing in a log is ever rewritten or removed, and each entry has its real author and time. An edit is one more entry, which says what the problem was before and what it became.
12. Only officers and admins give or change anyone's name.
13. Nobody rides a vehicle while it's out of service, and no change of service alters who rode what before it.
14. I show as acknowledged only if my latest acknowledgment of this shift was for its present station, start, rostered vehicle and ridden vehicle. So one stops counting if any of those changes, even if I'm rostered on the stand-in that I already ride, and counts again if that changes back. One that's sent for the previous vehicle is refused, and a shift that has ended is judged by what was ridden last.
15. Only officers and admins change a vehicle's service. Its history is only added to, with each change's real author and time.
16. Every screen heads, sorts and counts a problem by its latest title and urgency.
17. An edit never fixes or reopens a problem, or changes any other, and one that's refused saves nothing.
18. No way of returning to my briefing puts me past a note that my acknowledgment would cover and I wasn't shown. It starts at its top after Back, Forward, a reload or any link.
19. My first save of an edit, a fix or a reopening never goes through over a colleague's entry that my screen didn't have when I opened the form, whatever my connection does, and even if the problem has been changed back. The form shows what came, and saving again goes through unless more has come. If nothing came, I'm not stopped.
20. Neither a colleague nor the clock closes a form in which I'm writing a report, an update, an edit, a fix or a reopening. It keeps all that it holds, in a log or on any briefing, and saves where it was begun. If the problem's state now rules that out, saving says so and keeps the text. Going Back to another screen does close it.

## Other rules

### Briefings
- The first screen is the briefing for the shift that you're on, or else your next. A shift that's over has none. A briefing lists your five earliest shifts that aren't over, less its own.
- A briefing's vehicle is the one that you ride now, or will when your shift begins. If yours is out, the briefing says so, with the reason and a link. With no stand-in, it has only the station's problems. After a swap, an open briefing says that it has changed, until its reader starts it again.
- An absence from a station runs from the end of your last shift there to the start of this one, whatever you ride. One from a vehicle runs from when you last got off it, even earlier in this shift, to when you got on it this time, and the briefing gives the time of day if a swap began it. If you've never worked there, all earlier time is the absence. A shift that hasn't begun doesn't count as worked.
- A colleague's update, edit, fix or reopening makes a problem unread again, and your own doesn't. What's unread stays so from one shift to the next, for as long as it's in your briefing.
- A briefing can be acknowledged from 12 hours before its shift until that ends. Each shift needs its own acknowledgment, even if its briefing is empty.
- The roll call lists those on duty and those who start within 12 hours. A shift that ended with no acknowledgment stays there for a day.

### Problems
- An update and a reopening need a few words, and a fix doesn't. A fixed problem takes no update or edit until it's reopened.
- An edit needs no reason, and its title has a report's limits. It's refused if it changes nothing, where even a title's case or spacing counts as a change.
- Among equally urgent problems, a briefing puts the latest news first, which includes an edit, and a log puts the latest report first.
- A form repeats what colleagues add to its problem. In an edit, a field that you haven't touched takes their change, so saving again doesn't undo it. If you've both changed a field, it asks which to keep.
- An edit that's begun and saved offline waits 30 seconds for the connection. After that it says so, and keeps its text.

### The roster
- A shift lasts at most 96 hours, even when the clocks change, and starts within two years of today. Past shifts can be recorded and corrected, which changes when someone last worked somewhere.
- A shift may have no vehicle, one that's based at another station, or one that's out of service.
- Up to 20 people can be given up to 60 shifts at a time, from 1 to 28 days apart. If one of those clashes, none is saved.
- Times are shown and entered in the device's time zone. A new crew's hours start out as 07:00 to 07:00, and a rotation keeps its hours when the clocks change.
- When an officer picks a crew, people who share a name are listed with their email addresses. The crew isn't added while People holds text that hasn't been picked, other than spaces, and the form says so beside that field.
- A form on the roster stays open, with all that it holds, over midnight and whatever a colleague does to its shift. Saving is refused if they've removed that shift, or moved it off the day that's shown. Today's roster moves on to the new day once no form is open.

### Vehicles and their service
- A vehicle is taken out of service with a reason of up to 120 characters, and a stand-in or none. The stand-in can be changed or removed later, and the reason can't. A change is refused if it would change nothing.
- A stand-in keeps its base and any crew of its own, and can't be taken out of service meanwhile. Standing in is in the history of the vehicle that it covers, and not in its own.
- At each moment, someone who is rostered on a vehicle rides it if it's in service, and otherwise its stand-in, or nothing. For time to come, things are taken to stay as they are. A change at the very moment that one shift ends and another starts belongs to the second.
- A change of service is stopped once if that vehicle's service has changed since its form opened, even if it has changed back. Returning a vehicle to service, moving it and removing a shift have no form, and are stopped once if a change of service has altered what was shown.
- Lists of shifts name what's ridden now, or will be, or was ridden last, as in "Reserve 9 for Engine 1" or "Out of service". The roster also gives each vehicle's hours in a shift with a swap.
- A vehicle that's out or standing in is marked in the lists of vehicles, in the roster's picker and on its page. One that's out never reads "All clear".

### People and names
- Someone who is disabled can't be given a shift, and keeps those that they have. Officers and admins see "Disabled" beside them on the roster and in every part of the roll call, and firefighters aren't told.
- Withdrawing an invitation removes that person's shifts.
- Names are changed on the People screen, and old entries then show the new one. "Your account" says who can change yours.
- Two stations can't share a name, nor two vehicles a call sign, whatever their case, spacing or invisible characters.
- A renaming or an invitation is refused if the name has an invisible character, or is someone else's, whatever its case or spacing. Invited and disabled people's names count, and inviting an address again under another name is a renaming.
- People who already share a name keep it, and can be invited again under it, spelled exactly as it's saved. Each admin that ADMIN_EMAIL adds is called "Admin" until they're renamed, even if someone else is.
