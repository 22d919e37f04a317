# Reviews

## 2027-01-09, of 52175d6
Two bugs were found, in the printed timetable and in the order of mail.

### What was tried
All of it was on the built server.
- About 500 random histories of 250 steps, with shifts, ruled-out times, builds, repairs, moves, announcements and kills. They were compared with a separate model, and each build and repair with a search of every timetable. Nothing differed.
- 400 talks with the longest texts, and 1,100 members with 100 wishes each. The build, repair, announcement and route each took under a second, and everyone was mailed.
- Visitors and members making organizers' calls, invitations to addresses that are taken, and eight callers accepting one shift or announcement at once.
- A relay that's down, and one that refuses some addresses.
- In Chromium: the shift and repair dialogs while the slots change, the wish list, a phone's width, another time zone, the calendar file, and printing to PDF.

### Bugs
**1. The printed timetable leaves out every room after the sixth.**
- Input: publish a meeting with 12 rooms, 3 slots and 36 talks, titled like "On the cohomology of moduli spaces 3.1". As a member, print the Timetable screen in Chromium, on A4 with the default settings.
- Right answer: all 36 talks are printed. SPEC.md has every talk appear exactly once or be listed as unplaced, NOTES.md allows 12 rooms, and the screen has a Print button.
- What it did: it printed one page, with five rooms and part of the sixth. The 18 talks of rooms 7 to 12 are nowhere, and nothing says so. In landscape it has seven rooms and part of the eighth, and 12 talks are missing. A meeting with six rooms has its last column's titles cut off, and one with five prints whole.

**2. After a mail outage, a member's last mail can give a time that's no longer right.**
- Input: a published meeting has 41 members, and a talk at 09:00. While the relay is down, shift it 15 minutes later and announce that. Twenty seconds on, shift it another 15 and announce again. Bring the relay back three seconds later.
- Right answer: each member can tell that the talk is at 09:30, from the mails' order or from what they say. The mail is there to tell people where a talk is now, and NOTES.md has it outlast an outage.
- What it did: 19 of the 41 got "From 09:15, To 09:30" first, and "From 09:00, To 09:15" last. Both mails have the same subject, and are dated when they were sent. Neither says when it was announced, or that there's a later one. The Changes screen isn't affected.

### For the owner to decide
Each of these was seen, and may be deliberate. The first five begin with one published meeting. Monday has slots 1 to 4, at 09:00, 09:30, 10:00 and 14:00, and Tuesday has slot 5, each of 25 minutes. The Hall has A, C, E, F and G in those, and the Annex has B and D in the first two. A letter also stands for its talk's speaker.
1. **A speaker who has ruled out a whole day can be put on it after a shift.** G rules out all four of Monday's slots. Shift slot 1 later by 30 minutes, remove Tuesday's slot, and repair. G is put on Monday at 10:30, in a slot that they ruled out when it was at 10:00. NOTES.md has ruled-out times stay by the clock, though SPEC.md speaks of slots. So two of their four slots have become free, and nobody is told.
2. **A repair after a shift that hasn't been announced scatters the talks.** Add an empty third room, remove the Hall, and repair. With no shift, all five talks keep their slots. If slot 1 was first shifted later by 15 minutes, only G does: F goes from the afternoon to 09:15, C to 14:15, and E to Tuesday. The repair looks for each announced time by the clock, and no slot has it now.
3. **A ruled-out time that nobody can see can block a shift.** F rules out slot 4, which is then shifted later by 15 minutes. F frees it, and their talk is put back there. F now has no slot ruled out, and organizers see that they can make all five. But shifting slot 4 back is refused, as F "has ruled out" that time. F has no slot to press to free it.
4. **One speaker can block a late day's shift** (the open question in NOTES.md). A speaks in slot 1 and rules out slot 2, so shifting slot 1 later by 6 minutes is refused. If the meeting has gone back to wish lists, the refusal still says to move or unplace A, and unplacing is refused at that stage.
5. **Publishing, and moving a talk by hand, go through after a shift that the organizer hasn't seen.** Both were accepted after the slot had been shifted by four hours. Removing a slot or ruling it out is refused then.
6. **An organizer can measure, to the point, how much two talks' audiences overlap.** There are two rooms and two slots, with A and B pinned apart, and C and D free. Two attendees give A and C 20 and 9 points, and 14 and 60, so a clash would lose 23. The organizer gives B and C the same amount on their own list, and rebuilds with different amounts. C joins A from exactly 23. So A's speaker, if they organize, learns that it drew at least that. README.md's accepted limits speak of comparing builds, but not of exact figures.
7. **The calendar file passes on control characters,** such as a form feed in an abstract, which its format (RFC 5545) forbids. They can come with text that's pasted from a PDF. No calendar was at hand to see whether it would refuse the file.

## 2027-01-09, of d78d4b6
No new bug was found. The code is as it was in the review above, so its two bugs and seven cases still stand.

### What was tried
This looked where that review didn't, on the built server and in Chromium.
- Data files that were cut short, altered or missing, after a kill and after a clean stop. The server refused to start, or had the last saved points, or logged that it had dropped a torn end. A save with no room to write was refused, and so was a second server on the same folder.
- Upgrading from 694ef46 and from ec8df0c, published and not, and then shifting and announcing. Nothing was lost, and the old versions refused the newer data.
- Joining, inviting and setting a password through the page, and odd email addresses. Also two admins demoting each other at once, being demoted or disabled with a screen open, and someone else signing in there.
- Moving talks on the draft while rooms are added, renamed and removed, or a talk is withdrawn, and on a slow network. Also one talk edited in two tabs, and odd or hurried input on the wish list.
- Titles with TeX, HTML, Hebrew or 160 four-byte letters, on screen and in mail. A long one with no spaces makes My route scroll sideways on a phone, and nothing worse.
- Printing a timetable of 3 rooms and 40 slots, also in dark mode, and its route and changes.
- The page with 12 rooms, 80 slots, 400 talks and 31 announcements, where each step took under a second. With 480 simulated pages following changes while 20 people gave points, the slowest save took 19 ms.
- Repeated announcements while the relay refuses or defers 15 addresses. The others were mailed within four seconds.
- Builds of 30 to 400 talks with up to 550 lists, each compared with trying every further swap.

Not tried: backups, a clock that's set back, and importing the calendar file into a calendar.

### For the owner to decide
Each of these was seen, and may be deliberate.
1. **A build can put two wanted talks side by side while a whole slot stays empty.** There are two rooms and two slots. A is entered and then B, whose speaker rules out slot 2. The only attendee gives each talk 50 points. Both go in slot 1, and rebuilding doesn't help, so half of the points are lost. If B is entered first, they get a slot each. Likewise take three rooms, four slots on each of two days, and 16 talks, of which the last eight can only be on Monday. Monday's slots get three talks each and Tuesday's one, but all get two if those eight are entered first. NOTES.md promises even slots only where nothing is ruled out, but these could be even without going by points.
2. **While a published meeting has gone back a stage, a speaker can lose their place with no warning and no alert.** Adding a late talk takes going back to the call for talks. Meanwhile C's speaker presses the slot that C was published in, and presses it again to undo that. They aren't asked "You're speaking in that slot", and their screen doesn't say that C is now unplaced. The timetable is published again without C, and no organizer is mailed. It does show on the draft, and as a waiting change.
3. **A speaker can give points to their own talk from a second account.** The speaker at spa@example.com joined again as spa+2@example.com, under the same name, and gave their talk 100 points. Anyone may join, and many mail services deliver both addresses to one inbox. Disabling the extra account wouldn't take its list out of a build, as NOTES.md says.
4. **In the largest meetings, spare rooms make a build worse.** Take 400 talks, 80 slots, and 550 lists of 20 wishes. With 5 rooms, 27 wishes were lost to clashes. With the same lists and 12 rooms, seven of which stayed empty, 83 were. That build ended after a tenth of a second, and 28 more single swaps brought it down to 54. Up to 180 talks, no single swap improved on a build.
