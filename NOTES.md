# Notes

## Open questions
There are none.

## Rules that always hold
Who may see and do what:
- A visitor sees only the forms to sign in and join. Anyone who has joined may read the talks, enter their own, keep a wish list, and see their own route.
- Admins give the roles, and can demote or disable each other.
- Only its speaker can enter or edit a talk. The speaker or an organizer can withdraw it.
- A speaker can see and free all of their ruled-out time. Nobody else can change it, and only the organizers see it too.
- Only an organizer can describe the meeting, set or shift its slots, set its rooms, change its stage, build, repair or rearrange the timetable, and announce changes.
- Members see the timetable and the announcements only while it's published. Only organizers see a draft, or the changes that are waiting.

Privacy:
- Nobody but its owner can see or change a wish list. Nobody is shown a figure that comes from other people's points, such as what a talk drew or what a build lost. That goes for organizers and admins too.
- Points only choose which slot a build gives a talk. They never decide who is left out, how many talks a slot has, how its rooms are given out, or anything in a repair.
- A build goes by every saved list, even a disabled account's, and never by whose a list is.
- No alert, repair or announcement shows a wish, a draft or a ruled-out time to someone who couldn't see it before. No mail shows another member's address.

The timetable:
- Every talk appears exactly once, or is listed as unplaced, on the screen and on paper.
- No speaker is in two rooms at once, no room has two talks at once, and no two slots overlap.
- No speaker is ever in a slot that they ruled out and haven't freed.
- If the talks don't all fit, a speaker's pinned talks count toward their share.
- Swapping never ends with more points lost than it began with.
- A repair never unplaces a talk, moves a pinned one, or changes a slot before the one that was picked.
- A shift happens whole or not at all, and never changes a slot's length, the slots' order, an earlier slot or another day.

Changes:
- No change goes untold, and none is made up: the first published timetable, with every announced and waiting change applied in turn, is the timetable as it stands.
- An announcement reads the same after later edits or removals, and is never erased.
- A repair, a shift or an announcement is shown to the organizer first. Nothing is saved until they accept it, and it's refused if it's no longer just what they were shown.

Wishes and routes:
- Nobody gives out more than 100 points, or gives any to their own talk.
- A route never sends someone to two talks at once, away from their own talk, or to a slot that they ruled out.

## Other rules
Stages:
- The stages are getting ready, the call for talks, wish lists, planning and published. Organizers move one step at a time, either way, and going back erases nothing. No stage ends by the clock.
- The call for talks needs a room and a slot, and publishing needs a placed talk.
- Talks are entered only during the call. They can be edited or withdrawn at any time, and so can a speaker's times.
- Points are given while wish lists are open, and again once the timetable is published. Then they change only one's own route, unless it's rebuilt.
- The timetable is built only while planning. Talks can be moved by hand or by a repair then, and after it's published.

Talks and wishes:
- A talk has one speaker. Co-authors are named, and aren't scheduled.
- A disabled account's talks stay until an organizer withdraws them.
- Points for a withdrawn talk go back to whoever gave them.
- Organizers see how many people have begun a list, and not who.
- If two talks in a slot have the same points, a route takes the one that was entered first.

Rooms and slots:
- A meeting has up to 12 rooms, 80 slots and 400 talks, and a speaker up to 3 talks. Every room is open in every slot, and rooms have different names.
- Times are those at the venue, with no time zone. Slots may touch, start at 00:00 and end at 24:00. One can't run past midnight, or be added on a day that's over everywhere.
- Removing a slot, or ruling it out or in, is refused if it has been shifted since it was shown.
- Removing a room or a slot, or ruling out a talk's slot, unplaces the talks there at once, even after publishing.

Ruled-out times:
- A slot that a speaker rules out stays so, wherever it's shifted, until they free it.
- The time that it had when they ruled it out holds by the clock too, even if the slot is removed. Any other slot is ruled out only while it overlaps such a time.
- Freeing a slot frees it and its present times, and nothing else.
- My talks lists each stretch of the speaker's ruled-out time that no slot covers, with its day and times, earliest first, even if they have no talk left. Stretches that touch are one, unless they're on different days.
- Freeing a stretch changes nothing else, and is refused if it's no longer as they saw it.

Shifts:
- Only a shift changes a slot's times. It moves a slot, with all the later slots of its day, by 1 to 240 whole minutes, later or earlier. That works at every stage, and on any day, even one that's over.
- The organizer is shown each slot's old and new times. The slots keep the gaps between them, and talks keep their slots, rooms and pins.
- A shift is refused, saying why, if a slot would overlap or pass an earlier one, or leave its day. It's also refused, naming the talks, if it would carry any into a time that their speaker has ruled out.

Building:
- In each slot an attendee is taken to hear the talk that they gave most, and the points for the others are lost.
- If the talks don't all fit, pinned ones come first, then first talks, second talks and third talks, each in order of entry. A speaker's pinned talks count as their earliest.
- A build then spreads those that it places as evenly as pins, ruled-out slots and speakers with several talks allow. The fullest slot has as few as it can, then the next fullest, and so on, counting pinned talks.
- A slot's talks fill the rooms in order of subject.
- A talk that's moved by hand is pinned. The one that it displaces gets its old place, unpinned, or is unplaced if it had none.

Repairs:
- An organizer ticks unplaced talks, each shown with its last announced place or "no place", and picks the first slot that may be touched. They see every move, and the ticked talks that won't fit. A repair pins nothing.
- The ticked talks go one by one, in a build's order of priority, with all of a speaker's placed talks counting as their earliest. An unticked talk counts in that order too, so a second talk is still a second talk if it's ticked alone.
- Each takes a free place if its speaker can: at its announced time, or else in the slot with the fewest talks of its subject, then the fewest talks, then the earliest. It takes the first free room.
- Otherwise unpinned talks move to make a place, or it stays unplaced if they can't. As few as possible of the talks that were placed before the repair end up somewhere else. One that the repair itself placed may move again.

Announcements:
- The timetable counts as announced when it's first published, which mails nobody. Publishing again announces nothing.
- A change waits for each talk whose day, times or room name differ from those last announced, including one that has gained or lost a place. A withdrawn talk is listed if it had an announced place, under its last title.
- The timetable and routes show a change at once, but members aren't mailed until it's announced. An organizer announces all the waiting changes together, and only while the timetable is published.
- A change gives the title, the speaker, and the old and new places, but no reason. Changes are in the talks' order of entry.
- Announcements are numbered from 1, oldest first. The Changes screen has them all, numbered, dated and newest first.
- That screen marks the reader's own talks, and those that are on their wish list now, or were when they were withdrawn. That mark stays after the points have gone to another talk.

Mail:
- Each member gets one mail for an announcement, with all of its changes and their own talks first.
- Its subject is like "Announcement 2: changes to the timetable". Its text has the number too, and says that where two announcements disagree, the higher number holds.
- When a speaker takes their talk out of the published timetable, by ruling out its slot or withdrawing it, each organizer and admin is mailed its title and old place. That alert has no number. There's none when an organizer removes a room or a slot, unplaces a talk or withdraws someone else's.
- Disabled accounts, and invited people who haven't accepted, get neither mail. One that's still to be sent is dropped if its reader has been disabled, and so is an alert if they're no longer an organizer.

Printing:
- A printed timetable has each talk's whole title and speaker, upright or landscape, and its type isn't shrunk to fit.
- A day is printed in as few tables of up to four rooms as it can be, with the rooms in the order that they were added. Each table's header has the day and the rooms, on every sheet.
- A printed route or timetable, and the calendar file, leave out the reader's points.

Upgrading a meeting that an older version saved:
- If it was published before there were announcements, it counts as announced as it stood at the upgrade. One that was unpublished then counts from when it's next published.
- Each slot that's ruled out at the upgrade, even by a time that only partly overlaps it, counts as one that the speaker ruled out themselves. Their saved times are left as they were.
