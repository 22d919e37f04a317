# Notes

## Open questions
There are none.

## Rules that always hold
Who may see and do what:
- A visitor sees only the forms to sign in and join.
- Anyone who has joined may read the talks, enter their own, keep a wish list, and see the published timetable and their own route.
- Only its speaker can enter or edit a talk. The speaker or an organizer can withdraw it.
- Only a speaker can rule out their own time. Only they and the organizers see it.
- Only an organizer can describe the meeting, set its rooms and slots, change its stage, and build or rearrange the timetable.
- Only organizers see the timetable before it's published.

Privacy:
- Nobody but its owner can see or change a wish list, not even an organizer or an admin.
- Nobody is shown the points that a talk drew, not even an organizer.
- Points never decide who is left out. They only choose a talk's slot, and rooms are given out without looking at them.
- Points never decide how many talks a slot has. After a build, each has as many as it would if nobody had a list.
- Nobody is shown a figure that comes from other people's points. So organizers see none from a build, such as the points that it lost.
- A build goes by every saved list, even a disabled account's, so an organizer can't leave one out and compare.
- Whose list is whose never changes the timetable, rooms included.
- The timetable is made from the wishes, so it can't hide them entirely. The owner accepts the limits that README.md gives, and nothing more need be built against them.

The timetable:
- A talk has one speaker. Co-authors are named, and aren't scheduled.
- Every talk appears exactly once, or is listed as unplaced.
- No speaker is in two rooms at once.
- No speaker is put in a slot that they ruled out.
- No room has two talks at once, and no two slots overlap.
- If the talks don't all fit, a speaker's pinned talks count toward their share.
- Swapping never ends with more points lost than it began with.

Wishes and routes:
- Nobody gives out more than 100 points, or gives any to their own talk.
- A route never sends someone to two talks at once, away from their own talk, or to a slot that they ruled out.

## Other rules
Stages:
- The stages are getting ready, the call for talks, wish lists, planning and published. Organizers move one step at a time, either way, and going back erases nothing. No stage ends by the clock.
- The call for talks needs a room and a slot, and publishing needs a placed talk.
- Talks are entered only during the call. They can be edited or withdrawn at any time, and so can a speaker's times.
- Points are given while wish lists are open, and again once the timetable is published. Then they change only one's own route, unless it's rebuilt.
- The timetable is built only while planning. Talks can be moved by hand then, and after it's published.

Rooms and slots:
- A meeting has up to 12 rooms, 80 slots and 400 talks, and a speaker up to 3 talks. Every room is open in every slot, and rooms have different names.
- Times are those at the venue, with no time zone. A slot can't run past midnight, or be added on a day that's over everywhere.
- A slot isn't edited, but removed and added again. A speaker's ruled-out time stays, and rules out any new slot that overlaps it.
- Removing a room or a slot, or ruling out a talk's slot, unplaces the talks there at once, even after publishing. Nobody is mailed about it.

Building:
- In each slot an attendee is taken to hear the talk that they gave most, and the points for the others are lost.
- Every list counts in full, as that of someone who doesn't speak and is never away. So a talk that a speaker wants may fall while they speak or are away.
- If the talks don't all fit, pinned ones come first, then first talks, second talks and third talks, each in order of entry. A speaker's pinned talks count as their earliest, and their others follow in order of entry.
- Where no talk is pinned, no slot is ruled out and nobody has two talks, a build gives the fullest slot at most one more talk than the emptiest. Moves by hand needn't keep to that.
- A slot's talks fill the rooms in order of subject.
- A talk that's moved by hand is pinned. The one that it displaces gets its old place, unpinned, or is unplaced if it had none.
- A disabled account's talks stay until an organizer withdraws them.
- Points for a withdrawn talk go back to whoever gave them.
- Organizers see how many people have begun a list, and not who.

Routes:
- If two talks in a slot have the same points, the route takes the one that was entered first.
- A printed route or timetable, and the calendar file, leave out the reader's points.
