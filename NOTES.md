# Notes

## Open questions
- **May an organizer see a talk's points?** The brief hides them only from speakers. But organizers often speak, so here nobody sees them.
- **How much may the timetable itself give away?** It's made from the wishes, so it can't hide them entirely: two talks that were kept apart probably share an audience. An organizer who rebuilds again and again, with talks pinned or with false accounts, could learn more in that way, and from the percentages that a build reports. We trust organizers not to try.
- **Who is left out when there are too many talks?** The brief doesn't say. Leaving out the least wanted would tell those speakers how popular they were, so points play no part in it.
- **Can a talk have two speakers?** Here it has one. Co-authors are named, and aren't scheduled.

## Rules that always hold
Who may see and do what:
- A visitor sees only the forms to sign in and join.
- Anyone who has joined may read the talks, enter their own, keep a wish list, and see the published timetable and their own route.
- Only its speaker can enter or edit a talk. The speaker or an organizer can withdraw it.
- Only a speaker can rule out their own time. Only they and the organizers see it.
- Only an organizer can describe the meeting, set its rooms and slots, change its stage, and build or rearrange the timetable.
- Only organizers see the timetable before it's published.

Privacy:
- Nobody but its owner can see or change a wish list, not even an organizer or an admin.
- Nobody is shown the points that a talk drew.
- Points never decide whether a talk is placed. They only choose its slot, and rooms are given out without looking at them.
- Someone who has ever entered a talk is shown no figure that comes from other people's points.

The timetable:
- Every talk appears exactly once, or is listed as unplaced.
- No speaker is in two rooms at once.
- No speaker is put in a slot that they ruled out.
- No room has two talks at once, and no two slots overlap.
- Swapping never ends with more points lost than it began with.

Wishes and routes:
- Nobody gives out more than 100 points, or gives any to their own talk.
- A route never sends someone to two talks at once, or away from their own talk.
