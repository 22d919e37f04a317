// The limits that both the server and the page go by.

// So that one speaker can't fill the timetable.
pub const max_talks_each = 3

// What each attendee has to spread over the talks.
pub const point_budget = 100
