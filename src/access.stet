// Who may see and do what. Queries and mutations get their rows from these functions, and don't
// test the user themselves. An export that's only for organizers takes `Staff` instead.
import server/backend { User }
import ./roles { Role }

pub fn is_organizer(user: User) -> Bool { user.role >= Role.organizer.rank() }
