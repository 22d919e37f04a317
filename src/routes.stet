// The server's routes.
import server/backend
import server/http
import ./account
import ./account_mail
import ./announcements
import ./arranging
import ./availability
import ./building
import ./changes
import ./drafts
import ./itinerary
import ./mailing
import ./meeting
import ./organizing
import ./people
import ./repairs
import ./reset
import ./rooms
import ./shifts
import ./slots
import ./state { database }
import ./talks
import ./timetable
import ./wishes

// To keep one user from filling the server, add `calls_per_tenant` (`stet doc OVERLOAD`).
pub fn config() -> http.Config {
  http.Config {
    logged_params: ["id"],  // The log shows each mutation's id, so it mustn't be a secret.
  }
}

// A file's add_routes serves its queries and mutations.
pub fn add(edit router: backend.Router) {
  account.add_routes(edit router)
  announcements.add_routes(edit router)
  arranging.add_routes(edit router)
  availability.add_routes(edit router)
  building.add_routes(edit router)
  changes.add_routes(edit router)
  drafts.add_routes(edit router)
  itinerary.add_routes(edit router)
  meeting.add_routes(edit router)
  organizing.add_routes(edit router)
  people.add_routes(edit router)
  repairs.add_routes(edit router)
  reset.add_routes(edit router)
  rooms.add_routes(edit router)
  shifts.add_routes(edit router)
  slots.add_routes(edit router)
  talks.add_routes(edit router)
  timetable.add_routes(edit router)
  wishes.add_routes(edit router)
  backend.add_sign_out(edit router, database)
  router.background(() => account_mail.send_codes(database))
  router.background(() => account_mail.send_links(database))
  router.background(() => mailing.empty_outbox())
  router.background(() => mailing.send_letters())
}

// Says who sent each request.
pub fn identify(request: backend.Credentials) -> backend.Identity {
  backend.identify(request, database.members())
}
