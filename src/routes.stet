// The server's routes.
import server/backend
import server/http
import ./account
import ./account_mail
import ./board
import ./calendar
import ./download
import ./people
import ./plans
import ./register
import ./reset
import ./review
import ./room_year
import ./rooms
import ./sheet_list
import ./sheets
import ./state { database }

pub fn config() -> http.Config {
  http.Config {
    logged_params: ["id"],  // The log shows each mutation's id, so it mustn't be a secret.
  }
}

// A file's add_routes serves its queries and mutations.
pub fn add(edit router: backend.Router) {
  account.add_routes(edit router)
  board.add_routes(edit router)
  calendar.add_routes(edit router)
  download.add(edit router)
  people.add_routes(edit router)
  plans.add_routes(edit router)
  register.add_routes(edit router)
  reset.add_routes(edit router)
  review.add_routes(edit router)
  room_year.add_routes(edit router)
  rooms.add_routes(edit router)
  sheet_list.add_routes(edit router)
  sheets.add_routes(edit router)
  backend.add_sign_out(edit router, database)
  router.background(() => account_mail.send_links(database))
}

// Says who sent each request.
pub fn identify(request: backend.Credentials) -> backend.Identity {
  backend.identify(request, database.members())
}
