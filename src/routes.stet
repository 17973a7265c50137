// The server's routes.
import server/backend
import server/http
import ./account
import ./account_mail
import ./calendar
import ./call_list
import ./call_sheet
import ./food_groups
import ./group_board
import ./kitchen
import ./menus
import ./orders
import ./people
import ./reset
import ./seniors
import ./state { database }

// To keep one user from filling the server, add `calls_per_tenant` (`stet doc OVERLOAD`).
pub fn config() -> http.Config {
  http.Config {
    logged_params: ["id"],  // The log shows each mutation's id, so it mustn't be a secret.
  }
}

// A file's add_routes serves its queries and mutations.
pub fn add(edit router: backend.Router) {
  account.add_routes(edit router)
  calendar.add_routes(edit router)
  call_list.add_routes(edit router)
  call_sheet.add_routes(edit router)
  food_groups.add_routes(edit router)
  group_board.add_routes(edit router)
  kitchen.add_routes(edit router)
  menus.add_routes(edit router)
  orders.add_routes(edit router)
  people.add_routes(edit router)
  reset.add_routes(edit router)
  seniors.add_routes(edit router)
  backend.add_sign_out(edit router, database)
  router.background(() => account_mail.send_codes(database))
  router.background(() => account_mail.send_links(database))
}

// Says who sent each request.
pub fn identify(request: backend.Credentials) -> backend.Identity {
  backend.identify(request, database.members())
}
