import server/access_test { Customer }
import server/request_search
import server/scenarios { anonymous }
import server/two_worlds
import ./belt
import ./bouts
import ./helpers/accounts { id_of, invited, joined, signed_in }
import ./helpers/dates { in_march }
import ./helpers/office { Office, started_office }
import ./helpers/steps { closing, play_match, reporting, try_each_match_call }
import ./holidays
import ./line
import ./main { play }
import ./people
import ./requests

// This fails if a user can see or change what's another's, or use what's only for referees. It
// finds each export by itself. The championship is the whole office's, so its routes are shared.
test "each route keeps users apart" with scenarios {
  set_time_limit(5m)
  access_test.run(play, set_up_users, [
    :shared("/_calls/account/join"),
    :shared("/_calls/reset/*"),
    :shared("/_calls/belt/*"),
    :shared("/_calls/bouts/*"),
    :shared("/_calls/closures/*"),
    :shared("/_calls/history/*"),
    :shared("/_calls/holidays/*"),
    :shared("/_calls/house_rules/*"),
    :shared("/_calls/line/*"),
    :shared("/_calls/news/*"),
    :shared("/_calls/results/*"),
    :shared("/_calls/standings/*"),
    :shared("/_calls/players/active"),
  ])
}

// The test above lets a `:shared` route send anything. This one plays a scene twice, changing only
// a secret, and fails if any route then sends an outsider something different.
test "only referees can tell what a player's email address is" with scenarios {
  set_time_limit(5m)
  two_worlds.run(play, worlds => {
    Office { referee: admin, bo, .. } = started_office()
    _ = worlds.secretly_either(
      owner: admin,
      outsiders: [bo, anonymous()],
      () => admin.post_call(Server.people.invite("Di", "di@example.com", :referee)),
      () => admin.post_call(Server.people.invite("Di", "dy@example.com", :referee)),
    )

    try_each_match_call(bo)
  })
}

// List what a lower role may use after `except`, so that a route that's added later is refused too.
const only_for_admins = """
  /_calls/people/* except /_calls/people/list /_calls/people/invite /_calls/people/withdraw
  /_calls/people/set_disabled
  """

// This is called for each of two players, on one server. If the test can't make an export work, it
// prints a line to add here.
fn set_up_users(name: Str) -> Customer {
  (user, signed_out, admin) = (joined(name), joined("old-{name}"), signed_in("admin"))
  expect signed_out.post("/_calls/sign_out", "").status() == 204

  // The test knows a user's data by their name. Referees are rightly mailed about every user, so
  // they aren't named after one.
  (referee, _) = invited("referee-{name.first_bytes(1)}", :referee)
  (leaver, leaver_id) = invited("left-{name.first_bytes(1)}", :referee)
  user.send(Server.requests.ask(in_march(20, 21), "{name}'s secret"))
  Customer {
    people: [user],
    staff: [copy admin, copy referee],  // They may see every user's data.
    staff_only: ["/_calls/people/*", "/_calls/requests/approve", "/_calls/requests/decline"],
    refused: [(signed_out, "/_calls/account/me"), (referee, only_for_admins)],
    leavers: [(leaver, admin.new_call(Server.people.set_disabled(leaver_id, true)))],
  }
}

// The rules are proved for calls that return, so this looks for one that panics or gets a 500.
test "no request breaks the server" (seed: request_search.Seed) with scenarios {
  set_time_limit(10m)
  request_search.run(play, seed, set_up_rivals)
}

// Leaves a report waiting. Only the first call can name the champion, so the second just queues.
fn set_up_rivals(name: Str) -> Customer {
  (first, second, admin) = (joined(name), joined("rival-{name}"), signed_in("admin"))
  admin.send(Server.holidays.excuse(id_of(first), in_march(3, 4)))
  second.send(Server.requests.ask(in_march(5, 6), ""))
  second.send(Server.line.join())
  if admin.send(Server.bouts.current()) is none {
    admin.send(Server.belt.name_first_champion(id_of(first)))
    admin.send(closing(4, 5))
    play_match(first, second, 3, 10)
    first.send(Server.line.join())
    first.send(reporting(first, 10, 5))
  }

  Customer { people: [first, second], staff: [admin] }
}
