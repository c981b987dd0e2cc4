import server/access_test { Customer }
import server/scenarios { anonymous }
import server/two_worlds
import ./account { as_coordinator, joined }
import ./main { play }
import ./people { invited }

// This fails if a user can see or change what's another's, or use what's only for staff. It finds
// each export by itself, so keep it when you replace the example. If the app is meant to share
// something, list that here.
test "each route keeps users apart" with scenarios {
  set_time_limit(5m)
  access_test.run(play, set_up_users, [
    :shared("/_calls/account/join"),
    :shared("/_calls/reset/*"),
    :shared("/_calls/calendar/*"),
    :shared("/_calls/survey/current"),
  ])
}

// The test above lets a `:shared` route send anything. This one plays a scene twice, changing only
// a secret, and fails if any route then sends an outsider something different. Copy it for each
// thing that your app hides, such as a private title or a bid.
test "only a coordinator can tell what a member's email address is" with scenarios {
  set_time_limit(5m)
  two_worlds.run(play, worlds => {
    (admin, (bo, _)) = (as_coordinator(), invited("bo"))
    _ = worlds.secretly_either(
      owner: admin,
      outsiders: [bo, anonymous()],
      () => admin.post_call(Server.people.invite("Ann", "ann@example.com", :volunteer)),
      () => admin.post_call(Server.people.invite("Ann", "amy@example.com", :volunteer)),
    )
  })
}

// This is called for each of two users, on one server.
fn set_up_users(name: Str) -> Customer {
  ((leader, _), signed_out, coordinator) = (invited(name), joined("old-{name}"), as_coordinator())
  expect signed_out.post("/_calls/sign_out", "").status() == 204
  (leaver, leaver_id) = invited("left-{name}")
  Customer {
    people: [leader],
    staff: [copy coordinator],
    staff_only: ["/_calls/people/*", "/_calls/survey/describe"],
    refused: [(signed_out, "/_calls/account/me"), (joined("new-{name}"), not_for_newcomers)],
    leavers: [(leaver, coordinator.new_call(Server.people.set_disabled(leaver_id, true)))],
  }
}

// What a role may use comes after `except`, so that a route that's added later is refused too.
const not_for_newcomers =
  "/_calls/* except /_calls/account/* /_calls/reset/* /_calls/session /_calls/sign_out"
