import calls { Edit, Seen }
import server/access_test { Customer }
import server/scenarios { TestClient, anonymous }
import server/two_worlds
import ../share/goods { Details }
import ./account { joined, signed_in }
import ./counter { latest_receipt }
import ./main { play }
import ./orders { lines_of, order_treat, ordering }
import ./people { id_of, invited }
import ./season { move_flight }
import ./station { Station, open_station, open_week, stocked_station }
import ./stock { add_treat }
import ./tastes
import ./weeks

// This fails if a user can see or change what's another's, or use what's only for storekeepers. It
// finds each export by itself, and the list is what the crew is meant to share.
test "each route keeps users apart" with scenarios {
  set_time_limit(5m)
  access_test.run(play_in_week_1, set_up_users, [
    :shared("/_calls/reset/*"),
    :shared("/_calls/cupboard/*"),
    :shared("/_calls/season/get"),
    :shared_input("/_calls/tastes/set_wanted", "id"),
  ])
}

// The test above lets a `:shared` route send anything. Each of these plays a scene twice, changing
// only a secret, and fails if any route then sends Bo or a visitor something different.
test "only a storekeeper can tell what someone's email address is" with scenarios {
  set_time_limit(5m)
  two_worlds.run(play, worlds => {
    Station { keeper, bo, fudge, .. } = open_station()
    _ = worlds.secretly_either(
      owner: keeper,
      outsiders: [bo, anonymous()],
      () => keeper.post_call(Server.people.invite("Cy", "cy@example.com", :crew)),
      () => keeper.post_call(Server.people.invite("Cy", "sy@example.com", :crew)),
    )
    snoop(bo, fudge)
  })
}

test "a crew member isn't told who placed an order" with scenarios {
  set_time_limit(5m)
  two_worlds.run(play, worlds => {
    Station { keeper, ann, bo, fudge, .. } = open_station()
    _ = worlds.secretly_either(
      owner: ann,
      outsiders: [bo, anonymous()],
      () => ann.post_call(ordering(ann, fudge, 2)),
      () => keeper.post_call(ordering(keeper, fudge, 2)),
    )

    // He tries to cancel her order, with a wrong guess at it and then with the right one.
    order = counter.OrderId { week: 1, person_id: id_of(keeper, "ann") }
    for waiting in [1, 2] {
      line = counter.ParcelLine {
        treat_id: fudge,
        details: Details { name: "Fudge" },
        waiting,
        available: waiting,
      }

      expect bo.send(Server.counter.cancel(Seen.of(counter.Parcel {
        order,
        lines: [line],
      }))) fails _
    }

    snoop(bo, fudge)
  })
}

test "a crew member isn't told who opted out" with scenarios {
  set_time_limit(5m)
  two_worlds.run(play, worlds => {
    Station { keeper, ann, bo, fudge, .. } = stocked_station()
    _ = worlds.secretly_either(
      owner: ann,
      outsiders: [bo, anonymous()],
      () => ann.post_call(Server.tastes.set_wanted(fudge, false)),
      () => keeper.post_call(Server.tastes.set_wanted(fudge, false)),
    )
    open_week(keeper)
    snoop(bo, fudge)
  })
}

// Makes the calls whose arguments `two_worlds` can't make up.
fn snoop(member: TestClient, treat_id: Str) {
  order_treat(member, treat_id, 1)
  expect member.send(Server.weeks.open(Seen.of(weeks.Opening { week: 1, allowances: [] }))) fails _
  order = counter.OrderId { week: 1, person_id: "" }
  expect member.send(Server.counter.undo(Seen.of(counter.Receipt {
    order,
    at: Moment.epoch(),
    lines: [],
  }))) fails _
}

// List what a lower role may use after `except`, so that a route that's added later is refused too.
const only_for_admins = """
  /_calls/people/* except /_calls/people/list /_calls/people/invite /_calls/people/withdraw
  /_calls/people/set_disabled /_calls/people/set_share
  """

// This is called for each of two users, on one server. If the test can't make an export work, it
// prints a line to add here, and a release waits for that.
fn set_up_users(name: Str) -> Customer {
  (user, signed_out, admin) = (joined(name), joined("old-{name}"), signed_in("admin"))
  expect signed_out.post("/_calls/sign_out", "").status() == 204
  ((clerk, _), (leaver, leaver_id)) =
    (invited("clerk-{name}", :storekeeper), invited("left-{name}", :storekeeper))
  send_examples(admin, user, name)
  Customer {
    people: [user],
    staff: [copy admin, copy clerk],  // They may see every user's data.
    staff_only: [
      "/_calls/people/*",
      "/_calls/stock/*",
      "/_calls/weeks/*",
      "/_calls/counter/* except /_calls/counter/cancel",
      "/_calls/season/set_flight",
    ],
    refused: [(signed_out, "/_calls/account/me"), (clerk, only_for_admins)],
    leavers: [(leaver, admin.new_call(Server.people.set_disabled(leaver_id, true)))],
  }
}

// Makes the requests that the test can't find by itself.
fn send_examples(keeper: TestClient, member: TestClient, name: Str) {
  fudge = lines_of(member)[0].treat_id
  order_treat(member, fudge, 1)
  member.send(Server.counter.cancel(parcel_for(keeper, name)))
  order_treat(member, fudge, 2)
  keeper.send(Server.counter.hand_out(parcel_for(keeper, name)))
  keeper.send(Server.counter.undo(latest_receipt(keeper)))

  keeper.send(Server.people.invite("No-show", "no-show-{name}@example.com", :crew))
  keeper.send(Server.people.withdraw(id_of(keeper, "no-show-{name}")))

  (tea, renamed) =
    (Details { name: "{name} tea" }, Details { name: "{name} chai", kind: :tea, unit: :tin })
  id = keeper.send(Server.stock.add(tea, 900))
  _ = keeper.send(Server.stock.describe(id, Edit.of(tea, renamed)))
  member.send(Server.tastes.set_wanted(id, false))
}

fn parcel_for(keeper: TestClient, name: Str) -> Seen<counter.Parcel> {
  waiting = keeper.send(Server.counter.waiting())
  Seen.of((waiting.first_where(it => it.name == name) else panic("they have no order")).parcel)
}

// The two users have to be invited before the week opens, to have an allowance.
fn play_in_week_1(scene: fn()) {
  play(() => {
    keeper = signed_in("admin")
    for name in access_test.names {
      keeper.send(Server.people.invite("Someone", "{name}@example.com", :crew))
    }

    _ = add_treat(keeper, "Fudge", 9000)
    move_flight(keeper, "2027-05-10")
    open_week(keeper)
    scene()
  })
}
