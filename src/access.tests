import calls { Edit, Seen }
import server/access_test { Customer }
import server/scenarios { Reply, TestClient, anonymous }
import server/two_worlds
import ../share/goods { Details }
import ./account
import ./counter
import ./main { play }
import ./orders
import ./people
import ./station {
  Station, add_treat, count_shelf, hand_out_all, id_of, joined, latest_receipt, lines_of,
  move_flight, open_next_week, open_station, open_week, order_treat, ordering, signed_in,
  stocked_station, taking_out,
}
import ./stock
import ./tastes
import ./weeks

// This fails if a user can see or change what's another's, or use what's only for storekeepers. It
// finds each export by itself, and the list is what the crew is meant to share.
test "each route keeps users apart" with scenarios {
  set_time_limit(5m)
  access_test.run(play_in_week_1, set_up_users, [
    :shared("/_calls/reset/*"),
    :shared("/_calls/cupboard/*"),
    :shared("/_calls/season/get"),
    :shared_input("/_calls/tastes/set_wanted", "id"),
  ])
}

// The test above lets a `:shared` route send anything. Each of these plays a scene twice, changing
// only a secret, and fails if any route then sends Bo or a visitor something different.
test "only a storekeeper can tell what someone's email address is" with scenarios {
  set_time_limit(5m)
  two_worlds.run(play, worlds => {
    Station { keeper, bo, fudge, .. } = open_station()
    _ = worlds.secretly_either(
      owner: keeper,
      outsiders: [bo, anonymous()],
      () => keeper.post_call(Server.people.invite("Cy", "cy@example.com", :crew)),
      () => keeper.post_call(Server.people.invite("Cy", "sy@example.com", :crew)),
    )
    snoop(bo, fudge)
  })
}

test "a crew member isn't told the address of someone who is at the counter" with scenarios {
  set_time_limit(5m)
  two_worlds.run(play, worlds => {
    Station { keeper, bo, fudge, .. } = stocked_station()
    _ = worlds.secretly_either(
      owner: keeper,
      outsiders: [bo, anonymous()],
      () => join_and_order(keeper, "cy@example.com", fudge),
      () => join_and_order(keeper, "sy@example.com", fudge),
    )
    snoop(bo, fudge)
  })
}

// Cy becomes a storekeeper, counts the shelf, takes some out, collects one bar and waits for
// another.
fn join_and_order(keeper: TestClient, address: Str, treat_id: Str) -> Reply {
  cy = joined("Cy", address: address)
  keeper.send(Server.people.set_role(id_of(keeper, address.cut('@').0), :storekeeper))
  count_shelf(cy, treat_id, 100)
  cy.send(taking_out(treat_id, 5))
  open_week(keeper)
  order_treat(cy, treat_id, 1)
  hand_out_all(keeper)
  order_treat(cy, treat_id, 2)

  // Everyone in a scene starts with the same password, with which Bo could sign in as Cy.
  cy.post_call(Server.account.change_password("a-password", "known-only-to-cy"))
}

test "a crew member isn't told who placed an order" with scenarios {
  set_time_limit(5m)
  two_worlds.run(play, worlds => {
    Station { keeper, ann, bo, fudge, .. } = open_station()
    _ = worlds.secretly_either(
      owner: ann,
      outsiders: [bo, anonymous()],
      () => ann.post_call(ordering(ann, fudge, 2)),
      () => keeper.post_call(ordering(keeper, fudge, 2)),
    )

    // He tries to cancel her order, with a wrong guess at it and then with the right one.
    order = counter.OrderId { week: 1, person_id: id_of(keeper, "ann") }
    for waiting in [1, 2] {
      line = counter.ParcelLine {
        treat_id: fudge,
        details: Details { name: "Fudge" },
        waiting,
        available: waiting,
      }

      expect bo.send(Server.counter.cancel(Seen.of(counter.Parcel {
        order,
        lines: [line],
      }))) fails _
    }

    snoop(bo, fudge)
  })
}

type Step = hand_out | undo | owner_cancels | keeper_cancels | open_next_week

// Every route is only compared at the end of a scene, so each stage of an order has its own.
test "a crew member isn't told who has been handed an order" with scenarios {
  set_time_limit(5m)
  expect_owner_is_hidden([:hand_out])
}

test "a crew member isn't told whose hand-out was undone" with scenarios {
  set_time_limit(5m)
  expect_owner_is_hidden([:hand_out, :undo])
}

test "a crew member isn't told whose order is waiting from an earlier week" with scenarios {
  set_time_limit(5m)
  expect_owner_is_hidden([:hand_out, :undo, :open_next_week])
}

test "a crew member isn't told whose order a storekeeper canceled" with scenarios {
  set_time_limit(5m)
  expect_owner_is_hidden([:hand_out, :undo, :open_next_week, :keeper_cancels])
}

test "a crew member isn't told who canceled their own order" with scenarios {
  set_time_limit(5m)
  expect_owner_is_hidden([:owner_cancels])
}

test "a crew member isn't told who was handed an order in an earlier week" with scenarios {
  set_time_limit(5m)
  expect_owner_is_hidden([:hand_out, :open_next_week])
}

// An order for 2 bars is either Ann's or the storekeeper's, and then goes through these steps.
fn expect_owner_is_hidden(steps: [Step]) {
  has_own_order = each(false, true)
  two_worlds.run(play, worlds => {
    Station { keeper, ann, bo, fudge, .. } = open_station()

    // Bo's history only has a week if he ordered in it. He collects one bar, and waits for another.
    if has_own_order {
      order_treat(bo, fudge, 1)
      hand_out_all(keeper)
      order_treat(bo, fudge, 2)
    }

    _ = worlds.secretly_either(
      owner: ann,
      outsiders: [bo, anonymous()],
      () => ann.post_call(ordering(ann, fudge, 2)),
      () => keeper.post_call(ordering(keeper, fudge, 2)),
    )

    // Ann can tell which it was, though nothing may show that once it's canceled.
    (owner, name) = if lines_of(ann)[0].ordered == 2 {
      (ann, "Ann")
    } else {
      (copy keeper, "Admin")
    }

    for step in steps {
      match step {
        :hand_out => keeper.send(Server.counter.hand_out(parcel_for(keeper, name)))
        :undo => keeper.send(Server.counter.undo(latest_receipt(keeper)))
        :owner_cancels => owner.send(Server.counter.cancel(parcel_for(keeper, name)))
        :keeper_cancels => keeper.send(Server.counter.cancel(parcel_for(keeper, name)))
        :open_next_week => open_next_week(keeper)
      }
    }

    expect order_treat(bo, fudge, 99) fails _
    if not has_own_order { order_and_cancel(bo, fudge) }
  })
}

// Gets each reply that a cancellation can have, and leaves them with nothing ordered.
fn order_and_cancel(member: TestClient, treat_id: Str) {
  snoop(member, treat_id)
  stale = Seen.of(member.send(Server.orders.history())[0].parcel)
  order_treat(member, treat_id, 2)
  expect member.send(Server.counter.cancel(stale)) fails e and e.code == "changed_elsewhere"
  canceling = Server.counter.cancel(Seen.of(member.send(Server.orders.history())[0].parcel))
  member.send(canceling)
  expect member.send(canceling) fails e and e.kind is :not_found
}

test "a crew member isn't told who opted out" with scenarios {
  set_time_limit(5m)
  two_worlds.run(play, worlds => {
    Station { keeper, ann, bo, fudge, .. } = stocked_station()
    _ = worlds.secretly_either(
      owner: ann,
      outsiders: [bo, anonymous()],
      () => ann.post_call(Server.tastes.set_wanted(fudge, false)),
      () => keeper.post_call(Server.tastes.set_wanted(fudge, false)),
    )
    open_week(keeper)
    snoop(bo, fudge)
  })
}

type TurnStep = order | hand_out | open_next_week

test "a crew member isn't told whose turn it is" with scenarios {
  set_time_limit(5m)
  expect_turn_is_hidden([])
}

test "a crew member isn't told whose turn has been ordered" with scenarios {
  set_time_limit(5m)
  expect_turn_is_hidden([:order])
}

test "a crew member isn't told whose turn has been handed out" with scenarios {
  set_time_limit(5m)
  expect_turn_is_hidden([:order, :hand_out])
}

test "a crew member isn't told whose turn it was in an earlier week" with scenarios {
  set_time_limit(5m)
  expect_turn_is_hidden([:order, :hand_out, :open_next_week])
}

// Bo has week 2's turn at the toffee. Week 3's is either Ann's or the storekeeper's, and then goes
// through these steps.
fn expect_turn_is_hidden(steps: [TurnStep]) {
  two_worlds.run(play, worlds => {
    Station { keeper, ann, bo, fudge, .. } = stocked_station()
    toffee = add_treat(keeper, "Toffee", 20, by_turns: true)
    bo.send(Server.tastes.set_wanted(toffee, false))
    open_week(keeper)
    bo.send(Server.tastes.set_wanted(toffee, true))
    count_shelf(keeper, toffee, 10)
    open_next_week(keeper)
    expect has_turn(bo)

    // A scene can't fix the lot, so one of the two stays out of it.
    _ = worlds.secretly_either(
      owner: ann,
      outsiders: [bo, anonymous()],
      () => keeper.post_call(Server.tastes.set_wanted(toffee, false)),
      () => ann.post_call(Server.tastes.set_wanted(toffee, false)),
    )
    open_next_week(keeper)
    for member in [copy keeper, copy ann] { member.send(Server.tastes.set_wanted(toffee, true)) }
    expect has_turn(ann) != has_turn(keeper)

    holder = if has_turn(ann) { ann } else { copy keeper }
    for step in steps {
      match step {
        :order => order_treat(holder, toffee, 1)
        :hand_out => hand_out_all(keeper)
        :open_next_week => open_next_week(keeper)
      }
    }

    expect order_treat(bo, toffee, 1) fails _
    snoop(bo, fudge)
  })
}

fn has_turn(member: TestClient) -> Bool { lines_of(member).any(line => line.is_turn) }

// Makes the calls whose arguments `two_worlds` can't make up.
fn snoop(member: TestClient, treat_id: Str) {
  order_treat(member, treat_id, 1)
  expect member.send(Server.weeks.open(Seen.of(weeks.Opening { week: 1, offers: [] }))) fails _
  order = counter.OrderId { week: 1, person_id: "" }
  expect member.send(Server.counter.undo(Seen.of(counter.Receipt {
    order,
    at: Moment.epoch(),
    lines: [],
  }))) fails _
}

// List what a lower role may use after `except`, so that a route that's added later is refused too.
const only_for_admins = """
  /_calls/people/* except /_calls/people/list /_calls/people/invite /_calls/people/withdraw
  /_calls/people/set_disabled /_calls/people/set_share
  """

// This is called for each of two users, on one server. If the test can't make an export work, it
// prints a line to add here, and a release waits for that.
fn set_up_users(name: Str) -> Customer {
  (user, signed_out, admin) = (joined(name), joined("old-{name}"), signed_in("admin"))
  expect signed_out.post("/_calls/sign_out", "").status() == 204
  clerk = joined("clerk-{name}", role: :storekeeper)
  (leaver, leaver_id) = (joined("left-{name}", role: :storekeeper), id_of(admin, "left-{name}"))
  send_examples(admin, user, name)
  Customer {
    people: [user],
    staff: [copy admin, copy clerk],  // They may see every user's data.
    staff_only: [
      "/_calls/people/*",
      "/_calls/stock/*",
      "/_calls/weeks/*",
      "/_calls/counter/* except /_calls/counter/cancel",
      "/_calls/season/set_flight",
      "/_calls/turns/list",
    ],
    refused: [(signed_out, "/_calls/account/me"), (clerk, only_for_admins)],
    leavers: [(leaver, admin.new_call(Server.people.set_disabled(leaver_id, true)))],
  }
}

// Makes the requests that the test can't find by itself.
fn send_examples(keeper: TestClient, member: TestClient, name: Str) {
  fudge = lines_of(member)[0].treat_id
  order_treat(member, fudge, 1)
  member.send(Server.counter.cancel(parcel_for(keeper, name)))
  order_treat(member, fudge, 2)
  keeper.send(Server.counter.hand_out(parcel_for(keeper, name)))
  keeper.send(Server.counter.undo(latest_receipt(keeper)))

  _ = keeper.send(Server.people.invite("No-show", "no-show-{name}@example.com", :crew))
  keeper.send(Server.people.withdraw(id_of(keeper, "no-show-{name}")))

  (tea, renamed) =
    (Details { name: "{name} tea" }, Details { name: "{name} chai", kind: :tea, unit: :tin })
  id = keeper.send(Server.stock.add(tea, 900))
  _ = keeper.send(Server.stock.describe(id, Edit.of(tea, renamed)))
  member.send(Server.tastes.set_wanted(id, false))
}

fn parcel_for(keeper: TestClient, name: Str) -> Seen<counter.Parcel> {
  waiting = keeper.send(Server.counter.waiting())
  Seen.of((waiting.first_where(it => it.name == name) else panic("they have no order")).parcel)
}

// The two users have to be invited before the week opens, to have an allowance.
fn play_in_week_1(scene: fn()) {
  play(() => {
    keeper = signed_in("admin")
    for name in access_test.names {
      _ = keeper.send(Server.people.invite("Someone", "{name}@example.com", :crew))
    }

    _ = add_treat(keeper, "Fudge", 9000)
    move_flight(keeper, "2027-05-10")
    open_week(keeper)
    scene()
  })
}
