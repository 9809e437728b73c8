// The small station that most scenes start from, and the helpers that several files of scenes use.
// A helper that only one file needs stays there, and is private. `play` is in main.tests.
import calls { Edit, Seen }
import test_tabs { BrowserTab, css }
import server/scenarios {
  Checkpoint, TestClient, anonymous, as_user, becomes_true, checkpoint, kill, last_as_reply, start,
  wait,
}
import ../share/goods { Amount, Details, Unit }
import ../share/rationing { day }
import ./account
import ./counter { Parcel, Receipt }
import ./cupboard { ListedTreat }
import ./orders { Line, Portion }
import ./people
import ./reset
import ./roles { Role }
import ./season
import ./stock
import ./tastes
import ./weeks

// ## The station

// The admin keeps the store, Ann and Bo are the crew, and there are ten weeks to go. Returns the
// three in that order. Scenes fill its cupboard with `stocked_station` or `stock_toffee`.
fn empty_station() -> (TestClient, TestClient, TestClient) {
  (keeper, ann, bo) = (signed_in("admin"), joined("Ann"), joined("Bo"))
  move_flight(keeper, "2027-05-10")
  (keeper, ann, bo)
}

// `fudge` and `mocha` are the treats' ids.
pub data Station { keeper: TestClient, ann: TestClient, bo: TestClient, fudge: Text, mocha: Text }

// All three people want the 100 bars of fudge, which makes 3 each. Bo doesn't want the 95 of mocha,
// which makes 4 each for the other two.
pub fn stocked_station() -> Station {
  (keeper, ann, bo) = empty_station()
  (fudge, mocha) = (add_treat(keeper, "Fudge", 100), add_treat(keeper, "Mocha", 95))
  bo.send(Server.tastes.set_wanted(mocha, false))
  Station { keeper, ann, bo, fudge, mocha }
}

// The same, with week 1 open.
pub fn open_station() -> Station {
  station = stocked_station()
  open_week(station.keeper)
  station
}

// For scenes about turns. The cupboard has only toffee, which all three want. Returns its id.
pub fn stock_toffee(count: Int, by_turns: Bool = true) -> Text {
  add_treat(empty_station().0, "Toffee", count, by_turns: by_turns)
}

pub fn restart() {
  kill()
  start([])
}

// ## Accounts

// Someone has this address unless a scene gives another.
pub fn address_of(name: Str) -> Text { "{name.lower_ascii()}@example.com" }

// The settings in `play` add an admin, who is `signed_in("admin")`.
pub fn signed_in(name: Str, address: Str? = none) -> TestClient {
  signing_in = Server.account.sign_in(address else address_of(name), "a-password")
  as_user(name).with_login(anonymous().post_call(signing_in))
}

pub fn sign_in_by_form(tab: BrowserTab, name: Str, password: Str) {
  tab.type("Email", address_of(name))
  tab.type("Password", password)
  tab.click("Sign in")
}

// Returns someone whom the admin has invited, and who has accepted.
pub fn joined(name: Str, role: Role = :crew, address: Str? = none) -> TestClient {
  (admin, since, email) = (signed_in("admin"), checkpoint(), address else address_of(name))
  _ = admin.send(Server.people.invite(name, email, role))
  anonymous().send(Server.reset.set_password(mailed_code(email, since), "a-password"))
  signed_in(name, address: email)
}

// Returns the code in the newest mail to them, which starts with that or with a link that ends in
// it.
pub fn mailed_code(address: Str, since: Checkpoint) -> Text {
  to_them: Text = "MAIL {address}"
  expect becomes_true(20s, () => not since.outgoing_calls(to_them).is_empty())
  line = copy last_as_reply(since.outgoing_calls(to_them)).body.lines()[0]
  Text(line.cut('#').1 else line)
}

pub fn id_of(staff: TestClient, name: Str) -> Text {
  everyone = staff.send(Server.people.list())
  copy (everyone.first_where(it => it.email == address_of(name)) else panic("not listed")).id
}

pub fn rename(member: TestClient, name: Str) {
  _ = member.send(Server.account.rename(Edit.of(member.send(Server.account.me()).name, name)))
}

// ## Weeks

pub fn move_flight(keeper: TestClient, date: Str) {
  saved = keeper.send(Server.season.get()).first_flight
  _ = keeper.send(Server.season.set_flight(Edit.of(saved, day(date))))
}

// The call that opens the next week with its allowances as they now stand.
pub fn opening(keeper: TestClient) -> calls.ExportCall<()> {
  Server.weeks.open(Seen.of(keeper.send(Server.weeks.plan()).opening))
}

pub fn open_week(keeper: TestClient) { keeper.send(opening(keeper)) }

// Waits for seven days first, unless this is week 1.
pub fn open_next_week(keeper: TestClient) {
  if keeper.send(Server.season.get()).week > 0 { wait_days(7) }
  open_week(keeper)
}

pub fn wait_days(days: Int) { wait(24h * days) }

// ## Treats

pub fn listing(member: TestClient, id: Str) -> ListedTreat {
  member.send(Server.cupboard.story(id)).treat
}

pub fn on_shelf(member: TestClient, id: Str) -> Int { listing(member, id).on_shelf }

// Returns its id.
pub fn add_treat(keeper: TestClient, name: Str, count: Int, by_turns: Bool = false) -> Text {
  keeper.send(Server.stock.add(Details { name, by_turns }, count))
}

pub fn edit_treat(keeper: TestClient, id: Str, change: fn(edit Details)) {
  saved = listing(keeper, id).details
  var typed = copy saved
  change(edit typed)
  _ = keeper.send(Server.stock.describe(id, Edit.of(saved, typed)))
}

// The call that saves a count which began now.
pub fn counting(keeper: TestClient, id: Str, found: Int) -> calls.ExportCall<()> {
  treat = listing(keeper, id)
  expected = Amount { count: treat.on_shelf, unit: treat.details.unit }
  Server.stock.recount(id, Seen.of(expected), found, "")
}

pub fn count_shelf(keeper: TestClient, id: Str, found: Int) {
  keeper.send(counting(keeper, id, found))
}

// The call that takes out so many bars.
pub fn taking_out(id: Str, quantity: Int, reason: Str = "A party") -> calls.ExportCall<()> {
  Server.stock.take_out(id, Seen.of(Unit.bar), quantity, reason)
}

// ## Orders

// The call that changes one treat in someone's order, and leaves the rest as they are.
pub fn ordering(
  member: TestClient,
  treat_id: Str,
  quantity: Int,
) -> calls.ExportCall<List<Portion>> {
  current = member.send(Server.orders.current()) else panic("no week is open")
  saved = current.lines.map(line => Portion { treat_id: line.treat_id, quantity: line.ordered })
  Server.orders.place(current.week, Edit.of(saved, [Portion { treat_id, quantity }]))
}

pub fn order_treat(member: TestClient, treat_id: Str, quantity: Int) {
  _ = member.send(ordering(member, treat_id, quantity))
}

pub fn lines_of(member: TestClient) -> List<Line> {
  member.send(Server.orders.current())?.lines else []
}

pub fn allowances(member: TestClient) -> List<Text> {
  lines_of(member).map(line => "{line.allowance} {line.details.name}")
}

pub fn parcels(keeper: TestClient) -> List<Parcel> {
  keeper.send(Server.counter.waiting()).map(named => named.parcel)
}

pub fn hand_out_all(keeper: TestClient) {
  while parcels(keeper).first() is some(parcel) {
    keeper.send(Server.counter.hand_out(Seen.of(parcel)))
  }
}

pub fn latest_receipt(keeper: TestClient) -> Seen<Receipt> {
  Seen.of(keeper.send(Server.counter.handed_out())[0].receipt)
}

// ## Turns, week after week
// A session lasts for 30 days, and these scenes for longer. So they go by people's names, and sign
// in for each step.

pub const crew: List<Text> = ["admin", "Ann", "Bo"]

pub fn keeper() -> TestClient { signed_in("admin") }

pub fn set_wanted(name: Str, treat_id: Str, is_wanted: Bool) {
  signed_in(name).send(Server.tastes.set_wanted(treat_id, is_wanted))
}

// Those who have an allowance of the treat this week, each named once for each unit.
pub fn holders(treat_id: Str) -> List<Text> {
  disabled = keeper().send(Server.people.list()).filter(it => it.is_disabled).map(it => it.name)
  crew.filter(name => not disabled.has(name)).flat_map(name => {
    line = lines_of(signed_in(name)).first_where(it => it.treat_id == treat_id)
    List.filled(line?.allowance else 0, name)
  })
}

// Opens the next week, in which every allowance is ordered and handed out. Returns its `holders`.
pub fn take_next_week(treat_id: Str) -> List<Text> {
  open_next_week(keeper())
  names = holders(treat_id)
  for name in names {
    order_treat(signed_in(name), treat_id, names.count(it => it == name))
  }

  hand_out_all(keeper())
  names
}

// ## Screens

// The texts that match `selector` on the screen at `path`. The tab is closed, since it would follow
// changes through all the days that a scene then waits.
pub fn shown(member: TestClient, path: Str, selector: Literal) -> List<Text> {
  tab = member.open_tab(path)
  texts = tab.texts(css(selector))
  tab.close()
  texts
}
