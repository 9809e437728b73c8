// Plays random winters on the real server and on the model in plain_winter.tests, and compares the
// two after each step.
import calls { Edit, ExportCall, Seen }
import server/scenarios { TestClient, wait }
import ../share/rationing { day }
import ./counter { OrderId, Parcel }
import ./cupboard
import ./main { play }
import ./orders { Portion }
import ./people
import ./plain_winter { Member, Model, OrderKey, Shelf }
import ./station {
  Station, add_treat, address_of, count_shelf, edit_treat, id_of, joined, lines_of, move_flight,
  open_station, opening, parcels, restart, signed_in, taking_out,
}
import ./tastes
import ./turns

pub type Few = Int where 0 <= it <= 9

// One of the people, treats or orders that there are at the time, counting round.
pub type Pick = Int where 0 <= it < 60

pub type Wish = all | few(Few) | one_more | one_too_many | unchanged
pub type Finding = spare(u8) | short_by(Few) | only(Few)
pub type Helping = few(Few) | all_that_is_spare | one_too_many | whole_shelf

pub type Step =
  | order(who: Pick, wishes: [Wish; 4])
  | order_all(who: Pick)
  | hand_out(order: Pick)
  | hand_out_all
  | undo(order: Pick)
  | cancel(order: Pick, who: Pick)
  | cancel_all
  | recount(treat: Pick, finding: Finding)
  | take_out(treat: Pick, helping: Helping)
  | add_treat(stock: u8)
  | set_wanted(who: Pick, treat: Pick, is_wanted: Bool)
  | set_by_turns(treat: Pick, by_turns: Bool)
  | join
  | set_share(who: Pick, has_share: Bool)
  | set_disabled(who: Pick, is_disabled: Bool)
  | move_flight(days: u8)
  | open_after(days: Few)
  | restart

const crew_names: List<Text> = ["admin", "Ann", "Bo", "Cy", "Dee"]
const treat_names: List<Text> = ["Fudge", "Mocha", "Toffee", "Halva"]

// The lists are in the model's order.
pub data Winter {
  model: Model,
  clients: List<TestClient>,
  person_ids: List<Text>,
  treat_ids: List<Text>,
  signed_in_on: Int = 0,
}

test "the server agrees with a plain model of the winter" (steps: [Step; 24]) with scenarios {
  set_time_limit(10m)
  play(() => {
    var winter = Winter.begin()
    for step in steps { winter.play(step) }
  })
}

pub fn Winter.begin() -> Winter {
  Station { keeper, ann, bo, fudge, mocha } = open_station()
  var model = Model {
    flight: 70,
    crew: [Member {}, Member {}, Member { dislikes: [1] }],
    shelves: [Shelf { stock: 100 }, Shelf { stock: 95 }],
  }

  expect model.open_week()
  person_ids = crew_names[..3].map(name => id_of(keeper, name))
  Winter { model, clients: [keeper, ann, bo], person_ids, treat_ids: [fudge, mocha] }
}

pub fn Winter.play(edit self, step: Step) {
  @take_step(step)
  @compare_crew()
  @compare_cupboard()
  @compare_orders()
  @compare_counter()
  if step is :open_after(_) | :restart { @compare_turns() }
  if step is :take_out(_, _) | :restart { @compare_take_outs() }
}

// ## Comparing

fn Winter.compare_crew(self) {
  expect @keeper().send(Server.people.list()).map(it => (it.has_share, it.is_disabled))
    == @model.crew.map(it => (it.has_share(), it.is_disabled))
}

fn Winter.compare_cupboard(self) {
  listed = @keeper().send(Server.cupboard.list())
  expect listed.map(it => it.id) == @treat_ids
  for treat, shelf in @model.shelves {
    expect listed[treat].on_shelf == shelf.stock
    expect listed[treat].set_aside == @model.waiting(treat)
    expect listed[treat].short_by == max(0, @model.promised(treat) - shelf.stock)
    expect listed[treat].short_by == 0 or shelf.was_found_short
    expect listed[treat].outlook.recent.map(it => (Int(it.ordered), Int(it.allowed), Int(it.weeks)))
      == @model.pace(treat)
  }
}

fn Winter.compare_take_outs(self) {
  for treat, id in @treat_ids {
    listed = @keeper().send(Server.cupboard.story(id)).events
    expect listed.filter_map(it => if it.event is :take_out(quantity) {
      some(quantity)
    } else {
      none
    }) == @model.shelves[treat].take_outs
  }
}

fn Winter.compare_orders(self) {
  for who in @enabled() {
    entries = @model.entries.filter(it => it.order() == (@model.week, who) and it.allowance > 0)
    expect lines_of(@clients[who])
        .map(it => (it.treat_id, it.allowance, Int(it.ordered), it.handed_out))
      == entries.map(it => (@treat_ids[it.treat], it.allowance, it.ordered, it.collected))
  }
}

fn Winter.compare_counter(self) {
  waiting = parcels(@keeper()).flat_map(parcel => {
    parcel.lines.map(line => (@key_of(parcel.order), line.treat_id, line.waiting))
  })

  unfilled = @model.entries.filter(it => it.waiting() > 0)
  expect waiting.sorted()
    == unfilled.map(it => (it.order(), @treat_ids[it.treat], it.waiting())).sorted()

  handed_out = @keeper().send(Server.counter.handed_out()).flat_map(named => {
    named.receipt.lines.map(line => (@key_of(named.receipt.order), line.treat_id, line.quantity))
  })

  recent = @model.entries.filter(it => it.latest > 0 and @model.today - it.latest_on < 7)
  expect handed_out.sorted()
    == recent.map(it => (it.order(), @treat_ids[it.treat], it.latest)).sorted()
}

fn Winter.compare_turns(self) {
  turns = @model.entries.filter(it => it.is_turn)
  expect @listed_turns().sorted() == turns.map(it => (it.week, it.treat, it.who)).sorted()
  for who in @enabled() {
    for treat, id in @treat_ids {
      expect @clients[who].send(Server.turns.own(id)).map(it => it.week)
        == turns.filter(it => it.who == who and it.treat == treat).map(it => it.week)
    }
  }
}

// Each turn's week, treat and person, as the storekeeper is shown them.
fn Winter.listed_turns(self) -> List<(Int, Size, Size)> {
  var listed = List<(Int, Size, Size)>()
  for treat, id in @treat_ids {
    for turn in @keeper().send(Server.turns.list(id)) {
      who = crew_names.find_where(name => turn.email == address_of(name))
      listed.push((turn.week, treat, who else panic("they're in the crew")))
    }
  }

  listed
}

// ## Taking a step in both

fn Winter.take_step(edit self, step: Step) {
  keeper = @keeper()
  match step {
    :order(who, wishes) => @order(@someone(who), wishes)
    :order_all(who) => @order(@someone(who), [Wish.all; 4])
    :hand_out(order) => if picked(parcels(keeper), order) is some(parcel) { @hand_out(parcel) }
    :hand_out_all => @hand_out_all()
    :undo(order) => @undo(order)
    :cancel(order, who) => if picked(parcels(keeper), order) is some(parcel) {
      @cancel(parcel, @someone(who))
    }
    :cancel_all => for parcel in parcels(keeper) { @cancel(parcel, 0) }
    :recount(treat, finding) => @recount(treat % @treat_ids.size, finding)
    :take_out(treat, helping) => @take_out(treat % @treat_ids.size, helping)
    :add_treat(stock) => if treat_names.get(@treat_ids.size) is some(name) {
      @treat_ids.push(add_treat(keeper, name, stock))
      @model.shelves.push(Shelf { stock })
    }
    :set_wanted(who, treat, is_wanted) =>
      @set_wanted(@someone(who), treat % @treat_ids.size, is_wanted)
    :set_by_turns(treat, by_turns) => {
      edit_treat(keeper, @treat_ids[treat % @treat_ids.size], it => { it.by_turns = by_turns })
      @model.shelves[treat % @treat_ids.size].by_turns = by_turns
    }
    :join => @join()
    :set_share(who, has_share) => @set_share(who % @clients.size, has_share)
    :set_disabled(who, is_disabled) => @set_disabled(1 + who % (@clients.size - 1), is_disabled)
    :move_flight(days) => {
      @model.flight = @model.today + 1 + days
      move_flight(keeper, "{day("2027-03-01").plus_days(@model.flight) else panic("that's soon")}")
    }
    :open_after(days) => @open_after(days)
    :restart => restart()
  }
}

fn Winter.order(edit self, who: Size, wishes: [Wish]) {
  var portions = List<(Size, Int)>()
  for treat, wish in wishes[..@treat_ids.size] {
    entry = @model.open_entry(who, treat)
    portions.push(
      (
        treat,
        match wish {
          :all => entry.allowance
          :few(quantity) => quantity % (entry.allowance + 1)
          :one_more => entry.ordered + 1
          :one_too_many => entry.allowance + 1
          :unchanged => continue
        },
      )
    )
  }

  saved = lines_of(@clients[who]).map(it => Portion { treat_id: it.treat_id, quantity: it.ordered })
  wanted = portions.map(((treat, quantity)) => Portion { treat_id: @treat_ids[treat], quantity })
  ordering = Server.orders.place(@model.week, Edit.of(saved, wanted))
  expect is_accepted(@clients[who], ordering) == @model.order(who, portions)
}

fn Winter.hand_out(edit self, parcel: Parcel) {
  expect is_accepted(@keeper(), Server.counter.hand_out(Seen.of(parcel)))
    == @model.hand_out(@key_of(parcel.order))
}

// One hand-out may leave less for the next, so this looks again each time, as the page does.
fn Winter.hand_out_all(edit self) {
  for order in parcels(@keeper()).map(it => it.order) {
    @hand_out(parcels(@keeper()).first_where(it => it.order == order) else panic("it's waiting"))
  }
}

fn Winter.undo(edit self, order: Pick) {
  receipt = picked(@keeper().send(Server.counter.handed_out()), order)?.receipt else return
  expect is_accepted(@keeper(), Server.counter.undo(Seen.of(receipt)))
    == @model.undo(@key_of(receipt.order))
}

fn Winter.cancel(edit self, parcel: Parcel, who: Size) {
  expect is_accepted(@clients[who], Server.counter.cancel(Seen.of(parcel)))
    == @model.cancel(@key_of(parcel.order), who)
}

fn Winter.recount(edit self, treat: Size, finding: Finding) {
  found = match finding {
    :spare(extra) => @model.promised(treat) + extra
    :short_by(missing) => max(0, @model.promised(treat) - missing)
    :only(left) => left
  }

  count_shelf(@keeper(), @treat_ids[treat], found)
  @model.count(treat, found)
}

fn Winter.take_out(edit self, treat: Size, helping: Helping) {
  stock = @model.shelves[treat].stock
  wanted = match helping {
    :few(quantity) => quantity
    :all_that_is_spare => stock - @model.promised(treat)
    :one_too_many => stock - @model.promised(treat) + 1
    :whole_shelf => stock
  }

  // The call can't be written with less than 1.
  quantity = max(1, wanted)
  expect is_accepted(@keeper(), taking_out(@treat_ids[treat], quantity))
    == @model.take_out(treat, quantity)
}

fn Winter.set_wanted(edit self, who: Size, treat: Size, is_wanted: Bool) {
  @clients[who].send(Server.tastes.set_wanted(@treat_ids[treat], is_wanted))
  @model.set_wanted(who, treat, is_wanted)
}

fn Winter.join(edit self) {
  name = crew_names.get(@clients.size) else return
  @clients.push(joined(name))
  @person_ids.push(id_of(@keeper(), name))
  @model.crew.push(Member {})
}

fn Winter.set_share(edit self, who: Size, has_share: Bool) {
  expect is_accepted(@keeper(), Server.people.set_share(@person_ids[who], has_share))
    == @model.set_share(who, has_share)
}

fn Winter.set_disabled(edit self, who: Size, is_disabled: Bool) {
  @keeper().send(Server.people.set_disabled(@person_ids[who], is_disabled))
  @model.set_disabled(who, is_disabled)
  if not is_disabled { @clients[who] = signed_in(crew_names[who]) }
}

fn Winter.open_after(edit self, days: Int) {
  wait(24h * days, jumps: 2)
  @model.today += days

  // A session lasts for 30 days.
  if @model.today - @signed_in_on >= 30 {
    for who in @enabled() { @clients[who] = signed_in(crew_names[who]) }
    @signed_in_on = @model.today
  }

  // The days that have passed can change the cupboard before a week opens.
  @compare_cupboard()

  has_opened = is_accepted(@keeper(), opening(@keeper()))
  lucky = @listed_turns().filter(it => it.0 == @model.week + 1).map(it => (it.1, it.2))
  expect has_opened == @model.open_week(lucky: lucky)
}

// A refusal has to be the mutation's own, and not a panic or a broken rule.
fn is_accepted<T: Owned>(client: TestClient, call: ExportCall<T>) -> Bool {
  _ = client.send(call) catch refusal {
    expect refusal.kind is :invalid | :not_found
    return false
  }

  true
}

fn Winter.keeper(self) -> TestClient { @clients[0] }

fn Winter.enabled(self) -> List<Size> {
  List.filled_by(@clients.size, who => Size(who)).filter(who => not @model.crew[who].is_disabled)
}

fn Winter.someone(self, who: Pick) -> Size {
  picked(@enabled(), who) else panic("the storekeeper is never disabled")
}

fn Winter.key_of(self, order: OrderId) -> OrderKey {
  (order.week, @person_ids.find(order.person_id) else panic("they're in the crew"))
}

fn picked<T: Copy + Owned>(choices: [T], pick: Pick) -> T? {
  if choices.is_empty() { none } else { choices[pick % choices.size] }
}
