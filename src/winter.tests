// Plays random winters on the real server and on a plain model, and compares the two after each
// step.
import calls { Seen }
import server/scenarios { TestClient, kill, start }
import ../share/rationing { day }
import ./counter { hand_out_all, parcels }
import ./cupboard
import ./main { play }
import ./orders { lines_of, order_treat }
import ./season { move_flight }
import ./station { Station, open_station, open_week, wait_days }
import ./stock { count_shelf }
import ./tastes

type Member = Int where 0 <= it < 3
type Few = Int where 0 <= it <= 9

type Step =
  | order(Member, Few)
  | order_all(Member)
  | set_wanted(Member, Bool)
  | hand_out
  | cancel_all
  | recount(spare: u8)
  | move_flight(Few)
  | open_after(days: Few)
  | restart

// This follows the fudge. Days are counted from the first Monday.
data Model {
  today: Int = 0,
  flight: Int = 70,
  opened: Int = 0,
  shelf: Int = 100,
  waiting: Int = 0,
  wants: List<Bool> = [true, true, true],
  allowance: List<Int> = [3, 3, 3],
  ordered: List<Int> = [0, 0, 0],
  collected: List<Int> = [0, 0, 0],
}

// Everyone would have to sign in again after this.
const last_day = 29

test "the server agrees with a plain model of the winter" (steps: [Step; 24]) with scenarios {
  set_time_limit(10m)
  play(() => {
    Station { keeper, ann, bo, fudge, .. } = open_station()
    crew = [keeper, ann, bo]
    var model = Model {}
    for step in steps {
      model.take_step(step, crew, fudge)
      model.compare(crew, fudge)
    }
  })
}

fn Model.compare(self, crew: [TestClient], fudge: Str) {
  treat = crew[1].send(Server.cupboard.story(fudge)).treat
  expect treat.on_shelf == @shelf and treat.set_aside == @waiting

  // No count here finds too little, so the shelf always covers what's been promised.
  expect treat.short_by == 0
  for i, member in crew {
    line = lines_of(member).first_where(it => it.treat_id == fudge)
    expect (line?.allowance else 0) == @allowance[i] and (line?.ordered else 0) == @ordered[i]
  }
}

fn Model.take_step(edit self, step: Step, crew: [TestClient], fudge: Str) {
  keeper = crew[0]
  match step {
    :order(who, quantity) => @order(crew[who], who, fudge, quantity)
    :order_all(who) => @order(crew[who], who, fudge, @allowance[who])
    :set_wanted(who, is_wanted) => {
      crew[who].send(Server.tastes.set_wanted(fudge, is_wanted))
      @wants[who] = is_wanted
    }
    :hand_out => {
      hand_out_all(keeper)
      (@shelf, @waiting, @collected) = (@shelf - @waiting, 0, @ordered)
    }
    :cancel_all => {
      for parcel in parcels(keeper) { keeper.send(Server.counter.cancel(Seen.of(parcel))) }
      (@waiting, @ordered) = (0, @collected)
    }
    :recount(spare) => {
      @shelf = @waiting + @allowance.sum() - @ordered.sum() + spare
      count_shelf(keeper, fudge, @shelf)
    }
    :move_flight(few) => {
      @flight = @today + 1 + few * 3
      move_flight(keeper, "{day("2027-03-01").plus_days(@flight) else panic("that's this year")}")
    }
    :open_after(days) => @open_after(keeper, min(days, last_day - @today))
    :restart => {
      kill()
      start([])
    }
  }
}

fn Model.order(edit self, member: TestClient, who: Member, fudge: Str, quantity: Int) {
  is_refused = order_treat(member, fudge, quantity) fails _
  expect is_refused == (quantity > @allowance[who] or quantity < @collected[who])
  if is_refused { return }
  @waiting += quantity - @ordered[who]
  @ordered[who] = quantity
}

fn Model.open_after(edit self, keeper: TestClient, days: Int) {
  wait_days(days)
  @today += days
  is_refused = open_week(keeper) fails _
  expect is_refused == (@today / 7 == @opened / 7 or @today >= @flight)
  if is_refused { return }

  // Deal one to each person for each week, for as long as there's enough to go round.
  round = ((@flight - 1) / 7 - @today / 7 + 1) * @wants.count(it => it)
  var dealt = 0
  while round > 0 and (dealt + 1) * round <= @shelf - @waiting { dealt += 1 }
  @allowance = @wants.map(wants_it => if wants_it { dealt } else { 0 })
  (@opened, @ordered, @collected) = (@today, [0, 0, 0], [0, 0, 0])
}
