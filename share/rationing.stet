// The arithmetic of allowances.
import json { Json }
import time { Date }

// The week's Monday, as a day number.
pub fn week_start(day: Date) -> Int {
  claim day.day_number() - 7 < result <= day.day_number()

  // Day 4 was Monday, January 5, 1970.
  claim (result - 4).floor_mod(7) == 0

  day.day_number() - (day.day_number() + 3).floor_mod(7)
}

// The Monday that's `weeks` weeks after the one that began `day`'s week.
pub fn monday_after(day: Date, weeks: Int) -> Date {
  Date.from_day_number(week_start(day) + 7 * weeks)
}

// Counts the week that `today` is in, and each later one that begins before the flight.
pub fn weeks_left(today: Date, first_flight: Date) -> Size {
  claim (result == 0) == (first_flight.day_number() <= today.day_number())

  // The weeks reach the flight, and one week fewer wouldn't.
  claim if result > 0 {
    week_start(today) + 7 * (result - 1)
      < first_flight.day_number()
      <= week_start(today) + 7 * result
  }

  if first_flight.day_number() <= today.day_number() { return 0 }
  (first_flight.day_number() - week_start(today) + 6) / 7
}

// What each of `takers` people may have in a week, if `stock` has to last for `weeks`.
pub fn allowance(stock: Size, weeks: Size, takers: Size) -> Size {
  // The stock lasts even if everyone takes all of their allowance in every week.
  claim result * takers * weeks <= stock

  // It wouldn't if they each had one more.
  claim if weeks > 0 and takers > 0 { (result + 1) * takers * weeks > stock } else { result == 0 }

  if weeks == 0 or takers == 0 { return 0 }
  stock / weeks / takers
}

// How one treat is divided in one week. `by_turns` is the treat's setting as that week opened.
pub data Share { stock: Size, weeks_left: Size, takers: Size, each: Size, by_turns: Bool = false }
  where each == allowance(stock, weeks_left, takers)

pub Share is Json  // The whole crew may see all of it.

pub fn Share.new(stock: Size, weeks_left: Size, takers: Size, by_turns: Bool = false) -> Share {
  Share { stock, weeks_left, takers, each: allowance(stock, weeks_left, takers), by_turns }
}

// How many of the takers get one unit, while the others get none.
pub fn Share.turns(self) -> Size {
  // There are as many as can be given in every week, if the setting is on and that's not one each.
  claim if @by_turns and @weeks_left > 0 and @stock < @takers * @weeks_left {
    result * @weeks_left <= @stock < (result + 1) * @weeks_left
  } else {
    result == 0
  }

  // Every turn has someone to take it, and never comes on top of an equal allowance.
  claim result == 0 or (result < @takers and @each == 0)

  if not @by_turns or @each > 0 or @takers == 0 or @weeks_left == 0 { return 0 }
  @stock / @weeks_left
}

// The allowance of whoever has this place in the queue for turns. The first place is 0.
pub fn Share.allowance_at(self, place: Size) -> Size {
  if place < @turns() { 1 } else { @each }
}

pub fn Share.total(self) -> Size {
  claim result == @each * @takers + @turns() and result <= @stock

  // The stock lasts even if every allowance and every turn is taken, in every week.
  claim result * @weeks_left <= @stock

  @each * @takers + @turns()
}

// Nobody is worse off next week for what the others order, as long as the flight, the stock and the
// people who want it stay as they are.
pub proof fn orders_never_lower_the_next_allowance(
  stock: Size,
  weeks: Size,
  takers: Size,
  left: Size,
) {
  require weeks > 1 and left >= stock - allowance(stock, weeks, takers) * takers
  claim allowance(left, weeks - 1, takers) >= allowance(stock, weeks, takers)
}
