// Where the winter stands, and when the first flight is expected.
import calls { Edit }
import time { Date }
import server/backend { Now, ServerZone, Staff, Tx, User }
import ./state { State }

// A flight that's further off than this is surely a mistyped year.
const max_days_to_flight = 731

// `week` is 0 until the first one opens.
pub data Season {
  today: Date,
  first_flight: Date?,
  began_on: Date?,
  week: Int,
  is_next_week_due: Bool,
}

export query get(_: User, db: State, now: Now, zone: ServerZone) -> Season {
  today = zone.to_local(now).date
  Season {
    today,
    first_flight: db.first_flight,
    began_on: db.weeks.get(1)?.opened_on,
    week: db.week,
    is_next_week_due: db.week > 0 and not db.has_opened_week_of(today),
  }
}

export mutation set_flight(
  _: Staff,
  edit db: State,
  edit tx: Tx,
  zone: ServerZone,
  change: Edit<Date?>,
) -> Date? {
  first_flight =
    change.over(db.first_flight) else fail calls.invalid("Enter the date of the first flight.")
  days_away = first_flight.day_number() - zone.to_local(tx.now).date.day_number()
  if days_away <= 0 {
    fail calls.invalid("The first flight has to be after today.")
  }

  if days_away > max_days_to_flight {
    fail calls.invalid("That's more than two years away. Check the year.")
  }

  db.first_flight = first_flight
  first_flight
}
