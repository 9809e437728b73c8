// Where the winter stands, and when the first flight is expected.
import calls { Edit }
import time { Date }
import server/backend { Now, ServerZone, Staff, Tx, User }
import ./state { State }

// A flight that's further off than this is surely a mistyped year.
const max_days_to_flight = 731

pub data Season { today: Date, first_flight: Date? }

export query get(_: User, db: State, now: Now, zone: ServerZone) -> Season {
  Season { today: zone.to_local(now).date, first_flight: db.first_flight }
}

export mutation set_flight(
  _: Staff,
  edit db: State,
  edit tx: Tx,
  zone: ServerZone,
  change: Edit<Date?>,
) -> Date? {
  first_flight =
    change.over(db.first_flight) else fail calls.invalid("Enter the date of the first flight.")
  days_away = first_flight.day_number() - zone.to_local(tx.now).date.day_number()
  if days_away <= 0 {
    fail calls.invalid("The first flight has to be after today.")
  }

  if days_away > max_days_to_flight {
    fail calls.invalid("That's more than two years away. Check the year.")
  }

  db.first_flight = first_flight
  first_flight
}
