// Dividing the cupboard for a week.
import fields
import server/backend { Now, ServerZone, Staff }
import ../share/goods { Details }
import ../share/rationing { Share }
import ./state { State, Treat }
import ./tastes

pub data PlannedShare { key id: Text, details: Details, share: Share }

pub PlannedShare is fields.Fields

// What the next week would give everyone, as things stand.
pub data Plan { shares: List<PlannedShare> }

export query plan(_: Staff, db: State, now: Now, zone: ServerZone) -> Plan {
  weeks_left = db.weeks_left(zone.to_local(now).date)
  Plan {
    shares: db.treats.all().to_list().map(((id, treat)) => PlannedShare {
      id,
      details: treat.details,
      share: divide(db, id, treat, weeks_left),
    }),
  }
}

fn divide(db: State, id: Str, treat: Treat, weeks_left: Size) -> Share {
  Share(treat.on_shelf, weeks_left, tastes.takers(db, id).size)
}
