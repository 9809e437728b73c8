import server/scenarios { TestClient }
import ./account { signed_in }
import ./main { play }
import ./orders { order_treat }
import ./station { Station, open_station, open_week, wait_days }
import ./stock { count_shelf }

with scenarios

fn listing(member: TestClient, id: Str) -> ListedTreat {
  member.send(Server.cupboard.story(id)).treat
}

test "a forecast leaves out the week's allowances until that week is over" {
  play(() => {
    Station { ann, fudge, .. } = open_station()
    order_treat(ann, fudge, 2)
    during = listing(ann, fudge).outlook
    expect during.stock == 91 and during.weeks_left == 9 and during.recent is none

    wait_days(9)
    expect listing(ann, fudge).outlook == Outlook { ..during, stock: 98 }
  })
}

test "the crew's pace comes from the last four finished weeks" {
  play(() => {
    fudge = open_station().fudge
    for quantity in [3, 1, 0, 2, 2] {
      order_treat(signed_in("ann"), fudge, quantity)
      wait_days(7)
      open_week(signed_in("admin"))
    }

    order_treat(signed_in("ann"), fudge, 3)
    expect listing(signed_in("bo"), fudge).outlook.recent == Pace { ordered: 5, weeks: 4 }
  })
}

test "a treat is short by what's been promised and isn't on the shelf" {
  play(() => {
    Station { keeper, ann, fudge, .. } = open_station()
    order_treat(ann, fudge, 2)
    count_shelf(keeper, fudge, 9)
    expect listing(ann, fudge).short_by == 0
    count_shelf(keeper, fudge, 1)
    expect listing(ann, fudge).short_by == 8
  })
}
