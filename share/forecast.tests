import ./rationing { day }

fn outlook(stock: Size, weeks_left: Size, takers: Size, recent: Pace? = none) -> Outlook {
  Outlook { monday: day("2027-03-01"), stock, weeks_left, takers, recent }
}

test "what rounding leaves over raises the last weeks' allowances" {
  expect outlook(32, 4, 3).full_shares().map(share => share.each) == [2, 2, 3, 3]
}

test "a treat lasts for as many whole weeks as the crew's pace allows" {
  expect outlook(100, 10, 3).verdict() == :lasts(11)
  expect outlook(100, 10, 3, recent: Pace { ordered: 15, weeks: 2 }).verdict() == :lasts(13)
  expect outlook(100, 10, 3, recent: Pace { ordered: 15, weeks: 2 }).left_at_pace(3) == 77

  steady = outlook(100, 10, 3, recent: Pace { ordered: 40, weeks: 4 })
  expect steady.verdict() == :lasts(10) and steady.delayed_by(1).verdict() == :falls_short(10)
  expect steady.left_at_pace(11) == 0
}

test "a treat that isn't being used up gets a reason in place of a date" {
  expect outlook(0, 10, 3).verdict() is :spent
  expect outlook(100, 0, 3).verdict() is :no_weeks_left
  expect outlook(100, 10, 0).verdict() is :unwanted
  expect outlook(2, 10, 3).verdict() is :too_few
  expect outlook(100, 10, 3, recent: Pace { ordered: 0, weeks: 4 }).verdict() is :untouched
}

test "a scarce treat is saved until the first week in which it has an allowance" (
  stock: u8,
  weeks: u8,
  takers: u8,
) {
  scarce = outlook(stock, weeks, takers)
  first = scarce.full_shares().find_where(share => share.each > 0)
  match scarce.verdict() {
    :saved_for(wait) => expect wait > 0 and first == wait
    :spent | :no_weeks_left | :unwanted | :too_few => expect first is none
    else => expect first == 0
  }
}

test "full allowances never go down, and leave less than one each" (
  stock: u16,
  weeks: u8,
  takers: u8,
) {
  shares = outlook(stock, Int(weeks) + 1, Int(takers) + 1).full_shares()
  allowances = shares.map(share => share.each)
  expect allowances == allowances.sorted()
  expect 0 <= Int(stock) - shares.sum(share => share.total()) <= takers
}
