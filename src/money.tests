expect share_out(500, 20) == Shares { family: 100, plan: 400 }
expect share_out(0.01, 50) == Shares { family: 0.01, plan: 0 }
expect share_out(0.02, 20) == Shares { family: 0, plan: 0.02 }
expect share_out(100, 33.33) == Shares { family: 33.33, plan: 66.67 }

expect portion_that_fits(900, 20, room: 100) == 500
expect portion_that_fits(400, 20, room: 100) == 400
expect portion_that_fits(900, 30, room: 100) == 333.33
expect portion_that_fits(900, 0, room: 100) == 900
expect portion_that_fits(900, 0, room: 0) == 0

expect show(0) == "$0.00"
expect show(1234567.8) == "$1,234,567.80"

test "the largest amount can be shared out and fitted" {
  largest = Dollars.units(Int.max_value())
  expect share_out(largest, 100) == Shares { family: largest, plan: 0 }
  expect portion_that_fits(largest, 0.01, room: largest) == largest
}

test "a portion that's cut short fills the room exactly" (
  amount: Money,
  percent: Percent,
  room: Money,
) {
  portion = portion_that_fits(amount, percent, room)
  for share in [share_out(portion, percent).family, share_out(portion, 100 - percent).plan] {
    expect share == room or (portion == amount and share < room)
  }
}
