// Amounts of money, and the two ways in which a percentage meets them: sharing an amount out, and
// finding how much can be shared before a share fills the room that a limit has left.

pub type Dollars = Decimal(2)
pub type Money = Dollars where it >= 0

pub type Hundredths = Decimal(2)
pub type Percent = Hundredths where 0 <= it <= 100

// 100%, in a Percent's units.
pub const whole = 10_000

pub data Shares { family: Money, plan: Money }

// Whether `share` is that percentage of `amount`, to the nearest cent.
spec fn is_nearest_cent(share: Money, percent: Percent, amount: Money) -> Bool {
  -whole <= 2 * (share.units * whole - amount.units * percent.units) <= whole
}

// The same, where a half cent goes up. Just one share meets this.
pub spec fn is_rounded_half_up(share: Money, percent: Percent, amount: Money) -> Bool {
  -whole < 2 * (share.units * whole - amount.units * percent.units) <= whole
}

// Only the family's share is rounded. The plan pays the rest, so no cent is made or lost.
pub fn share_out(amount: Money, family_percent: Percent) -> Shares {
  claim result.family + result.plan == amount
  claim is_rounded_half_up(result.family, family_percent, amount)
  claim is_nearest_cent(result.plan, 100 - family_percent, amount)

  family = amount.mul_div(family_percent.units, whole, :half_up) else never
  Shares { family, plan: amount - family }
}

// Whether `percent` of `portion` uses up `room` cents more than half a cent before the portion
// ends. With no room, any portion is too much.
pub spec fn is_past_filling(portion: Money, percent: Percent, room: Int) -> Bool {
  if room == 0 { portion > 0 } else { (2 * portion.units - 1) * percent.units > 2 * room * whole }
}

// Whether `percent` of `portion` uses up `room` cents within half a cent of the portion's end.
pub spec fn is_filling_point(portion: Money, percent: Percent, room: Int) -> Bool {
  not is_past_filling(portion, percent, room)
    and (room == 0 or (2 * portion.units + 1) * percent.units > 2 * room * whole)
}

// Returns the part of `amount` that passes before `percent` of it has used up `room`, to the
// nearest cent. That's all of it if the room is never used up, and nothing if there's no room.
pub fn portion_that_fits(amount: Money, percent: Percent, room: Money) -> Money {
  claim result <= amount and not is_past_filling(result, percent, room.units)
  claim result == amount or is_filling_point(result, percent, room.units)

  if room == 0 { return 0 }

  // At 0% the room is never used up, and nor is it if that would take more than any amount.
  filling_point = room.mul_div(whole, percent.units, :half_up) else return amount
  min(amount, filling_point)
}

// As in $1,250.00.
pub fn show(amount: Money) -> Text { "${amount.text().with_commas()}" }
