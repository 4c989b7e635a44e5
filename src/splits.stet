// A bill once it has been split between the family and the plan.
import ./families { Bill }
import ./ledger { Part }
import ./money { Money }

// A bill and its parts, one for each stage.
pub type Split { pub readonly bill: Bill, pub readonly parts: List<Part> }
  // The family's and the plan's shares add up to the bill exactly.
  claim @parts.sum(part => part.shares.family) + @parts.sum(part => part.shares.plan)
    == @bill.amount

pub fn Split.new(take bill: Bill, take parts: List<Part>) -> Split {
  proved require parts.sum(part => part.shares.family) + parts.sum(part => part.shares.plan)
    == bill.amount
  claim result.bill == bill and result.parts == parts

  Split { bill, parts }
}

pub fn Split.family_pays(self) -> Money {
  claim result.units == @family_cents()

  @parts.sum(part => part.shares.family)
}

pub fn Split.plan_pays(self) -> Money {
  claim result.units == @bill.amount.units - @family_cents()

  @parts.sum(part => part.shares.plan)
}

// The rest of this file gives the terms that the claims use.

pub spec fn Split.family_cents(self) -> Int { @parts.sum(part => part.shares.family.units) }
