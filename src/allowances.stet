// How much each subaward has spent so far. One of these lasts for the whole grant.
import ./money { Amount }

pub type Allowances { spent: Map<Text, Amount> = Map() }

pub fn Allowances.new() -> Allowances { Allowances {} }

pub fn Allowances.spent_by(self, subaward: Str) -> Amount { @spent.get(subaward) else 0 }

// Spending that earned no overhead counts too, since only a subaward's first dollars can earn it.
pub fn Allowances.left_for(self, subaward: Str, threshold: Amount) -> Amount {
  spent = @spent_by(subaward)
  if spent < threshold { threshold - spent } else { 0 }
}

// Returns how much of the next `amount` of a subaward is eligible. Call it in date order.
pub fn Allowances.spend(edit self, subaward: Str, amount: Amount, threshold: Amount) -> Amount {
  claim result.units
    == min(amount.units, max(threshold.units - (old self).spent_by(subaward).units, 0))
  claim @spent_by(subaward) == (old self).spent_by(subaward) + amount
  claim every other: Text {
    other == subaward or @spent_by(other) == (old self).spent_by(other)
  }

  eligible = min(amount, @left_for(subaward, threshold))
  @spent[subaward] = @spent_by(subaward) + amount
  eligible
}
