// How much of each subaward has earned overhead so far. One of these lasts for the whole grant.
import ./money { Amount }

pub type Allowances { used: Map<Text, Amount> = Map() }

pub fn Allowances.new() -> Allowances { Allowances {} }

pub fn Allowances.used_by(self, subaward: Str) -> Amount { @used.get(subaward) else 0 }

// Returns how much of the next `amount` of a subaward is eligible. Call it in date order.
pub fn Allowances.spend(edit self, subaward: Str, amount: Amount, threshold: Amount) -> Amount {
  require @used_by(subaward) <= threshold
  claim result == min(amount, threshold - (old self).used_by(subaward))
  claim @used_by(subaward) == (old self).used_by(subaward) + result
  claim every other: Text {
    other == subaward or @used_by(other) == (old self).used_by(other)
  }

  used = @used_by(subaward)
  eligible = min(amount, threshold - used)
  @used[subaward] = used + eligible
  eligible
}
