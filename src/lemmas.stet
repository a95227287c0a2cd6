// Facts that the worksheet's proofs need. Nothing here is a rule, and none of it runs.
part of worksheet

proof fn covered_item_has_a_price(policy: Policy, item: Item, period: Period) {
  require policy.governs(period)
  claim if has_terms_for(policy, item) { can_price(policy, item, period) }

  day = max(item.dates.first, period.dates.first)
  prove if day <= period.dates.last { policy.terms_on(day) == period.terms }
}
