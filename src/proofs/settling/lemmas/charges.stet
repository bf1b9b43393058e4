// What the charges hold as they're added up.
part of charge

// Each account has a charge, which counts just these declined offers and landings.
pub spec fn are_the_charges(
  charges: Map<Text, Charge>,
  morning: Standing,
  plan: Plan,
  declined: [Load],
  landings: [Landing],
) -> Bool {
  (every owner: Text { charges.has(owner) == morning.accounts.has(owner) })
    and every owner, charge in charges {
      charge.planned_paid_kg == taken_off_kg(morning, plan, owner)
        and charge.planned_rise_kg
          == total_kg(plan.tomorrow.accounts.get(owner) else Account {})
            - total_kg(morning.accounts.get(owner) else Account {})
            - (plan.list.lost_kg.get(owner) else 0)
        and charge.sold_kg == landed_kg(landings, owner)
        and charge.declined_kg == kg_of_owner(declined, owner) + unexplained_kg(landings, owner)
        and charge.catch_up_kg
          == catch_up_kg_of_owner(declined, owner) + counted_catch_up_kg(landings, owner)
    }
}
