import ./day { Mistake }

fn sale(owner: Str, kg: Kg) -> Sale { Sale { owner, kg } }

test "past sales add up for each owner" {
  standing = Standing.empty()
    .with_sales([sale("Ana", 500), sale("Brais", 0), sale("Ana", 700)])
    .with_sales([sale("Ana", 1)])
  expect standing.accounts
    == Map.of_pairs([("Ana", Account { sold_kg: 1201 }), ("Brais", Account {})])
}

test "a second spelling doesn't open a second account" {
  expect Standing.empty().with_sales([sale("Ana", 1), sale("ANA", 1)]) fails Mistake.repeated_name(
    "ANA"
  )
}

test "a total that can't be kept exactly is refused" {
  expect Standing.empty()
    .with_sales([sale("Ana", (1 << 53) - 1), sale("Ana", 1)]) fails TooManyKilograms {}
}

test "a fraction of a kilogram per raft decides who is behind" {
  expect PerRaft { kg: 1000, rafts: 3 }.is_behind(PerRaft { kg: 667, rafts: 2 })
  expect not PerRaft { kg: 1000, rafts: 2 }.is_behind(PerRaft { kg: 500, rafts: 1 })
}

test "a standing reads back as it was written" (standing: Standing) {
  expect json.decode_strict<Standing>(json.encode(standing)) == standing
}
