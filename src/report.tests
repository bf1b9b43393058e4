import ./day { Decline }
import ./plan { plan_day }
import ./settle { settle_day }
import ./tests/samples { order, raft, sample_day, standing_of, weighed, with_closed }

test "a report has the loads, what's declined, lost or unfilled, and the standing" {
  var day = with_closed(sample_day(7000), "Cangas"), standing = standing_of([8000, 1000, 0])
  day.rafts["A2"] = raft("Ana", "Cangas")
  day.orders["second"] = order(2000, :extra)
  day.declines.push(Decline { owner: "Brais" })
  standing.accounts["Xoán"] = Account { sold_kg: 7 }
  expect report(day, plan_day(day, standing)) == """
    Harvest list for 2027-03-10
    Order  Buyer    Owner  Raft  Zone  Grade   Turn        kg
    first  Cannery  Carme  C1    Bueu  medium  ordinary  4000
    first  Cannery  Carme  C1    Bueu  medium  ordinary  3000

    Catch-up took 0 kg of the 2250 kg allowed

    Declined
    Order  Buyer    Owner  Raft  Zone  Grade   Turn        kg
    first  Cannery  Brais  B1    Bueu  medium  ordinary  3000

    Turns lost to closures
    Owner    kg
    Ana    6000

    Unfilled
    Order   Buyer    Grade    kg
    second  Cannery  extra  2000

    Standing for tomorrow, next in line first
    Owner  Rafts  Sold  Declined  Owed  Per raft
    Brais      1  1000      3000     0      4000
    Ana        2  8000         0  6000      7000
    Carme      1  7000         0     0      7000
    Xoán       0     7         0     0         -

    """
}

test "a standing shows what's carried, and leaves it out of each owner's place" {
  var standing = standing_of([500, 700, 500])
  standing.accounts["Carme"] = Account { sold_kg: 2500, owed_kg: 6000, carried_kg: 8000 }
  expect standing_table(sample_day(), standing) == """
    Owner  Rafts  Sold  Declined  Owed  Carried  Per raft
    Carme      1  2500         0  6000     8000       500
    Ana        1   500         0     0        0       500
    Brais      1   700         0     0        0       700

    """
}

test "a carried amount is shown even if it's paid off, and its owner has no rafts" {
  var standing = standing_of()
  standing.accounts["Xoán"] = Account { sold_kg: 1, carried_kg: 1 }
  expect standing_table(sample_day(), standing).contains("Owed  Carried  Per raft")
}

test "a day with no loads says so" {
  day = with_closed(with_closed(sample_day(), "Cangas"), "Bueu")
  expect report(day, plan_day(day, standing_of()))
    .starts_with("Harvest list for 2027-03-10\n(none)\n")
}

test "a report of landings has what's short and why, the remaining lost turns, and the standing" {
  day = with_closed(sample_day(8000), "Cangas")
  settlement = settle_day(day, standing_of(), [weighed("C1", 3999), weighed("B1", 500, :closure)])
  expect landings_report(day, settlement) == """
    Landings for 2027-03-10
    Order  Buyer    Owner  Short     Listed  Landed
    first  Cannery  Carme  declined    4000    3999
    first  Cannery  Brais  closure     4000     500

    Turns lost to closures
    Owner   kg
    Ana    500

    Standing for tomorrow, next in line first
    Owner  Rafts  Sold  Declined  Owed  Per raft
    Ana        1     0         0   500       500
    Brais      1   500         0     0       500
    Carme      1  3999         1     0      4000

    """
}

test "a day with no weighings says so" {
  day = Day { ..sample_day(), orders: Map() }
  expect landings_report(day, settle_day(day, standing_of(), []))
    .starts_with("Landings for 2027-03-10\n(none)\n\nStanding for tomorrow")
}
