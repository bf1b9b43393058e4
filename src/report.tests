import ./day { Decline }
import ./plan { plan_day }
import ./samples { closed, order, raft, sample_day, sold }

test "a report has the loads, what's declined, lost or unfilled, and the standing" {
  var day = sample_day(7000), standing = sold(ana: 8000, brais: 1000)
  day.rafts["A2"] = raft("Ana", "Cangas")
  day.closures.push(closed("Cangas"))
  day.orders["second"] = order(2000, :extra)
  day.declines.push(Decline { owner: "Brais" })
  standing.accounts["Xoán"] = Account { sold_kg: 7 }
  expect report(day, plan_day(day, standing)) == """
    Harvest list for 2027-03-10
    Order  Buyer    Owner  Raft  Zone  Grade   Turn        kg
    first  Cannery  Carme  C1    Bueu  medium  ordinary  4000
    first  Cannery  Carme  C1    Bueu  medium  ordinary  3000

    Catch-up took 0 kg of the 2250 kg allowed

    Declined
    Order  Buyer    Owner  Raft  Zone  Grade   Turn        kg
    first  Cannery  Brais  B1    Bueu  medium  ordinary  3000

    Turns lost to closures
    Owner    kg
    Ana    6000

    Unfilled
    Order   Buyer    Grade    kg
    second  Cannery  extra  2000

    Standing for tomorrow, next in line first
    Owner  Rafts  Sold  Declined  Owed  Per raft
    Brais      1  1000      3000     0      4000
    Ana        2  8000         0  6000      7000
    Carme      1  7000         0     0      7000
    Xoán       0     7         0     0         -

    """
}

test "a day with no loads says so" {
  day = Day { ..sample_day(), closures: [closed("Cangas"), closed("Bueu")] }
  expect report(day, plan_day(day, sold())).starts_with("Harvest list for 2027-03-10\n(none)\n")
}
