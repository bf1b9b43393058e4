// Catch-up from rafts and boats that have little to spare.
import server/scenarios { run_command, write_file }
import ./day { Day, Owner }
import ./plan { plan_day }
import ./standing { Standing }
import ./tests/samples { date_of, day_for_owners, standing_of }
import ./tests/tool { Files, output_of, with_tool }

const planning = "plan day --standing standing"

// The order takes all that the three boats can bring in a day.
fn one_trip_each() -> Day {
  var day = day_for_owners(["Ana", "Brais", "Carme"], 12_000)
  for name in day.owners.keys() { day.owners[name].daily_kg = 4000 }
  day
}

fn six_days_closed() -> Standing { standing_of([0, 24_000, 24_000], owed: [24_000]) }

test "a catch-up load is cut to leave a worthwhile load in the boat's day" with scenarios {
  with_tool(Files { day: one_trip_each(), standing: six_days_closed() }, () => {
    expect output_of(planning) == """
      Harvest list for 2027-09-01
      Order  Buyer    Owner  Raft  Zone  Grade   Turn        kg
      601    Cannery  Ana    R1    A     medium  catch-up  2500
      601    Cannery  Ana    R1    A     medium  ordinary  1500
      601    Cannery  Brais  R2    B     medium  ordinary  4000
      601    Cannery  Carme  R3    C     medium  ordinary  4000

      Catch-up took 2500 kg of the 3000 kg allowed

      Standing for tomorrow, next in line first
      Owner  Rafts   Sold  Declined   Owed  Per raft
      Ana        1   4000         0  21500     25500
      Brais      1  28000         0      0     28000
      Carme      1  28000         0      0     28000

      """
  })
}

test "a catch-up load is cut to leave a worthwhile load on the raft" with scenarios {
  var day = day_for_owners(["Ana", "Brais", "Carme"], 12_000)
  for name in day.rafts.keys() { day.rafts[name].stock_kg = 4000 }
  standing = standing_of([0, 4000, 4000], owed: [4000])
  with_tool(Files { day, standing }, () => {
    expect output_of(planning) == """
      Harvest list for 2027-09-01
      Order  Buyer    Owner  Raft  Zone  Grade   Turn        kg
      601    Cannery  Ana    R1    A     medium  catch-up  2500
      601    Cannery  Ana    R1    A     medium  ordinary  1500
      601    Cannery  Brais  R2    B     medium  ordinary  4000
      601    Cannery  Carme  R3    C     medium  ordinary  4000

      Catch-up took 2500 kg of the 3000 kg allowed

      Standing for tomorrow, next in line first
      Owner  Rafts  Sold  Declined  Owed  Per raft
      Ana        1  4000         0  1500      5500
      Brais      1  8000         0     0      8000
      Carme      1  8000         0     0      8000

      """
  })
}

test "a load that can't be cut is offered whole, or waits and holds up nobody" with scenarios {
  var day = day_for_owners(["Ana", "Brais", "Carme", "Dora"], 18_000)
  for name in ["Ana", "Brais"] { day.owners[name] = Owner { boat_kg: 2500, daily_kg: 2500 } }
  standing = standing_of([0, 1000, 2000, 8000], owed: [2000, 7000, 6000])
  with_tool(Files { day, standing }, () => {
    expect output_of(planning) == """
      Harvest list for 2027-09-01
      Order  Buyer    Owner  Raft  Zone  Grade   Turn        kg
      601    Cannery  Ana    R1    A     medium  catch-up  2500
      601    Cannery  Carme  R3    C     medium  catch-up  2000
      601    Cannery  Brais  R2    B     medium  ordinary  2500
      601    Cannery  Carme  R3    C     medium  ordinary  4000
      601    Cannery  Dora   R4    D     medium  ordinary  4000
      601    Cannery  Carme  R3    C     medium  ordinary  3000

      Catch-up took 4500 kg of the 4500 kg allowed

      Standing for tomorrow, next in line first
      Owner  Rafts   Sold  Declined  Owed  Per raft
      Ana        1   2500         0     0      2500
      Brais      1   3500         0  7000     10500
      Dora       1  12000         0     0     12000
      Carme      1  11000         0  4000     15000

      """
  })
}

test "day after day, catching up costs neither the owner nor the buyer" {
  var standing = six_days_closed()
  for date in 1..=8 {
    plan = plan_day(Day { ..one_trip_each(), date: date_of(9, date) }, standing)
    standing = plan.tomorrow
    expect plan.list.unfilled_kg.is_empty()
    expect standing.accounts["Ana"].sold_kg == 4000 * date
  }
}
