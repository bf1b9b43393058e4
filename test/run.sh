#!/bin/sh
# Takes the built program, $PROGRAM, from past sales through two days. It runs in an empty folder.
set -eu

write_day() {
  cat > day.json <<END
{
  "date": "$1", "min_load_kg": 1000, "catch_up_percent": 25,
  "zones": ["Cangas", "Bueu"], "closures": $2,
  "owners": {"Ana": {"boat_kg": 4000}, "Brais": {"boat_kg": 4000}},
  "rafts": {
    "A1": {"owner": "Ana", "zone": "Cangas", "grade": "large", "stock_kg": 20000},
    "B1": {"owner": "Brais", "zone": "Bueu", "grade": "medium", "stock_kg": 20000}
  },
  "orders": {"17": {"buyer": "Cannery", "grade": "medium", "kg": 8000}}
}
END
}

expect_loads() {
  actual=$(awk '$2 == "Cannery" { $1 = $2 = $4 = $5 = $6 = ""; print }' out | xargs)
  [ "$actual" = "$1" ] || { echo "expected the loads $1, but got:"; cat out; exit 1; }
}

echo '[{"owner": "Ana", "kg": 0}, {"owner": "Brais", "kg": 100}]' > sales.json
"$PROGRAM" sales sales.json --save monday.json

write_day 2027-03-08 '[{"zone": "Cangas", "from": "2027-03-08"}]'
"$PROGRAM" plan day.json --standing monday.json --save tuesday.json > out
expect_loads 'Brais ordinary 4000 Brais ordinary 4000'

write_day 2027-03-09 '[]'
"$PROGRAM" plan day.json --standing tuesday.json --save wednesday.json > out
expect_loads 'Ana catch-up 2000 Ana ordinary 4000 Brais ordinary 2000'

code=0
"$PROGRAM" plan day.json --standing wednesday.json 2> err || code=$?
[ "$code" = 2 ]
grep -q 'already counts the harvest of 2027-03-09' err
