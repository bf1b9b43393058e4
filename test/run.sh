#!/bin/sh
# Takes the built program, $PROGRAM, from past sales through two days to a new season. It runs in an
# empty folder.
set -eu

write_day() {
  cat > day.json <<END
{
  "date": "$1", "min_load_kg": 1000, "catch_up_percent": 25,
  "zones": ["Cangas", "Bueu"], "closures": $2,
  "owners": {"Ana": {"boat_kg": 4000}, "Brais": {"boat_kg": 4000}},
  "rafts": {
    "A1": {"owner": "Ana", "zone": "Cangas", "grade": "large", "stock_kg": 20000},
    "B1": {"owner": "Brais", "zone": "Bueu", "grade": "medium", "stock_kg": 20000}
  },
  "orders": {"17": {"buyer": "Cannery", "grade": "medium", "kg": 8000}}
}
END
}

# Takes the exit code that's expected, and then the program's arguments. Complaints go to err.
expect_exit() {
  wanted=$1 code=0
  shift
  "$PROGRAM" "$@" 2> err || code=$?
  [ "$code" = "$wanted" ] || { echo "$* exited with $code" >&2; cat err >&2; exit 1; }
}

expect_loads() {
  actual=$(awk '$2 == "Cannery" { $1 = $2 = $4 = $5 = $6 = ""; print }' out | xargs)
  [ "$actual" = "$1" ] || { echo "expected the loads $1, but got:"; cat out; exit 1; }
}

echo '[{"owner": "Ana", "kg": 0}, {"owner": "Brais", "kg": 100}]' > sales.json
"$PROGRAM" sales sales.json --save monday.json

write_day 2027-03-08 '[{"zone": "Cangas", "from": "2027-03-08"}]'
"$PROGRAM" plan day.json --standing monday.json --save tuesday.json > out
expect_loads 'Brais ordinary 4000 Brais ordinary 4000'

write_day 2027-03-09 '[]'
"$PROGRAM" plan day.json --standing tuesday.json --save wednesday.json > out
expect_loads 'Ana catch-up 2000 Ana ordinary 4000 Brais ordinary 2000'

expect_exit 2 plan day.json --standing wednesday.json
grep -q 'already counts the harvest of 2027-03-09' err

# Tuesday's boats came in light.
echo '[{"order": "17", "raft": "A1", "kg": 500, "why": "buyer"}, {"order": "17", "raft": "B1", "kg": 0}]' \
  > landed.json
settling='settle day.json --standing tuesday.json --landed landed.json'

# One output may be a link to where the other is about to be saved.
ln -s evening.json link
expect_exit 2 $settling --save evening.json --next link
expect_exit 2 $settling --save link --next evening.json
[ ! -e evening.json ]

if [ -e /dev/full ]; then expect_exit 3 $settling > /dev/full; fi

expect_exit 0 $settling --save link --next next.json > out
grep -q '^17  *Cannery  Ana  *buyer  *6000  *500$' out
grep -q '"stock_kg": 19500' next.json
"$PROGRAM" plan next.json --standing evening.json | grep -q 'Harvest list for 2027-03-10'

starting='season next.json --standing evening.json'

# A new season doesn't replace the old one's record through a link.
cp evening.json record.json
expect_exit 3 $starting --save link
cmp evening.json record.json

expect_exit 3 $starting --save missing/season.json > out
[ ! -s out ]

expect_exit 0 $starting --save season.json > out
grep -q '^New season from 2027-03-10$' out

# The standing is saved before it's printed.
if [ -e /dev/full ]; then
  expect_exit 3 $starting --save unprinted.json > /dev/full
  cmp season.json unprinted.json
fi
