# Turns for mussel rafts

A Stet library, with a small command, that shares a day's orders among a mussel cooperative's rafts.
It offers worthwhile boatloads to the owners who are furthest behind per raft, remembers the turns
that closures take from them, and returns the harvest list and the standing for tomorrow.
In the evening it settles that standing by what was really landed, and each season it starts afresh.

## Running it
`stet build` writes the command to tmp/main. In this demo, Ana's waters are closed on Monday, and on
Tuesday she begins to catch up while Carme declines a load.

    tmp/main sales demo/sales.json --save tmp/opening.json
    tmp/main plan demo/monday.json --standing tmp/opening.json --save tmp/after-monday.json
    tmp/main plan demo/tuesday.json --standing tmp/after-monday.json

Tuesday's report begins:

    Harvest list for 2027-03-09
    Order  Buyer    Owner  Raft     Zone      Grade   Turn        kg
    103    Cannery  Ana    Rosa II  Cangas F  medium  catch-up  5500
    103    Cannery  Ana    Rosa II  Cangas F  medium  ordinary  6000
    103    Cannery  Ana    Rosa II  Cangas F  medium  ordinary  6000
    103    Cannery  Brais  Ons      Bueu B    large   ordinary  2500

- `sales` turns past sales into a standing. With `--standing FILE` it adds to one, for a new member
  or a sale outside the rotation. Don't enter a harvest list's loads or the day's weighings, since
  `plan` and `settle` count those.
- `plan` prints the report, or JSON with `--json`. Call the owners from the top of the list. If one
  declines, add that to the day's file and run it again with the same morning's standing. The loads
  above theirs don't change.
- `settle` counts the day by what was landed, [as below](#settling-the-day).
- `season` starts the rotation afresh, [as below](#starting-a-season).
- It exits with 2 for a mistake in the input, and with 3 if it can't save or print.

A day's file has these fields, as in [demo/tuesday.json](demo/tuesday.json). Amounts are whole kilograms.

| Field | Holds |
|-|-|
| `date` | The day of the harvest |
| `min_load_kg` | The smallest load that's worth a trip |
| `catch_up_percent` | The agreed part of the day's orders, from 0 to 100 |
| `zones` | The names of the waters |
| `closures` | Each `zone`, closed `from` one date `through` another, or with no `through` until further notice |
| `owners` | By name: `boat_kg` for one trip, and optionally `daily_kg` for the whole day |
| `rafts` | By name: `owner`, `zone`, `grade` (small, medium, large or extra) and `stock_kg`. **List closed and empty rafts too,** since turns are shared per raft. **Give a closed raft its real stock,** or its owner is owed nothing and takes every load on reopening until level |
| `orders` | By name: `buyer`, the smallest `grade` that they accept, and `kg` |
| `declines` | Optional. Each `owner` who refuses an offer, after taking `after_loads` loads (0 if left out) |

## How turns work
Each owner's account has the kilograms that they've **sold**, **declined** and are **owed**.

- **An ordinary load** goes to the owner with the least of all three per raft, among those who can
  supply it. That's the report's "Per raft".
- **A turn is lost** when a load goes past an owner only because their waters are closed. It's added
  to what they're owed. Its size is how far that load moves the front of the line, times their rafts,
  rounded down to whole kilograms. That may be nothing, and then it isn't listed.
- **A closed owner keeps their lead** over the front of the line, so they may take the first ordinary
  loads when they reopen. The lead is kept only against those who could have supplied the load. It
  may shrink against an owner who couldn't, such as one with the wrong grade or too little stock.
- **Catch-up loads** pay what's owed. They come first in each order until the agreed part is used,
  and go to whoever has sold and declined least per raft. One that would leave the order short by less
  than a worthwhile load waits, so a debt may stay unpaid for as long as all the orders are small.
- **A declined load** counts as if it had been sold, and goes to the next in line.

## Settling the day
Give `settle` the day's file and the morning's standing **as they were when the list went out,** since
it works the list out again. Don't add a noon closure to that file. In the demo, Ana's waters close
before her last trip on Tuesday, and Brais comes in light.

    tmp/main settle demo/tuesday.json --standing tmp/after-monday.json \
      --landed demo/tuesday-landed.json --save tmp/after-tuesday.json --next tmp/wednesday.json

The report begins as follows, and goes on to any remaining lost turns and the standing.

    Landings for 2027-03-09
    Order  Buyer    Owner  Short     Listed  Landed
    103    Cannery  Ana    closure    17500   11200
    103    Cannery  Brais  declined    2500    2400

The [landed file](demo/tuesday-landed.json) is a list of weighings. Each has an `order`, a `raft`, its
`kg` (0 if nothing came) and optionally a `why`, "buyer" or "closure". Each listed order and owner needs one.

- **What was landed is sold,** listed or not. It counts first as the listed catch-up.
- **A shortfall is declined,** unless it has a `why`. Then it's given back, and isn't charged.
- **Giving back can move the line back.** The day's lost turns are then cut to the least rise per raft of
  those who are left lower than planned, which may be nothing.
- `--save` writes the settled standing. Plan tomorrow from that, and not from the one that `plan` saved.
- `--next` writes the next date's file, with the stock that's left and no orders or declines. **Add any
  new closure to it yourself,** since a `why` closes no waters.

## Starting a season
Give `season` the file for the season's first day, and last season's final standing, once that's settled.
It plans nothing, so plan that day afterwards from the new standing. It never replaces a file.

    tmp/main season demo/tuesday.json --standing tmp/after-monday.json --save tmp/new-season.json

- **What was sold and declined is wiped,** so everyone starts level, at 0 if no turns are owed.
- **A new owner gets an account,** and starts level with the rest. An owner who isn't listed keeps
  theirs, with nothing sold or declined. List everyone's rafts, since only those with rafts are leveled.
- **Turns lost to closures are still owed.** They count in "Per raft", so everyone then starts at the most
  that an owner with rafts is owed per raft, rounded up. **"Sold" makes up the difference, and isn't a
  real sale.**

In the demo, Ana is still owed for Monday's closure:

    New season from 2027-03-09

    Standing for tomorrow, next in line first
    Owner  Rafts  Sold  Declined   Owed  Per raft
    Ana        2     0         0  14000      7000
    Brais      1  7000         0      0      7000
    Carme      1  7000         0      0      7000

[NOTES.md](NOTES.md) has the finer rules of turns, of settling and of a new season.

## The library
It does no input or output. `plan_day` in src/plan.stet is the main call, and `Day`, `Standing` and
`Plan` can all be read and written as JSON. From a module in src/:

```stet
import ./day { Day }
import ./plan { plan_day }
import ./standing { Sale, Standing }

pub fn first_morning(day: Day, sales: [Sale]) -> Standing {
  plan = plan_day(day, Standing.empty().with_sales(sales))
  for load in plan.list.loads { Console.print("{load.owner}: {load.kg} kg from {load.raft}") }
  plan.tomorrow
}
```

In src/settle.stet, `settle_day(day, morning, weighings)` returns the landings, the remaining lost
turns and the settled standing, and `next_day(day, weighings)` returns the next date's `Day`.
In src/season.stet, `start_season(day, last_season)` returns the new season's standing.

## What's proved and what's tested
**Proved** of every plan that `plan_day` returns:
- No load comes from closed waters or is below the buyer's grade.
- No raft gives more than its stock, and each order's loads and unfilled kilograms add up to it.
- Every load is worth the trip and fits the boat, and no boat goes over its daily limit.
- An order is only left short if nobody could bring another worthwhile load for it from open waters,
  apart from owners who declined. Nobody declines unless the office entered it.
- Catch-up loads take no more than the agreed part of the day's orders.
- An owner's sold and declined kilograms change by exactly their own loads and declined offers, and
  what they're owed falls only by their own catch-up offers. So an owner whose waters are all closed
  is charged nothing, and is owed no less than before.
- An owner whose waters are all closed doesn't end the day behind anyone whom they began it ahead of
  or level with, if that other owner hasn't declined and could still bring a worthwhile load from an
  open raft that meets every order's grade. The two may end up level, and the other may win the tie.
- Nobody loses more in a day than their closed rafts hold, or than their boat's daily limit if it has
  one. So an owner whose waters are all open loses nothing.

It's also proved that the plan comes from the morning's standing by a series of offers, each of which
keeps these rules from [src/fairness.stet](src/fairness.stet):
- An ordinary offer goes to whoever is furthest behind per raft among those who could supply it, with
  ties broken as in NOTES.md.
- A catch-up offer goes only to an owner who is owed something, and to the one who has had least among
  those who could supply it. If the order has no room for two worthwhile loads, they're only those
  whose catch-up would fill it. It comes off what they're owed, whether it's taken or declined.
- An order's ordinary offers don't begin while anyone could supply catch-up for it, apart from an
  owner whose own catch-up load would leave it short by less than a worthwhile load.
- An offer is the most that its raft may bring in one trip, or is trimmed to leave one worthwhile load.
- A turn is lost by exactly those whom an ordinary load passes over because their waters are closed.
  Its size is as given above, up to the daily limit by their closed stock and their boat.
- No offer shrinks another owner's lead over the front of the line, which is the least exact
  "Per raft" among those who could have supplied it.

The plan doesn't record where the declined offers fell among the loads, or which load cost which turn.
So that proof says that there is such a series, with exactly the plan's loads, declines and totals.

Three more things are proved. `plan_day` always ends. It refuses a day with a slip in its names or
closures, a day that's already counted, and an owner with no account or with two spellings in the
standing. Otherwise it refuses only by saying that a total is too large. And past sales add to what
their owners have sold, and change no other amount.

**Proved** of every settlement that `settle_day` returns:
- Each owner's sales rise by exactly what their rafts landed.
- If each owner lands what they were listed for each order, the standing is exactly the plan's.
- The accounts and lost turns are exactly those that the rules for settling give, as they're written in
  [src/reckoning.stet](src/reckoning.stet), from the right totals for each order and owner.
- An owner who has a `why` for every shortfall has declined only what they declined in the plan. Apart
  from lost turns that are struck off, their debt falls by no more than they landed or declined there.
- Apart from lost turns that are struck off, no debt falls by more than the catch-up that the plan
  listed or that was declined in it.
- An owner whose waters were all closed has a lead over each other owner with rafts that's at least the
  smaller of the morning's and the plan's, or is short of it by under a kilogram of that other's account.

It's proved that `settle_day` refuses whatever `plan_day` does, a weighing with an unknown order or raft,
from closed waters or below the grade, a listed order and owner with no weighing, and both kinds of `why`.
Otherwise it refuses only by saying that a total is too large. And the day that `next_day` returns has the
next date, no orders or declines, each raft's stock less what it landed, down to 0, and no other change.

**Proved** of every standing that `start_season` returns:
- It has every old account, one for each of the day's owners, and no others.
- It keeps the last counted day, so `plan_day` returns no plan from it for that day or an earlier one.
- Everyone is owed exactly what they were, and has declined nothing. Those with no rafts have sold nothing.
- Everyone with rafts has exactly the same "Per raft", which is the least whole number that has room for what
  each of them is owed. If none of them is owed anything, nobody has sold anything.
- Starting the same season again from it isn't refused, and gives the same accounts and last day.

It's proved that `start_season` refuses a day with a slip in its names or closures, a day that's already
counted, and two spellings among the accounts and the new owners. Otherwise it refuses only by saying that
a total is too large.

The proofs stop at the library, and don't rule out a panic.

**Only tested:** that a day whose totals fit is planned and settled without a refusal or a panic, the order in
which orders are filled, which of an owner's rafts supplies a load, whether a load that would leave a
small remainder is trimmed, that debts are paid off in the end if the orders are large enough, which
past sales are refused, the order of the landings, what a refusal names, when `next_day` refuses,
that a season whose totals fit is started, and last season's lost turns are then made up on top of a fair share,
how long a day takes, reading and saving files, the reports and the command.
The tests compare random days and evenings with plain models, at small and huge amounts, follow a lead through
random closures, follow a 120-day season, and audit a closure and a reopening for 3,300 rafts, where a
day takes about half a second, even with ten years of old closures in its file. Settling that day
with 100,000 weighings takes about as long. They also compare random new seasons with a plain model, and
start one for those 3,300 rafts.

**Checked as it runs:** the ranges of the input's numbers, and that no total grows too large.
