# Turns for mussel rafts

A Stet library, with a small command, that shares a day's orders among a mussel cooperative's rafts.
It offers worthwhile boatloads to the owners who are furthest behind per raft, remembers the turns
that closures take from them, and returns the harvest list and the standing for tomorrow.
In the evening it settles that standing by what was really landed, and each season it starts afresh.

## Running it
`stet build` writes the command to tmp/main. In this demo, Ana's waters are closed on Monday, and on
Tuesday she begins to catch up while Carme declines a load.

    tmp/main sales demo/sales.json --save tmp/opening.json
    tmp/main plan demo/monday.json --standing tmp/opening.json --save tmp/after-monday.json
    tmp/main plan demo/tuesday.json --standing tmp/after-monday.json

Tuesday's report begins:

    Harvest list for 2027-03-09
    Order  Buyer    Owner  Raft     Zone      Grade   Turn        kg
    103    Cannery  Ana    Rosa II  Cangas F  medium  catch-up  5500
    103    Cannery  Ana    Rosa II  Cangas F  medium  ordinary  6000
    103    Cannery  Ana    Rosa II  Cangas F  medium  ordinary  6000
    103    Cannery  Brais  Ons      Bueu B    large   ordinary  2500

- `sales` turns past sales into a standing. With `--standing FILE` it adds to one, for a new member
  or a sale outside the rotation. Don't enter a harvest list's loads or the day's weighings, since
  `plan` and `settle` count those.
- `plan` prints the report, or JSON with `--json`. Call the owners from the top of the list. If one
  declines, add that to the day's file and run it again with the same morning's standing. The loads
  above theirs don't change.
- `settle` counts the day by what was landed, [as below](#settling-the-day).
- `season` starts the rotation afresh, [as below](#starting-a-season).
- **An option that's given twice uses only the last,** without a warning. So put all of a day's weighings in
  one file, since `--landed am.json --landed pm.json` doesn't read the morning's.
- It exits with 2 for a mistake in the input, and with 3 if it can't save or print.

A day's file has these fields, as in [demo/tuesday.json](demo/tuesday.json). Amounts are whole kilograms.

| Field | Holds |
|-|-|
| `date` | The day of the harvest |
| `min_load_kg` | The smallest load that's worth a trip |
| `catch_up_percent` | The agreed part of the day's orders, from 0 to 100 |
| `zones` | The names of the waters |
| `closures` | Each `zone`, closed `from` one date `through` another, or with no `through` until further notice |
| `owners` | By name: `boat_kg` for one trip, and optionally `daily_kg` for the whole day |
| `rafts` | By name: `owner`, `zone`, `grade` (small, medium, large or extra) and `stock_kg`. **List closed and empty rafts too,** since turns are shared per raft. **Give a closed raft its real stock,** or its owner is owed nothing and takes every load on reopening until level |
| `orders` | By name: `buyer`, the smallest `grade` that they accept, and `kg` |
| `declines` | Optional. Each `owner` who refuses an offer, after taking `after_loads` loads (0 if left out) |

## How turns work
Each owner's account has the kilograms that they've **sold**, **declined** and are **owed**. It also has
their **carried** amount, which is what they were owed when the season started.

- **An ordinary load** goes to the owner with the least sold, declined and owed, less carried, per raft,
  among those who can supply it. That's the report's "Per raft".
- **A turn is lost** when a load goes past an owner only because their waters are closed. It's added
  to what they're owed. Its size is how far that load moves the front of the line, times their rafts,
  rounded down to whole kilograms. That may be nothing, and then it isn't listed.
- **A closed owner keeps their lead** over the front of the line, so they may take the first ordinary
  loads when they reopen. The lead is kept only against those who could have supplied the load. It
  may shrink against an owner who couldn't, such as one with the wrong grade or too little stock.
- **Catch-up loads** pay what's owed. They come first in each order until the agreed part is used,
  and go to whoever has the least sold and declined, less carried, per raft, which may be negative. One
  that would leave the order short by less than a worthwhile load waits, so a debt may stay unpaid for as
  long as all the orders are small.
- **Catch-up leaves enough for another trip.** If the agreed part or the debt makes it smaller than the
  raft's ordinary load, it's cut, if need be, to leave a worthwhile load on the raft and in the boat's day.
  If that's too small, the whole ordinary load is catch-up, even beyond the debt. And if that doesn't fit
  the agreed part, the raft's catch-up waits, and holds up no other.
- **A declined load** counts as if it had been sold, and goes to the next in line.

## Settling the day
Give `settle` the day's file and the morning's standing **as they were when the list went out,** since
it works the list out again. Don't add a noon closure to that file. In the demo, Ana's waters close
before her last trip on Tuesday, and Brais comes in light.

    tmp/main settle demo/tuesday.json --standing tmp/after-monday.json \
      --landed demo/tuesday-landed.json --save tmp/after-tuesday.json --next tmp/wednesday.json

The report begins as follows, and goes on to any remaining lost turns and the standing.

    Landings for 2027-03-09
    Order  Buyer    Owner  Short     Listed  Landed
    103    Cannery  Ana    closure    17500   11200
    103    Cannery  Brais  declined    2500    2400

The [landed file](demo/tuesday-landed.json) is a list of weighings. Each has an `order`, a `raft`, its
`kg` (0 if nothing came) and optionally a `why`, "buyer" or "closure". Each listed order and owner needs one.

- **What was landed is sold,** listed or not. It counts first as the listed catch-up.
- **A shortfall is declined,** unless it has a `why`. Then it's given back, and isn't charged.
- **Giving back can move the line back.** The day's lost turns are then cut to the least rise per raft of
  those who are left lower than planned, which may be nothing.
- `--save` writes the settled standing. Plan tomorrow from that, and not from the one that `plan` saved.
- `--next` writes the next date's file, with the stock that's left and no orders or declines. **Add any
  new closure to it yourself,** since a `why` closes no waters.

## Starting a season
Give `season` the file for the season's first day, and last season's final standing, once that's settled.
It plans nothing, so plan that day afterwards from the new standing. It never replaces a file.

    tmp/main season demo/tuesday.json --standing tmp/after-monday.json --save tmp/new-season.json

- **What was sold and declined is wiped,** so everyone starts level at 0, whatever rafts they have then or later.
- **A new owner gets an account,** and an owner who isn't listed keeps theirs. Both start level with the rest.
- **Turns lost to closures are still owed,** and are also the owner's carried amount. That comes off their
  "Per raft", so they catch up on top of a fair share. It's fixed until the next season's start replaces it.

A printed standing has a "Carried" column only if someone has such an amount. In a standing's file it's
`carried_kg`, which is 0 if left out. A file that carries more than an account's sold, declined and owed
together is refused.

In the demo, Ana is still owed for Monday's closure:

    New season from 2027-03-09

    Standing for tomorrow, next in line first
    Owner  Rafts  Sold  Declined   Owed  Carried  Per raft
    Ana        2     0         0  14000    14000         0
    Brais      1     0         0      0        0         0
    Carme      1     0         0      0        0         0

[NOTES.md](NOTES.md) has the finer rules of turns, of settling and of a new season.

## The library
It does no input or output. `plan_day` in src/plan.stet is the main call, and `Day`, `Standing` and
`Plan` can all be read and written as JSON. From a module in src/:

```stet
import ./day { Day }
import ./plan { plan_day }
import ./standing { Sale, Standing }

pub fn first_morning(day: Day, sales: [Sale]) -> Standing {
  plan = plan_day(day, Standing.empty().with_sales(sales))
  for load in plan.list.loads { Console.print("{load.owner}: {load.kg} kg from {load.raft}") }
  plan.tomorrow
}
```

In src/settle.stet, `settle_day(day, morning, weighings)` returns the landings, the remaining lost
turns and the settled standing. In src/next_day.stet, `next_day(day, weighings)` returns the next date's `Day`.
In src/season.stet, `start_season(day, last_season)` returns the new season's standing.

## What's proved and what's tested
The proofs are about the library's answers, and take the office's closures, grades and stock as entered.
They don't cover the command, and don't rule out a panic.

**Proved** of every plan that `plan_day` returns:
- No load comes from closed waters or is below the buyer's grade.
- No raft gives more than its stock. Each order's loads and unfilled kilograms add up to what was ordered.
- Every load is worth the trip and fits the boat, and no boat goes over its daily limit.
- An order is only left short if nobody could bring another worthwhile load for it from open waters,
  apart from owners who declined. Nobody declines unless the office entered it.
- Catch-up loads take no more than the agreed part of the day's orders.
- Each load uses up its raft or its boat's day, or leaves a worthwhile load in both. The only exceptions
  are a load that fills the boat, finishes its order, or leaves the order exactly one worthwhile load.
  So a full boat that follows a catch-up load can still leave too little for a trip.
- An owner's sold and declined kilograms change by exactly their own loads and declined offers, and
  what they're owed falls only by their own catch-up offers. So an owner whose waters are all closed
  is charged nothing, and is owed no less than before. No carried amount changes.
- An owner whose waters are all closed isn't overtaken that day by anyone who stays ready for every order.
  That's someone who hasn't declined, and could still bring a worthwhile load from an open raft that meets
  every order's grade. The two may end up level, and the other may win the tie.
- An owner's lost turns in a day come to no more than their closed rafts hold, or than their boat's daily
  limit. So an owner whose waters are all open loses nothing.

It's also **proved** that some series of offers leads from the morning's standing to exactly the plan's loads,
declines and accounts, and that each offer keeps these rules from [src/proofs/planning/rules.stet](src/proofs/planning/rules.stet):
- An ordinary offer goes to whoever is furthest behind per raft among those who could supply it, with
  ties broken as in NOTES.md.
- A catch-up offer goes to whoever has the least sold and declined, less carried, per raft, among those who
  are owed something and have a catch-up load for the order. If it has no room for two worthwhile loads, the
  offer has to fill it. It comes off what they're owed, whether it's taken or declined.
- Each order's catch-up is offered before its ordinary loads, as far as the agreed part allows. But an
  owner's catch-up may wait if it would leave the order short by less than a worthwhile load.
- An offer is as large as the order, the raft and the boat allow, or is trimmed to leave one worthwhile load.
  Catch-up is also held to the agreed part, and to what's owed or one worthwhile load, whichever is more.
  It's then cut, made whole or left to wait, as in [How turns work](#how-turns-work).
- A turn is lost by exactly those whom an ordinary load passes over because their waters are closed.
  Its size is as in [How turns work](#how-turns-work), up to the day's limit on lost turns.
- No offer shrinks another owner's lead over the front of the line, which is the least exact
  "Per raft" among those who could have supplied it.

**Proved** of every settlement that `settle_day` returns:
- Each owner's sales rise by exactly what their rafts landed, and no carried amount changes.
- If exactly the list is landed, by order and owner, the standing is exactly the plan's.
- The accounts and lost turns are exactly what the rules in [src/proofs/settling/rules.stet](src/proofs/settling/rules.stet) give
  for the rows of landings, and each row has the right totals for its order and owner.
- An owner who has a `why` for every shortfall has declined only what they declined in the plan. Their debt
  falls by no more than what they landed, plus the catch-up that they declined in the plan.
- No debt falls by more than the catch-up that the plan offered its owner. This rule and the one before
  don't count the day's own lost turns, which settling may strike off.
- An owner whose waters were all closed keeps a lead over each other owner with rafts. It's at least the
  smaller of the morning's lead and the plan's, apart from under a kilogram of rounding.

**Proved** of every day that `next_day` returns: it has the next date, no orders or declines, each raft's stock
less what it landed, down to 0, and no other change.

**Proved** of past sales: they add to what their owners have sold, and change no other amount.

**Proved** of every standing that `start_season` returns:
- It has every old account, one for each of the day's owners, and no others.
- It keeps the last counted day, so `plan_day` returns no plan from it for that day or an earlier one.
- Everyone is owed exactly what they were, carries exactly that, and has sold and declined nothing.
- Everyone has exactly the same "Per raft", whatever rafts they have on the first day or on any other.
- Starting the same season again from it isn't refused, and gives the same accounts and last day.

Of the rule that **a closure never costs an owner their priority,** only the parts above are proved. A closed
owner can still fall behind someone who couldn't supply the loads that passed them. And a new season keeps
what they're owed, but wipes any lead that the closure left them.

**Proved** about refusals:
- `plan_day`, `settle_day` and `start_season` refuse a day that's already counted, an unknown zone or owner,
  and a closure that ends before it begins. The first two also refuse an owner with no account.
- All three refuse two zones, owners, rafts, orders or accounts whose names differ only in case, in outer
  spaces or in how the same accent was typed. That includes a new season's new accounts. **Any other
  difference makes a new name,** so "Antón" and "Anton" can be two owners.
- `settle_day` refuses whatever `plan_day` does, and a weighing with an unknown order or raft, from closed
  waters or below the grade. It refuses a listed order and owner with no weighing, and both kinds of `why`
  for one order and owner.
- `start_season` refuses nothing else. The others' only other refusal says that a total is too large.

It's also proved that `plan_day` always ends.

**Only tested:**
- That a day is planned and settled, and a season started, without a refusal or a panic if the totals fit.
- The order in which orders are filled, which of an owner's rafts supplies a load, and whether a load that
  would leave a small remainder is trimmed.
- That debts are paid off in the end if the orders are large enough. Last season's come on top of a fair
  share. And that owners who were level, and keep their rafts, get the same turns after a new season starts.
- That the landings have just one row for each order and owner, and the order of those rows.
- Which past sales are refused, when `next_day` refuses, and what a refusal names.
- Reading and saving files, the reports, the command, and how long a day takes.

The tests compare random days and evenings with plain models, at small and huge amounts, follow a lead through
random closures, follow a 120-day season, and audit a closure and a reopening for 3,300 rafts, where a
day takes about half a second, even with ten years of old closures in its file. Settling that day
with 100,000 weighings takes about as long. They also compare random new seasons with a plain model, and
start one for those 3,300 rafts.

**Checked as it runs:** the ranges of the input's numbers, that no total grows too large, and that no account
carries more than its sold, declined and owed together.
