# Turns for mussel rafts

A mussel cooperative sells for all its members, and has to decide whose turn it is. This program shares each
day's orders among their rafts. It offers boatloads to the owners who are furthest behind, and lets those
whose waters were closed catch up once they reopen. It's a Stet library, with a small command for the office.

The program remembers how much each owner has had in a file called the **standing**. Each morning it plans a
harvest list from that, and each evening it settles the standing by what the boats really landed.

## Planning a day
In this demo, Ana's waters are closed on Monday. On Tuesday she begins to catch up, and Carme declines a load.
Run these commands from the project's top folder. They build the program, turn past sales into a first
standing, and plan both days.

    stet build
    tmp/main sales demo/sales.json --save tmp/opening.json
    tmp/main plan demo/monday.json --standing tmp/opening.json --save tmp/after-monday.json
    tmp/main plan demo/tuesday.json --standing tmp/after-monday.json

Tuesday's report begins:

    Harvest list for 2027-03-09
    Order  Buyer    Owner  Raft     Zone      Grade   Turn        kg
    103    Cannery  Ana    Rosa II  Cangas F  medium  catch-up  5500
    103    Cannery  Ana    Rosa II  Cangas F  medium  ordinary  6000
    103    Cannery  Ana    Rosa II  Cangas F  medium  ordinary  6000
    103    Cannery  Brais  Ons      Bueu B    large   ordinary  2500

`sales` and `season` never replace a file, so they refuse to save over the files of an earlier try. Before
you run this page's examples again, remove those files with `rm -f tmp/opening.json tmp/new-season.json`.
`plan` and `settle` replace any file but their own inputs.

Call the owners from the top of the list. If one declines, add that to the day's file, and plan again with the
same morning's standing. The loads above theirs don't change. With `--json`, `plan` prints JSON in place of tables.

To enter a new member, or a sale outside the rotation, give `sales` the standing to add to with `--standing FILE`.
**Don't enter a harvest list's loads or the day's weighings as sales,** since `plan` and `settle` count those.

**An option that's given twice uses only the last,** without a warning. So put all of a day's weighings in
one file, since `--landed am.json --landed pm.json` doesn't read the morning's.

The command exits with 2 for a mistake in the input, and with 3 if it can't save or print.

### The day's file
[demo/tuesday.json](demo/tuesday.json) shows each of these fields. Amounts are whole kilograms.

| Field | What it holds |
|-|-|
| `date` | The day of the harvest |
| `min_load_kg` | The smallest load that's worth a trip, which this page calls a **worthwhile load** |
| `catch_up_percent` | The **agreed part** of the day's orders that may go to catching up, from 0 to 100 |
| `zones` | The names of the waters |
| `closures` | Each `zone`, closed `from` one date `through` another, or with no `through` until further notice |
| `owners` | By name: `boat_kg` for one trip, and optionally `daily_kg` for the whole day |
| `rafts` | By name: `owner`, `zone`, `grade` (small, medium, large or extra) and `stock_kg` |
| `orders` | By name: `buyer`, the smallest `grade` that they accept, and `kg` |
| `declines` | Optional. Each `owner` who refuses an offer, after taking `after_loads` loads (0 if left out) |

**List closed and empty rafts too,** since turns are shared per raft. **Give a closed raft its real stock,** or
its owner is owed nothing, and takes every load on reopening until they're level.

**Spell each name the same way every time.** Two names that differ only in case, in outer spaces or in how the
same accent was typed are refused. Any other difference makes a new name, so "Antón" and "Anton" can be two owners.

## How turns work
Each owner has an account of the kilograms that they've **sold**, have **declined** and are **owed** for turns
lost to closures. It also has their **carried** amount, which is what they were owed when the season started.
Add the first three, take off the fourth and divide by the owner's rafts, and you have the report's **Per raft**.

The **line** for a load is the owners who could supply it from open waters, and haven't declined that day.
The **front of the line** is the least "Per raft" among them.

- **An ordinary load** goes to the owner at the front of the line.
- **A declined load** counts as if it had been sold, and goes to the next in line.
- **A turn is lost** when an ordinary load goes past an owner only because their waters are closed. They're then
  owed as much as that load moves the front of the line, times their rafts, rounded down to whole kilograms.
  That may be nothing, and then it isn't listed. Nobody loses more in a day than their closed rafts hold, or than
  their boat could bring in.
- **A closed owner keeps their lead,** which is how far their "Per raft" is below the front of the line. So they may
  take the first ordinary loads when they reopen. The lead may shrink against an owner who wasn't in the line,
  such as one with the wrong grade or too little stock.
- **Catch-up loads** pay what's owed. They come first in each order, until the agreed part is used. Among those
  who are owed, they go to whoever has the least sold and declined, less carried, per raft, which may be negative.
- **Catch-up leaves enough for another trip.** If the agreed part or the debt makes it smaller than the raft's
  ordinary load, it's cut, if need be, to leave a worthwhile load on the raft and in the boat's day. If the cut
  load wouldn't be worthwhile, the whole ordinary load is catch-up, even beyond the debt.
- **Catch-up waits** if that whole load doesn't fit the agreed part, or if it would leave the order short by less
  than a worthwhile load. So a debt may stay unpaid for as long as all the orders are small.

[NOTES.md](NOTES.md) has the finer rules of turns, of settling and of a new season.

## Settling the day
Give `settle` the day's file and the morning's standing **as they were when the list went out,** since
it works the list out again. Don't add a noon closure to that file. In the demo, Ana's waters close
before her last trip on Tuesday, and Brais comes in light.

    tmp/main settle demo/tuesday.json --standing tmp/after-monday.json \
      --landed demo/tuesday-landed.json --save tmp/after-tuesday.json --next tmp/wednesday.json

The report begins as follows, and goes on to any remaining lost turns and the standing.

    Landings for 2027-03-09
    Order  Buyer    Owner  Short     Listed  Landed
    103    Cannery  Ana    closure    17500   11200
    103    Cannery  Brais  declined    2500    2400

The [landed file](demo/tuesday-landed.json) is a list of weighings. Each has an `order`, a `raft`, its
`kg` (0 if nothing came) and optionally a `why`, "buyer" or "closure". Each listed order and owner needs one.

- **What was landed is sold,** whether or not it was listed. It counts first as the listed catch-up.
- **A shortfall is declined,** unless it has a `why`. Then it's given back, and its owner isn't charged for it.
- **Giving back can move the line back.** The day's lost turns are then cut to the least rise per raft of
  those who are left lower than planned, which may be nothing.

`--save` writes the settled standing. **Plan tomorrow from that,** and not from the one that `plan` saved.
`--next` writes the next date's file, with the stock that's left and no orders or declines. **Add any new
closure to it yourself,** since a `why` closes no waters.

## Starting a season
Give `season` the file for the season's first day, and last season's final standing, once that's settled.
It plans nothing, so plan that day afterwards from the new standing.

    tmp/main season demo/tuesday.json --standing tmp/after-monday.json --save tmp/new-season.json

In the demo, Ana is still owed for Monday's closure:

    New season from 2027-03-09

    Standing for tomorrow, next in line first
    Owner  Rafts  Sold  Declined   Owed  Carried  Per raft
    Ana        2     0         0  14000    14000         0
    Brais      1     0         0      0        0         0
    Carme      1     0         0      0        0         0

- **What was sold and declined is wiped,** so everyone starts level at 0, whatever rafts they have then or later.
- **A new owner gets an account,** and an owner who isn't listed keeps theirs. Both start level with the rest.
- **Turns lost to closures are still owed,** and become the owner's carried amount, so they catch up on top of
  a fair share. That amount is fixed until the next season's start replaces it.

A printed standing has a "Carried" column only if someone has such an amount. In a standing's file it's
`carried_kg`, which is 0 if left out.

## What's proved and what's tested
Stet proves a rule for every input, where a test tries only some. The proofs are about the library's answers,
and take the office's closures, grades and stock as entered. They don't cover the command, and don't rule out
a crash. `stet prove` checks the proofs, and `stet test --scripts` runs the tests.

### Proved
**The harvest list keeps its limits.** No load comes from closed waters or is below the buyer's grade, and each is
worth the trip and fits the boat. No raft gives more than its stock, no boat goes over its daily limit, and no buyer
is listed more than they ordered. Catch-up takes no more than the agreed part. An order is only left short if
nobody in line could bring another worthwhile load for it, and planning always ends.

**Turns go by the rules.** Each plan can be reached by a series of offers that keep the rules in
[How turns work](#how-turns-work), with ties broken as in NOTES.md. The proof lets catch-up wait if it would
leave an order short, but doesn't say that it must. Accounts change only by their owners' own loads, declines and lost
turns, and nobody declines unless the office entered it.

**Loads don't strand mussels.** No load leaves too little for another trip, on its raft or in its boat's day, unless
it fills the boat, finishes its order, or leaves the order exactly one worthwhile load. So a full boat that follows
a catch-up load can still leave too little.

**A closure doesn't cost an owner their priority, within limits.** An owner whose waters are all closed is charged
nothing, and is owed no less than before. No offer shrinks their lead over the front of the line. They aren't overtaken
that day by anyone who stays ready for every order, though the two may end up level, and the other may win the tie.
Ready means that they haven't declined, and could still bring a worthwhile load from an open raft that meets every
order's grade. Settling leaves the closed owner at least the smaller of the morning's lead and the plan's, apart from
under a kilogram of rounding. Only that much is proved. A closed owner can still fall behind someone who couldn't
supply the loads that passed them, and a new season keeps what they're owed but wipes their lead.

**Settling counts what was landed.** Each owner's sales rise by exactly what their rafts landed, and landing exactly
the list gives exactly the plan's standing. Accounts and lost turns follow the rules in
[Settling the day](#settling-the-day), going by the report's rows, and each row has the right totals. An owner who has
a `why` for every shortfall isn't charged for any of them. No debt falls by more than the catch-up that was offered,
apart from the day's own lost turns, which settling may strike off. The next date's file changes only as that section
says, and past sales change only what their owners have sold.

**A season starts level.** Everyone has sold and declined nothing, is owed what they were, and has the same "Per raft",
whatever rafts they have. No account is dropped, no counted day can be planned again, and starting the same season
twice changes nothing.

**Slips are refused.** Planning, settling and starting a season all refuse a day that's already counted, an unknown
zone or owner, a closure that ends before it begins, and two spellings of a name. The first two also refuse an owner
with no account. Settling refuses a weighing with an unknown order or raft, from closed waters or below the grade,
and a listed order and owner with no weighing. It also refuses both kinds of `why` for one order and owner. The only
other refusal that planning or settling gives is that a total is too large, and starting a season gives no other.

### Checked as it runs
The program checks the ranges of the input's numbers, and that no amount grows too large. It refuses an account that
carries more than its sold, declined and owed together.

### Only tested
These are tested, but not proved:
- A day is planned and settled, and a season started, without a refusal or a crash if the totals fit.
- Orders are filled in the right order, and from the right one of an owner's rafts.
- A load that would leave an order a little short is trimmed, or waits if it's catch-up, when it should.
- Debts are paid off in the end if the orders are large enough, and last season's come on top of a fair share.
- Owners who were level, and keep their rafts, get the same turns after a new season starts.
- The report of landings has just one row for each order and owner, in the right order.
- The right past sales and next dates are refused, and each refusal names the right thing.
- The command reads, saves and prints what it should, and in good time.

The tests compare random days, evenings and new seasons with plain models, and follow a lead through random closures
and a cooperative through 120 days. They also run the built program for 3,300 rafts. A day then takes about half
a second to plan, even with ten years of old closures in its file, and about as long to settle with 100,000 weighings.

## For programmers
The library does no input or output. `Day`, `Standing` and `Plan` can all be read and written as JSON.
A module in src/ plans a day like this:

```stet
import ./day { Day }
import ./plan { plan_day }
import ./standing { Sale, Standing }

pub fn first_morning(day: Day, sales: [Sale]) -> Standing {
  plan = plan_day(day, Standing.empty().with_sales(sales))
  for load in plan.list.loads { Console.print("{load.owner}: {load.kg} kg from {load.raft}") }
  plan.tomorrow
}
```

Each of the library's calls begins with its claims, which say exactly what's proved of it.

| Call | Where it is | What it returns |
|-|-|-|
| `plan_day(day, standing)` | src/plan.stet | The harvest list and tomorrow's standing |
| `settle_day(day, morning, weighings)` | src/settle.stet | The landings, the remaining lost turns and the settled standing |
| `next_day(day, weighings)` | src/next_day.stet | The next date's `Day` |
| `start_season(day, last_season)` | src/season.stet | The new season's standing |

The code that runs is directly in src/, and the command is src/main.stet. Nothing in src/proofs/ runs. It has a folder
for planning and one for settling. In each, rules.stet states the rules, harm.stet says what must never happen to
a grower, and lemmas/ helps the prover. The proofs/ folder at the top only holds searches that `stet prove` saved.

A module's tests are beside it. src/tests/ has the tests of each command and of closures, the plain models and the
shared helpers, and the scripts in test/ run the built program.
