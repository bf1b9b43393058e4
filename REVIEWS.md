# Reviews

## 2027-01-07, second review, of commit 249148b
Three more bugs. The code is as it was in the first review, below, so its two bugs and its questions are still open.

Unless it says otherwise, each case has `min_load_kg` 1,500, `catch_up_percent` 25 and one medium order a day.
Each owner has a 4,000 kg boat and one open medium raft, with 100,000 kg each morning. In bugs 1 and 2,
every command exited with 0.

### Bug 1: catch-up makes the owner who is owed sell less, and leaves the buyer short
- **Input:** Ana, Brais and Carme each have a `daily_kg` of 4,000. Ana has sold 0 and is owed 24,000 kg, and
  the others have each sold 24,000. (`plan` gives that after 6 days of 12,000 kg orders with Ana closed.)
  Her waters reopen, and the orders stay at 12,000 kg.
- **Right answer:** 4,000 kg each, which fills the order. That's the list if Ana is owed nothing, or if
  `catch_up_percent` is 0. SPEC.md lets "growers catch up", and NOTES.md says "A catch-up load waits if it would
  leave an order short by less than a worthwhile load". The owner settled that too (question 4 in 2f80340's
  NOTES.md). And a test is named "a small catch-up load doesn't cost an owner the rest of their boat's day".
- **What it did:** Ana gets 3,000 kg of catch-up and no other load, the others get 4,000 each, and **1,000 kg
  is unfilled.** That goes on for 8 days. The cooperative loses 8,000 kg of sales, all of them Ana's. Her debt is
  then marked paid, though **she has gone from 24,000 kg behind the others to 32,000.**
- It needs no daily limit. With 4,000 kg on each raft, Ana owed 4,000 and the others at 4,000 sold, the list is the same.
- In the random seasons below, 956 days had catch-up. On 133 of them, an owner who got catch-up was
  listed for less in all than with `catch_up_percent` 0. On 9, a buyer was short where all orders would have been filled.
  I didn't check that those are all this same case.

### Bug 2: after `season`, an owner who parts with a raft is shut out for sales that nobody made
- **Input:** Ana and Carme have one raft each, and Brais has two. Ana is owed 160,000 kg. (`plan` gives that from 0
  after 20 days of 24,000 kg orders with Ana closed.) Run `season` with a day that lists every raft and has no orders.
  From the next day, Brais's second raft is Carme's, and the orders are 16,000 kg.
- **Right answer:** nobody has sold anything this season, so Brais and Carme are still level, and share by their
  rafts, one to two. The ticket says "Last season's slate is wiped" and "the count begins again from 0". If Ana was
  never closed, Brais has a load on the first of those days, and 120,000 kg to Carme's 240,000 after 30.
- **What it did:** `season` gives Brais 320,000 "Sold" and Carme 160,000. Once the raft has changed hands, that's
  320,000 "Per raft" to her 80,000. **Brais gets nothing for 50 days,** while Carme sells about 480,000 kg.
  After 100 days he has 200,000 to her 880,000.
- NOTES.md says that an owner who buys a raft "goes first until level", but here there are no sales to level.
  This is kin to the first review's bug 1, but listing everyone's rafts on the first day doesn't avoid it.

### Bug 3 (small): `sales` prints a slip in its file as the program's own data
- **Input:** `sales s.json --save new.json`, where s.json is `[{"owner": "Ana", "kg": 1.5}]`.
- **Right answer:** `turns: s.json: [0].kg: must be a whole number`, as for such a slip in any other file.
- **What it did:** `turns: BadInput { message: "s.json: [0].kg: must be a whole number" }`. A missing file gives
  `turns: BadInput { message: "\"nothere.json\": no such file or folder" }`. It rightly exits with 2, and saves nothing.

### For the owner to decide
I saw each of these, and don't count them as bugs.
1. **Should a closed owner fall behind the very owners who took her loads?** README.md keeps her lead only against those
   who could supply each load, and a boat that has reached its daily limit can't. Ana has sold 19,000 kg, and four
   others, each with a `daily_kg` of 4,000, have sold 20,000, 24,000, 28,000 and 32,000. She's closed for one order of
   16,000, and each of them takes 4,000. She's owed 16,000, though she'd have sold 8,000 if open, and drops from first
   in line to fourth. With orders of 4,000 kg, which allow no catch-up, she then waits 6 days.
2. **Should an option that's given twice be refused?** `settle … --landed am.json --landed pm.json` reads only the
   last, without a word. With the demo's Tuesday split between two files that each name both owners, 13,000 kg that
   was landed counts as declined. A repeated `--standing` is taken the same way.
3. **Should a tie "by name" be alphabetical?** Four level owners go in the order Brais, Xoán, de la Torre, Ángel. So
   a name that begins with an accent or a small letter is last in the first round of a season.

### What else I tried, and found right
- **40 random seasons of 60 days,** each day planned, settled and carried on with `--next`, with stock that runs out,
  mixed grades, daily limits, closures and declines. No load was from closed waters or below the grade, catch-up kept
  to its part, the printed list matched `--json`, and each owner's sales rose by what they landed.
- **Odd input:** thousands written as `12.000` or `2,400`, dates as `08/03/2027`, a key repeated by an escape, a name
  with a trailing tab or no-break space, a million open brackets, and one kind of file given for another. All were refused.
- **Saving:** paths through a linked folder, a chain of links, `..` or a trailing slash replaced no input and no other
  output. A replaced file kept its permissions. Of 20 `season` commands racing for one file, just one saved it.
- **Size:** with 3,300 rafts and 2,000 owners, `plan` took at most 1.5 s for 2,000 orders, for everyone declining,
  or for all or all but one of the rafts closed. A million past sales took 0.1 s.

## 2027-01-07, of commit 540b47d
Two bugs, both in `season`, and both for an owner who has no rafts in the first day's file. NOTES.md
describes the accounts that such an owner gets, but the turns that follow go against SPEC.md and the ticket.

Unless it says otherwise, each case has `min_load_kg` 1,500, `catch_up_percent` 25 and one medium order a day.
Each owner has a 4,000 kg boat and one open medium raft, with 100,000 kg each morning. The season's first
day has no orders. Every command exited with 0, and gave no warning.

### Bug 1: an owner who misses the first day gets a head start from sales that nobody made
- **Input:** Ana has sold 0 and is owed 160,000 kg. Brais, Carme and Dora have each sold 160,000. (`plan`
  gives that after 20 days of 24,000 kg orders with Ana closed.) Run `season` with a day that leaves Dora
  out. From the next day, list all four, with orders of 16,000 kg.
- **Right answer:** Dora is level with Brais and Carme. Their three accounts were the same, and the ticket
  says that owners "start level", and that one who isn't in DAY "starts afresh too". If she's listed on the
  first day, the next 13 days give Brais 40,000 kg, Carme 40,000, Dora 36,000 and Ana 92,000.
- **What it did:** Brais and Carme start with 160,000 "Sold", and Dora with 0. She takes every ordinary load
  for 13 days, 156,000 kg. **Brais and Carme get nothing,** and Ana only her 52,000 of catch-up. After 100
  days Dora has sold 480,000 to their 320,000 each.
- **A newcomer gets it too.** List all four on the first day, and add Eloy to `owners`, with his two rafts
  listed from the next day. The ticket says that he "starts level with them". He takes every ordinary load
  for 26 days running, which is what the ticket was written to stop.

### Bug 2: an owner who misses the first day goes to the back of the line for last season's closure
- **Input:** Ana has sold 0 and is owed 24,000 kg. Brais and Carme have each sold 24,000, so all three are
  level. (`plan` gives that for a 48,000 kg order with Ana closed.) Run `season` with a day that leaves Ana
  out. From the next day, list all three, with orders of 4,000 kg, which are too small for catch-up.
- **Right answer:** Ana is still level, and gets 16,000 kg of the next 12 days' 48,000. SPEC.md says "A closure
  never costs an owner their accumulated priority". She does get 16,000 if she misses the same first day but
  was never closed (each has sold 16,000, and nobody is owed).
- **What it did:** she returns at 24,000 "Per raft" against their 0, and **gets nothing for 12 days.** After
  30 days she has 24,000 kg to their 48,000 each.
- NOTES.md's third open question says that her debt "only brings them level". That needs days large enough
  for catch-up. With orders of 16,000 kg all three have 160,000 after 30 days, so her debt is marked paid
  and has gained her nothing. If she's listed on the first day, she has 176,000 to their 152,000.

### For the owner to decide
These are gaps that README.md or NOTES.md names. I saw each one, and don't count them as bugs.
1. **Should a new season wipe a lead that a closure left?** (NOTES.md's second open question.) Ana, with a
   `daily_kg` of 4,000, is closed for 20 days while Brais and Carme sell 160,000 kg each. She's owed 80,000, and
   has the other 80,000 as a lead, which `season` wipes. If her closed stock was entered as 0, it wipes all 160,000.
2. **Should `season` say whom it takes for a new owner?** With "Antón" in the standing and "Anton" in the day,
   it opens a second account, and his 24,000 kg of lost turns stay on the unused one. `plan` refuses an owner
   with no account, but after `season` the misspelling has one.
3. **Should a new standing take a day from before its season?** With March 1 counted and a season from
   March 31, `plan` takes March 6, and charges its loads to the new season.
4. **Is the invented "Sold" wanted?** (NOTES.md's first open question.) In bug 1 the report shows 160,000 kg
   sold on a season's first morning, and nothing in it says that those aren't sales.

The owner has already accepted these, which can still hurt:
- A closed owner can fall behind one who couldn't supply the load. Ana (0 kg, large) is closed while Brais
  takes 20,000 kg of large. Carme (4,000 kg, medium) then gets four days of 4,000 kg orders before her.
- `--next` leaves waters open after a weighing whose `why` is "closure".
- 4,000 kg weighed under the wrong order is both sold and declined.
- `sales` opens an account for a misspelled name, and counts a repeated sale twice.
- An order of 2,900 kg is left 1,400 short if the raft whose turn it is holds 1,500, though another could fill it.
- A debt of 2,000 kg isn't paid from an order of 2,500.

### What else I tried, and found right
- **1,500 random days through the command,** with ties, closures, daily limits and amounts of up to 3 × 10^13 kg.
  A decline left the loads above it alone, and shuffling rafts and owners changed nothing. Landing the list gave
  the plan's standing. Settled reports matched the saved accounts, `--next` had the right stock, and starting
  a season twice changed nothing.
- **Odd input:** the day, standing and weighings cut short at every byte, a file's content twice, repeated keys,
  a byte-order mark, Latin-1, UTF-16, control characters, accents typed two ways, and odd numbers and dates.
- **Saving:** over an input by a hard or symbolic link, to a dangling link, a folder or a device, both outputs
  to one place, and with input from a pipe. No input was replaced.
- **Size:** for 3,300 rafts, `plan` and `settle` each took 0.4 s with 600 loads, and about 4 s with 8,049. For
  20,000 rafts and 2,000 loads, they took 11 to 12 s. `season` took under 0.1 s.
