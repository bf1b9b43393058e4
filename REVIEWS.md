# Reviews

## 2027-01-07, of commit 540b47d
Two bugs, both in `season`, and both for an owner who has no rafts in the first day's file. NOTES.md
describes the accounts that such an owner gets, but the turns that follow go against SPEC.md and the ticket.

Unless it says otherwise, each case has `min_load_kg` 1,500, `catch_up_percent` 25 and one medium order a day.
Each owner has a 4,000 kg boat and one open medium raft, with 100,000 kg each morning. The season's first
day has no orders. Every command exited with 0, and gave no warning.

### Bug 1: an owner who misses the first day gets a head start from sales that nobody made
- **Input:** Ana has sold 0 and is owed 160,000 kg. Brais, Carme and Dora have each sold 160,000. (`plan`
  gives that after 20 days of 24,000 kg orders with Ana closed.) Run `season` with a day that leaves Dora
  out. From the next day, list all four, with orders of 16,000 kg.
- **Right answer:** Dora is level with Brais and Carme. Their three accounts were the same, and the ticket
  says that owners "start level", and that one who isn't in DAY "starts afresh too". If she's listed on the
  first day, the next 13 days give Brais 40,000 kg, Carme 40,000, Dora 36,000 and Ana 92,000.
- **What it did:** Brais and Carme start with 160,000 "Sold", and Dora with 0. She takes every ordinary load
  for 13 days, 156,000 kg. **Brais and Carme get nothing,** and Ana only her 52,000 of catch-up. After 100
  days Dora has sold 480,000 to their 320,000 each.
- **A newcomer gets it too.** List all four on the first day, and add Eloy to `owners`, with his two rafts
  listed from the next day. The ticket says that he "starts level with them". He takes every ordinary load
  for 26 days running, which is what the ticket was written to stop.

### Bug 2: an owner who misses the first day goes to the back of the line for last season's closure
- **Input:** Ana has sold 0 and is owed 24,000 kg. Brais and Carme have each sold 24,000, so all three are
  level. (`plan` gives that for a 48,000 kg order with Ana closed.) Run `season` with a day that leaves Ana
  out. From the next day, list all three, with orders of 4,000 kg, which are too small for catch-up.
- **Right answer:** Ana is still level, and gets 16,000 kg of the next 12 days' 48,000. SPEC.md says "A closure
  never costs an owner their accumulated priority". She does get 16,000 if she misses the same first day but
  was never closed (each has sold 16,000, and nobody is owed).
- **What it did:** she returns at 24,000 "Per raft" against their 0, and **gets nothing for 12 days.** After
  30 days she has 24,000 kg to their 48,000 each.
- NOTES.md's third open question says that her debt "only brings them level". That needs days large enough
  for catch-up. With orders of 16,000 kg all three have 160,000 after 30 days, so her debt is marked paid
  and has gained her nothing. If she's listed on the first day, she has 176,000 to their 152,000.

### For the owner to decide
These are gaps that README.md or NOTES.md names. I saw each one, and don't count them as bugs.
1. **Should a new season wipe a lead that a closure left?** (NOTES.md's second open question.) Ana, with a
   `daily_kg` of 4,000, is closed for 20 days while Brais and Carme sell 160,000 kg each. She's owed 80,000, and
   has the other 80,000 as a lead, which `season` wipes. If her closed stock was entered as 0, it wipes all 160,000.
2. **Should `season` say whom it takes for a new owner?** With "Antón" in the standing and "Anton" in the day,
   it opens a second account, and his 24,000 kg of lost turns stay on the unused one. `plan` refuses an owner
   with no account, but after `season` the misspelling has one.
3. **Should a new standing take a day from before its season?** With March 1 counted and a season from
   March 31, `plan` takes March 6, and charges its loads to the new season.
4. **Is the invented "Sold" wanted?** (NOTES.md's first open question.) In bug 1 the report shows 160,000 kg
   sold on a season's first morning, and nothing in it says that those aren't sales.

The owner has already accepted these, which can still hurt:
- A closed owner can fall behind one who couldn't supply the load. Ana (0 kg, large) is closed while Brais
  takes 20,000 kg of large. Carme (4,000 kg, medium) then gets four days of 4,000 kg orders before her.
- `--next` leaves waters open after a weighing whose `why` is "closure".
- 4,000 kg weighed under the wrong order is both sold and declined.
- `sales` opens an account for a misspelled name, and counts a repeated sale twice.
- An order of 2,900 kg is left 1,400 short if the raft whose turn it is holds 1,500, though another could fill it.
- A debt of 2,000 kg isn't paid from an order of 2,500.

### What else I tried, and found right
- **1,500 random days through the command,** with ties, closures, daily limits and amounts of up to 3 × 10^13 kg.
  A decline left the loads above it alone, and shuffling rafts and owners changed nothing. Landing the list gave
  the plan's standing. Settled reports matched the saved accounts, `--next` had the right stock, and starting
  a season twice changed nothing.
- **Odd input:** the day, standing and weighings cut short at every byte, a file's content twice, repeated keys,
  a byte-order mark, Latin-1, UTF-16, control characters, accents typed two ways, and odd numbers and dates.
- **Saving:** over an input by a hard or symbolic link, to a dangling link, a folder or a device, both outputs
  to one place, and with input from a pipe. No input was replaced.
- **Size:** for 3,300 rafts, `plan` and `settle` each took 0.4 s with 600 loads, and about 4 s with 8,049. For
  20,000 rafts and 2,000 loads, they took 11 to 12 s. `season` took under 0.1 s.
