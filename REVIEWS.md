# Reviews

## 2027-01-09, of 5f6344c
Two bugs, both where an order is filled before its last batch. Nothing was wrong in the books, and no request got a 5xx.

Unless an input says otherwise, tank 1 has 10,000 kg of milk at 4.045%. The separator gives skim at 0.05% into tank 2, and cream at 40% into tank 3, which can take 2,000 kg. Both are empty. Orders are listed as they're put.

### Bugs
**1. A good plan that's followed exactly goes short, because someone read it on the way.**

Tank 2 can take 900 kg.
1. Put today's plan: 269 kg at 18% and 1,199 kg at 1%, each with an allowance of 5%, and 97 kg at 40%, with none.
2. Discard 1 kg from tank 1, and read the plan. It's good, with nine steps.
3. Log the first two of those nine, and read the plan. The 18% order is `filled`, and the steps shown are new ones.
4. Log the third, fourth and fifth of the nine, as an operator with a printed list would, and read the plan.

- Right answer: no shortfall. Rule 5 says that a plan which was shown as good, and is followed exactly, stays good "however often it's read". Without the read in step 3, the last read has no shortfall, and the nine steps fill every order.
- What it did: the 40% order is 2 kg short, for lack of `room`, and the steps that would make those 2 kg are gone.

Tomorrow's plan goes short in the same way. Let tank 2 take 1,000 kg, and tank 3 100 kg. Put today's for 102 kg at 40%, 915 kg at 0.05% and 137 kg at 1%, each with an allowance of 5%. Discard 1 kg from tank 1, and read its seven steps. Put tomorrow's for 121 kg at 40% and 3 kg at 18%, which is accepted. Log the first five of the seven, and read both days after the second and the fifth. Tomorrow's is then 2 kg short. Without the reads after the second step, it's good.

This came up in 8 of about 1,000 dairies that were drawn to have a small last batch, and one was 81 kg short. In each, the operator went on with steps that a read had found. It never happened with the accepted steps, or when each step was taken from the latest read.

**2. Milk is still separated for a filled order once nothing needs it.** This one is small.

Tank 2 can take 900 kg.
1. Put today's plan: 936 kg at 0.05%, with an allowance of 5%, and 101 kg at 40%, with none.
2. Put tomorrow's, with no separator: 3 kg of the 40% product.
3. Log today's first three steps, each from a new read. The skim is `filled`. A read still separates 40 kg, since tomorrow's needs that cream, and packs 1 kg.
4. Delete tomorrow's plan, and read today's.

- Right answer: separate 10 kg, for the last 1 kg of cream, as putting today's again does. The other 30 kg were for the filled order. It "takes no more milk", and README.md and NOTES.md say that its steps only stay for as long as they're needed.
- What it did: it still separates 40 kg.

### For the owner to decide
Each of these was seen, and follows from a rule or a limit that README.md or NOTES.md gives.

1. **The same milk can be planned twice, with no warning.** A delivery of 5,000 kg is listed for "Hill Farm", and the driver records 4,000 kg from "Hill farm", which is unloaded. A plan for 19,000 kg is accepted, though there's 14,000 kg and no more is coming. The same happens if tomorrow's delivery is collected and unloaded today.
2. **Tomorrow's orders are asked for again if they're packed today.** Put tomorrow's plan for 6,000 kg at 4.045%, and log its step today. It then asks for 4,000 kg more, and is 2,000 kg short.
3. **Half a kilogram left in the pipes can cost a whole order,** if old cream has to be used up first. Tank 1 has 9,500 kg at 3.4%, tank 2 has 100 kg at 0.08% and can take 3,000, tank 3 has 70 kg at 38% and can take 1,000, and a second silo has 1,500 kg at 5.1%. A plan for 260 kg at 18%, 230 kg at 40%, 2,700 kg at 3.5% and 1,400 kg at 1% is accepted, each with an allowance of 1%. Follow each read, and pack 99.5% of each batch. After the third, all 230 kg of cream is short, and it's never made. This was 1 of 420 such days.
4. **With old cream in its tank, the order of the orders can decide a refusal.** Tank 1 has 9,000 kg at 3.8%, tank 2 has 500 kg at 0.08%, tank 3 has 280 kg at 30%, and a second silo has 4,000 kg at 3.4%, with ample room. 260 kg at 38%, 2,800 kg at 3.25%, 5,000 kg at 2% and 4,700 kg at 0.05% are refused, with all of the first short. In reverse order they're accepted.
5. **An operator can be sent back for 3 kg of a filled order that nothing needs.** Tank 2 can take 900 kg. Put 918 kg at 0.05% and 260 kg at 18%, each with an allowance of 5%, and 101 kg at 40%, and log three steps, each from a new read. The skim's last batch has to stay, and the 18% order's stays with it. With the first two orders swapped, that one is dropped. This goes with the open question in NOTES.md.
6. **Any batch fills an order, whatever its fat.** 500 kg of whole milk that's logged as 40% cream shows that order as `filled`. The plan gives no sign of it.
7. **Renaming a product sets its allowance to 0,** unless the request repeats it. The ticket asks for that.
8. **A gauge reading can make up a tank's richness.** Draw 999.99 kg of 1,000 kg at 4%, and read the gauge as 50 kg. The books then have 50 kg with no fat or protein, since the last 10 g had none.
9. **Orders that are cut by just their stated shortfalls can be refused again,** mostly by a kilogram. From 6,000 kg at 3.4%, 5,700 kg at 4% and 1,600 kg at 1.7% are 1,265 kg and 35 kg short. Put as 4,435 kg and 1,565 kg, they're 1 kg short. This was 22 of about 6,900 refusals.

### What was tried
All of it was over HTTP, with `stet run`.
- About 1,700 drawn pairs of days, with loads, allowances, packing losses, undos, discards and plans put again. Good plans stayed good, every step was accepted, and `filled`, `more_milk_kg` and `tomorrow_shortfalls` were right.
- About 17,000 drawn plans, with each refusal checked against a separate model. None was refused that one round of separating and blending could fill with 5 g of fat to spare.
- A stranger, the driver, the laboratory and an operator on the manager's routes, another operator's undo, a revoked token, and one `Idempotency-Key` from twelve callers at once.
- Sixteen callers at once who overdraw a tank, unload and cancel one collection, or undo one movement, and eight who put, read and delete both plans. The books balanced.
- A restart in the middle of a plan, and a real midnight with one load in its tanker and one missed.
- Odd names, numbers, dates and ids, and the edges of the allowance.
- 200 tanks, 100 orders and 200 loads, with small separator tanks. The slowest read took 2 s, and the slowest refusal 6 s.

## 2027-01-09, again, of 115a24d
This looked where the review above didn't, and found one more bug. The code hasn't changed, so the two above are still there. Unless an input says otherwise, the dairy is the one above, and tank 2 can take 20,000 kg.

### Bug
**A mistake that's been undone leaves tomorrow's good plan short, because someone read today's in between.**

Tank 1 has 6,000 kg at 4.8%, and tank 2 can take 3,000 kg. Tank 4 is a second silo, with 6,000 kg at 3.3%. The one product is at 12%, with no allowance.
1. Put today's plan for 1,000 kg, and tomorrow's for 900 kg. Both are accepted, and today's separates 1,721 kg from tank 1.
2. Log a gauge reading of 0 kg for tank 1, as if it were meant for another tank.
3. Read today's plan, as anyone. A driver will do.
4. Undo the reading, and read both plans.

- Right answer: no shortfall on either day, which is what it gives without the read in step 3. The tanks and orders are just as they were when both plans were accepted, and no step has been taken. Rule 5 says that a good plan stays good "however often it's read". NOTES.md does say that a read's steps are tried first, but README.md only has today's plan taking from tomorrow's with a warning, when the manager puts it.
- What it did: today's still has the steps from step 3, which separate 2,914 kg from tank 4. Tomorrow's is 688 kg short, for lack of `room`, and stays so once those are logged. Today's shows no sign of it. Putting today's again, before any step is taken, makes both good.

Tomorrow's came out short in 20 of about 1,700 drawn dairies with one such mistake, by up to 548 kg. Today's never did. In the same way, today's can go on waiting for a load, after an undo has given it back all the milk that it needs.

### For the owner to decide
Each of these was seen, and follows from a rule or a limit that README.md or NOTES.md gives. The first two matter most.

1. **Correcting yesterday's batch fills today's order.** Both days order 2,000 kg at 4.045%, with an allowance of 1%. Yesterday's batch was logged without its `packed_kg`, so today it's undone, and logged again with 1,990 kg. Today's order is then `filled`, with no steps, though nothing has been packed today.
2. **A kilogram too much cream can stop a whole order.** A plan for 500 kg at 40% separates 5,000 kg. The operator logs 501 kg of cream and 4,499 kg of skim, so the cream is 39.92%. All 500 kg is then short for lack of `room`, with no steps, though both tanks have room. So it is with 500.1 kg, or a test of 39.99%, and an order at 0.05% is all short if the skim is logged at 0.051%. The allowance is only for mass. Putting the plan again with the cream set to 45% gets past the first of these, but nothing says so.
3. **Spilled cream is booked as whole milk.** Separate 1,000 kg, spill half of the cream, and log 900 kg of skim and 50 kg of cream. The report has 2 kg of fat lost, where 20 kg was, and the books have the cream at 76%. A plan for 90 kg at 40% then lets it down with as much milk, which would really give 22%. Logging all 100 kg, and then a discard, avoids that.
4. **A sample that's entered late makes up a loss.** A tank with 1,000 kg at 3.4% is sampled, and 9,000 kg at 4.4% is unloaded into it before the laboratory enters the result. The report has 90 kg of fat lost.
5. **A collection that's recorded twice is planned on until it's canceled.** A farm's 5,000 kg is listed once and recorded twice, and the second record is unloaded. A week later, a plan for 20,000 kg is accepted on 15,000 kg, and waits for the first.
6. **A farm's second load of a day can't be planned on.** If its morning milk has been unloaded, a delivery that's listed for the evening is `unloaded` at once.
7. **Deleting today's plan can leave tomorrow's short, with no warning.** Put today's for 4,500 kg at 0.05%, and tomorrow's, with no separator, for 500 kg at 40%. Deleting today's gets 204, and all of tomorrow's is short.
8. **An order that's unmade at midnight drops out of sight.** Yesterday's plan gets 409, and nothing is carried over.
9. **A step may draw a few grams.** From milk at 4.2%, 300 kg at 40% is planned as 299.997 kg of cream and 0.003 kg from the silo.

### What was tried
All of it was over HTTP. Midnights and past years were made by moving the dates in the database. Nothing else was wrong, and the only 5xx replies were the 503s below.
- Five years of books, with 190,000 movements. A write took 0.06 s at most, and a report of all five years 1 s. With eight callers at once and no pauses, 2 of about 600 requests got 503.
- Two copies of the server, with about 1,000 database connections cut partway. Each request that got 503 was retried with its `Idempotency-Key`, and each of 1,500 movements was booked once. Paging gave each once.
- Upgrades from e26234a and 08d9c09, in the middle of both days' plans. The steps, the report and a used key were all kept.
- 330 drawn weeks, each with seven midnights, loads and allowances. No good plan went short, or changed at midnight.
- 3,900 drawn runs of 70 changes of every kind, from a gram to 1,000 tonnes and from 0% to 100%. Every step that was logged was accepted, no good plan went short by being followed from the latest read, and a second read always matched the first.
- About 1,600 plans with their batches taken in another order, and 1,600 that were followed after a gauge found less milk. No shortfall grew by more than 3 kg, though ten shrank by more, one by 410 kg.
- About 12,000 plans with the largest empty tanks for the separator. None lacked `room`, and none that was accepted was refused with smaller orders.
- About 250 more shapes of the largest dairy. The slowest request took 5 s.
- Days on which the clocks change, including at midnight, misspelled and repeated fields, undoing a tested batch, changing a tank or a product under a plan, and README.md's example.
