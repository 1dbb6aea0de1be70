# Reviews

## 2027-01-09, of 5f6344c
Two bugs, both where an order is filled before its last batch. Nothing was wrong in the books, and no request got a 5xx.

Unless an input says otherwise, tank 1 has 10,000 kg of milk at 4.045%. The separator gives skim at 0.05% into tank 2, and cream at 40% into tank 3, which can take 2,000 kg. Both are empty. Orders are listed as they're put.

### Bugs
**1. A good plan that's followed exactly goes short, because someone read it on the way.**

Tank 2 can take 900 kg.
1. Put today's plan: 269 kg at 18% and 1,199 kg at 1%, each with an allowance of 5%, and 97 kg at 40%, with none.
2. Discard 1 kg from tank 1, and read the plan. It's good, with nine steps.
3. Log the first two of those nine, and read the plan. The 18% order is `filled`, and the steps shown are new ones.
4. Log the third, fourth and fifth of the nine, as an operator with a printed list would, and read the plan.

- Right answer: no shortfall. Rule 5 says that a plan which was shown as good, and is followed exactly, stays good "however often it's read". Without the read in step 3, the last read has no shortfall, and the nine steps fill every order.
- What it did: the 40% order is 2 kg short, for lack of `room`, and the steps that would make those 2 kg are gone.

Tomorrow's plan goes short in the same way. Let tank 2 take 1,000 kg, and tank 3 100 kg. Put today's for 102 kg at 40%, 915 kg at 0.05% and 137 kg at 1%, each with an allowance of 5%. Discard 1 kg from tank 1, and read its seven steps. Put tomorrow's for 121 kg at 40% and 3 kg at 18%, which is accepted. Log the first five of the seven, and read both days after the second and the fifth. Tomorrow's is then 2 kg short. Without the reads after the second step, it's good.

This came up in 8 of about 1,000 dairies that were drawn to have a small last batch, and one was 81 kg short. In each, the operator went on with steps that a read had found. It never happened with the accepted steps, or when each step was taken from the latest read.

**2. Milk is still separated for a filled order once nothing needs it.** This one is small.

Tank 2 can take 900 kg.
1. Put today's plan: 936 kg at 0.05%, with an allowance of 5%, and 101 kg at 40%, with none.
2. Put tomorrow's, with no separator: 3 kg of the 40% product.
3. Log today's first three steps, each from a new read. The skim is `filled`. A read still separates 40 kg, since tomorrow's needs that cream, and packs 1 kg.
4. Delete tomorrow's plan, and read today's.

- Right answer: separate 10 kg, for the last 1 kg of cream, as putting today's again does. The other 30 kg were for the filled order. It "takes no more milk", and README.md and NOTES.md say that its steps only stay for as long as they're needed.
- What it did: it still separates 40 kg.

### For the owner to decide
Each of these was seen, and follows from a rule or a limit that README.md or NOTES.md gives.

1. **The same milk can be planned twice, with no warning.** A delivery of 5,000 kg is listed for "Hill Farm", and the driver records 4,000 kg from "Hill farm", which is unloaded. A plan for 19,000 kg is accepted, though there's 14,000 kg and no more is coming. The same happens if tomorrow's delivery is collected and unloaded today.
2. **Tomorrow's orders are asked for again if they're packed today.** Put tomorrow's plan for 6,000 kg at 4.045%, and log its step today. It then asks for 4,000 kg more, and is 2,000 kg short.
3. **Half a kilogram left in the pipes can cost a whole order,** if old cream has to be used up first. Tank 1 has 9,500 kg at 3.4%, tank 2 has 100 kg at 0.08% and can take 3,000, tank 3 has 70 kg at 38% and can take 1,000, and a second silo has 1,500 kg at 5.1%. A plan for 260 kg at 18%, 230 kg at 40%, 2,700 kg at 3.5% and 1,400 kg at 1% is accepted, each with an allowance of 1%. Follow each read, and pack 99.5% of each batch. After the third, all 230 kg of cream is short, and it's never made. This was 1 of 420 such days.
4. **With old cream in its tank, the order of the orders can decide a refusal.** Tank 1 has 9,000 kg at 3.8%, tank 2 has 500 kg at 0.08%, tank 3 has 280 kg at 30%, and a second silo has 4,000 kg at 3.4%, with ample room. 260 kg at 38%, 2,800 kg at 3.25%, 5,000 kg at 2% and 4,700 kg at 0.05% are refused, with all of the first short. In reverse order they're accepted.
5. **An operator can be sent back for 3 kg of a filled order that nothing needs.** Tank 2 can take 900 kg. Put 918 kg at 0.05% and 260 kg at 18%, each with an allowance of 5%, and 101 kg at 40%, and log three steps, each from a new read. The skim's last batch has to stay, and the 18% order's stays with it. With the first two orders swapped, that one is dropped. This goes with the open question in NOTES.md.
6. **Any batch fills an order, whatever its fat.** 500 kg of whole milk that's logged as 40% cream shows that order as `filled`. The plan gives no sign of it.
7. **Renaming a product sets its allowance to 0,** unless the request repeats it. The ticket asks for that.
8. **A gauge reading can make up a tank's richness.** Draw 999.99 kg of 1,000 kg at 4%, and read the gauge as 50 kg. The books then have 50 kg with no fat or protein, since the last 10 g had none.
9. **Orders that are cut by just their stated shortfalls can be refused again,** mostly by a kilogram. From 6,000 kg at 3.4%, 5,700 kg at 4% and 1,600 kg at 1.7% are 1,265 kg and 35 kg short. Put as 4,435 kg and 1,565 kg, they're 1 kg short. This was 22 of about 6,900 refusals.

### What was tried
All of it was over HTTP, with `stet run`.
- About 1,700 drawn pairs of days, with loads, allowances, packing losses, undos, discards and plans put again. Good plans stayed good, every step was accepted, and `filled`, `more_milk_kg` and `tomorrow_shortfalls` were right.
- About 17,000 drawn plans, with each refusal checked against a separate model. None was refused that one round of separating and blending could fill with 5 g of fat to spare.
- A stranger, the driver, the laboratory and an operator on the manager's routes, another operator's undo, a revoked token, and one `Idempotency-Key` from twelve callers at once.
- Sixteen callers at once who overdraw a tank, unload and cancel one collection, or undo one movement, and eight who put, read and delete both plans. The books balanced.
- A restart in the middle of a plan, and a real midnight with one load in its tanker and one missed.
- Odd names, numbers, dates and ids, and the edges of the allowance.
- 200 tanks, 100 orders and 200 loads, with small separator tanks. The slowest read took 2 s, and the slowest refusal 6 s.
