# Notes

## Open questions
- **If today's plan is short, may it find better steps at tomorrow's cost, when nothing has changed?** Here it may not, once tomorrow's has been shown as good, since rule 5 has no exception. A search that starts partway sometimes makes more of today's orders, as when a plan has used all 20 rounds. The manager can put today's plan again to get that, and is then told what tomorrow's lacks.

## Rules that must always hold
1. Every gram of fat that enters a day's production is in a product, in a tank or in a reported loss. So is every gram of protein and of milk.
2. No tank gives more than it holds or takes more than it has room for, and no collection is unloaded twice.
3. A plan never draws more than a tank holds, and never separates milk for something that it can't make.
4. Each blend of a plan has its product's fat content. A target that the milk, skim and cream can't reach is refused, and all that can't be made is stated as short. Cutting an order into smaller batches never brings any of it within reach.
5. A plan that was shown as good, and is then followed exactly, stays good to its last step, however often it's read.
6. What's been booked is never changed. A mistake is put right by a new entry.
7. People only record the work of their own role, though the manager can stand in for anyone. Only the manager sets plans and reads the report.
8. Only the manager decides what's ordered, however many people read the plan at once.
9. A refusal never blames the milk for orders that would be accepted if the separator had empty tanks with room enough.

## Other rules
The books:
- Everything is measured by mass.
- Milk can't go into a tank until the laboratory has tested it, since its fat would be unknown.
- A movement belongs to the day on which it's entered, and a test or a reading applies to what the tank holds at that moment. So a tank's sample has to be entered before more is added to it.
- Opening stock and bought-in cream are entered as collections.
- A collection can be tested again, or canceled, until it's unloaded.
- A tank is taken to be well stirred. Any tank can take any milk, whatever its kind.
- In a separation, the cream gets the fat that isn't in the skim or lost. Protein is divided as the mass that isn't fat is.
- A measurement that finds more than the books had is a negative loss. A tank that's empty in the books can't be tested, or read as holding anything.
- A batch that misses its target is still recorded. It keeps the target that its product had when it was made.
- A movement can only be undone once every later one on its tanks or its batch has been. An undo can't be undone. Undoing an unloading puts the collection back in its tanker.
- An undo or a batch's test is booked on the day that it's entered, so a past day's balance stands. But a day's giveaway goes by its batches' latest tests, and leaves out any that were undone.

Plans:
- A product has no protein target. Protein is carried and reported, and no plan aims at it.
- A plan allows for no losses, and doesn't count on milk that's still to come or still in a tanker.
- Tomorrow's plan starts from what today's will leave. Today's may take milk that tomorrow's was promised, and the reply that accepts it says what tomorrow's then lacks. That reply shows none of tomorrow's steps, so it keeps none.
- A plan keeps both the steps that were accepted and the last that a read showed as good, and tries the read's first. Reading it gives the rest of those while the orders, and the kind, mass and fat of each tank that the steps draw on, are as the earlier steps leave them, and the separator has room. Work on other tanks doesn't change them.
- Otherwise reading it searches again, and gives the steps that can be taken now, and its shortfalls.
- Since reading a plan may save steps, its route doesn't answer HEAD.
- Showing tomorrow's plan as good also keeps the steps of today's that it starts from. If today's is short, those last only until any tank changes other than by following them, or today's is put again and accepted. Until then, reading it doesn't search for better ones.
- Putting the same plan again searches afresh, so it uses any milk that has come since. If richest first comes out short and the kept steps are still good, it accepts those, and doesn't try leanest first.
- A plan only separates tanks of the kind `milk`, and only into the skim tank and the cream tank that it names, which it never separates. With no `separator` it only blends.
- If the separator's two tanks couldn't take all of the milk, each run is whole kilograms or empties its tank.
- A plan doesn't discard milk or move it between tanks. It may separate and blend by turns to make room, for up to 20 rounds.
- The planner's search isn't exhaustive if those two tanks are short of room, if one of them has to be emptied of old stock first, or if a product that's richer than the separator's cream or leaner than its skim is ordered along with others. It may then refuse orders that some other sequence could fill.
- An order that's made in one batch may be off its target by that batch's rounding. A part of an order, including what's left after a batch has been logged, is only planned as far as the tanks' own richness allows, to the nearest kilogram.
- If the separator's skim tank or cream tank holds something that misses an order's target, a plan doesn't top it up to bring the miss within a batch's rounding. The order lacks `room`.
- For those two rules, a tank that's within a gram or so of the target, or of one of the separator's settings, counts as being on it.
- The empty tanks that a refusal imagines take 1,000 tonnes each, as the largest real ones do. For tomorrow, today's plan stays as it is. A plan with no `separator` never lacks `room`.
- If those tanks wouldn't do for all of the orders, one only lacks `room` if the milk's own richness would do for it, or the separator's skim or cream would within one batch's rounding.
- If not every order can be filled, it leaves the fewest kilograms unmade that it can. Where orders compete for the same milk, earlier ones come first.
- A dairy can have 200 tanks, and a plan 100 orders, one for each product. No tank, collection, batch or order is over 1,000 tonnes.
