# Notes

README.md explains the words that are used here.

## Rules that must always hold
1. Every gram of fat that enters a day's production is in a product, in a tank or in a reported loss. So is every gram of protein and of milk.
2. No tank gives more than it holds or takes more than it has room for, and no collection is unloaded twice.
3. What's been booked is never changed. A mistake is put right by a new entry.
4. People only record the work of their own role, though the manager can stand in for anyone. Only the manager reads the report and decides what's ordered, however many people read the plan at once.
5. A plan never draws more than a tank holds or overfills one, and never separates milk for something that it can't make.
6. Each blend of a plan has its product's fat content. A target that the milk, skim and cream can't reach is refused, and all that can't be made of an order that isn't filled is stated as short. Cutting an order into smaller batches never brings any of it within reach.
7. A refusal never blames the milk for orders that would be accepted if the separator had empty tanks with room enough.
8. A list that's been shown as good since its plan was last put stays good to its last step while it's followed exactly, whoever reads either day and whenever. So does a good plan for tomorrow that started from it. Once a mistake is undone, with nothing else changed, each plan that was good before it shows the same steps as it did then.
9. Each load is counted once at most, across the tanks, today's plan and tomorrow's. It's in no tank, movement or report until it's unloaded, and no step draws on it before the step that delivers it.
10. No order counts as filled while more than its allowance is still unpacked, and an allowance hides no loss from the books or the report.
11. A batch counts toward one day's plan only, and one that replaces an earlier day's never counts toward today's.

## Other rules
The books:
- Milk can't go into a tank until the laboratory has tested it, since its fat would be unknown. A collection can be tested again, or canceled, until it's unloaded.
- Opening stock and bought-in cream are entered as collections.
- A tank is taken to be well stirred. Any tank can take any milk, whatever its kind.
- In a separation, the cream gets the fat that isn't in the skim or lost. Protein is divided as the mass that isn't fat is.
- A measurement that finds more than the books had is a negative loss. A tank that's empty in the books can't be tested, or read as holding anything.
- A batch that misses its target is still recorded. It keeps the target that its product had when it was made.
- A movement belongs to the day on which it's entered, even if it's an undo or a batch's test, so a past day's balance stands. But a day's giveaway goes by its batches' latest tests, and leaves out any that were undone.
- A movement can only be undone once every later one on its tanks or its batch has been. An undo can't be undone. Undoing an unloading puts the collection back in its tanker.
- Any operator can replace anyone's batch. The undo of a replacement doesn't show `replaces`.
- Only a batch's own replacements stop it from being replaced. So if its replacement is undone and replaced in turn, two corrections of it can stand, and both count toward its day.

Searching for steps:
- A plan only separates tanks of the kind `milk`, and only into the skim tank and the cream tank that it names, which it never separates. With no `separator` it only blends, and never lacks `room`.
- If the separator's two tanks couldn't take all of the milk, each run is whole kilograms or empties its tank.
- If not every order can be filled, a plan leaves the fewest kilograms unmade that it can. Where orders compete for the same milk, earlier ones come first.
- An order that's made in one batch may be off its target by that batch's rounding. A part of an order, including what's left after a batch has been logged, is only planned as far as the tanks' own richness allows, to the nearest kilogram.
- If the separator's skim tank or cream tank holds something that misses an order's target, a plan doesn't top it up to bring the miss within a batch's rounding. The order lacks `room`.
- For those two rules, a tank that's within a gram or so of the target, or of one of the separator's settings, counts as being on it.
- The empty tanks that a refusal imagines take 1,000 tonnes each, and no loads. For tomorrow, today's plan stays as it is. If those tanks wouldn't do for all of the orders, one only lacks `room` if the milk's own richness would do for it, or the separator's skim or cream would within one batch's rounding.

Kept lists:
- A list fits while the orders, and the kind, mass and fat of each tank that the rest of its steps draw on, are as its earlier steps leave them, and the separator has room.
- A read gives the rest of the last list shown, of those that fit. If none does, it searches again, and gives the steps that can be taken now, and its shortfalls. But if either would leave tomorrow's short, it gives a list that a good plan for tomorrow started from, if both still fit. It never gives up good steps of today's for short ones.
- After an undo, the steps from before the mistake win, even if that leaves either day short again. What a read showed is withdrawn if the last movement before that read is undone, and a withdrawn list comes after the others. Until someone takes a step of it, it also comes after a new search, and is only shown if that's short.
- Showing tomorrow's plan as good also keeps the steps of today's that it starts from. If today's is short, those last only until a good list fits, any tank changes other than by following them, a load that it could count is added, changed or dropped, or today's is put again and accepted. Until then, reading it doesn't search for better ones.
- The reply that accepts today's plan shows none of tomorrow's steps, so it keeps none.
- Putting the same plan again searches afresh, so it uses any milk that has come since. If richest first comes out short and the kept steps are still good, it accepts those, and doesn't try leanest first. But if they still wait for a load, it first tries both on the tanks alone.
- Since reading a plan may save steps, its route doesn't answer HEAD.

Filled orders:
- If a plan has been followed exactly, and orders are filled before their last batches, a read tries a new search without them, then the kept steps without their batches or any run that's then last, and then with those runs. Of those that leave a good plan good, today's and tomorrow's, it takes the one that leaves less unmade, then the one that waits for fewer loads, and then the first. It keeps both days' new steps, so tomorrow's may change.
- If none will do, it tries the same for each filled order by itself, last order first, and then tries leaving out single batches. A new search may then move the batches that stay. Putting today's plan again doesn't keep any for tomorrow's sake.
- Runs that were kept without a filled order's batches are tried again at each read, and replaced if a new search separates less, leaves both days good and waits for no more loads. They also stay for a plan for tomorrow that has changed or is being put, if it needs them.
- A short plan's kept steps aren't given up because an order that they leave short is filled. If no other is short, they're then kept as a good plan's are.

Loads:
- A collection's day is the one on which it was recorded, in the dairy's time zone. If no delivery stands for it, a plan only counts it once it's unloaded. A `canceled` delivery has no `collection_id`.
- A plan counts all of the loads that fit, or none, and one that goes by the tanks alone has no `no_room_for`. A kept plan's has the loads that it doesn't count, and that wouldn't fit now beside those that it does. A farm is listed once, even if two of its loads are left out.
- Kept steps go on waiting for their loads, even once the tanks alone would do, and don't take up a delivery that's added later. Putting the plan again does both. Once a load has been unloaded, changing or dropping its delivery doesn't change a plan.
- A load that today's plan has no room for may still fit tomorrow's. If tomorrow's counts it, today's short plan only takes it when it's put again. A load that tomorrow's waits for isn't a change to today's short plan when it comes just as it was counted. While either plan counts a load of today's, nor is a change in a tank's protein alone.
- `more_milk_kg` is absent if the last `expected` delivery is itself left out for lack of room.
