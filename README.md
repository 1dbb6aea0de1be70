# Following the Butterfat

This is an HTTP service for a small dairy, and it keeps its data in Postgres. Milk arrives with a different richness every day, while each product needs a fixed fat content. Drivers record collections, the laboratory enters tests, and operators log what they move, separate and pack. The service carries fat and protein through every tank, and shows the manager where fat is lost or given away.

Its main job is the plan. The manager says how much of each product is wanted today or tomorrow, and the service answers with how much to separate and blend, or with what the milk falls short by.

## Trying it

These commands build the program, and start it on a development database of its own, which is empty the first time. They need `stet`, Postgres 14 or later, and curl 7.82 or later. Run them all in one shell, from the top of the project.

```sh
stet build
export ADMIN_TOKEN=$(openssl rand -hex 16)   # the first manager's token
kit/bin/with-database tmp/main &
curl -s --retry 30 --retry-delay 1 --retry-connrefused 127.0.0.1:8080/healthz

api() { curl -s -X "$1" "127.0.0.1:8080$2" -H "Authorization: Bearer $ADMIN_TOKEN" ${3:+--json "$3"}; echo; }
```

The manager can do anyone's job, so one token will do here. Set up three tanks and a product, and bring in five tonnes of milk.

```sh
api POST /tanks '{"name": "Silo", "kind": "milk", "capacity_kg": 12000}'
api POST /tanks '{"name": "Skim", "kind": "skim", "capacity_kg": 5000}'
api POST /tanks '{"name": "Cream", "kind": "cream", "capacity_kg": 800}'
api POST /products '{"name": "Semi-skimmed", "fat_percent": 1.7}'

api POST /collections '{"farm": "Hill Farm", "kg": 5000}'
api POST /collections/1/test '{"fat_percent": 4.2, "protein_percent": 3.4}'
api POST /collections/1/unload '{"tank_id": 1}'
```

Now ask for 3,000 kg of semi-skimmed milk today, and say how the separator is set.

```sh
today=$(date -u +%F)
separator='{"skim_tank_id": 2, "skim_fat_percent": 0.05, "cream_tank_id": 3, "cream_fat_percent": 40}'
api PUT /plans/$today '{"orders": [{"product_id": 1, "kg": 3000}], "separator": '"$separator}"
```

The answer says to separate 2,017 kg from the silo, and then to blend the skim with whole milk. It's laid out here for reading, and its `day` will be your own.

```json
{
  "day": "2027-01-09",
  "orders": [{"product_id": 1, "fat_percent": 1.700, "kg": 3000.000, "made_kg": 0.000, "filled": false}],
  "separator": {"skim_tank_id": 2, "skim_fat_percent": 0.050, "cream_tank_id": 3, "cream_fat_percent": 40.000},
  "steps": [
    {"separation": {"from_tank_id": 1, "kg": 2017.000, "skim_tank_id": 2, "skim_kg": 1807.475,
                    "skim_fat_percent": 0.050, "cream_tank_id": 3, "cream_kg": 209.525}},
    {"batch": {"product_id": 1, "draws": [{"tank_id": 2, "kg": 1807.226}, {"tank_id": 1, "kg": 1192.774}]}}
  ],
  "shortfalls": [],
  "tomorrow_shortfalls": []
}
```

A plan for 4,900 kg is out of reach, since this milk doesn't give enough skim. It's refused with the status 409, and the first plan stands.

```sh
api PUT /plans/$today '{"orders": [{"product_id": 1, "kg": 4900}], "separator": '"$separator}"
```

```json
{
  "error": "The milk, skim and cream can't fill every order.",
  "code": "shortfall",
  "shortfalls": [{"product_id": 1, "short_kg": 227.000, "lacks": "skim", "missing_kg": 0.000,
                  "missing_fat_grams": 0, "excess_fat_grams": 86699}]
}
```

An operator then separates, spills a little, and blends too rich. The report shows that 126 g of fat was lost and 2,375 g was given away. The last line stops the server.

```sh
api POST /separations '{"from_tank_id": 1, "kg": 2020, "skim_tank_id": 2, "skim_kg": 1808,
  "skim_fat_percent": 0.05, "cream_tank_id": 3, "cream_kg": 209}'
api POST /batches '{"product_id": 1, "draws": [{"tank_id": 2, "kg": 1750}, {"tank_id": 1, "kg": 1250}]}'
api GET /report
kill $!
```

## Running it for a dairy

Run tmp/main with these settings in its environment. It makes its own tables.

| Setting | What it's for |
|-|-|
| `DATABASE_URL` | It names the database, as in `postgres://dairy@localhost/dairy`. |
| `ADMIN_TOKEN` | It's the only token of account 1, who is a manager. No route can replace or revoke it, so to do that, change the setting and restart. |
| `TIME_ZONE` | It decides when a day ends, as in `Europe/Dublin`. The default is UTC. |
| `HOST` and `PORT` | They say where to listen. The default is 127.0.0.1:8080. |
| `HOSTS` | It lists any domain names that the server answers to. |

## Words

- **The books** are the record of every gram of milk, fat and protein. A **movement** is one change to them.
- A **collection** is one farm's milk, which a driver has picked up. It's in a tanker until it's unloaded into a tank.
- A **delivery** is milk that the manager expects from a farm on some day. A **load** is a delivery that's still to come, which a plan can count on.
- A **run** is one use of the separator, which splits milk into skim and cream. A **batch** is some of a product that's been blended from the tanks and packed.
- A **plan** is a day's **orders**, each for so many kilograms of a product. The manager **puts** it, and anyone can **read** it. The **planner** is the search that works out how to make them.
- A **step** is a load to wait for, a run or a batch. A **list** is the steps that a plan has shown at some time. It's **followed exactly** if those steps are logged in order, just as they were shown.
- A **shortfall** is what can't be made of an order. A plan or a list is **good** if it has no shortfall, and **short** if it has one.
- A list is **kept** when the service saves it, so that later reads can show the rest of it. It **fits** for as long as the orders, and the tanks that it still needs, are as it expects.
- A product's **allowance** is how much of an order may be left unpacked, since a little of every batch stays in the pipes.

## Routes

Masses are kilograms and richness is percent by mass, each with up to three decimal places. Fat and protein are whole grams. A field marked ? may be left out. A `name` or a `farm` can't be nothing but spaces and tabs. Giving a tank or a product the name of another gets 409, with the code `name_taken`.

| Who | Route | Body |
|-|-|-|
| Driver | `POST /collections` | `farm`, `kg` |
| Lab | `POST /collections/:id/test`, `/tanks/:id/test`, `/batches/:id/test` | `fat_percent`, `protein_percent` |
| Lab, or its driver | `POST /collections/:id/cancel` | |
| Operator | `POST /collections/:id/unload` | `tank_id` |
| Operator | `POST /transfers` | `from_tank_id`, `to_tank_id`, `kg`, `arrived_kg`? |
| Operator | `POST /separations` | `from_tank_id`, `kg`, `skim_tank_id`, `skim_kg`, `skim_fat_percent`, `cream_tank_id`, `cream_kg` |
| Operator | `POST /batches` | `product_id`, `draws` (each a `tank_id` and `kg`), `packed_kg`?, `replaces`? |
| Operator | `POST /discards` | `tank_id`, `kg`, `note` |
| Operator | `POST /tanks/:id/reading` | `kg`, as the gauge shows it |
| Its author | `POST /movements/:id/undo` | `note` |
| Manager | `POST /tanks`, `PUT /tanks/:id` | `name`, `kind` (`milk`, `skim` or `cream`), `capacity_kg` |
| Manager | `POST /products`, `PUT /products/:id` | `name`, `fat_percent`, `packing_allowance_percent`? (0 to 5, and 0 if it's left out) |
| Manager | `PUT /deliveries/:day` | `deliveries`: 0 to 100, each a `farm`, `kg`, `fat_percent` and `tank_id` |
| Manager | `PUT /plans/:day`, `DELETE /plans/:day` | To put one: `orders` (each a `product_id` and `kg`), `separator`? |
| Manager | `GET /report?from=&to=` | `to` is today by default, and `from` is `to` |
| Manager | `GET /accounts`, `POST /accounts` | To add one: `name`, `role` (`driver`, `lab`, `operator` or `manager`) |
| Manager | `POST /accounts/:id/token`, `DELETE /accounts/:id/token` | |
| Any account | `GET /tanks`, `/collections?status=`, `/batches?day=`, `/movements?day=&tank_id=`, and each by `/:id` | |
| Any account | `GET /products`, `GET /deliveries/:day`, `GET /plans/:day` | |

A long reply has a `next`, to pass back as `after`. Send an `Idempotency-Key` header with a POST that you may retry, and it's booked only once.

## The books

Anything that changes the books is answered with its movement. The movement's `entries` add up to zero across the accounts `intake`, `tank`, `products` and `loss`. Whatever went in and didn't come out is a loss, and so is any difference that a gauge or a test finds. A batch has the id of the movement that made it.

The report has a `balance`, in which opening + received = products + closing + losses. Its `losses` are by kind of movement and by tank or product, and its `giveaway` is by product, each with the most fat first.

To correct a batch, undo it, and log it again with its id as `replaces`. The new batch counts toward the same day's plan as that one did, even if its product differs. It's booked, listed and reported on the day that it's entered, and both it and its movement show `replaces`. An id that isn't a batch's gets 404. A batch that hasn't been undone, or whose replacement still stands, gets 409, with the code `not_replaceable`. **Without `replaces`, a correction of yesterday's batch counts toward today's order,** and may fill it.

## Plans

A plan is for today or tomorrow. Each of its `steps` is a `delivery` to wait for, or else a `separation` or a `batch`, which holds the body that logs it. The steps are worked out at each read, from what the tanks hold then, what's still to come and what's left to make. A batch that replaces no other counts toward the plan of the day on which it's logged.

The planner separates the richest milk first. If that leaves anything unmade, it also tries the leanest first, and uses that if it leaves fewer kilograms unmade.

### When a plan is out of reach

A plan that the milk can't fill gets 409, with `shortfalls`. A batch may be off its target by a gram of fat for each tank drawn on, plus half a gram, but cutting an order into smaller batches never brings it within reach. Each shortfall gives the `short_kg` of a product that can't be made, and what it `lacks`.

| `lacks` | What it means | Where the amount is |
|-|-|-|
| `milk` | There isn't enough of anything. | `missing_kg` |
| `fat` | The richest blend is too lean. | `missing_fat_grams` |
| `skim` | The leanest blend is too rich. | `excess_fat_grams` |
| `room` | The milk would do, if the separator's tanks were larger or empty. | |

If the same orders would be accepted with two more tanks, empty and large enough, as the separator's, with the loads or without, then every shortfall lacks `room`, and its three amounts are 0. Otherwise each is measured by itself against all that the plan leaves over, so two of them can't be added up. The amount for what's lacking is never zero. If it's less than a gram, it's given as one.

### Today and tomorrow

Tomorrow's plan starts from what today's will leave. Today's orders come first, so today's plan may take milk that tomorrow's was counting on. When today's plan is put and accepted, the reply also has `tomorrow_shortfalls`, which are the `shortfalls` that reading tomorrow's would then show. It's empty if tomorrow has no plan, or is still good.

### Milk that's still to come

The manager can put deliveries for today or tomorrow, which replaces that day's. A farm that's listed twice gets 400, with the code `same_farm`. A delivery stands for the first collection recorded from its farm on its day that isn't canceled, and then has that one's `collection_id` and `status`. **The farm's name must match exactly,** capitals and spaces included. With no such collection, a delivery is `canceled` if one was canceled, and otherwise `expected`, or `missed` once its day is over.

A delivery is a load while it's `expected`, `collected` or `tested`, even if it's been in its tanker since an earlier day. It has the driver's kilograms once they're recorded, and the laboratory's fat once it's tested. It's in no tank, movement or report until it's unloaded, and is then no longer a load, whichever tank it went into.

If the tanks alone fill every order, a plan doesn't wait for loads. Otherwise it counts them, unless that leaves more kilograms unmade. It then begins with a `delivery` step for each, by day and then as listed, with its `day`, `farm`, `kg`, `fat_percent` and `tank_id`. A load that wouldn't fit whole into its tank, after those before it, is left out, and the plan or refusal lists its farm in `no_room_for`. Today's plan can count loads of today or earlier. Tomorrow's can count its own, and any that today's doesn't.

A plan's loads may be unloaded in any order. If each comes just as it was counted, the plan has been followed exactly. If one that it waits for changes, or is dropped, canceled or missed, a read works the plan out again.

A refusal may also have `more_milk_kg`. That many whole kilograms, added to that day's last `expected` delivery, would get the plan accepted, where one fewer wouldn't. It's absent if there's no such delivery, or if filling its tank, beside the loads that are counted, wouldn't do.

### Following a plan

Once a plan has been accepted, or anyone has read it as good, its list is kept. While that's followed exactly, a read shows the rest of it, even after a restart, or if milk comes and goes in tanks that it doesn't draw on.

A printed list stays good too. Any list that's been shown as good since its plan was last put stays good while it's followed exactly, whatever later reads have shown, and so does a good plan for tomorrow that started from it. Mixing the steps of two lists isn't following either.

An undo brings the steps back. Once a mistake is undone, with nothing else changed, each plan that was good before it shows the same steps as it did then, whoever read either day in between, and even after a restart.

### When an order is filled

An order is `filled` once that day's `made_kg` falls short of its `kg` by no more than its product's `packing_allowance_percent` of that `kg`, with no rounding. It then has no steps and no shortfall, and takes no more milk. Until then, a plan aims at all that's left of it, and states any shortfall in full. An undo, a larger order or a changed allowance counts from the next read. What's lost in packing is still a loss in the books and the report.

An order that's made in several batches may be filled before its last. A read then works out the rest of today's plan, and tomorrow's, without that batch. But if a plan that was shown as good would come out short, the filled order's steps stay for as long as they're needed, as when its last batch empties the skim tank for the next run. Each filled order is judged by itself, and if either of two orders' batches would do, only one's stay. What was only planned for a filled order goes at the first read at which no good plan needs it.

## Limits

A dairy can have 200 tanks, and a plan can have 100 orders, one for each product. No tank, collection, batch or order is over 1,000 tonnes. Finding `more_milk_kg` takes up to twenty more searches, so the largest refusals take several seconds.

The books only know what they're told.
- Whatever a separation loses is booked as whole milk. If cream or skim is spilled, log all that came out, and then a discard.
- A test or a reading applies to what the tank holds when it's entered. So enter a tank's sample before more is added to it.
- A batch counts toward its order whatever its fat, and toward today's even if it was meant for tomorrow. So pack tomorrow's orders tomorrow.
- If a driver spells a farm another way, or records its milk on another day, the same milk is counted both in its tank and as a load. So is a collection that's recorded twice, if the second is unloaded and the first isn't canceled.

A plan only does so much.
- A product's fat has no tolerance, so cream at 39.92% fills none of an order at 40%. Set the separator richer than the richest order.
- A product has no protein target. Protein is carried and reported, and no plan aims at it.
- A plan allows for no losses, and doesn't discard milk or move it between tanks. It may separate and blend by turns to make room, for up to 20 rounds.
- A plan's loads all come before its other steps, so it doesn't make room for one. A farm has only one delivery a day.
- An order that's unmade at midnight isn't carried over. Deleting today's plan can leave tomorrow's short, with no warning.
- Unloading a load that only tomorrow's plan counts, into a tank that today's still draws on, has both plans worked out again. Either may come out short.

The planner doesn't try everything, so it may refuse orders that some other steps could fill.
- It only tries the richest silo first and the leanest first, so it may refuse orders that need, say, the middle one of three to go first.
- Its search isn't exhaustive if the separator's two tanks are short of room, if one of them has to be emptied of old stock first, or if a product that's richer than the separator's cream or leaner than its skim is ordered along with others.
- Orders that are cut by just their shortfalls may be refused again, and need another cut.
- More milk doesn't always help, so `more_milk_kg` may not be the only amount that would do where one fewer wouldn't.
- A run that stays from a filled order for tomorrow's sake stays whole, even if tomorrow's plan only needs part of it.
- To judge filled orders, one read makes at most 20 searches of 200 tanks and 100 orders, or as many more as they're smaller. So where dozens of filled orders' batches are needed in a large dairy, some that aren't may stay, or only go at a later read.

## What's proved

`stet prove` checks the proofs. They're about the tanks, loads, orders and entries that they're given. Reading those from the database, adding up what's been packed, telling today from tomorrow, passing a request to the right arithmetic, saving and writing JSON are only tested.

### Of the books

- Every movement accounts for each gram of fat, protein and milk, and leaves each tank between empty and full. Its entries put each amount in its own account and its own tank.
- An unloading adds just its collection's milk to its tank.
- In a transfer, a discard, a separation or a batch, each tank gives or takes the mass that was logged. What a tank gives has its share of that tank's fat and protein, to within a gram, and so has what arrives in a transfer. A batch and its loss are together just what its tanks gave.
- Skim has its stated fat, rounded down to the gram, and the cream has the rest. Each has its share of the protein, to within a gram and a half.
- Milk that's lost in any of those, or at a gauge reading, is booked with just its share of the fat and the protein, to the nearest gram.
- A test sets a tank or a batch to what was found, to the nearest gram. A reading sets a tank to the mass that was found, and keeps its richness.
- An undo cancels a movement's entries, which puts each tank back as it was if nothing has changed it since. That the old entries balance, and can be taken out of the tanks, is checked on every call.
- A movement that fits its tanks is accepted. For a separation, that's only proved of a plan's own steps.

### Of plans

It's proved that a plan's steps can be done, but not that the planner finds a plan whenever there is one. That orders within reach are accepted, and that a good plan stays good while it's followed, are only tested.
- No step of a plan draws more than its tank holds by then.
- The books accept each separation and batch in turn, and lose nothing by it. It gives the very fat and protein that the planner worked out, in the batch and in every tank. That leaves out a load's protein, which a plan doesn't count.
- A plan only has blends whose fat is within a gram of the target for each tank drawn on, plus half a gram. The planner checks each one, and reports an order as short if it can't meet that.
- Every gram that's left to make of an order that isn't filled is either blended or reported as short, and a plan with a shortfall isn't accepted.
- A plan shows just the steps and shortfalls that were worked out, in order, after a step for each load that it counts.
- Tomorrow's plan is worked out after today's. That it starts from just what today's steps leave in the tanks is only tested.
- If the planner could fill every order with two new, empty tanks for the separator, with the loads or without, each shortfall lacks `room` and has no amounts. That it imagines the right two tanks is only tested.
- Any other shortfall is measured against what the plan leaves over, as if each `milk` tank that the separator can split had been separated. Its `missing_kg` is exact, and it lacks `milk` just when that's above zero. Its missing or excess fat is that of the richest or leanest blend, to within 2.5 g, plus half a gram for each tank, or a gram for each that would be separated.
- A shortfall that lacks milk, fat or skim has an amount above zero for it.
- If the rest of a good list still fits, the plan is good, whatever has been shown since. That leaves out a list that was shown during a mistake which has been undone, until its first step is taken. That a list fits while it's followed, that it's found in the database, and that tomorrow's plan stays good with it, are only tested.
- Reading a plan never sets or deletes one, and only answers once it has saved any steps that it means to keep. That it keeps the right ones is only tested.

### Of allowances

- A plan shows an order as `filled` just when no more than its allowance is unpacked. So a filled order is never more than 5% short, or short at all with no allowance. An allowance doesn't change its `made_kg`.
- No part of a filled order is reported as short. A plan that's worked out afresh packs none of it, and kept steps pack no more than is unpacked.
- A filled order's steps are only dropped from today's good plan if the new steps are good too. A read also keeps tomorrow's plan good, if that depends on the old steps. The planner checks both each time. Telling whether tomorrow's depends on them, and dropping them whenever they can be, are only tested.

### Of loads

- A plan's other steps start from the tanks with just the mass and fat of its counted loads added, each to its own tank, and no tank overfilled.
- No load is counted by both today's plan and tomorrow's, or twice by either. That a load stops being counted once it's unloaded is only tested.
- A plan that's worked out afresh waits for no load if the planner can fill every order from the tanks alone. Otherwise it leaves no more unmade than the tanks alone would, and is accepted if the planner can fill every order with the loads.
- If such a plan counts loads, it only leaves out one that wouldn't fit beside the rest.
- `more_milk_kg` is an amount that the planner tried and found enough, where one fewer wasn't. That a trial adds that amount to the right load, and when the amount is absent, are only tested.

## What Postgres checks

At each commit, Postgres checks that a movement's entries add up to zero, that a tank holds the sum of its entries and no more than its capacity, that a collection is unloaded once, and that no movement or entry is changed or deleted.

## What's only tested

`stet test --scripts` runs the tests. These rules are tried on generated cases, against a plain model.
- The report's sums are right for every period, the tanks are right after each request, and just the right movements can be undone.
- Orders are met if one round of separating and blending could meet them, with or without yesterday's skim and cream, and are refused if no blend could. Those cases give the separator's tanks plenty of room, and a target that's past its settings is only tried as a plan's one order.
- An order of the separator's own skim or cream is made as far as the other outlet's room allows.
- A shortfall says rightly whether it lacks `fat`, `skim` or `room`.
- Each batch counts toward the right day's plan, and just the right batches can be replaced, through undos and midnights.
- Each delivery has the right status, and its milk is counted once, in a tank or as a load, through collections, cancellations, undos and midnights.
- A plan counts the right loads, and names the farms that it has no room for.

These are tried on generated cases, with no model.
- A plan that was accepted or read as good shows the same steps to its end, whatever happens in the tanks that they don't draw on. Tomorrow's doesn't change while today's is followed, even if today's is short. That includes plans with loads, in whatever order those come.
- Allowances can change those steps, but both days' good plans stay good, whether each step is taken from the latest read or from a list that later reads have replaced.
- A filled order only keeps a batch if the books would refuse the other steps without it, and its share of a run goes with the plan that needed it.
- Each good plan is as it was once mistakes are undone, whichever day was read meanwhile.
- `tomorrow_shortfalls` is what tomorrow's plan then shows.
- The planner plans no part of an order that the milk can't really give, and separates nothing for one.
- The checksums that pick out a day's older lists never rule out one that fits.
- People can only do what their roles allow. Every role is also tried on every job.
- Just the right names are refused, each for the right reason.
- A token works until it's replaced or revoked, and never after.

These are only tried on examples.
- A load is in no tank, movement or report, and an allowance changes nothing in the books or the report.
- The planner separates no more than it needs.
- People can work at once, or through crashes and lost replies, and reads that race with the manager never bring a plan back.
- Lists that an earlier release saved are still shown.

A script runs the built server, to show that a dairy with 200 tanks and 100 orders gets its answers, including after sixty changes that each bring new steps for both days. Set `CHANGES` for test/largest.py to try more.

NOTES.md has the rules that must always hold, and the finer ones that this page leaves out.
