# Notes

## Open questions
- **May milk go into a tank before the laboratory has tested it?** Here it may not, since its fat would be unknown.
- **Do products have a protein target?** The brief only gives one for fat. Protein is carried and reported, and no plan aims at it.

## Rules that must always hold
1. Every gram of fat that enters a day's production is in a product, in a tank or in a reported loss. So is every gram of protein and of milk.
2. No tank gives more than it holds or takes more than it has room for, and no collection is unloaded twice.
3. A plan never draws more than a tank holds.
4. Each blend of a plan has its product's fat content. A target that the milk, skim and cream can't reach is refused, with the shortfall stated.
5. What's been booked is never changed. A mistake is put right by a new entry.
6. People only record the work of their own role, and only the manager plans production and sees the losses.
