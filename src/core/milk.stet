// Milk, skim and cream, counted in whole grams.

// A share of a mass, to a thousandth of a percent.
pub type Percent = Decimal(3) where 0 <= it <= 100
