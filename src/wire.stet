// Values as callers send and see them. A mass is in kilograms, and fat and protein are in grams.
import sql { Row }
import server/owned
import ./core/milk { Kg, Milk, Percent, kg }
import ./core/movement { Amount }

// Stored names are read as Text, since an old one may be blank.
pub type Name = Text
  where 1 <= it.char_count() <= 100,
    it.bytes.any(byte => byte != ' ' and byte != '\t'), "can't be blank"

pub type Note = Text where 1 <= it.char_count() <= 1_000

// Reads a list's `after` and `limit` from the query string.
pub type Paging = owned.Wanted<100>

pub type SignedKg = Decimal(3)
pub type PositiveKg = Kg where it > 0

pub data Contents {
  kg: Kg,
  fat_grams: Int,
  protein_grams: Int,
  fat_percent: Percent?,  // None if it's empty.
  protein_percent: Percent?,
}

pub fn contents(of: Milk) -> Contents {
  Contents {
    kg: kg(of.grams),
    fat_grams: of.fat,
    protein_grams: of.protein,
    fat_percent: milk.as_percent(of.fat, of.grams),
    protein_percent: milk.as_percent(of.protein, of.grams),
  }
}

// An amount in the books, which may be negative.
pub data Figures { kg: SignedKg, fat_grams: Int, protein_grams: Int }
pub Figures is Row

pub fn figures(of: Amount) -> Figures {
  Figures { kg: SignedKg.units(of.grams), fat_grams: of.fat, protein_grams: of.protein }
}
