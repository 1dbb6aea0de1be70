// Values as callers send and see them.

pub type Name = Text where 1 <= it.char_count() <= 100
