// The values that callers send. Each range is far beyond any real fishery, and is tested as the
// value is read.

import time { Date }

pub type Name = Text where 1 <= it.char_count() <= 100

// Names a gear, an area or a species. It has one spelling, so that "COD" can't split a rate from
// "cod", and a spreadsheet can't take it for a formula.
pub type Code = Text
  where is_code(it),
    "must be 1 to 40 of a-z, 0-9, '.', '_' and '-', starting with a letter or digit"

fn is_code(text: Str) -> Bool {
  1 <= text.size <= 40
    and text[0] is 'a'..='z' | '0'..='9'
    and text.bytes.all(byte => byte is 'a'..='z' | '0'..='9' | '.' | '_' | '-')
}

pub type Day = Date where it.year >= 1900, "must be in 1900 or later"

pub type Kg = Decimal(3)

// What one haul brings in.
pub type Weight = Kg where 0 <= it <= 10_000_000

// Each species' weight in one haul.
pub type Catch = Map<Code, Weight>

// Up to a year.
pub type Minutes = Int where 0 <= it <= 527_040

expect is_code("cod") and is_code("27.4.a") and is_code("otter_trawl")
expect not is_code(each("", "COD", "cod ", "-1", "=a1", "a,b", "æ"))
