// The plain version of writing numbers.
import ../model { Verdict }

type Thousandths = Decimal(3)
type Tenths = Decimal(1)

// A rate as requests per second, or microseconds as milliseconds. Nothing is rounded.
pub fn thousandths(count: Int) -> Text { Thousandths.units(count).text().without_trailing_zeros() }

// Rounds down, so that a shift of less than everything never shows as 100%.
pub fn percent_down(part: Int, whole: Int) -> Text {
  require part >= 0, whole > 0

  percent(Int(i128(part) * 1000 / whole))
}

// Tenths of a percent, rounded up so that a server never looks less busy than it is.
pub fn permille_up(part: i128, whole: Int) -> Int {
  require part >= 0, whole > 0

  Int((part * 1000 + whole - 1) / whole)
}

pub fn tenths(count: Int) -> Text { Tenths.units(count).text() }

pub fn percent(permille: Int) -> Text { "{tenths(permille)}%" }

pub fn limits_passed(verdict: Verdict) -> Text {
  var names = List<Str>()
  if verdict.load { names.push("load") }
  if verdict.delay { names.push("delay") }
  if verdict.memory { names.push("memory") }
  names.join("+")
}
