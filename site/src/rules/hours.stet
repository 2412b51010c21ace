import unicode

// Hours as they're typed, saved and shown. Two places are enough for the fifths and quarters of an
// hour that sponsors award.
pub type Figure = Decimal(2)

pub type Hours = Figure where 0 <= it <= 1000, "must be from 0 to 1,000 hours"

// The rules count in hundredths of an hour, which is what `hours.units` gives.
pub type Hundredths = Int

// Writes an amount with no trailing zeros, such as "12" or "1.5".
pub fn figure(amount: Hundredths) -> Text {
  text = "{Figure.units(amount)}"
  text.strip_suffix(".00") else text.strip_suffix("0") else text
}

pub fn in_hours(amount: Hundredths) -> Text { "{figure(amount)} h" }

// Either a point or a comma may start the fraction. It has at most two digits, so that "1,000"
// isn't taken for one hour.
pub fn read_hours(typed: Str) -> Hours? {
  text = unicode.trim(typed).replace(",", ".")
  if text.cut('.').1 is some(fraction) and fraction.size > 2 { return none }
  Hours.of(try Figure.read(text))
}

expect ["0", " 16 ", "1.25", "1,5", "1000"].filter_map(read_hours) == [0, 16, 1.25, 1.5, 1000]
expect ["", "4 h", "1,000", "1.2.3", "-1", "1000.01"].filter_map(read_hours).is_empty()

test "hours read back as they're shown" (hours: Hours) {
  expect read_hours(figure(hours.units)) == hours
}

expect [0, 5, 20, 125, 150, 1000, 10_000].map(figure)
  == ["0", "0.05", "0.2", "1.25", "1.5", "10", "100"]
