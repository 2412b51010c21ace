// Hours as they're typed, saved and shown. Two places are enough for the fifths and quarters of an
// hour that sponsors award.
pub type Figure = Decimal(2)

pub type Hours = Figure where 0 <= it <= 1000, "must be from 0 to 1,000 hours"

// The rules count in hundredths of an hour, which is what `hours.units` gives.
pub type Hundredths = Int

// Writes an amount with no trailing zeros, such as "12" or "1.5".
pub fn figure(amount: Hundredths) -> Text {
  text = "{Figure.units(amount)}"
  text.strip_suffix(".00") else text.strip_suffix("0") else text
}

pub fn in_hours(amount: Hundredths) -> Text { "{figure(amount)} h" }

expect [0, 5, 20, 125, 150, 1000, 10_000].map(figure)
  == ["0", "0.05", "0.2", "1.25", "1.5", "10", "100"]
