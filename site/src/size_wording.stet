// How measurements and the size chart are put into words.
import editing { Draft }
import locale
import ../../share/jacket { SizeName }
import ../../share/size_chart { Length, Measured, Measurement, SizeRange, Unit }

pub fn length(measured: Length, unit: Unit) -> Text { "{locale.number(measured)} {unit.symbol}" }

// A draft spells a saved 86.5 as "86.50". An entry that isn't a valid length stays as it was typed.
pub fn shortened(take entry: Draft<Length>) -> Draft<Length> {
  if entry.value() is some(entered) {
    short = entry.text().without_trailing_zeros()
    editing.enter(edit entry, entered.text(), shown: short)
  }

  entry
}

pub fn ends(of: SizeRange) -> Text { "{locale.number(of.low)}–{locale.number(of.high)}" }

pub fn range(of: SizeRange, unit: Unit) -> Text { "{ends(of)} {unit.symbol}" }

// How many characters the longest word of a size's name has.
pub fn longest_word(size: Str) -> Int {
  size.words().list().map(word => word.char_count()).max() else 0
}

pub fn heading(measurement: Measurement, unit: Unit) -> Text {
  "{measurement.name} ({unit.symbol})"
}

pub fn suiting(sizes: [SizeName], wearer: Str) -> Text {
  match sizes {
    [] => "By the size chart, no size suits {wearer}."
    [only] => "By the size chart, {only} suits {wearer}."
    else => "By the size chart, {locale.list(sizes.map(size => Text(size)))} suit {wearer}."
  }
}

// As in "Chest 96 cm and Waist 82 cm".
pub fn body(measurements: [Measured]) -> Text {
  locale.list(measurements.map(it => "{it.name} {length(it.length, it.unit)}"))
}
