// How measurements and the size chart are put into words.
import locale
import ../../share/size_chart { Length, SizeRange, Unit }

pub fn length(measured: Length, unit: Unit) -> Text { "{locale.number(measured)} {unit.symbol}" }

pub fn range(ends: SizeRange, unit: Unit) -> Text {
  "{locale.number(ends.low)}–{length(ends.high, unit)}"
}
