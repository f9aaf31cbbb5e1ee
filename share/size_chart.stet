// The bodies that each size is cut for, and which sizes suit a wearer.
import ./jacket { AreaName, SizeName, is_same_name }

pub table Unit | label: Str    | symbol: Str {
  centimeters  | "Centimeters" | "cm"
  inches       | "Inches"      | "in"
}

pub type Hundredths = Decimal(2)

pub type Length = Hundredths
  where 0 < it <= 300, "Enter a number above 0 and up to 300, with two decimals at most."

// Both ends are included.
pub data SizeRange { size: SizeName, low: Length, high: Length }
  where low <= high, "Put the lower end of a range first."

// Something to measure, such as the chest. `ranges` has one for each size, in their order.
pub data Measurement { key name: AreaName, ranges: List<SizeRange> }

pub const max_measurements = 4

pub type Measurements = List<Measurement>
  where 1 <= it.size <= max_measurements and are_named_apart(it),
    "List from 1 to 4 measurements, each with its own name."

fn are_named_apart(listed: [Measurement]) -> Bool {
  listed.all(one => listed.count(other => is_same_name(one.name, other.name)) == 1)
}

pub data SizeChart { unit: Unit, measurements: Measurements }

// One of a wearer's measurements. It carries its name and its unit, so that it can't be taken for
// an answer to a chart that has changed since, even when a form merges two devices' edits.
pub data Measured { name: AreaName, length: Length, unit: Unit }

// Whether each measurement has a range for just these sizes, in their order.
pub fn SizeChart.covers(self, sizes: [SizeName]) -> Bool {
  @measurements.all(measurement => measurement.ranges.map(range => range.size) == sizes)
}

// Whether these are the names of just its measurements, in their order and each with its unit.
pub fn SizeChart.asks_for(self, given: [(Text, Unit)]) -> Bool {
  @measurements.map(it => (Text(it.name), @unit)) == given
}

pub fn Measurement.range_of(self, size: Str) -> SizeRange? {
  @ranges.first_where(range => range.size == size)
}

pub table Side | label: Str {
  below        | "Below the range"
  within       | "In the range"
  above        | "Above the range"
}

pub fn SizeRange.side_of(self, length: Length) -> Side {
  claim (result == :within) == (@low <= length and length <= @high)
  claim (result == :above) == (length > @high)

  if length < @low { :below } else if length > @high { :above } else { :within }
}

pub fn SizeChart.suits(self, size: Str, body: [Measured]) -> Bool {
  claim result == lies_in_ranges(self, size, body)

  @measurements.all(measurement => {
    range = measurement.range_of(size) else return false
    taken = body.first_where(it => it.name == measurement.name) else return false
    taken.unit == @unit and range.side_of(taken.length) == :within
  })
}

pub fn SizeChart.sizes_suiting(self, sizes: [SizeName], body: [Measured]) -> List<SizeName> {
  claim result == sizes.filter(size => lies_in_ranges(self, size, body))

  sizes.filter(size => @suits(size, body))
}

// This uses none of the code above, so that a slip there can't change it.
pub spec fn lies_in_ranges(chart: SizeChart, size: Str, body: [Measured]) -> Bool {
  every measurement in chart.measurements {
    measurement.ranges.first_where(it => it.size == size) is some(range)
      and body.first_where(it => it.name == measurement.name) is some(taken)
      and taken.unit == chart.unit
      and range.low <= taken.length <= range.high
  }
}
