// The bodies that each size is cut for, and which sizes suit a wearer.
import ./jacket { AreaName, SizeName, is_same_name }

pub table Unit | label: Str    | symbol: Str {
  centimeters  | "Centimeters" | "cm"
  inches       | "Inches"      | "in"
}

pub type Hundredths = Decimal(2)

pub type Length = Hundredths
  where 0 < it <= 300, "Enter a number above 0 and up to 300, with two decimals at most."

// Both ends are included.
pub data SizeRange { size: SizeName, low: Length, high: Length }
  where low <= high, "Put the lower end of a range first."

// Something to measure, such as the chest. `ranges` has one for each size, in their order.
pub data Measurement { key name: AreaName, ranges: List<SizeRange> }

pub const max_measurements = 4

pub type Measurements = List<Measurement>
  where 1 <= it.size <= max_measurements and are_named_apart(it),
    "List from 1 to 4 measurements, each with its own name."

fn are_named_apart(listed: [Measurement]) -> Bool {
  listed.all(one => listed.count(other => is_same_name(one.name, other.name)) == 1)
}

pub data SizeChart { unit: Unit, measurements: Measurements }

pub data Measured { key name: AreaName, length: Length }

// One wearer's measurements. They carry their names and their unit, so that they can't be taken for
// the answers to a chart that has changed since.
pub data Body { unit: Unit, measured: List<Measured> }

// Whether each measurement has a range for just these sizes, in their order.
pub fn SizeChart.covers(self, sizes: [SizeName]) -> Bool {
  @measurements.all(measurement => measurement.ranges.map(range => range.size) == sizes)
}

pub fn SizeChart.asks_for(self, unit: Unit, names: [Text]) -> Bool {
  @unit == unit and @measurements.map(it => Text(it.name)) == names
}

pub fn Measurement.range_of(self, size: Str) -> SizeRange? {
  @ranges.first_where(range => range.size == size)
}

pub fn Body.length_of(self, name: Str) -> Length? {
  @measured.first_where(it => it.name == name)?.length
}

pub table Side | label: Str {
  below        | "Below the range"
  within       | "In the range"
  above        | "Above the range"
}

pub fn SizeRange.side_of(self, length: Length) -> Side {
  claim (result == :within) == (@low <= length and length <= @high)
  claim (result == :above) == (length > @high)

  if length < @low { :below } else if length > @high { :above } else { :within }
}

pub fn SizeChart.suits(self, size: Str, body: Body) -> Bool {
  claim result == lies_in_ranges(self, size, body)

  body.unit == @unit and @measurements.all(measurement => {
    range = measurement.range_of(size) else return false
    length = body.length_of(measurement.name) else return false
    range.side_of(length) == :within
  })
}

pub fn SizeChart.sizes_suiting(self, sizes: [SizeName], body: Body) -> List<SizeName> {
  claim result == sizes.filter(size => lies_in_ranges(self, size, body))

  sizes.filter(size => @suits(size, body))
}

// This uses none of the code above, so that a slip there can't change it.
pub spec fn lies_in_ranges(chart: SizeChart, size: Str, body: Body) -> Bool {
  body.unit == chart.unit and every measurement in chart.measurements {
    measurement.ranges.first_where(it => it.size == size) is some(range)
      and body.measured.first_where(it => it.name == measurement.name) is some(taken)
      and range.low <= taken.length <= range.high
  }
}
