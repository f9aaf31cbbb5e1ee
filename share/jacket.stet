// What a pattern cutter says about a trial jacket. A form shows the message after each `where`.
import unicode
import ./size_chart { SizeChart }

pub type TrialName = Text
  where not it.is_blank() and it.char_count() <= 80, "Enter a name of up to 80 characters."

pub type Note = Text where it.char_count() <= 1_000, "Keep this to 1,000 characters."

// `instructions` are for the wearers, such as what to wear underneath.
pub data TrialDetails { name: TrialName, instructions: Note = "" }

// The parts of the diagram. An area such as a pocket, which has no part of its own, is `undrawn`.
pub table Zone | label: Str {
  collar       | "Collar"
  shoulders    | "Shoulders"
  chest        | "Chest"
  upper_back   | "Upper back"
  underarms    | "Underarms"
  upper_arms   | "Upper arms"
  elbows       | "Elbows"
  forearms     | "Forearms"
  cuffs        | "Cuffs"
  waist        | "Waist"
  lower_back   | "Lower back"
  hem          | "Hem"
  undrawn      | "Not on the diagram"
}

pub type SizeName = Text
  where not it.is_blank() and it.char_count() <= 12, "Enter a size of up to 12 characters."

pub type AreaName = Text
  where not it.is_blank() and it.char_count() <= 30, "Enter a name of up to 30 characters."

pub data Area { name: AreaName, zone: Zone }

// These limits keep a chart readable, and a fitting short enough to finish.
pub const max_sizes = 24
pub const max_areas = 24

// The smallest comes first.
pub type Sizes = List<SizeName>
  where 2 <= it.size <= max_sizes and are_distinct(it), "List from 2 to 24 sizes, each only once."

pub type Areas = List<Area>
  where 1 <= it.size <= max_areas and are_apart(it),
    "List from 1 to 24 areas, each with its own name and its own part of the diagram."

// One revision's sizes, areas and size chart. `changes` says how it differs from the revision
// before.
pub data Sheet { sizes: Sizes, areas: Areas, changes: Note = "", chart: SizeChart? = none }
  where chart?.covers(sizes) != false, "Give every size a range for each measurement."

pub fn is_same_name(a: Str, b: Str) -> Bool { unicode.name_key(a) == unicode.name_key(b) }

fn are_distinct(sizes: [SizeName]) -> Bool {
  sizes.all(size => sizes.count(other => is_same_name(size, other)) == 1)
}

fn are_apart(areas: [Area]) -> Bool {
  areas.all(area => areas.count(other => area.clashes_with(other)) == 1)
}

// A part of the diagram can only show one area's color.
pub fn Area.clashes_with(self, other: Area) -> Bool {
  is_same_name(@name, other.name) or (@zone == other.zone and @zone != :undrawn)
}

// What a new trial starts with.
pub fn usual_sheet() -> Sheet {
  zones: List<Zone> = [
    :collar, :shoulders, :chest, :upper_back, :underarms, :elbows, :cuffs, :waist,
  ]
  Sheet {
    sizes: ["S", "M", "L", "XL", "2XL"],
    areas: zones.map(zone => Area { name: zone.label, zone }),
  }
}

// Firefighters see a revision once it has been opened, and report on it until it's closed.
pub table Status | label: Str {
  draft          | "Draft"
  open           | "Open for fittings"
  closed         | "Closed"
}
