// What a pattern cutter says about a trial jacket. A form shows the message after each `where`.

pub type TrialName = Text
  where not it.is_blank() and it.char_count() <= 80, "Enter a name of up to 80 characters."

pub type Note = Text where it.char_count() <= 1_000, "Keep this to 1,000 characters."

// `instructions` are for the wearers, such as what to wear underneath.
pub data TrialDetails { name: TrialName, instructions: Note = "" }
