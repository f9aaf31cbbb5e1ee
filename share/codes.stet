// A trial's code is twelve hex digits, such as 3F9A-61C0-B7E2. It's saved without its hyphens.

// The last 18 digits of one of the store's ids can't be guessed.
pub fn from_id(id: Str) -> Text { id[id.size - 12..].upper_ascii() }

pub fn with_hyphens(code: Str) -> Text { "{code[..4]}-{code[4..8]}-{code[8..]}" }

// Someone who is copying from a tag may use any case or spacing, or mistake 0 and 1 for letters.
pub fn from_typed(typed: Str) -> Text {
  typed.trim().upper_ascii().replace("-", "").replace(" ", "").replace("O", "0").replace("I", "1")
}

expect with_hyphens(from_id("0668a13e0a03b88789573f9a61c0b7e2")) == "3F9A-61C0-B7E2"
expect from_typed(" 3f9a-6Ico b7e2\n") == "3F9A61C0B7E2"
