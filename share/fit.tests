// The letters are for standing, reaching and crawling, so "RTL" is right, tight and loose.
pub fn rating(area: Str, letters: Str) -> Rating {
  Rating {
    area,
    standing: fit_for(letters[0]),
    reaching: fit_for(letters[1]),
    crawling: fit_for(letters[2]),
  }
}

table fit_for(letter: u8) -> Fit {
  'T'  => :tight
  'L'  => :loose
  else => :right
}
