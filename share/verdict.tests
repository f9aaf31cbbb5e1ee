// Each word is a size, with a letter for what each wearer says of crawling. A dot is a size that
// nobody has worn.
pub fn sizes(text: Str) -> List<List<Rating>> {
  text.words().list().map(word => {
    word.bytes.filter(it => it != '.').map(letter => fit.rating("Waist", "RR{Char(letter)}"))
  })
}

// Bars divide the sizes, and each word is one wearer's answers for the three movements.
pub fn answers(text: Str) -> List<List<Rating>> {
  text.split('|').list().map(size => size.words().list().map(it => fit.rating("Waist", it)))
}

test "sizes with fewer than three wearers neither make a complaint nor clear one" {
  expect judge(sizes(each("", ". .", "TT TT TT", "rr rr rr"))) == :too_few_wearers
  expect judge(sizes("rrr TTrrr TT")) == :fits
}

test "an area can be loose at one end and tight at the other" {
  expect judge(sizes("LLL LLr rrr TTr TTT")) == :flawed([
    Finding { complaint: :tight, spread: :large_end, movements: [:crawling] },
    Finding { complaint: :loose, spread: :small_end, movements: [:crawling] },
  ])
}

test "sizes that are half tight and half loose have both complaints" {
  expect judge(sizes("TTLL TTLL TTLL")) == :flawed([
    Finding { complaint: :tight, spread: :every_size, movements: [:crawling] },
    Finding { complaint: :loose, spread: :every_size, movements: [:crawling] },
  ])
}

test "an area doesn't fit if fewer than half of a judged size count as right" {
  expect judge(sizes(each("TrL TrL TrL", "rrr TTrLL rrr", ". TTrrrLL"))) == :split
  expect judge(sizes(each("rrr TrrL rrr", "rrr TL rrr", "TTrrrL ."))) == :fits
}
