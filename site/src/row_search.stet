// Which rows of the list of fittings a search finds. A table's own search takes any part of a word,
// so that 2 would find 2027, and the size L would find XL and Loose.
import text_search
import ../../share/jacket { SizeName }
import ./fitting_rows { ColumnKind, Row }

// `words` are those in the search box, and `found` has the rows that show them all in the visible
// columns. The table can't be kept from searching those rows again, but it drops none of them,
// since it reads their `search_text` too.
pub helper search(
  words: List<Text>,
  rows: List<Row>,
  visible: List<ColumnKind>,
  sizes: List<SizeName>,
) {
  live size_words = words_of(sizes)

  // This is only worked out during a search, and not again for each key.
  live with_text =
    rows.map(row => Row { ..row, search_text: visible.map(kind => row.text_in(kind)).join(" ") })

  pub live found: List<Row> = if words.is_empty() {
    rows
  } else {
    @with_text.filter(row => has_words(row.search_text, words, @size_words))
  }
}

// A row has to show each of the words, which are folded as `text_search.fold` does. A number or a
// word of a size's name has to be whole. Any other may be part of a word, such as a half-typed
// name.
fn has_words(text: Str, words: [Text], size_words: [Text]) -> Bool {
  folded = text_search.fold(text)
  words.all(word => if numbers_in(word) == [word] {
    numbers_in(folded).has(word)
  } else if size_words.has(word) {
    folded.words().list().has(word)
  } else {
    folded.contains(word)
  })
}

fn words_of(sizes: [SizeName]) -> List<Text> {
  text_search.fold(sizes.join(" ")).words().list().map(word => Text(word))
}

const decimal_marks = ascii_set(".,")

// A number has one decimal mark at most, so the date 01.03.2027 is three numbers.
fn numbers_in(text: Str) -> List<Text> {
  spaced = text.bytes.map(c => if c.is_digit() or decimal_marks.has(c) { c } else { ' ' })
  spaced.utf8_lossy().words().list().flat_map(run => {
    parts = run.split_in(decimal_marks).filter(part => not part.is_empty()).map(part => Text(part))
    if parts.size == 2 { [Text(run.trim_chars(decimal_marks))] } else { parts }
  })
}

expect numbers_in("ann. 2xl 10–12 86.5 94,25 mar 1, 01.03.2027")
  == ["2", "10", "12", "86.5", "94,25", "1", "01", "03", "2027"]
