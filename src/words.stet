// What a word is. Submissions and the edited draft are both counted here, so they can't disagree.
part proofs/words

import unicode

// A word begins at each letter or number that has had none before it since the last separator.
pub spec fn words_in(text: [u8]) -> Int { words_from(utf8_chars(text), false) }

spec fn words_from(points: [Int], is_in_word: Bool) -> Int {
  claim 0 <= result <= points.size

  point = points.first() else return 0
  if is_separator(point) { return words_from(points[1..], false) }
  if is_in_word or not can_begin_word(point) { return words_from(points[1..], is_in_word) }
  1 + words_from(points[1..], true)
}

spec fn is_separator(point: Int) -> Bool {
  u32.of(point) is some(code) and Char.of(code) is some(c) and (c.is_space() or c == '—')
}

spec fn can_begin_word(point: Int) -> Bool {
  u32.of(point) is some(code) and Char.of(code) is some(c) and is_letter_or_number(c)
}

// Counts the runs of text between spaces and em dashes that have a letter or a number in them. So
// "well-known" and "$1,200.50" are one word each, and a bullet or a lone dash is none.
pub fn count(text: Str) -> Size {
  claim result == words_in(text)

  var total: Size = 0, is_in_word = false
  for c in text.chars {
    invariant total + words_from(utf8_chars(_rest), is_in_word) == words_in(text)

    if c.is_space() or c == '—' {
      is_in_word = false
    } else if not is_in_word and is_letter_or_number(c) {
      is_in_word = true
      total += 1
    }
  }

  total
}

// Whether `count` would find a word, without reading past the first.
pub fn has_any(text: Str) -> Bool { text.chars.any(is_letter_or_number) }

// Returns just the words that `count` counts, with a space between each two.
pub fn bare(text: Str) -> Text {
  unicode.split_where(text, c => c.is_space() or c == '—').filter(has_any).join(" ")
}

fn is_letter_or_number(c: Char) -> Bool {
  unicode.is_letter(c) or unicode.category(c) is :decimal_number | :letter_number | :other_number
}
