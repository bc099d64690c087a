// Why moving text to another line, or indenting it, doesn't change its count.
part of words

pub proof fn gap_separates(before: [u8], gap: u8, after: [u8]) {
  require is_utf8(before) and gap is ' ' | '\r' | '\n'

  claim words_in(before + [gap] + after) == words_in(before) + words_in(after)

  separator_splits(utf8_chars(before), gap, utf8_chars(after), false)
}

proof fn separator_splits(before: [Int], gap: Int, after: [Int], is_in_word: Bool) {
  require is_separator(gap)

  claim words_from(before + [gap] + after, is_in_word)
    == words_from(before, is_in_word) + words_from(after, false)

  if before.size > 0 {
    separator_splits(before[1..], gap, after, false)
    separator_splits(before[1..], gap, after, true)
  }
}
