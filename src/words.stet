// What a word is. Submissions and the edited draft are both counted here, so they can't disagree.
import unicode

// Counts the runs of text between spaces and em dashes that have a letter or a number in them. So
// "well-known" and "$1,200.50" are one word each, and a bullet or a lone dash is none.
pub fn count(text: Str) -> Size {
  var total: Size = 0, is_in_word = false
  for c in text.chars {
    if c.is_space() or c == '—' {
      is_in_word = false
    } else if not is_in_word and is_letter_or_number(c) {
      is_in_word = true
      total += 1
    }
  }

  total
}

fn is_letter_or_number(c: Char) -> Bool {
  unicode.is_letter(c) or unicode.category(c) is :decimal_number | :letter_number | :other_number
}
