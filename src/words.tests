test "any whitespace separates words" {
  expect count("") == 0
  expect count("  bake\tsale\r\non\u{a0}Friday \n") == 4
}

test "a hyphenated word is one word" {
  expect count(each("well-known", "mother-in-law", "COVID-19", "re\u{2011}open", "co\u{ad}op")) == 1
}

test "a number is one word" {
  expect count(each("7", "$1,200.50", "555-0142", "7:30pm", "7–9", "12/01/2027", "50%", "½")) == 1
}

test "punctuation alone isn't a word" {
  expect count(each("-", "--", "* * *", "•", "...", ">", "&")) == 0
  expect count("- (tea) & \"cake\"!") == 2
}

test "an em dash separates words, with or without spaces" {
  expect count(each("rain—again", "rain — again")) == 2
}

test "words needn't be English" { expect count("l'été cafe\u{301} привет שלום") == 4 }

test "moving text to another line doesn't change its count" (first: Text, second: Text) {
  gap = each(" ", "\n", "\r\n", "\n\n  ")
  expect count("{first}{gap}{second}") == count(first) + count(second)
}

test "a text's bare words are those that are counted" (text: Text) {
  expect unicode.words(bare(text)).size == count(text)
  expect has_any(text) == (count(text) > 0)
}
