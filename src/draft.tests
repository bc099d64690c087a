import ./samples { mail, mailbox_of }

test "each section has one heading, and each item a title" {
  box = mailbox_of([
    mail("[Events] Fair", "Come along\n\nBring cake"),
    mail("[Pets] Cat", "--- Original message ---"),
    mail("[Events] Choir", "Sing"),
  ])

  expect compose(box.section_names, box.submissions) == """
    === Events ===

    --- Fair ---

    Come along

    Bring cake

    --- Choir ---

    Sing

    === Pets ===

    --- Cat ---

     --- Original message ---

    """
}

test "headings are free, however the editor saves the file" {
  expect count_words("\u{feff}=== Lost pets === \r\n\r\n--- A new title ---\r\nwell-known 1,200")
    == 2
}

test "text that's joined to a heading is counted" {
  expect count_words(each("--- Fair --- Come along", "Come along --- Fair ---")) == 3
}

test "a divider in a body isn't taken for a heading's mark" {
  box = mailbox_of([mail("[Events] Fair", "---\nCome along\n---")])
  reflowed = compose(box.section_names, box.submissions).replace("\nCome along\n", " Come along ")
  expect count_words(reflowed) == 2
}

test "a heading is still free when its name has marks in it" {
  box = mailbox_of([mail("[A===B] Cat --- found -----", "Thanks")])
  text = compose(box.section_names, box.submissions)
  expect text == "=== A==B ===\n\n--- Cat -- found -- ---\n\nThanks\n" and count_words(text) == 1
}

// The things that could be counted differently in a draft than in a message.
table Piece      | text: Str {
  word           | "cat"
  hyphen         | "-"
  number         | "1,200.50"
  space          | " "
  line_break     | "\n"
  return_key     | "\r"
  em_dash        | "—"
  order_mark     | "\u{feff}"
  like_a_title   | "\n--- free words ---\n"
  like_a_section | "\n=== free words ===\n"
}

test "an untouched draft has exactly the words of its items" (
  messages: List<(Text, List<Piece>, Text)>,
) {
  box = mailbox_of(messages.map(((subject, pieces, rest)) => {
    mail(subject.replace("\n", " "), pieces.map(piece => piece.text).join("") + rest)
  }))

  expect count_words(compose(box.section_names, box.submissions))
    == box.submissions.sum(submission => submission.words)
}

table Line       | text: Str {
  prose          | "Come along"
  blank          | ""
  rule           | "---"
  like_a_title   | "--- Original message ---"
  like_a_section | "=== Agenda ==="
}

table Break  | text: Str {
  kept       | "\n"
  joined     | " "
  return_key | "\r"
}

test "however a draft's lines are joined, none of its items' words go uncounted" (
  items: List<(Bool, List<Line>)>,
  breaks: [Break; 16],
) {
  box = mailbox_of(items.map(((is_event, lines)) => {
    mail(
      if is_event { "[Events] Fair" } else { "[Pets] Cat" },
      lines.map(line => line.text).join("\n"),
    )
  }))

  var edited = ""
  for at, line in compose(box.section_names, box.submissions).lines() {
    edited.add("{line}{breaks[at % breaks.size].text}")
  }

  expect count_words(edited) >= box.submissions.sum(submission => submission.words)
}
