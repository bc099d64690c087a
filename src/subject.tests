test "the section is in brackets or before a colon" {
  header =
    each("[Events] Bake sale", "[ Events ]: Bake sale", "Events: Bake sale", "Events:Bake sale")
  expect parse(header) == Subject { section: "Events", title: "Bake sale" }
}

test "replies and forwards keep their section" {
  header = each("Re: [Lost pets] Tabby", "FWD: re: Lost pets: Tabby", "Fw:Lost  pets : Tabby")
  expect parse(header) == Subject { section: "Lost pets", title: "Tabby" }
}

test "a forward in brackets, or a numbered reply, keeps its section" {
  header = each("[Fwd: [Events] Bake sale]", "Re[2]: Events: Bake sale")
  expect parse(header) == Subject { section: "Events", title: "Bake sale" }
}

test "a character that has no width doesn't make a second section" {
  expect parse("[Events\u{200b}] Bake sale") == Subject { section: "Events", title: "Bake sale" }
}

test "only the first name is the section" {
  expect parse("Letters: Re: parking") == Subject { section: "Letters", title: "Re: parking" }
  expect parse("[Council] Vote: 5-2") == Subject { section: "Council", title: "Vote: 5-2" }
}

test "a subject that names no section goes under Other" {
  header = each("Bake sale", "Choir at 7:30", "See https://example.org", "[unclosed")
  expect parse(header) == Subject { section: "Other", title: header }
}

test "a missing title is filled in" {
  expect parse(each("", "Re:", "[]", ":")) == Subject { section: "Other", title: "Untitled" }
  expect parse(each("[Events]", "Events:")) == Subject { section: "Events", title: "Untitled" }
}

test "a name that can't be seen counts as missing" {
  expect parse(each("\u{200d}", "[\u{200d}] \u{200d}"))
    == Subject { section: "Other", title: "Untitled" }
}

test "any subject becomes one line that's safe to print" (before: Text, after: Text) {
  subject = parse("{before}{each("", "\n", "\u{1b}", ": ", "] ")}{after}")
  for text in [subject.section, subject.title] {
    expect not text.is_blank()
    for c in text.chars { expect not c.is_unsafe_to_print() }
  }
}

test "each run of spaces or control characters becomes one space, except at the ends" {
  expect one_line(" \tLost\r\n \u{1b}pets\u{2028}here\u{0} ") == "Lost pets here"
}

// What mail programs do to a subject (RFC 5256, section 2.1).
table Relay       | before: Str | after: Str {
  reply           | "Re: "      | ""
  numbered_reply  | "RE[12]: "  | ""
  forward         | "Fwd:"      | ""
  short_forward   | "FW : "     | ""
  wrapped_forward | "[Fwd: "    | "]"
}

table Unseen       | text: Str {
  nothing          | ""
  zero_width_space | "\u{200b}"
  word_joiner      | "\u{2060}"
  order_mark       | "\u{feff}"
  soft_hyphen      | "\u{ad}"
}

test "a subject means the same however it's passed on, and whatever unseen marks it picks up" (
  relays: List<Relay>,
  unseen: Unseen,
  position: u8,
) {
  var header: Text = each("[Events] Fair [new]", "Events: Fair [new]")
  for relay in relays { header = "{relay.before}{header}{relay.after}" }
  header.insert(Int(position) % (header.size + 1), unseen.text)
  expect parse(header) == Subject { section: "Events", title: "Fair [new]" }
}
