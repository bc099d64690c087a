import ./samples { body_of, leaf }

fn text_of_page(page: Str) -> Text { body_of(leaf("text/html", page)).text }

test "mail with no plain version is read from its HTML" {
  page =
    "<title>x</title><style>p \{}</style><p>Lost:\n <b>tab</b>by &amp; kitten</p><p>Call<br>Al</p>"
  expect text_of_page(page) == "Lost: tabby & kitten\n\nCall\nAl"
  cells = "<div>a</div><div>b</div>c<table><tr><td>d<td>e</table>"
  expect text_of_page(cells) == "a\nb\nc\nd e"
}

test "text that HTML hides or strikes out isn't part of the body" {
  page = `<div style="display:none">View in browser</div>Tickets <s>$10</s>$5`
  expect text_of_page(page) == "Tickets $5"
}

test "dropping an element's text neither joins words nor loses what follows" {
  expect text_of_page("at<s> ten </s>noon") == "at noon"
  expect text_of_page("<p hidden>one<p>two</p>") == "two"
}

table Element     | open: Str                                 | close: Str     | is_read: Bool {
  block           | "<div>"                                   | "</div>"       | true
  paragraph       | "<p>"                                     | "</p>"         | true
  bold            | `<span style="font-weight: bold">`        | "</span>"      | true
  after_a_tracker | `<img style="display:none">`              | ""             | true
  hidden_block    | `<div style="color: red; DISPLAY: none">` | "</div>"       | false
  hidden_span     | "<span hidden>"                           | "</span>"      | false
  template        | "<template>"                              | "</template>"  | false
  struck          | "<s>"                                     | "</s>"         | false
  deleted         | "<del>"                                   | "</del>"       | false
  lined_through   | `<span style="text-decoration: line-through">` | "</span>" | false
}

test "the words of HTML mail are just those that are shown and not struck out" (
  steps: List<Element?>,
) {
  // Each step opens an element, or closes the last one, and is followed by a word of its own.
  var page = "", open = List<Element>(), expected = List<Text>()
  for at, step in steps {
    if step is some(element) {
      page.add(element.open)
      open.push(element)
    } else if open.pop() is some(element) {
      page.add(element.close)
    }

    page.add(" w{at} ")
    if open.all(element => element.is_read) { expected.push("w{at}") }
  }

  for element in reverse open { page.add(element.close) }
  expect text_of_page(page).words().list().join(" ") == expected.join(" ")
}

test "a struck-out list item with no end tag ends with its list" {
  inner = `<ul><li style="text-decoration:line-through">Saturday</ul>`
  expect text_of_page("<ul><li>Fair{inner}Now on Sunday</li></ul>") == "Fair\nNow on Sunday"
}

test "a struck-out list item with no end tag ends at the next, and later text is still dropped" {
  list = `<ul><li style="text-decoration:line-through">Saturday<li>Sunday</ul>`
  expect text_of_page("{list}<p>Tickets <s>$5</s> $3</p>") == "Sunday\n\nTickets $3"
}

// `leaves_out_end` only applies where HTML allows it.
data Look { is_hidden: Bool, leaves_out_end: Bool }
data Entry { look: Look, content: List<Node> }
data Row { look: Look, cells: List<(Entry, Bool)> }
data RowGroup { look: Look, rows: List<Row> }

// The parts of a page, each with only what HTML allows inside it.
type Node =
  | word
  | struck_word
  | paragraph(Look, has_struck_word: Bool)
  | block(Entry)
  | list(List<Entry>)
  | terms(List<(Entry, Bool)>)
  | grid(caption: Entry?, groups: List<RowGroup>)
  | choices(List<(Look, List<Look>)>)
  | ruby(List<(Look, Bool)>)

// Writes a page twice, with every end tag and without some. `left_out` is the end tag of a
// paragraph that's only been left out of `short` so far.
data Writer {
  full: Text = "",
  short: Text = "",
  shown: List<Text> = [],
  hidden_depth: Int = 0,
  left_out: Text = "",
}

fn Writer.add(edit self, markup: Str) {
  // A paragraph needs its end tag before anything that it could hold.
  if [" w", "<s>", "<select", "<ruby"].any(start => markup.starts_with(start)) {
    @short.add(@left_out)
  }

  @left_out = ""
  @full.add(markup)
  @short.add(markup)
}

fn Writer.word(edit self) {
  word = "w{@full.size}"
  @add(" {word} ")
  if @hidden_depth == 0 { @shown.push(word) }
}

fn Writer.open(edit self, name: Str, look: Look) {
  @add(if look.is_hidden { "<{name} hidden>" } else { "<{name}>" })
  if look.is_hidden { @hidden_depth += 1 }
}

fn Writer.close(edit self, name: Str, look: Look) {
  if look.is_hidden { @hidden_depth -= 1 }
  if not look.leaves_out_end or name == "div" { return @add("</{name}>") }
  @full.add("</{name}>")
  @left_out = if name == "p" { "</p>" } else { "" }
}

fn Writer.entry(edit self, name: Str, entry: Entry) {
  @open(name, entry.look)
  for node in entry.content { @node(node) }
  @close(name, entry.look)
}

fn Writer.leaf(edit self, name: Str, look: Look) { @entry(name, Entry { look, content: [:word] }) }

fn Writer.node(edit self, node: Node) {
  match node {
    :word => @word()
    :struck_word => @add("<s>old</s>")
    :paragraph(look, has_struck_word) => @entry("p", Entry {
      look,
      content: if has_struck_word { [:struck_word, :word] } else { [:word] },
    })
    :block(entry) => @entry("div", entry)
    :list(entries) => {
      @add("<ul>")
      for entry in entries { @entry("li", entry) }
      @add("</ul>")
    }
    :terms(entries) => {
      @add("<dl>")
      for (entry, is_term) in entries {
        @entry(if is_term { "dt" } else { "dd" }, entry)
      }

      @add("</dl>")
    }
    :grid(caption, groups) => {
      @add("<table>")
      if caption is some(entry) { @entry("caption", entry) }
      for at, group in groups { @rows(["thead", "tbody", "tfoot"][at % 3], group) }
      @add("</table>")
    }
    :choices(groups) => {
      @add("<select>")
      for (look, options) in groups {
        @open("optgroup", look)
        for option in options { @leaf("option", option) }
        @close("optgroup", look)
      }

      @add("</select>")
    }
    :ruby(notes) => {
      @add("<ruby>")
      for (look, is_reading) in notes {
        @leaf(if is_reading { "rt" } else { "rp" }, look)
      }

      @add("</ruby>")
    }
  }
}

fn Writer.rows(edit self, name: Str, group: RowGroup) {
  @open(name, group.look)
  for row in group.rows {
    @open("tr", row.look)
    for (cell, is_heading) in row.cells {
      @entry(if is_heading { "th" } else { "td" }, cell)
    }

    @close("tr", row.look)
  }

  @close(name, group.look)
}

test "a page has the words that it shows, and the same text without its optional end tags" (
  page: Entry,
) {
  var writer = Writer {}
  writer.entry("body", page)
  expect text_of_page(writer.full).words().list().join(" ") == writer.shown.join(" ")
  expect text_of_page(writer.short) == text_of_page(writer.full)
}

test "an element that needs an end tag and has none loses no text, and keeps none that's struck" {
  unclosed = each("<s>", "<span hidden>", "<div hidden>", "<ul hidden>", "<table hidden>")
  (before, after) = each(
    ("", ""),
    ("<p>", "<p>"),
    ("<ul><li>", "<li>"),
    ("<div><table><tr><td>", "</td><td>"),
    ("<div><blockquote>", "</blockquote>"),
  )

  page = "{before}Fair {unclosed}on Sunday {after} <del>$5</del> $3"
  expect text_of_page(page).words().list() == ["Fair", "on", "Sunday", "$3"]
}

test "an outer element's end tag isn't taken for that of an inner one that has none" {
  page = "<div><table><tr><td><div hidden>Fair</td><td>on Sunday</td></tr></table></div>"
  expect text_of_page(page) == "Fair on Sunday"
}

test "a hidden element keeps its text if another's missing end tag leaves its own end unknown" {
  page = each(
    "<ul><li hidden>Fair<p>on Sunday",
    "<div><table><td hidden>Fair<p>on Sunday</div>",
    "<ul><li hidden>Fair<ol><li>on<li>Sunday</ul>",
    "<a><p hidden>Fair</a> on Sunday",
  )

  expect text_of_page(page).words().list() == ["Fair", "on", "Sunday"]
}

test "text is still dropped if its tags overlap others" {
  page = each(
    "<b><s>$5</b></s> $3",
    "<p><s>$5<p>$4</s> $3",
    "<s>é<del>$5</s></del> $3",
    "<b><p hidden>$5</b> $4</p> $3",
  )

  expect text_of_page(page) == "$3"
}

test "an end tag ends a hidden element's text even from inside a table" {
  expect text_of_page("<div hidden>Old<table><td>news</div>Fair</table>") == "Fair"
}
