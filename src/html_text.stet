// Reads the text out of HTML, for mail that has no plain version.
import html
import unicode
import html/appearance
import ./end_tags

// An element whose text is to be dropped, from `start` on. Elements are numbered in order.
type Unwanted { number: Size, start: Size }

// A page's text so far. `open` has the numbers of the elements that haven't ended, by name.
type Page {
  text: Text = "",
  element_count: Size = 0,
  open: Map<Text, List<Size>> = Map(),
  unwanted: List<Unwanted> = [],
}

// Keeps the words and the breaks between paragraphs. An element's text is only dropped once its end
// is known, so a missing end tag can't lose the rest.
pub fn read(source: Str) -> Text {
  var page = Page {}, blocks = end_tags.OpenBlocks.new(), is_hidden = false
  for token in html.tokenizer(source) {
    match token {
      :start(tag) => {
        is_hidden = tag.name is "script" | "style" | "title"
        page.end_without_tags(blocks.start(tag.name))
        page.start(tag)
      }
      :end(name) => {
        is_hidden = false
        page.end_without_tags(blocks.end(name))
        page.end(name)
      }
      :text(run) => if not is_hidden { page.text.add(run.replace("\r", " ").replace("\n", " ")) }
      :comment(_) => {}
    }
  }

  page.end_without_tags(blocks.finish())
  page.text.lines().map(line => unicode.words(line).join(" ")).join("\n")
}

fn Page.start(edit self, tag: html.Tag) {
  if not html.is_void(tag.name) {
    @element_count += 1
    @open.get_or_insert(tag.name, []).push(@element_count)
    if is_unwanted(tag) {
      @unwanted.push(Unwanted { number: @element_count, start: @text.size })
    }
  }

  add_break(edit @text, tag.name)
}

fn Page.end(edit self, name: Str) {
  if @take_open(name) is some(number) {
    at = @unwanted.partition_point(one => one.number < number)
    if @unwanted.get(at) is some(found) and found.number == number {
      drop_from(edit @text, found.start)
      @unwanted.truncate(at)
    }
  }

  add_break(edit @text, name)
}

fn Page.end_without_tags(edit self, endings: [end_tags.Ending]) {
  for ending in endings {
    if ending.is_implied {
      @end(ending.name)
    } else {
      // It keeps its text, and mustn't take the end tag of an element that's around it.
      _ = @take_open(ending.name)
      if end_tags.has_optional_end(ending.name) { add_break(edit @text, ending.name) }
    }
  }
}

fn Page.take_open(edit self, name: Str) -> Size? {
  edit numbers = try @open.get(name)
  numbers.pop()
}

// Whether the sender hid the element, or struck it out.
fn is_unwanted(tag: html.Tag) -> Bool {
  style = appearance.read_style(tag.get("style") else "", tag.get("hidden"))
  tag.name is "s" | "strike" | "del" | "template" or style.is_struck or style.is_displayed == false
}

// The words on either side stay apart, if the dropped text was all that parted them.
fn drop_from(edit text: Text, start: Size) {
  had_gap = text[start..].bytes.any(byte => byte.is_space())
  text.truncate(start)
  if had_gap { text.push(' ') }
}

fn add_break(edit text: Text, tag: Str) {
  match tag {
    "p" => text.add("\n\n")
    "br" => text.add("\n")
    "td" | "th" => text.add(" ")
    else => if appearance.separates_words(tag) and not text.trim_suffix(" ").ends_with("\n") {
      text.add("\n")
    }
  }
}
