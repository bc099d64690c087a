// Reads the text out of HTML, for mail that has no plain version.
import html
import unicode
import html/appearance
import ./html_tags
import ./open_elements { Ending, OpenElements }

// Keeps the words and the breaks between paragraphs. An element's text is only dropped once its end
// is certain, so a missing end tag can't lose the rest.
pub fn read(source: Str) -> Text {
  var page = Page {}, open = OpenElements.new(), is_in_metadata = false
  for token in html.tokenizer(source) {
    match token {
      :start(tag) => {
        is_in_metadata = tag.name is "script" | "style" | "title"
        number = open.start(tag.name, ending => page.end(ending))
        page.start(tag, number)
      }
      :end(name) => {
        is_in_metadata = false
        open.end(name, ending => page.end(ending))
      }
      :text(run) => if not is_in_metadata {
        page.text.add(run.replace("\r", " ").replace("\n", " "))
      }
      :comment(_) => {}
    }
  }

  open.finish(ending => page.end(ending))
  page.text.lines().map(line => unicode.words(line).join(" ")).join("\n")
}

// A page's text so far, and the elements in it that are hidden or struck out, in order.
type Page { text: Text = "", hidden: List<Hidden> = [] }

// `start` is where the element begins in the page's text.
type Hidden { number: Size, start: Size }

fn Page.start(edit self, tag: html.Tag, element: Size?) {
  if element is some(number) and is_hidden_or_struck(tag) {
    @hidden.push(Hidden { number, start: @text.size })
  }

  add_break(edit @text, tag.name)
}

fn Page.end(edit self, ending: Ending) {
  if ending.is_certain and ending.number is some(number) {
    at = @hidden.partition_point(one => one.number < number)
    if @hidden.get(at) is some(found) and found.number == number {
      drop_from(edit @text, found.start)
      @hidden.truncate(at)
    }
  }

  if ending.is_certain or html_tags.has_optional_end(ending.name) {
    add_break(edit @text, ending.name)
  }
}

fn is_hidden_or_struck(tag: html.Tag) -> Bool {
  style = appearance.read_style(tag.get("style") else "", tag.get("hidden"))
  tag.name is "s" | "strike" | "del" | "template" or style.is_struck or style.is_displayed == false
}

// The words on either side stay apart, if the dropped text was all that parted them.
fn drop_from(edit text: Text, start: Size) {
  had_gap = text[start..].bytes.any(byte => byte.is_space())
  text.truncate(start)
  if had_gap { text.push(' ') }
}

fn add_break(edit text: Text, tag: Str) {
  match tag {
    "p" => text.add("\n\n")
    "br" => text.add("\n")
    "td" | "th" => text.add(" ")
    else => if appearance.separates_words(tag) and not text.trim_suffix(" ").ends_with("\n") {
      text.add("\n")
    }
  }
}
