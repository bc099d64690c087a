// Works out where an HTML block ends if it has no end tag.
import html

// A block that has ended with no end tag. `is_implied` means that HTML lets the sender leave the
// tag out, and that this is where it belongs. Otherwise the block may have been meant to end
// sooner.
pub data Ending { name: Text, is_implied: Bool }

// `open_inline` counts the elements such as `<b>` that are open directly inside it. `is_crossed`
// means that one from outside it has ended inside it.
type Block { name: Text, open_inline: Size = 0, is_crossed: Bool = false }

// The blocks that are open, outermost first. `positions` finds them by name, however deep they are.
pub type OpenBlocks { blocks: List<Block> = [], positions: Map<Text, List<Size>> = Map() }

pub fn OpenBlocks.new() -> OpenBlocks { OpenBlocks {} }

// Takes a start tag, and returns the blocks that end before it, innermost first.
pub fn OpenBlocks.start(edit self, name: Str) -> List<Ending> {
  var endings = List<Ending>()
  for ended in ended_by(name).words() {
    if @find(ended) is some(at) { endings += @end_from(at) }
  }

  if html.is_void(name) { return endings }
  if is_block(name) {
    @positions.get_or_insert(name, []).push(@blocks.size)
    @blocks.push(Block { name })
  } else if edit @blocks.last() is some(block) {
    block.open_inline += 1
  }

  endings
}

// Takes an end tag, and returns the blocks inside its element that end before it, innermost first.
pub fn OpenBlocks.end(edit self, name: Str) -> List<Ending> {
  if not is_block(name) {
    if edit @blocks.last() is some(block) and not html.is_void(name) {
      if block.open_inline == 0 { block.is_crossed = true } else { block.open_inline -= 1 }
    }

    return []
  }

  at = @find(name) else return []
  endings = @end_from(at + 1)
  _ = @end_from(at)
  endings
}

// Returns the blocks that end with the page, innermost first.
pub fn OpenBlocks.finish(edit self) -> List<Ending> { @end_from(0) }

// Returns the innermost open block of this name, if a tag here can end it.
fn OpenBlocks.find(self, name: Str) -> Size? {
  at = try @innermost(name)
  if @is_out_of_reach(at) { none } else { at }
}

fn OpenBlocks.innermost(self, name: Str) -> Size? { (try @positions.get(name)).last() }

fn OpenBlocks.is_out_of_reach(self, at: Size) -> Bool {
  barriers(@blocks[at].name).words().any(name => @innermost(name) is some(inner) and inner > at)
}

fn OpenBlocks.end_from(edit self, first: Size) -> List<Ending> {
  // A required end tag that's missing might have ended the blocks inside it.
  var endings = List<Ending>(), is_in_unclosed = false
  for at in first..@blocks.size {
    block = @blocks[at]
    if not has_optional_end(block.name) { is_in_unclosed = true }
    is_implied = not is_in_unclosed and not block.is_crossed and not @is_out_of_reach(at)
    endings.push(Ending { name: block.name, is_implied })
  }

  for ending in endings {
    edit positions = @positions.get(ending.name) else panic("an open block has a position")
    _ = positions.pop()
  }

  @blocks.truncate(first)
  endings.reverse()
  endings
}

// These lists follow "Optional tags" and the parsing rules in the HTML standard. `head` is left
// out, since it has no text to show.
pub fn has_optional_end(name: Str) -> Bool {
  name is "p" | "li" | "dt" | "dd" | "td" | "th" | "tr" | "thead" | "tbody" | "tfoot" | "caption"
    | "colgroup" | "option" | "optgroup" | "rt" | "rp" | "body" | "html"
}

fn ends_paragraph(name: Str) -> Bool {
  name is "address" | "article" | "aside" | "blockquote" | "center" | "details" | "dialog" | "dir"
    | "div" | "dl" | "fieldset" | "figcaption" | "figure" | "footer" | "form" | "h1" | "h2" | "h3"
    | "h4" | "h5" | "h6" | "header" | "hgroup" | "main" | "menu" | "nav" | "ol" | "p" | "pre"
    | "search" | "section" | "summary" | "table" | "ul"
}

fn is_block(name: Str) -> Bool {
  has_optional_end(name)
    or ends_paragraph(name)
    or name is "button" | "datalist" | "object" | "ruby" | "select" | "template"
}

// Returns the names of the blocks that a start tag ends, innermost first.
fn ended_by(name: Str) -> Str {
  match name {
    "li" => "p li"
    "dt" | "dd" => "p dt dd"
    "col" => "caption"
    "td" | "th" => "caption colgroup td th"
    "tr" => "caption colgroup td th tr"
    "thead" | "tbody" | "tfoot" | "colgroup" => "caption colgroup td th tr thead tbody tfoot"
    "option" => "option"
    "optgroup" => "option optgroup"
    "hr" => "option optgroup p"
    "rt" | "rp" | "rb" => "rt rp"
    else => if ends_paragraph(name) { "p" } else { "" }
  }
}

// Returns the names of the blocks whose tags can't end this one from inside it, as those of a
// nested list can't end the item that holds it.
table barriers(name: Str) -> Str {
  "template"                                  => ""
  "table"                                     => "template"
  "td" or "th" or "tr" or "caption"           => "template table"
  "thead" or "tbody" or "tfoot" or "colgroup" => "template table"
  "li"                                        => "template table button object select ul ol menu dir"
  "dt" or "dd"                                => "template table button object select dl"
  "rt" or "rp"                                => "template table button object select ruby"
  else                                        => "template table button object select"
}
