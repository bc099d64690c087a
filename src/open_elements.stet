// Keeps track of a page's open elements, and works out where each ends, with or without an end tag.
import html
import ./html_tags

// Elements are numbered in the order that they start. `number` is none if no element of this name
// was left to end. `is_certain` means that its end tag is here, or that HTML lets the sender leave
// the tag out and this is where it belongs. Otherwise it may have been meant to end sooner.
pub data Ending { name: Str, number: Size?, is_certain: Bool }

// `open_inline` counts the elements such as `<b>` that are open directly inside it. `is_crossed`
// means that one from outside it has ended inside it.
type Block { name: Text, open_inline: Size = 0, is_crossed: Bool = false }

// The open elements that have one name, outermost first. `positions` says where they are among the
// blocks, if they're blocks. It can be the longer list, since an end tag always takes an element's
// number, but leaves its block in place if that's behind a barrier.
type Named { numbers: List<Size> = [], positions: List<Size> = [] }

// `blocks` is outermost first. `by_name` finds an element at once, however deep the page is.
pub type OpenElements {
  count: Size = 0,
  blocks: List<Block> = [],
  by_name: Map<Text, Named> = Map(),
}

pub fn OpenElements.new() -> OpenElements { OpenElements {} }

// Takes a start tag, and returns its element's number, or none if that can hold nothing. Like `end`
// and `finish`, it calls `on_end` for each element that ends here, innermost first.
pub fn OpenElements.start(edit self, name: Str, on_end: fn(Ending)) -> Size? {
  for ended in html_tags.ended_by(name) {
    if @reachable(ended) is some(at) { @end_blocks_from(at, on_end) }
  }

  if html.is_void(name) { return none }
  @count += 1
  edit named = @by_name.get_or_insert(name, Named {})
  named.numbers.push(@count)
  if html_tags.is_block(name) {
    named.positions.push(@blocks.size)
    @blocks.push(Block { name })
  } else if edit @blocks.last() is some(block) {
    block.open_inline += 1
  }

  @count
}

// Takes an end tag. The last call of `on_end` is for that tag itself.
pub fn OpenElements.end(edit self, name: Str, on_end: fn(Ending)) {
  if html_tags.is_block(name) {
    if @reachable(name) is some(at) {
      @end_blocks_from(at + 1, on_end)
      return @end_last_block(true, on_end)
    }
  } else if edit @blocks.last() is some(block) and not html.is_void(name) {
    if block.open_inline == 0 { block.is_crossed = true } else { block.open_inline -= 1 }
  }

  number = if edit @by_name.get(name) is some(named) { named.numbers.pop() } else { none }
  on_end(Ending { name, number, is_certain: true })
}

// Takes the end of the page.
pub fn OpenElements.finish(edit self, on_end: fn(Ending)) { @end_blocks_from(0, on_end) }

// Ends the blocks from this position on, none of which has had an end tag.
fn OpenElements.end_blocks_from(edit self, first: Size, on_end: fn(Ending)) {
  // A required end tag that's missing might have ended the blocks inside it.
  var is_certain = List<Bool>(), is_in_unclosed = false
  for at in first..@blocks.size {
    block = @blocks[at]
    if not html_tags.has_optional_end(block.name) { is_in_unclosed = true }
    is_certain.push(not is_in_unclosed and not block.is_crossed and not @is_behind_barrier(at))
  }

  for one in reverse is_certain { @end_last_block(one, on_end) }
}

fn OpenElements.end_last_block(edit self, is_certain: Bool, on_end: fn(Ending)) {
  block = @blocks.pop() else panic("a block is open")
  edit named = @by_name.get(block.name) else panic("an open block is listed by its name")
  _ = named.positions.pop()
  on_end(Ending { name: block.name, number: named.numbers.pop(), is_certain })
}

// Returns the position of the innermost open block of this name, if a tag here can end it.
fn OpenElements.reachable(self, name: Str) -> Size? {
  at = try @innermost(name)
  if @is_behind_barrier(at) { none } else { at }
}

fn OpenElements.innermost(self, name: Str) -> Size? { (try @by_name.get(name)).positions.last() }

fn OpenElements.is_behind_barrier(self, at: Size) -> Bool {
  html_tags.barriers(@blocks[at].name).any(name => @innermost(name) is some(inner) and inner > at)
}
