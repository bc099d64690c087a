// What HTML says about where each kind of element ends. These lists follow "Optional tags" and the
// parsing rules in the HTML standard.

// `head` is left out, since it has no text to show.
pub fn has_optional_end(name: Str) -> Bool {
  name is "p" | "li" | "dt" | "dd" | "td" | "th" | "tr" | "thead" | "tbody" | "tfoot" | "caption"
    | "colgroup" | "option" | "optgroup" | "rt" | "rp" | "body" | "html"
}

fn ends_paragraph(name: Str) -> Bool {
  name is "address" | "article" | "aside" | "blockquote" | "center" | "details" | "dialog" | "dir"
    | "div" | "dl" | "fieldset" | "figcaption" | "figure" | "footer" | "form" | "h1" | "h2" | "h3"
    | "h4" | "h5" | "h6" | "header" | "hgroup" | "main" | "menu" | "nav" | "ol" | "p" | "pre"
    | "search" | "section" | "summary" | "table" | "ul"
}

// A block ends along with any block that's around it. Other elements, such as `<b>`, may overlap.
pub fn is_block(name: Str) -> Bool {
  has_optional_end(name)
    or ends_paragraph(name)
    or name is "button" | "datalist" | "object" | "ruby" | "select" | "template"
}

// Returns the blocks that a start tag ends, innermost first. They're the ones with an optional end
// tag that can't hold this element, as one list item can't hold the next.
pub fn ended_by(name: Str) -> [Str] {
  from constants

  match name {
    "li" => ["p", "li"]
    "dt" | "dd" => ["p", "dt", "dd"]
    "col" => ["caption"]
    "td" | "th" => ["caption", "colgroup", "td", "th"]
    "tr" => ["caption", "colgroup", "td", "th", "tr"]
    "thead" | "tbody" | "tfoot" | "colgroup" => [
      "caption", "colgroup", "td", "th", "tr", "thead", "tbody", "tfoot",
    ]
    "option" => ["option"]
    "optgroup" => ["option", "optgroup"]
    "hr" => ["option", "optgroup", "p"]
    "rt" | "rp" | "rb" => ["rt", "rp"]
    else => if ends_paragraph(name) { ["p"] } else { [] }
  }
}

// Returns the blocks that shield this one, if they're open inside it. No tag in them can end it.
pub fn barriers(name: Str) -> [Str] {
  from constants

  match name {
    // A template is a page of its own, and only another table's tags can be taken for a table's.
    "template" => []
    "table" => ["template"]
    "td" | "th" | "tr" | "caption" | "thead" | "tbody" | "tfoot" | "colgroup" => [
      "template", "table",
    ]

    // An item of an inner list doesn't end the item that holds that list.
    "li" => ["template", "table", "button", "object", "select", "ul", "ol", "menu", "dir"]
    "dt" | "dd" => ["template", "table", "button", "object", "select", "dl"]
    "rt" | "rp" => ["template", "table", "button", "object", "select", "ruby"]

    // These keep their contents apart from whatever is around them.
    else => ["template", "table", "button", "object", "select"]
  }
}
