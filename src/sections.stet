// Numbers the sections, whether they're named in subjects or on a worksheet.
import unicode

// `names` are in the order that they're first named, and as they're spelled there.
pub type Sections { pub readonly names: List<Text> = [], by_key: Map<Text, Size> = Map() }

pub fn Sections.new() -> Sections { Sections {} }

// Names that have the same key, such as Events and EVENTS, are one section.
pub fn key(name: Str) -> Text { unicode.name_key(name) }

// Returns the section's position in `names`.
pub fn Sections.place(edit self, name: Str) -> Size {
  section = @by_key.get_or_insert(key(name), @names.size)
  if section == @names.size { @names.push(name) }
  section
}
