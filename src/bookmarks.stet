// A tree of folders and links.
import ./addresses { Address }
import ./attributes { Attribute }

// Seconds since 1970. Browsers write 0 for a date that they don't know.
pub const max_date = 99_999_999_999
pub type Date = Int where 1 <= it <= max_date

// What an export records about a folder or a link.
pub data Details {
  title: Text,
  added: Date? = none,
  description: Text = "",
  attributes: List<Attribute> = [],  // Everything else, such as its icon and its tags.
}

pub data Link { address: Address, details: Details }

pub type Item = folder(Details) | link(Link)

// A tree is a list of entries in reading order, like an outline, so that no depth of nesting can
// overflow the stack. An entry is in the last folder before it whose depth is one less.
pub data Entry { depth: Size, item: Item }

// What was read from a file. It may be cut off if it ends with a list still open, or has no list.
pub data Tree { entries: List<Entry>, may_be_cut_off: Bool = false }

pub spec fn links_in(entries: [Entry]) -> [Link] {
  entries.filter_map(entry => if entry.item is :link(link) { some(link) } else { none })
}
