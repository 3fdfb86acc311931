// A short way to write a tree in a test. "Work[ a b ] c" is a folder with two links, and then a
// link.
import ./addresses { Address }
import ./bookmarks { Details, Entry, Link }
import ./writer { write_tree }

pub const site = "http://x.org/"

pub fn sketch(entries: [Entry]) -> Text {
  var words = List<Text>(), depth = 0
  for entry in entries {
    for _ in entry.depth..depth { words.push("]") }
    depth = entry.depth
    match entry.item {
      :link(link) => words.push(link.address.written.trim_prefix(site))
      :folder(details) => {
        words.push("{details.title.replace(" ", "_")}[")
        depth += 1
      }
    }
  }

  for _ in 0..depth { words.push("]") }
  words.join(" ")
}

// The opposite of `sketch`. A link may have a date and a title, as in "a@100|Some_title".
pub fn tree(text: Str) -> List<Entry> {
  var entries = List<Entry>(), depth = 0
  for word in text.words() {
    if word == "]" {
      depth -= 1
    } else if word.strip_suffix("[") is some(name) {
      entries.push(Entry { depth, item: :folder(folder(name)) })
      depth += 1
    } else {
      entries.push(Entry { depth, item: :link(link(word)) })
    }
  }

  entries
}

// A star before a folder's name marks it as the toolbar, and a tilde as the one for unfiled links.
fn folder(word: Str) -> Details {
  var details = Details { title: word.trim_prefix("*").trim_prefix("~").replace("_", " ") }
  if word.starts_with("*") { details.attributes.push(("personal_toolbar_folder", "true")) }
  if word.starts_with("~") {
    details.attributes.push(("unfiled_bookmarks_folder", "true"))
  }

  details
}

pub fn link(word: Str) -> Link {
  (dated, title) = word.cut('|')
  (path, date) = dated.cut('@')
  Link {
    address: Address("{site}{path}"),
    details: Details { title: (title else "").replace("_", " "), added: date?.to_int() },
  }
}

// The export that a sketch stands for.
pub fn html(sketch: Str) -> Text { write_tree(tree(sketch)) }

// An export of these rows, for what a sketch can't show.
pub fn list_of(rows: [Str]) -> Text { "<DL>\n{rows.map(row => "<DT>{row}\n").join("")}</DL>\n" }
