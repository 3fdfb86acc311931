// A short way to write a tree in a test. "Work[ a b ] c" is a folder with two links, and then a
// link.
import ./bookmarks { Entry }

pub const site = "http://x.org/"

pub fn sketch(entries: [Entry]) -> Text {
  var words = List<Text>(), depth = 0
  for entry in entries {
    for _ in entry.depth..depth { words.push("]") }
    depth = entry.depth
    match entry.item {
      :link(link) => words.push(link.address.written.trim_prefix(site))
      :folder(details) => {
        words.push("{details.title.replace(" ", "_")}[")
        depth += 1
      }
    }
  }

  for _ in 0..depth { words.push("]") }
  words.join(" ")
}
