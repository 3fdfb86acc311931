// Writes a tree in the Netscape bookmark format, which every browser imports.
//
// Chrome reads the format a line at a time, so each item's tag has a line to itself. The markup
// library isn't used because it replaces bookmarklets and other unusual addresses.
import ./bookmarks { Details, Entry }

const header = """
  <!DOCTYPE NETSCAPE-Bookmark-file-1>
  <META HTTP-EQUIV="Content-Type" CONTENT="text/html; charset=UTF-8">
  <TITLE>Bookmarks</TITLE>
  <H1>Bookmarks</H1>
  <DL><p>

  """

pub fn write_tree(entries: [Entry]) -> Text {
  var out = copy header, open_folders = 0
  for entry in entries {
    close_folders(edit out, from: open_folders, to: entry.depth)
    open_folders = entry.depth
    margin = indent(entry.depth)
    match entry.item {
      :link(link) => {
        add_item(edit out, margin, "A", " HREF=\"{escape(link.address.written)}\"", link.details)
      }
      :folder(details) => {
        add_item(edit out, margin, "H3", "", details)
        out.add("{margin}<DL><p>\n")
        open_folders += 1
      }
    }
  }

  close_folders(edit out, from: open_folders, to: 0)
  out + "</DL><p>\n"
}

fn indent(depth: Int) -> Text { "    ".repeat(depth + 1) }

fn close_folders(edit out: Text, from: Int, to: Int) {
  for depth in reverse to..from { out.add("{indent(depth)}</DL><p>\n") }
}

fn add_item(edit out: Text, margin: Str, tag: Str, href: Str, details: Details) {
  out.add("{margin}<DT><{tag}{href}")
  if details.added is some(date) { out.add(" ADD_DATE=\"{date}\"") }
  for (name, value) in details.attributes { out.add(" {name.upper_ascii()}=\"{escape(value)}\"") }
  out.add(">{escape(details.title)}</{tag}>\n")
  if not details.description.is_empty() { out.add("{margin}<DD>{escape(details.description)}\n") }
}

fn escape(text: Str) -> Text {
  text
    .replace("&", "&amp;")
    .replace("<", "&lt;")
    .replace(">", "&gt;")
    .replace("\"", "&quot;")
    .replace("\n", "&#10;")
    .replace("\r", "&#13;")
}
