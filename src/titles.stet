// Chooses the most useful of a link's titles.
import unicode
import ./bookmarks { Link }

// From the most useful to the least.
type Kind = descriptive | address | placeholder | blank

// What a browser records when a page has no title, or didn't load.
const placeholders: List<Text> = [
  "untitled",
  "untitled document",
  "no title",
  "new tab",
  "home",
  "index",
  "loading",
  "redirecting",
  "just a moment",
  "log in",
  "login",
  "sign in",
  "error",
  "access denied",
  "403 forbidden",
  "404",
  "404 not found",
  "not found",
  "page not found",
  "problem loading page",
]

// The longest descriptive title wins, and the first wins a tie.
pub fn most_useful(copies: [Link]) -> Text {
  best = copies.min_by(link => rank(link)) else panic("a link has at least one copy")
  best.details.title
}

fn rank(link: Link) -> (Int, Int) {
  kind = kind_of(link)
  (Int(kind), if kind is :descriptive { -link.details.title.char_count() } else { 0 })
}

fn kind_of(link: Link) -> Kind {
  title = unicode.lower(unicode.trim(link.details.title))
  if title.is_empty() { return :blank }
  if placeholders.any(known => known == title.trim_suffix("…").trim_chars(".")) {
    return :placeholder
  }

  if repeats_address(title, unicode.lower(link.address.written)) { :address } else { :descriptive }
}

fn repeats_address(title: Str, address: Str) -> Bool {
  if title.contains("://") and not title.has(' ') { return true }
  (_, some(after_scheme)) = address.cut_text("://") else return title == address
  title.has('.') and after_scheme.trim_prefix("www.").starts_with(title.trim_prefix("www."))
}
