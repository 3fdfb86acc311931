// Chooses the most useful of a link's titles.
import unicode
import ./bookmarks { Link }
import ./escapes { normalize_escapes }
import ./splitting { cut_scheme }

// From the most useful to the least.
type Kind = descriptive | address | placeholder | blank

// What a browser records when a page has no title, or didn't load.
const placeholders: List<Text> = [
  "untitled",
  "untitled document",
  "no title",
  "new tab",
  "home",
  "index",
  "loading",
  "redirecting",
  "just a moment",
  "log in",
  "login",
  "sign in",
  "error",
  "access denied",
  "403 forbidden",
  "404",
  "404 not found",
  "not found",
  "page not found",
  "problem loading page",
]

// The longest descriptive title wins, and the first wins a tie.
pub fn most_useful(copies: [Link]) -> Text {
  best = copies.min_by(link => rank(link)) else panic("a link has at least one copy")
  best.details.title
}

// Whether its title is more than a blank, a placeholder or an address.
pub fn has_real_title(link: Link) -> Bool { kind_of(link) is :descriptive }

fn rank(link: Link) -> (Int, Int) {
  kind = kind_of(link)
  (Int(kind), if kind is :descriptive { -link.details.title.char_count() } else { 0 })
}

fn kind_of(link: Link) -> Kind {
  title = unicode.lower(unicode.trim(link.details.title))
  if title.is_empty() { return :blank }
  if placeholders.any(known => known == title.trim_suffix("…").trim_chars(".")) {
    return :placeholder
  }

  is_address = repeats_address(unescaped(title), unescaped(link.address.written))
    or is_any_address(title)
    or is_address_without_scheme(title, link.address.written)
  if is_address { :address } else { :descriptive }
}

// A browser shows an address without its escapes.
fn unescaped(text: Str) -> Text {
  bytes =
    normalize_escapes(text).bytes.percent_decode() else panic("every stray % has been escaped")
  unicode.lower(bytes.utf8_lossy())
}

fn repeats_address(title: Str, address: Str) -> Bool {
  if title == address { return true }
  if not address.contains("://") { return false }
  title.has('.') and shortened(address).starts_with(shortened(title).trim_suffix("/"))
}

fn shortened(address: Str) -> Str { (cut_scheme(address)?.1 else address).trim_prefix("www.") }

// After a redirect, the title may be another address than the link's own.
fn is_any_address(title: Str) -> Bool { cut_scheme(title) is not none and not title.has(' ') }

// Any other host could be a real title, as "Node.js/Express" is.
fn is_address_without_scheme(title: Str, address: Str) -> Bool {
  if title.chars.any(c => c.is_space()) { return false }
  if title.starts_with("www.") { return true }
  lower = unicode.lower(address)
  host = splitting.split(lower)?.host() else return false
  title.starts_with("{host.trim_prefix("www.")}/")
}
