// Chooses the most useful of a link's titles.
import unicode
import ./bookmarks { Link }
import ./escapes { normalize_escapes }
import ./splitting { cut_scheme }

// From the most useful to the least.
type Kind = descriptive | address | placeholder | blank

// What a browser records when a page has no title, or didn't load.
const placeholders: List<Text> = [
  "untitled",
  "untitled document",
  "no title",
  "new tab",
  "home",
  "index",
  "loading",
  "redirecting",
  "just a moment",
  "log in",
  "login",
  "sign in",
  "error",
  "access denied",
  "403 forbidden",
  "404",
  "404 not found",
  "not found",
  "page not found",
  "problem loading page",
]

// The longest descriptive title wins, and the first wins a tie.
pub fn most_useful(copies: [Link]) -> Text {
  best = copies.min_by(link => rank(link)) else panic("a link has at least one copy")
  best.details.title
}

// Whether its title is more than a blank, a placeholder or an address.
pub fn has_real_title(link: Link) -> Bool { kind_of(link) is :descriptive }

fn rank(link: Link) -> (Int, Int) {
  kind = kind_of(link)
  (Int(kind), if kind is :descriptive { -link.details.title.char_count() } else { 0 })
}

fn kind_of(link: Link) -> Kind {
  title = unicode.lower(unicode.trim(link.details.title))
  if title.is_empty() { return :blank }
  if placeholders.any(known => known == title.trim_suffix("…").trim_chars(".")) {
    return :placeholder
  }

  if is_address(title, link.address.written) { :address } else { :descriptive }
}

// The title is in lower case. It may be the link's own address, or another that a redirect left.
fn is_address(title: Str, address: Str) -> Bool {
  is_start_of_own_address(unescaped(title), unescaped(address))
    or begins_with_scheme(title)
    or begins_with_site(title, address)
}

// A browser shows an address without its escapes.
fn unescaped(text: Str) -> Text {
  bytes =
    normalize_escapes(text).bytes.percent_decode() else panic("every stray % has been escaped")
  unicode.lower(bytes.utf8_lossy())
}

// Such a title may have spaces, where the address has "%20". The site's name alone is one too.
fn is_start_of_own_address(title: Str, address: Str) -> Bool {
  if title == address { return true }
  if not address.contains("://") { return false }
  title.has('.') and shortened(address).starts_with(shortened(title).trim_suffix("/"))
}

fn shortened(address: Str) -> Str { (cut_scheme(address)?.1 else address).trim_prefix("www.") }

// A scheme is a strong sign of an address, so only a plain space makes this a real title.
fn begins_with_scheme(title: Str) -> Bool { cut_scheme(title) is not none and not title.has(' ') }

// The site is "www." and anything, or the link's own host and a slash. Any other host could be a
// real title, as "Node.js/Express" is. This is a weaker sign than a scheme, so a space of any kind
// makes it a real title, such as the wide one between a site's name and Chinese words.
fn begins_with_site(title: Str, address: Str) -> Bool {
  if title.chars.any(c => c.is_space()) { return false }
  if title.starts_with("www.") { return true }

  lower = unicode.lower(address)
  host = splitting.split(lower)?.host() else return false
  title.starts_with("{host.trim_prefix("www.")}/")
}
