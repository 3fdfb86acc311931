// Splits an address into its parts, as they're written. url.parse would refuse one that has a stray
// % or isn't ASCII.

// Each part is without the punctuation that comes before it.
pub data Parts { scheme: Str, authority: Str, path: Str?, query: Str?, fragment: Str? }

// Returns none unless the text begins with a scheme and "://".
pub fn split(text: Str) -> Parts? {
  (scheme, rest) = try cut_scheme(text)
  (page, fragment) = rest.cut('#')
  (location, query) = page.cut('?')
  (authority, path) = location.cut('/')
  Parts { scheme, authority, path, query, fragment }
}

// What's before and after the "://". One scheme may wrap another, as in "view-source:http".
pub fn cut_scheme(text: Str) -> (Str, Str)? {
  (scheme, rest) = text.cut_text("://")
  if not scheme.bytes.all(b => b.is_letter() or b is '0'..='9' | '+' | '-' | '.' | ':') {
    return none
  }

  (scheme, try rest)
}

// The user and any password, with their "@", and then the host with any port.
pub fn cut_user(authority: Str) -> (Str, Str) {
  host_start = (authority.find_last('@') else -1) + 1
  (authority[..host_start], authority[host_start..])
}

// The host, with no user or port. A browser takes a backslash for the slash that ends it.
pub fn Parts.host(self) -> Str? {
  (_, site) = cut_user(@authority.cut('\\').0)

  // An IPv6 address has colons of its own, in brackets.
  name = if site.ends_with("]") { site } else { site.cut_last(':').0 }
  if name.is_empty() { none } else { name }
}
