// Decides which addresses lead to the same page.
import url
import ./escapes { normalize_escapes }
import ./pages

pub type Address {
  pub readonly written: Text,     // The address as an export has it.
  pub readonly key: Text,         // Two addresses are equivalent if their keys are equal.
  pub readonly is_tracked: Bool,  // Whether it has a tracking parameter.
}
  claim @key.bytes == pages.key_of(@written)

// README.md lists these too.
pub const tracking_names: List<Text> = [
  "utm_source", "utm_medium", "utm_campaign", "utm_term", "utm_content", "utm_id",
  "gclid", "dclid", "gbraid", "wbraid", "fbclid", "igshid", "msclkid", "twclid", "yclid",
  "mc_cid", "mc_eid", "_hsenc", "_hsmi", "mkt_tok",
]

table WebScheme | default_port: Str {
  http          | ":80"
  https         | ":443"
}

pub fn Address.new(written: Str) -> Address {
  claim result.written == written

  // In any other address, such as a file's name, "?" and "%" may mean anything, so it has to match
  // exactly.
  web_address(written)
    else bookmarklet(written)
    else Address { written, key: written, is_tracked: false }
}

// Two web addresses look alike if these are equal, though they may be different pages. It's the key
// without its scheme, one leading "www." and one final slash. Any other address has none.
pub fn Address.look(self) -> Text? {
  if web_address(@written) is none { return none }

  location = @key.cut('#').0.cut('?').0
  after_scheme = location.cut_text("://").1 else panic("a web address's key has a scheme")
  (authority, path) = after_scheme.cut('/')
  host_start = (authority.find_last('@') else -1) + 1
  site = authority[..host_start] + authority[host_start..].trim_prefix("www.")
  "{site}/{(path else "").trim_suffix("/")}{@key[location.size..]}"
}

fn bookmarklet(written: Str) -> Address? {
  claim (result is none) == (pages.code_of(written) is none)
  claim if result is some(address) { address.written == written }

  (scheme, after_colon) = written.cut(':')
  if scheme.lower_ascii() != "javascript" { return none }

  // The code needn't be UTF-8, so the key has it escaped again.
  code = (try after_colon).percent_decode_lenient()
  Address { written, key: "javascript:{code.percent_encode()}", is_tracked: false }
}

fn web_address(written: Str) -> Address? {
  claim (result is none) == (pages.parts_of(written) is none)
  claim if result is some(address) { address.written == written }

  (scheme_name, after_colon) = written.cut(':')
  scheme = try WebScheme.from_name(scheme_name.lower_ascii())
  (page, fragment) = (try (try after_colon).strip_prefix("//")).cut('#')
  (location, query) = page.cut('?')
  (authority, path) = location.cut('/')

  // A browser repairs these, and may then find another host or other segments than we would.
  if authority.is_empty() or location.bytes.any(b => b is '\\' | '\t' | '\n' | '\r') { return none }

  parameters = normalize_parameters(query)
  kept = without_tracking(parameters)
  key = join_key(
    scheme,
    normalize_authority(authority, scheme),
    normalize_path(path),
    kept,
    fragment,
  )
  Address { written, key, is_tracked: kept.size < parameters.size }
}

fn join_key(scheme: WebScheme, site: Str, path: Str, parameters: [Text], fragment: Str?) -> Text {
  claim result.bytes == pages.joined(pages.Page {
    is_secure: scheme is :https,
    site,
    path,
    parameters: parameters.map(each => each.bytes),
    fragment: if fragment is some(text) { some(escapes.normalized(text)) } else { none },
  })

  var key = "{scheme.name}://{site}{path}"
  if not parameters.is_empty() { key.add("?{parameters.join("&")}") }
  if fragment is some(text) { key.add("#{normalize_escapes(text)}") }
  key
}

// Escaped dots have become plain ones by the time that the segments are resolved.
fn normalize_path(after_slash: Str?) -> Text {
  claim result.bytes == pages.plain_path("/".bytes + (after_slash else "").bytes)

  url.remove_dot_segments(normalize_escapes("/{after_slash else ""}"), escaped_dots: false)
}

fn normalize_parameters(query: Str?) -> List<Text> {
  claim result.map(each => each.bytes)
    == if query is some(text) {
      text.bytes.parts('&').map(each => escapes.normalized(each))
    } else {
      []
    }

  text = query else return []
  text.split('&').map(parameter => normalize_escapes(parameter))
}

// The case of A to Z doesn't matter in the host, but it does in a user's name or password.
fn normalize_authority(authority: Str, scheme: WebScheme) -> Text {
  claim result.bytes == pages.plain_site(authority, scheme.default_port)

  (user, some(host)) = authority.cut_last('@') else return normalize_host(authority, scheme)
  "{user}@{normalize_host(host, scheme)}"
}

fn normalize_host(host_and_port: Str, scheme: WebScheme) -> Text {
  claim result.bytes == pages.plain_host(host_and_port.bytes.lower_ascii(), scheme.default_port)

  lower = host_and_port.lower_ascii()
  host = lower.strip_suffix(scheme.default_port) else return lower

  // Only an IPv6 address has colons of its own.
  if host.is_empty() or (host.has(':') and not host.ends_with("]")) { lower } else { host }
}

fn without_tracking(parameters: [Text]) -> List<Text> {
  claim result.map(each => each.bytes)
    == parameters.map(each => each.bytes).filter(each => not pages.is_ignored(each))

  parameters.filter(parameter => not is_tracking(parameter))
}

fn is_tracking(parameter: Str) -> Bool {
  claim result == pages.is_ignored(parameter)

  (name, value) = parameter.cut('=')

  // Some sites separate parameters with semicolons, so such a value may hide one that matters.
  tracking_names.any(listed => listed == name) and not (value else "").has(';')
}
