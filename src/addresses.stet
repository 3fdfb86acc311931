// Decides which addresses lead to the same page.
import url
import ./escapes { normalize_escapes }
import ./pages
import ./splitting

pub type Address {
  pub readonly written: Text,     // The address as an export has it.
  pub readonly key: Text,         // Two addresses are equivalent if their keys are equal.
  pub readonly is_tracked: Bool,  // Whether it has a tracking parameter.
}
  claim @key.bytes == pages.key_of(@written)

// README.md lists these too.
pub const tracking_names: List<Text> = [
  "utm_source", "utm_medium", "utm_campaign", "utm_term", "utm_content", "utm_id",
  "gclid", "dclid", "gbraid", "wbraid", "fbclid", "igshid", "msclkid", "twclid", "yclid",
  "mc_cid", "mc_eid", "_hsenc", "_hsmi", "mkt_tok",
]

table WebScheme | default_port: Str {
  http          | ":80"
  https         | ":443"
}

pub fn Address.new(written: Str) -> Address {
  claim result.written == written

  if web_page(written) is some(page) {
    return Address { written, key: page.key(), is_tracked: page.is_tracked }
  }

  // In any other address, such as a file's name, "?" and "%" may mean anything, so it has to match
  // exactly.
  bookmarklet(written) else Address { written, key: written, is_tracked: false }
}

// Two web addresses look alike if these are equal, though they may be different pages. It's the key
// under one scheme, without one leading "www." and one final slash. Any other address has none.
pub fn Address.look(self) -> Text? {
  page = try web_page(@written)
  alike = WebPage {
    ..page,
    scheme: :http,
    host: page.host.trim_prefix("www."),
    path: "/{page.path[1..].trim_suffix("/")}",
  }

  alike.key()
}

fn bookmarklet(written: Str) -> Address? {
  claim (result is none) == (pages.code_of(written) is none)
  claim if result is some(address) { address.written == written }

  (scheme, after_colon) = written.cut(':')
  if scheme.lower_ascii() != "javascript" { return none }

  // The code needn't be UTF-8, so the key has it escaped again.
  code = (try after_colon).percent_decode_lenient()
  Address { written, key: "javascript:{code.percent_encode()}", is_tracked: false }
}

// A web address without its differences of spelling, or its tracking parameters.
data WebPage {
  scheme: WebScheme,
  user: Text,  // It ends with its "@", unless it's empty.
  host: Text,  // It has the port, unless that's the default.
  path: Text,
  parameters: List<Text>,
  fragment: Text?,
  is_tracked: Bool,
}

spec fn WebPage.as_spec(self) -> pages.Page {
  pages.Page {
    is_secure: @scheme is :https,
    site: @user.bytes + @host.bytes,
    path: @path,
    parameters: @parameters.map(each => each.bytes),
    fragment: if @fragment is some(text) { some(text.bytes) } else { none },
  }
}

fn web_page(written: Str) -> WebPage? {
  claim (result is none) == (pages.parts_of(written) is none)
  claim if result is some(page) { pages.page_of(written) == some(page.as_spec()) }

  parts = try splitting.split(written)
  scheme = try WebScheme.from_name(parts.scheme.lower_ascii())

  // A browser repairs these, and may then find another host or other segments than we would.
  if parts.authority.is_empty() or is_damaged(parts.authority) or is_damaged(parts.path else "") {
    return none
  }

  (user, host) = splitting.cut_user(parts.authority)
  parameters = normalize_parameters(parts.query)
  kept = without_tracking(parameters)
  WebPage {
    scheme,
    user,
    host: normalize_host(host, scheme),
    path: normalize_path(parts.path),
    is_tracked: kept.size < parameters.size,
    parameters: kept,
    fragment: parts.fragment.map(text => normalize_escapes(text)),
  }
}

fn is_damaged(text: Str) -> Bool { text.bytes.any(b => b is '\\' | '\t' | '\n' | '\r') }

fn WebPage.key(self) -> Text {
  claim result.bytes == pages.joined(@as_spec())

  var key = "{@scheme.name}://{@user}{@host}{@path}"
  if not @parameters.is_empty() { key.add("?{@parameters.join("&")}") }
  if @fragment is some(text) { key.add("#{text}") }
  key
}

// Escaped dots have become plain ones by the time that the segments are resolved.
fn normalize_path(after_slash: Str?) -> Text {
  claim result.bytes == pages.plain_path("/".bytes + (after_slash else "").bytes)

  url.remove_dot_segments(normalize_escapes("/{after_slash else ""}"), escaped_dots: false)
}

fn normalize_parameters(query: Str?) -> List<Text> {
  claim result.map(each => each.bytes)
    == if query is some(text) {
      text.bytes.parts('&').map(each => escapes.normalized(each))
    } else {
      []
    }

  text = query else return []
  text.split('&').map(parameter => normalize_escapes(parameter))
}

// The case of A to Z doesn't matter in the host, though it does in a user's name or password.
fn normalize_host(host_and_port: Str, scheme: WebScheme) -> Text {
  claim result.bytes == pages.plain_host(host_and_port.bytes.lower_ascii(), scheme.default_port)

  lower = host_and_port.lower_ascii()
  host = lower.strip_suffix(scheme.default_port) else return lower

  // Only an IPv6 address has colons of its own.
  if host.is_empty() or (host.has(':') and not host.ends_with("]")) { lower } else { host }
}

fn without_tracking(parameters: [Text]) -> List<Text> {
  claim result.map(each => each.bytes)
    == parameters.map(each => each.bytes).filter(each => not pages.is_ignored(each))

  parameters.filter(parameter => not is_tracking(parameter))
}

fn is_tracking(parameter: Str) -> Bool {
  claim result == pages.is_ignored(parameter)

  (name, value) = parameter.cut('=')

  // Some sites separate parameters with semicolons, so such a value may hide one that matters.
  tracking_names.any(listed => listed == name) and not (value else "").has(';')
}
