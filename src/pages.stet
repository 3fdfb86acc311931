// Says when two addresses are the same page. It's only for claims, and it splits an address by
// itself, so that a slip in addresses.stet can't change both.
part proofs/pages

import url
import ./addresses { tracking_names }
import ./escapes { normalized }

pub spec data Page {
  is_secure: Bool,
  site: [u8],  // The user, the host and the port.
  path: [u8],
  parameters: [[u8]],
  fragment: [u8]?,
}

pub spec fn is_same_page(first: [u8], second: [u8]) -> Bool {
  opaque
  first == second
    or (page_of(first) is some(page) and page_of(second) == some(page))
    or (code_of(first) is some(code) and code_of(second) == some(code))
}

// What a browser runs for a bookmarklet, or none for any other address.
pub spec fn code_of(address: [u8]) -> [u8]? {
  (scheme, after_colon) = address.cut(':')
  if scheme.lower_ascii() != "javascript" { return none }
  (try after_colon).percent_decoded_leniently(false)
}

// The parts of a web address as they're written, or none if a browser would have to repair them.
pub spec fn parts_of(address: [u8]) -> Page? {
  (scheme, after_colon) = address.cut(':')
  if scheme.lower_ascii() != "http" and scheme.lower_ascii() != "https" { return none }

  (page, fragment) = (try (try after_colon).strip_prefix("//")).cut('#')
  (location, query) = page.cut('?')
  site = location.cut('/').0
  if site.size == 0 or needs_repair(location) { return none }

  Page {
    is_secure: scheme.lower_ascii() == "https",
    site,
    path: location[site.size..],
    parameters: if query is some(text) { text.parts('&') } else { [] },
    fragment,
  }
}

pub spec fn needs_repair(location: [u8]) -> Bool {
  any byte in location { byte is '\\' | '\t' | '\n' | '\r' }
}

// The parts without their differences of spelling, or their tracking parameters.
pub spec fn page_of(address: [u8]) -> Page? {
  parts = try parts_of(address)
  Page {
    is_secure: parts.is_secure,
    site: plain_site(parts.site, if parts.is_secure { ":443" } else { ":80" }),
    path: plain_path(parts.path),
    parameters: plain_parameters(parts.parameters),
    fragment: if parts.fragment is some(text) { some(normalized(text)) } else { none },
  }
}

pub spec fn plain_site(site: [u8], default_port: [u8]) -> [u8] {
  host_start = (site.find_last('@') else -1) + 1
  site[..host_start] + plain_host(site[host_start..].lower_ascii(), default_port)
}

pub spec fn plain_host(host: [u8], default_port: [u8]) -> [u8] {
  name = host.strip_suffix(default_port) else return host
  if name.size > 0 and (name.ends_with("]") or not name.has(':')) { name } else { host }
}

pub spec fn plain_path(path: [u8]) -> [u8] {
  url.remove_dot_segments_spec(normalized(if path.size == 0 { "/" } else { path }), "")
}

pub spec fn plain_parameters(parameters: [[u8]]) -> [[u8]] {
  parameters.map(each => normalized(each)).filter(each => not is_ignored(each))
}

pub spec fn is_ignored(parameter: [u8]) -> Bool {
  not parameter.has(';') and any name in tracking_names {
    parameter == name.bytes or parameter.starts_with(name.bytes + "=")
  }
}

// The opposite of `parts_of`.
pub spec fn joined(page: Page) -> [u8] {
  (if page.is_secure { "https://".bytes } else { "http://".bytes })
    + page.site
    + page.path
    + (if page.parameters.size == 0 { [] } else { "?".bytes + page.parameters.join("&") })
    + (if page.fragment is some(text) { "#".bytes + text } else { [] })
}

pub spec fn key_of(address: [u8]) -> [u8] {
  opaque
  if page_of(address) is some(page) { return joined(page) }
  if code_of(address) is some(code) { "javascript:".bytes + code.url_coded() } else { address }
}

// Two different pages are never taken for one, and one page is never taken for two.
pub proof fn keys_tell_pages_apart(first: [u8], second: [u8]) {
  claim (key_of(first) == key_of(second)) == is_same_page(first, second)

  // Each key can be turned back into its page or its code, so equal keys have the same one.
  key_has_the_page(first)
  key_has_the_page(second)
  key_has_the_code(first)
  key_has_the_code(second)  // The argument is the same for both addresses.
}
