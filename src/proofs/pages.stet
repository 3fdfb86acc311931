// Why a key can be turned back into the page or the code that it was made from.
part of pages

proof fn key_has_the_page(address: [u8]) {
  claim parts_of(key_of(address)) == page_of(address)

  if page_of(address) is some(page) {
    page_is_separable(address)
    joined_splits_again(page)
  }
}

proof fn key_has_the_code(address: [u8]) {
  claim code_of(key_of(address)) == code_of(address)

  if code_of(address) is some(code) {
    prove key_of(address) == "javascript".bytes + [':'] + code.url_coded()
    url.decode_inverts_encode(code, false)
    url.percent_decoded_matches_spec(code.url_coded())
  }
}

// No part has a byte that would end it early.
spec fn is_separable(page: Page) -> Bool {
  page.site.size > 0
    and not page.site.has('/')
    and is_location(page.site)
    and page.path.starts_with("/")
    and is_location(page.path)
    and are_separable(page.parameters)
}

spec fn are_separable(parameters: [[u8]]) -> Bool {
  every each in parameters { not each.has('&') and not each.has('#') }
}

spec fn is_location(text: [u8]) -> Bool {
  every byte in text { byte is not '?' | '#' | '\\' | '\t' | '\n' | '\r' }
}

proof fn page_is_separable(address: [u8]) {
  claim if page_of(address) is some(page) { is_separable(page) }

  if parts_of(address) is some(parts) {
    parts_are_separable(address)
    path_is_separable(parts.path)
    parameters_are_separable(parts.parameters)
  }
}

proof fn parts_are_separable(address: [u8]) {
  claim if parts_of(address) is some(parts) {
    is_location(parts.path)
      and (parts.path.size == 0 or parts.path[0] == '/')
      and are_separable(parts.parameters)
  }
}

proof fn path_is_separable(path: [u8]) {
  require is_location(path), path.size == 0 or path[0] == '/'
  claim plain_path(path).starts_with("/") and is_location(plain_path(path))

  whole: [u8] = if path.size == 0 { "/" } else { path }
  escapes.adds_no_separator(whole, '?')
  escapes.adds_no_separator(whole, '#')
  escapes.adds_no_separator(whole, '\\')
  escapes.adds_no_separator(whole, '\t')
  escapes.adds_no_separator(whole, '\n')
  escapes.adds_no_separator(whole, '\r')
  resolving_adds_nothing(normalized(whole), "")
  resolving_keeps_the_root(normalized(whole), "")
}

proof fn resolving_adds_nothing(input: [u8], output: [u8]) {
  require is_location(input), is_location(output)
  claim is_location(url.remove_dot_segments_spec(input, output))
}

proof fn resolving_keeps_the_root(input: [u8], output: [u8]) {
  require input.starts_with("/") or (input.size == 0 and output.size > 0)
  require output.size == 0 or output[0] == '/'
  claim url.remove_dot_segments_spec(input, output).starts_with("/")
}

proof fn parameters_are_separable(parameters: [[u8]]) {
  require are_separable(parameters)
  claim are_separable(plain_parameters(parameters))

  prove every each in parameters {
    not normalized(each).has('&') and not normalized(each).has('#')
  } by {
    // Neither separator comes out of an escape.
    escapes.adds_no_separator(each, '&')
    escapes.adds_no_separator(each, '#')
  }
}

proof fn joined_splits_again(page: Page) {
  require is_separable(page)
  claim parts_of(joined(page)) == some(page)

  scheme: [u8] = if page.is_secure { "https" } else { "http" }
  location = page.site + page.path
  query = page.parameters.join("&")
  before_fragment = if page.parameters.size == 0 { location } else { location + ['?'] + query }
  rest = if page.fragment is some(text) { before_fragment + ['#'] + text } else { before_fragment }

  prove joined(page) == scheme + [':'] + ("//".bytes + rest)
  cut_join(scheme, ':', "//".bytes + rest)
  prove ("//".bytes + rest).strip_prefix("//") == some(rest)
  prove not before_fragment.has('#')
  cut_join(location, '?', query)
  prove location == page.site + ['/'] + page.path[1..]
}
