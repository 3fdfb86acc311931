// Percent-escapes in a part of an address.

// Gives each byte one spelling, where its escaped and plain forms mean the same (RFC 3986, 6.2.2).
pub fn normalize_escapes(text: Str) -> Text {
  claim result.bytes == normalized(text)

  var normal = "", at = 0
  while at < text.size {
    invariant 0 <= at <= text.size
      and normal.bytes + normalized(text.bytes[at..]) == normalized(text)

    if escaped_byte(text, at) is some(byte) {
      if is_unreserved(byte) { normal.push_char(Char(byte)) } else { normal.add(escape(byte)) }
      at += 3
    } else {
      byte = text[at]
      if needs_escape(byte) { normal.add(escape(byte)) } else { normal.push_char(Char(byte)) }
      at += 1
    }
  }

  normal
}

fn escaped_byte(text: Str, at: Size) -> u8? {
  require at < text.size
  claim result == first_escape(text.bytes[at..])

  if text.get(at) != '%' { return none }
  digits = try text.bytes.slice(at + 1, at + 3)
  u8.of(try digits.parse_digits(16))
}

fn escape(byte: u8) -> Text {
  claim result.bytes == escaped(byte)

  "%{Int(byte).hex(2).upper_ascii()}"
}

fn is_unreserved(byte: u8) -> Bool {
  byte.is_letter() or byte.is_digit() or byte is '-' | '.' | '_' | '~'
}

// An address may not have these, and browsers differ on which of them they escape. A stray "%" is
// escaped so that it can't form an escape with what follows it.
fn needs_escape(byte: u8) -> Bool {
  byte > '~' or byte is ' ' | '"' | '<' | '>' | '^' | '`' | '{' | '|' | '}' | '%'
}

// The byte that the text starts with an escape for, if it does.
spec fn first_escape(text: [u8]) -> u8? {
  if text.size < 3 or text[0] != '%' or digit_of(text[1]) >= 16 or digit_of(text[2]) >= 16 {
    return none
  }

  u8(16 * digit_of(text[1]) + digit_of(text[2]))
}

spec fn hex_digit(value: u8) -> u8 {
  require value < 16

  if value < 10 { '0' + value } else { 'A' + (value - 10) }
}

spec fn escaped(byte: u8) -> [u8] { ['%', hex_digit(byte / 16), hex_digit(byte % 16)] }

pub spec fn normalized(text: [u8]) -> [u8] {
  decreases text.size

  if text.size == 0 { return [] }
  if first_escape(text) is some(byte) {
    (if is_unreserved(byte) { [byte] } else { escaped(byte) }) + normalized(text[3..])
  } else {
    (if needs_escape(text[0]) { escaped(text[0]) } else { [text[0]] }) + normalized(text[1..])
  }
}

// A site may take these for punctuation, unless they're escaped (RFC 3986, 2.2).
pub spec fn is_delimiter(byte: u8) -> Bool {
  byte is ':' | '/' | '?' | '#' | '[' | ']' | '@' | '!' | '$' | '&' | '\'' | '(' | ')' | '*' | '+'
    | ',' | ';' | '='
}

pub spec data Symbol { byte: u8, is_punctuation: Bool }

// What a site reads in the text.
pub spec fn symbols(text: [u8]) -> [Symbol] {
  decreases text.size

  if text.size == 0 { return [] }
  if first_escape(text) is some(byte) {
    [Symbol { byte, is_punctuation: false }] + symbols(text[3..])
  } else {
    [Symbol { byte: text[0], is_punctuation: is_delimiter(text[0]) }] + symbols(text[1..])
  }
}

// Normalizing doesn't change what a site reads: "%2F" never becomes "/", nor "%2541" "A".
pub proof fn meaning_is_kept(text: [u8]) { claim symbols(normalized(text)) == symbols(text) }

// Texts that a site reads alike get one spelling. A browser may leave out a control character, or
// take a backslash for a slash, so those aren't the same as their escapes.
pub proof fn one_meaning_has_one_spelling(first: [u8], second: [u8]) {
  require symbols(first) == symbols(second)
  require every byte in first + second { byte >= ' ' and byte != '\\' }
  claim normalized(first) == normalized(second)
}

// Nor does normalizing bring in a byte that could split an address in another place.
pub proof fn adds_no_separator(text: [u8], separator: u8) {
  require separator is '/' | '?' | '#' | '&' | '\\' | '\t' | '\n' | '\r'
  claim if not text.has(separator) { not normalized(text).has(separator) }
}
