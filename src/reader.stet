// Rebuilds the folder tree of a bookmark export.
//
// The format never closes its DT, DD and P tags, and browsers disagree on where they go. So only DL
// sets the nesting: a list belongs to the folder heading just before it, if there is one.
import ./addresses { Address }
import ./attributes { Known, value_of }
import ./bookmarks { Date, Details, Entry, Item, Link, Tree }
import ./descriptions
import ./tokens { Tag, Token, Tokenizer }

pub data NotAnExport {}

// The file has more links' tags than the tokenizer found.
pub data MissedLinks {}

// What the merge mustn't lose of a link.
pub spec data Sighting { address: [u8], added: Int? }

// The first value counts. This and the names below are kept apart from attributes.stet, so that a
// slip there can't change both the code and its claim.
spec fn first_given(tag: Tag, name: Str) -> Str {
  at = tag.attributes.find_where(each => each.0 == name) else return ""
  tag.attributes[at].1
}

// Every anchor that has an address is a link, wherever it stands.
pub spec fn sighting_in(token: Token) -> Sighting? {
  :start(tag) = token else return none
  site = first_given(tag, "href").trim()
  address = if site.is_empty() { first_given(tag, "feedurl").trim() } else { site }
  if tag.name != "a" or address.is_empty() { return none }
  Sighting { address, added: parse_date(first_given(tag, "add_date")) }
}

pub spec fn sightings_in(entries: [Entry]) -> [Sighting] {
  bookmarks.links_in(entries)
    .map(link => Sighting { address: link.address.written, added: link.details.added })
}

// How many lists are open after these tokens. An end tag with none open closes nothing.
spec fn open_lists(all_tokens: [Token]) -> Int {
  last = all_tokens.last() else return 0
  before = open_lists(all_tokens[..all_tokens.size - 1])
  match last {
    :start(tag) if tag.name == "dl" => before + 1
    :end(name) if name == "dl" and before > 0 => before - 1
    else => before
  }
}

spec fn is_unfinished(all_tokens: [Token]) -> Bool {
  open_lists(all_tokens) > 0
    or not any token in all_tokens { token is :start(tag) and tag.name == "dl" }
}

pub fn read_tree(source: Str) -> Tree {
  claim if succeeds {
    any Tokenizer.tokenize(given) returned all_tokens {
      given == source
        and count_anchors(source) <= all_tokens.sum(token => anchors_in(token))
        and sightings_in(result.entries) == all_tokens.filter_map(token => sighting_in(token))
        and result.may_be_cut_off == is_unfinished(all_tokens)
    }
  }

  all_tokens = Tokenizer.tokenize(source)
  if not all_tokens.any(token => marks_an_export(token)) { fail NotAnExport {} }

  // The glue refuses each way that it knows for html.parser to skip a tag, and names the line. This
  // catches any other, such as one that a later Python adds.
  if count_anchors(source) > all_tokens.sum(token => anchors_in(token)) { fail MissedLinks {} }

  build_tree(all_tokens)
}

// Counts each "<A" that could begin a tag, without regard to what's around it.
fn count_anchors(html: [u8]) -> Size {
  claim result == range_list(0, html.size).count(at => {
    html[at] == '<'
      and html.get(at + 1) is some('a' | 'A')
      and html.get(at + 2) is some(' ' | '\t' | '\n' | '\r' | '\u{c}' | '/' | '>')
  })

  var count = 0
  for at, byte in html {
    if byte == '<' and html[at + 1..] is ['a' | 'A', next, ..] and ends_a_name.has(next) {
      count += 1
    }
  }

  count
}

const ends_a_name = ascii_set(" \t\n\r\u{c}/>")

// An anchor accounts for its own tag, and a bookmarklet for those in its code too.
fn anchors_in(token: Token) -> Int {
  :start(tag) = token else return 0
  if tag.name != "a" { return 0 }

  href = value_of(tag.attributes, :href)
  scheme = href.cut(':').0.lower_ascii()
  if scheme == "javascript" or scheme == "data" { 1 + count_anchors(href) } else { 1 }
}

fn build_tree(all_tokens: [Token]) -> Tree {
  // No arrangement of tags loses a link, invents one or gives one another's date.
  claim sightings_in(result.entries) == all_tokens.filter_map(token => sighting_in(token))
  claim result.may_be_cut_off == is_unfinished(all_tokens)

  var builder = Builder {}, description_end = 0
  for at, token in all_tokens {
    invariant builder.sightings() == all_tokens[..at].filter_map(each => sighting_in(each))
    invariant builder.outer_depths.size == open_lists(all_tokens[..at])

    // A description is read ahead, in one piece. The links and folders in it are still built.
    is_in_description = at < description_end
    match token {
      :start(tag) => {
        builder.start_tag(tag, is_in_description)
        if tag.name == "dd" and not is_in_description {
          description_end = at + builder.read_description(all_tokens[at..])
        }
      }
      :end(name) => builder.end_tag(name)
      :text(text) => builder.add_text(text)
      :doctype(_) => {}
    }
  }

  builder.finish_item()
  has_list = all_tokens.any(token => opens_a_list(token))
  Tree {
    entries: builder.entries,
    may_be_cut_off: not has_list or not builder.outer_depths.is_empty(),
  }
}

fn opens_a_list(token: Token) -> Bool { token is :start(tag) and tag.name == "dl" }

fn marks_an_export(token: Token) -> Bool {
  match token {
    :doctype(text) => text.lower_ascii().contains("netscape-bookmark-file")
    :start(_) => opens_a_list(token)
    :end(_) | :text(_) => false
  }
}

// A folder or a link whose text is still being read.
type Draft {
  address: Address?,
  details: Details,
  is_title_open: Bool = true,
  has_row_ended: Bool = false,  // A folder may still get its list, but any more text is another's.
}

type Builder {
  entries: List<Entry> = [],
  draft: Draft? = none,
  depth: Size = 0,
  outer_depths: List<Size> = [],  // The depth to go back to at the end of each open list.
}

// The links so far, including one whose text is still being read.
spec fn Builder.sightings(self) -> [Sighting] {
  if @draft is some(draft) and draft.address is some(address) {
    sightings_in(@entries) + [Sighting { address: address.written, added: draft.details.added }]
  } else {
    sightings_in(@entries)
  }
}

fn Builder.start_tag(edit self, tag: Tag, is_in_description: Bool) {
  claim @sightings()
    == (old self).sightings() + if sighting_in(:start(tag)) is some(link) { [link] } else { [] }

  match tag.name {
    "h3" => {
      @finish_item()
      @draft = Draft { address: none, details: details_of(tag) }
    }
    "a" => {
      address = address_of(tag) else return
      @finish_item()
      @draft = Draft { address, details: details_of(tag) }
    }
    "dl" => {
      follows_heading = @draft is some(draft) and draft.address is none
      @finish_item()
      @outer_depths.push(@depth)
      if follows_heading { @depth += 1 }
    }
    "dd" => @close_title()
    "dt" => if edit @draft is some(draft) { draft.has_row_ended = true }
    "br" => @add_text("\n")
    "hr" | "h1" => if is_in_description { @close_title() } else { @finish_item() }
    else => {}
  }
}

fn Builder.end_tag(edit self, name: Str) {
  match name {
    "a" | "h3" | "dd" => @close_title()
    "dl" => {
      @finish_item()
      if @outer_depths.pop() is some(outer) { @depth = outer }
    }
    else => {}
  }
}

fn Builder.close_title(edit self) {
  if edit @draft is some(draft) { draft.is_title_open = false }
}

fn Builder.add_text(edit self, text: Str) {
  edit draft = @draft else return
  if draft.is_title_open and not draft.has_row_ended { draft.details.title.add(text) }
}

// Takes the tokens from a DD on, and returns how many of them were the draft's description.
fn Builder.read_description(edit self, rest: [Token]) -> Size {
  edit draft = @draft else return 0
  if draft.has_row_ended { return 0 }

  size = descriptions.extent(rest, is_of_folder: draft.address is none)
  draft.details.description.add("\n{descriptions.text_of(rest[..size])}")
  size
}

fn Builder.finish_item(edit self) {
  claim @draft is none and @sightings() == (old self).sightings()

  draft = @draft.take() else return
  details = Details {
    ..draft.details,
    title: draft.details.title.words().list().join(" "),
    description: draft.details.description.trim(),
  }

  item: Item = if draft.address is some(address) {
    :link(Link { address, details })
  } else {
    :folder(details)
  }

  @entries.push(Entry { depth: @depth, item })
}

// A live bookmark may only have the address of its feed.
fn address_of(anchor: Tag) -> Address? {
  for known in [Known.href, :feedurl] {
    written = value_of(anchor.attributes, known).trim()
    if not written.is_empty() { return Address(written) }
  }

  none
}

fn details_of(tag: Tag) -> Details {
  Details {
    title: "",
    added: parse_date(value_of(tag.attributes, :add_date)),
    attributes: tag.attributes.filter(((name, _)) => is_other_attribute(name)),
  }
}

// The address and the date have fields of their own. A name with any other character, such as
// "o:dd", is dropped.
fn is_other_attribute(name: Str) -> Bool {
  name != Known.href.name
    and name != Known.add_date.name
    and name.bytes.all(b => b is 'a'..='z' | '0'..='9' | '_' | '-')
}

// Some programs write a fraction, or count in milliseconds or microseconds.
fn parse_date(text: Str) -> Date? {
  // Only a number is a date, since a part of anything else would be earlier than every real one.
  claim if result is not none {
    text.trim().bytes.count(b => b == '.') <= 1
      and every b in text.trim().bytes { b is '0'..='9' | '.' | '+' | '-' }
  }

  (whole, fraction) = text.trim().cut('.')
  if not (fraction else "").bytes.all(b => b.is_digit()) { return none }
  var number = try whole.to_int()
  while number > bookmarks.max_date { number /= 1000 }
  Date.of(number)
}

expect parse_date("1600000000") == 1_600_000_000
expect parse_date(each("1600000000123", "1600000000123456", " 1600000000.5")) == 1_600_000_000
expect parse_date(each("", "0", "-5", "soon")) is none
