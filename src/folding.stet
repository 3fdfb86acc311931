// Folds the copies of a link, or of a folder, into one.
import ./attributes { Attribute, Known, value_of, values_of }
import ./bookmarks { Date, Details, Link }

// Any date at all counts as earlier than none.
pub spec fn is_no_later(date: Date?, other: Date?) -> Bool {
  other is none or (date is some(first) and other is some(second) and first <= second)
}

// The address is always one that an export has, since a site may need its exact spelling.
pub fn fold_links(copies: [Link], title: Str) -> Link {
  require not copies.is_empty()
  claim any each in copies { each.address == result.address }
  claim every each in copies { is_no_later(result.details.added, each.details.added) }
  claim any each in copies { each.details.added == result.details.added }
  claim result.details.title == title

  searches = searches_among(copies)
  spelling = searches.first_where(link => has_slot(link))
    else copies.first_where(link => not link.address.is_tracked)
    else copies[0]

  usual = fold_details(copies.map(link => link.details), title)
  attributes = usual.attributes.filter_map(each => link_attribute(each, copies, searches, title))
  Link { address: spelling.address, details: Details { ..usual, attributes } }
}

// The copies that have the keyword that's kept. It only works with what they have: a slot in the
// address for the words that are typed, or a form to post them in.
fn searches_among(copies: [Link]) -> List<Link> {
  [keyword, ..] = all_values(copies, :shortcuturl) else return []
  copies.filter(link => values_of(link.details.attributes, :shortcuturl).has(keyword))
}

// The attribute that a link saves, given the one that a folder would, or none to leave it out. The
// three that have rules here also take a value that a tag gives second.
fn link_attribute(usual: Attribute, copies: [Link], searches: [Link], title: Str) -> Attribute? {
  (name, usual_value) = usual
  value: Text = match Known.from_name(name) {
    some(:shortcuturl) => first_value(copies, :shortcuturl) else ""
    some(:post_data) if not searches.is_empty() => try first_value(searches, :post_data)
    some(:feedurl) => {
      // A live bookmark's title names its feed.
      titled = copies.filter(link => link.details.title == title)
      first_value(titled, :feedurl) else first_value(copies, :feedurl) else ""
    }
    else => usual_value
  }

  (name, value)
}

fn has_slot(link: Link) -> Bool {
  link.address.written.contains("%s") or link.address.written.contains("%S")
}

// Each different value that the copies give an attribute, in order, unless it's empty.
pub fn all_values(copies: [Link], known: Known) -> List<Text> {
  Set.of(copies.flat_map(link => values_of(link.details.attributes, known))).keys()
}

fn first_value(copies: [Link], known: Known) -> Text? { all_values(copies, known).first() }

pub fn fold_details(copies: [Details], title: Str) -> Details {
  Details {
    title,
    added: earliest_date(copies),
    description: all_descriptions(copies),
    attributes: usual_attributes(copies),
  }
}

fn earliest_date(copies: [Details]) -> Date? { copies.filter_map(details => details.added).min() }

// A description is left out if another has all of it, as whole lines in a row.
fn all_descriptions(copies: [Details]) -> Text {
  // With a line break at each end, a text can only match whole lines.
  var distinct = Set<Text>()
  for details in copies {
    if not details.description.is_empty() { distinct.add("\n{details.description}\n") }
  }

  // The reader leaves no CR in a description, so no match can span two. Each text matches itself.
  texts = distinct.keys()
  joined = texts.join("\r")
  texts.filter(text => joined.count(text) == 1).map(text => copy text.trim()).join("\n")
}

// Each name once, in the order that they were read. Tags are pooled, and any other attribute has
// its first value that isn't empty. Only the first that each copy gives counts.
fn usual_attributes(copies: [Details]) -> List<Attribute> {
  var values = Map<Str, Str>()
  for details in copies {
    var seen = Set<Str>()
    for (name, value) in details.attributes {
      edit kept = values.get_or_insert(name, "")
      if seen.add(name) and kept.is_empty() { kept = value }
    }
  }

  tags = all_tags(copies)
  values.map((name, value) => {
    (Text(name), Text(if name == Known.tags.name and not tags.is_empty() { tags } else { value }))
  })
}

fn all_tags(copies: [Details]) -> Text {
  var tags = Set<Text>()
  for details in copies {
    for tag in value_of(details.attributes, :tags).split(',') {
      if not tag.is_blank() { tags.add(tag.trim()) }
    }
  }

  tags.keys().join(",")
}
