// Folds the copies of a link, or of a folder, into one.
import ./bookmarks { Date, Details, Link, feed_attribute, keyword_attribute }

// Any date at all counts as earlier than none.
pub spec fn is_no_later(date: Date?, other: Date?) -> Bool {
  other is none or (date is some(first) and other is some(second) and first <= second)
}

// The address is always one that an export has, since a site may need its exact spelling.
pub fn fold_links(copies: [Link], title: Str) -> Link {
  require not copies.is_empty()
  claim any each in copies { each.address == result.address }
  claim every each in copies { is_no_later(result.details.added, each.details.added) }
  claim any each in copies { each.details.added == result.details.added }
  claim result.details.title == title

  cleanest = copies.first_where(link => not link.address.is_tracked) else copies[0]
  var details = fold_details(copies.map(link => link.details), title)
  choose_feed(edit details, copies)
  with_first_search(Link { address: cleanest.address, details }, copies)
}

// A live bookmark's title names its feed.
fn choose_feed(edit details: Details, copies: [Link]) {
  [first, ..] = all_values(copies, feed_attribute) else return
  titled = copies.filter(each => each.details.title == details.title)
  details.attributes[feed_attribute] = all_values(titled, feed_attribute).first() else first
}

// A keyword only works with what its own copies have: a slot in the address for the words that are
// typed, or a form to post them in.
fn with_first_search(take link: Link, copies: [Link]) -> Link {
  [keyword, ..] = all_values(copies, keyword_attribute) else return link
  link.details.attributes[keyword_attribute] = keyword

  searches = copies.filter(each => each.values_of(keyword_attribute).has(keyword))
  if searches.first_where(each => has_slot(each)) is some(search) { link.address = search.address }

  if all_values(searches, form_attribute) is [form, ..] {
    link.details.attributes[form_attribute] = form
  } else {
    link.details.attributes.retain((name, _) => name != form_attribute)
  }

  link
}

const form_attribute = "post_data"

fn has_slot(link: Link) -> Bool {
  link.address.written.contains("%s") or link.address.written.contains("%S")
}

// Each different value that the copies give an attribute, in order.
pub fn all_values(copies: [Link], name: Str) -> List<Text> {
  Set.of(copies.flat_map(link => link.values_of(name))).keys()
}

pub fn fold_details(copies: [Details], title: Str) -> Details {
  Details {
    title,
    added: earliest_date(copies),
    description: all_descriptions(copies),
    attributes: all_attributes(copies),
  }
}

fn earliest_date(copies: [Details]) -> Date? { copies.filter_map(details => details.added).min() }

// A description is left out if another has all of it, as whole lines in a row.
fn all_descriptions(copies: [Details]) -> Text {
  // With a line break at each end, a text can only match whole lines.
  var distinct = Set<Text>()
  for details in copies {
    if not details.description.is_empty() { distinct.add("\n{details.description}\n") }
  }

  // The reader leaves no CR in a description, so no match can span two. Each text matches itself.
  texts = distinct.keys()
  joined = texts.join("\r")
  texts.filter(text => joined.count(text) == 1).map(text => copy text.trim()).join("\n")
}

// Tags are pooled. Any other attribute keeps its first value that isn't empty.
fn all_attributes(copies: [Details]) -> Map<Text, Text> {
  var attributes = Map<Text, Text>(), tags = Set<Text>()
  for details in copies {
    for name, value in details.attributes {
      edit kept = attributes.get_or_insert(name, "")
      if kept.is_empty() { kept = value }
    }

    for tag in (details.attributes.get("tags") else "").split(',') {
      if not tag.is_blank() { tags.add(tag.trim()) }
    }
  }

  if not tags.is_empty() { attributes["tags"] = tags.keys().join(",") }

  attributes
}
