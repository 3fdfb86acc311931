// Folds the copies of a link, or of a folder, into one.
import ./bookmarks { Date, Details, Link, keyword_attribute }
import ./titles

// Any date at all counts as earlier than none.
pub spec fn is_no_later(date: Date?, other: Date?) -> Bool {
  other is none or (date is some(first) and other is some(second) and first <= second)
}

// The address is always one that an export has, since a site may need its exact spelling.
pub fn fold_links(copies: [Link]) -> Link {
  require not copies.is_empty()
  claim any each in copies { each.address == result.address }
  claim every each in copies { is_no_later(result.details.added, each.details.added) }
  claim any each in copies { each.details.added == result.details.added }
  claim any each in copies { each.details.title == result.details.title }

  cleanest = copies.first_where(link => not link.address.is_tracked) else copies[0]
  details = fold_details(copies.map(link => link.details), titles.most_useful(copies))
  with_first_search(Link { address: cleanest.address, details }, copies)
}

// A keyword only works with what its own copies have: a slot in the address for the words that are
// typed, or a form to post them in.
fn with_first_search(take link: Link, copies: [Link]) -> Link {
  [keyword, ..] = all_keywords(copies) else return link
  link.details.attributes[keyword_attribute] = keyword

  searches = copies.filter(each => all_keywords([each]).has(keyword))
  if searches.first_where(each => has_slot(each)) is some(search) { link.address = search.address }

  forms = searches.filter_map(each => copy each.details.attributes.get(form_attribute))
  if forms.first_where(form => not form.is_empty()) is some(form) {
    link.details.attributes[form_attribute] = form
  } else {
    link.details.attributes.retain((name, _) => name != form_attribute)
  }

  link
}

const form_attribute = "post_data"

fn has_slot(link: Link) -> Bool {
  link.address.written.contains("%s") or link.address.written.contains("%S")
}

// Each different keyword that the copies have, in order. The link only keeps the first.
pub fn all_keywords(copies: [Link]) -> List<Text> {
  var keywords = Set<Text>()
  for link in copies {
    if link.details.attributes.get(keyword_attribute) is some(keyword) { keywords.add(keyword) }
    keywords.extend(link.extra_keywords)
  }

  keywords.keys().filter(keyword => not keyword.is_empty())
}

pub fn fold_details(copies: [Details], title: Str) -> Details {
  Details {
    title,
    added: earliest_date(copies),
    description: all_descriptions(copies),
    attributes: all_attributes(copies),
  }
}

fn earliest_date(copies: [Details]) -> Date? { copies.filter_map(details => details.added).min() }

// A description is left out if another has all of it, as whole lines in a row.
fn all_descriptions(copies: [Details]) -> Text {
  // With a line break at each end, a text can only match whole lines.
  var distinct = Set<Text>()
  for details in copies {
    if not details.description.is_empty() { distinct.add("\n{details.description}\n") }
  }

  // The reader leaves no CR in a description, so no match can span two. Each text matches itself.
  texts = distinct.keys()
  joined = texts.join("\r")
  texts.filter(text => joined.count(text) == 1).map(text => copy text.trim()).join("\n")
}

// Tags are pooled. Any other attribute keeps its first value that isn't empty.
fn all_attributes(copies: [Details]) -> Map<Text, Text> {
  var attributes = Map<Text, Text>(), tags = Set<Text>()
  for details in copies {
    for name, value in details.attributes {
      edit kept = attributes.get_or_insert(name, "")
      if kept.is_empty() { kept = value }
    }

    for tag in (details.attributes.get("tags") else "").split(',') {
      if not tag.is_blank() { tags.add(tag.trim()) }
    }
  }

  if not tags.is_empty() { attributes["tags"] = tags.keys().join(",") }

  attributes
}
