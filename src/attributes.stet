// The attributes of a tag, a link or a folder are a list, in the order that they were written. A
// name may be in it more than once, until the copies are folded.

// A name and its value. With a record, the Python side made a large merge about 8% slower.
pub type Attribute = (Text, Text)

// The attributes that have rules of their own. Each is spelled as the tokenizer gives it.
pub type Known =
  | href
  | add_date
  | feedurl      // A live bookmark's feed.
  | shortcuturl  // A link's keyword.
  | post_data    // The form that a keyword's search posts.
  | tags
  | personal_toolbar_folder
  | unfiled_bookmarks_folder

// The first value that's given, as a browser reads it, or "" if there's none.
pub fn value_of(attributes: [Attribute], known: Known) -> Str {
  at = attributes.find_where(((name, _)) => name == known.name) else return ""
  attributes[at].1
}

// Every value that's given, in order, unless it's empty.
pub fn values_of(attributes: [Attribute], known: Known) -> List<Text> {
  attributes
    .filter(((name, value)) => name == known.name and not value.is_empty())
    .map(((_, value)) => copy value)
}
