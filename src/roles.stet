// Tells the folders that a person chose for a subject from those that hold anything at all.
import unicode
import ./attributes { value_of }
import ./bookmarks { Details }

pub type Role =
  | toolbar
  | unfiled  // Firefox's "Other Bookmarks".
  | catch_all
  | subject

const catch_all_names: List<Text> = [
  "", "bookmarks", "bookmarks bar", "bookmarks menu", "bookmarks toolbar", "favorites",
  "favorites bar", "imported", "misc", "miscellaneous", "mobile bookmarks", "new folder", "other",
  "other bookmarks", "other favorites", "unfiled", "unsorted", "unsorted bookmarks",
]

pub fn role_of(folder: Details) -> Role {
  if value_of(folder.attributes, :personal_toolbar_folder) == "true" { return :toolbar }
  if value_of(folder.attributes, :unfiled_bookmarks_folder) == "true" { return :unfiled }

  name = unicode.name_key(folder.title)
  if catch_all_names.has(name) or is_import(name) { :catch_all } else { :subject }
}

// Everything inside such a folder is in the trash too, whatever its role.
pub fn is_trash(folder: Details) -> Bool { unicode.name_key(folder.title) == "trash" }

// Browsers put what they import in "Imported From Firefox", "Imported (2)" or "Imported 1/2/24".
fn is_import(name: Str) -> Bool {
  rest = name.strip_prefix("imported ") else return false
  rest.starts_with("from ") or (rest.get(0) is some(first) and first is '(' | '0'..='9')
}

expect role_of(Details { title: each("", "MISC", "Imported From IE", "Imported (2)") })
  == :catch_all

expect role_of(Details { title: each("Recipes", "Imported cheese", "Other people") }) == :subject

expect role_of(Details {
  title: "Recipes",
  attributes: [(each("personal_toolbar_folder", "unfiled_bookmarks_folder"), each("false", ""))],
}) == :subject

expect is_trash(Details { title: each("Trash", "TRASH", "trash") })
expect not is_trash(Details { title: each("", "Trash talk", "Old Trash", "Bin", "Papierkorb") })
