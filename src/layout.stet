// Turns the choices into the tree that's saved.
import ./bookmarks { Entry, Item }
import ./choices { Choice }
import ./collection { Collection }
import ./folders { Folders }

// A folder that the merge has emptied is left out, but one that was always empty stays.
pub fn needed_folders(
  found: Collection,
  folders: Folders,
  choices: [Choice],
  keep_first: Bool,
) -> List<Bool> {
  var is_needed = List.filled(folders.all.size, true)
  for each in found.folders { is_needed[folders.id_by_source[each.origin.parent]] = false }
  for each in found.links { is_needed[folders.id_by_source[each.origin.parent]] = false }

  for choice in choices { is_needed[choice.folder] = true }
  for id, folder in reverse folders.all {
    if keep_first and folder.is_in_first_export(found) { is_needed[id] = true }
    if is_needed[id] { is_needed[folder.parent] = true }
  }

  is_needed
}

// An item, with the order in which it and each folder above it were found, from the top down.
// Sorting by that path puts a folder's contents just after it, in the order that the exports had.
data Row { path: List<Size>, item: Item }

pub fn lay_out(
  found: Collection,
  folders: Folders,
  is_needed: [Bool],
  choices: [Choice],
) -> List<Entry> {
  claim every key: Text {
    result.count(entry => entry.item is :link(link) and link.address.key == key)
      == choices.count(choice => choice.link.address.key == key)
  }

  claim every entry in result {
    if entry.item is :link(link) {
      any choice in choices { identical(choice.link, link) }
    }
  }

  var paths: List<List<Size>> = [[]], rows = List<Row>()
  for id in 1..folders.all.size {
    folder = folders.all[id]
    path = paths[folder.parent] + [found.folders[folder.sources[0]].origin.order]
    if is_needed[id] { rows.push(Row { path, item: :folder(folder.details) }) }
    paths.push(path)
  }

  for choice in choices {
    path = paths[choice.folder] + [choice.copies[choice.kept].origin.order]
    rows.push(Row { path, item: :link(choice.link) })
  }

  rows.sort_by(row => row.path[..])
  rows.map(row => Entry { depth: row.path.size - 1, item: row.item })
}
