// Plans the result: one link for each distinct address, each in its best home.
import ./bookmarks { Entry, Item, Link }
import ./collection { Collection, FoundLink }
import ./folders { Folders, merge_folders }
import ./folding
import ./homes { Rank, rank_folders }

// What became of one address.
pub data Choice {
  link: Link,
  folder: Size,  // The merged folder that it goes in.
  copies: List<FoundLink>,
  kept: Size,  // The copy whose place it takes. The others are folded away.
}

pub data Plan {
  folders: Folders,
  choices: List<Choice>,
  is_needed: List<Bool>,  // Whether each merged folder is in the result.
  entries: List<Entry>,
}

// An export has this very address, and the date is the earliest of those recorded for its
// equivalents.
pub spec fn is_faithful(link: Link, found: [FoundLink]) -> Bool {
  (any each in found { each.link.address == link.address })
    and (any each in found {
      each.link.address.key == link.address.key and each.link.details.added == link.details.added
    })
    and every each in found {
      if each.link.address.key == link.address.key {
        folding.is_no_later(link.details.added, each.link.details.added)
      }
    }
}

pub fn make_plan(found: Collection) -> Plan {
  // Every distinct address appears exactly once.
  claim every each in found.links {
    result.entries.count(
      entry => entry.item is :link(link) and link.address.key == each.link.address.key
    ) == 1
  }

  claim every entry in result.entries {
    if entry.item is :link(link) { is_faithful(link, found.links) }
  }

  folders = merge_folders(found)
  ranks = rank_folders(found, folders)
  groups = found.links.group_by(each => each.link.address.key)
  choices = groups.values().map(copies => choose(copies, folders, ranks))
  is_needed = needed_folders(found, folders, choices)
  Plan { entries: lay_out(found, folders, is_needed, choices), folders, choices, is_needed }
}

fn choose(copies: [FoundLink], folders: Folders, ranks: [Rank]) -> Choice {
  claim any each in copies { each.link.address == result.link.address }
  claim any each in copies { each.link.details.added == result.link.details.added }
  claim every each in copies {
    folding.is_no_later(result.link.details.added, each.link.details.added)
  }

  homes = copies.map(each => folders.id_by_source[each.origin.parent])
  kept = homes.find_min_by(id => ranks[id]) else panic("an address has at least one copy")
  Choice {
    link: folding.fold_links(copies.map(each => each.link)),
    folder: homes[kept],
    copies,
    kept,
  }
}

// A folder that the merge has emptied is left out, but one that was always empty stays.
fn needed_folders(found: Collection, folders: Folders, choices: [Choice]) -> List<Bool> {
  var is_needed = List.filled(folders.all.size, true)
  for each in found.folders { is_needed[folders.id_by_source[each.origin.parent]] = false }
  for each in found.links { is_needed[folders.id_by_source[each.origin.parent]] = false }

  for choice in choices { is_needed[choice.folder] = true }
  for id, folder in reverse folders.all {
    if is_needed[id] { is_needed[folder.parent] = true }
  }

  is_needed
}

// An item, with the order in which it and each folder above it were found, from the top down.
// Sorting by that path puts a folder's contents just after it, in the order that the exports had.
data Row { path: List<Size>, item: Item }

fn lay_out(
  found: Collection,
  folders: Folders,
  is_needed: [Bool],
  choices: [Choice],
) -> List<Entry> {
  claim every key: Text {
    result.count(entry => entry.item is :link(link) and link.address.key == key)
      == choices.count(choice => choice.link.address.key == key)
  }

  claim every entry in result {
    if entry.item is :link(link) {
      any choice in choices { identical(choice.link, link) }
    }
  }

  var paths: List<List<Size>> = [[]], rows = List<Row>()
  for id in 1..folders.all.size {
    folder = folders.all[id]
    path = paths[folder.parent] + [found.folders[folder.sources[0]].origin.order]
    if is_needed[id] { rows.push(Row { path, item: :folder(folder.details) }) }
    paths.push(path)
  }

  for choice in choices {
    path = paths[choice.folder] + [choice.copies[choice.kept].origin.order]
    rows.push(Row { path, item: :link(choice.link) })
  }

  rows.sort_by(row => row.path[..])
  rows.map(row => Entry { depth: row.path.size - 1, item: row.item })
}
