// Plans the result: one link for each distinct address, each in its best home.
import ./bookmarks { Entry, Item, Link }
import ./collection { Collection, FoundLink }
import ./folders { Folders, merge_folders }
import ./folding
import ./homes { Rank, rank_folders }

// What became of one address.
pub data Choice {
  link: Link,
  folder: Size,  // The merged folder that it goes in.
  copies: List<FoundLink>,
  kept: Size,  // The copy whose place it takes. The others are folded away.
}

pub data Plan { folders: Folders, choices: List<Choice>, entries: List<Entry> }

pub fn make_plan(found: Collection) -> Plan {
  folders = merge_folders(found)
  ranks = rank_folders(found, folders)
  groups = found.links.group_by(each => each.link.address.key)
  choices = groups.values().map(copies => choose(copies, folders, ranks))
  Plan { entries: lay_out(found, folders, choices), folders, choices }
}

fn choose(copies: [FoundLink], folders: Folders, ranks: [Rank]) -> Choice {
  homes = copies.map(each => folders.id_by_source[each.origin.parent])
  kept = homes.find_min_by(id => ranks[id]) else panic("an address has at least one copy")
  Choice {
    link: folding.fold_links(copies.map(each => each.link)),
    folder: homes[kept],
    copies,
    kept,
  }
}

// An item, with the order in which it and each folder above it were found, from the top down.
// Sorting by that path puts a folder's contents just after it, in the order that the exports had.
data Row { path: List<Size>, item: Item }

fn lay_out(found: Collection, folders: Folders, choices: [Choice]) -> List<Entry> {
  var paths: List<List<Size>> = [[]], rows = List<Row>()
  for folder in folders.all[1..] {
    path = paths[folder.parent] + [found.folders[folder.sources[0]].origin.order]
    rows.push(Row { path, item: :folder(folder.details) })
    paths.push(path)
  }

  for choice in choices {
    path = paths[choice.folder] + [choice.copies[choice.kept].origin.order]
    rows.push(Row { path, item: :link(choice.link) })
  }

  rows.sort_by(row => row.path[..])
  rows.map(row => Entry { depth: row.path.size - 1, item: row.item })
}
