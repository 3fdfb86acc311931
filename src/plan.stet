// Plans the result: one link for each distinct address, each in its best home.
import ./addresses { Address }
import ./bookmarks { Entry, Item, Link }
import ./collection { Collection, FoundLink }
import ./folders { Folders, merge_folders }
import ./folding
import ./homes { Rank, rank_folders }
import ./keeping
import ./pages
import ./sorting
import ./strays { Move }

// What became of one address.
pub data Choice {
  link: Link,
  folder: Size,  // The merged folder that it goes in.
  copies: List<FoundLink>,
  kept: Size,  // The copy whose place it takes. The others are folded away.
}

// Whether the first export lacks it.
pub fn Choice.is_added(self) -> Bool { not @copies.any(each => each.origin.is_first_export()) }

pub data Plan {
  keep_first: Bool,
  folders: Folders,
  choices: List<Choice>,
  moves: List<Move>,
  is_needed: List<Bool>,  // Whether each merged folder is in the result.
  entries: List<Entry>,
}

// An export has this very address, and the date is the earliest of those recorded for its
// equivalents.
pub spec fn is_faithful(link: Link, found: [FoundLink]) -> Bool {
  (any each in found { each.link.address == link.address })
    and (any each in found {
      each.link.address.key == link.address.key and each.link.details.added == link.details.added
    })
    and every each in found {
      if each.link.address.key == link.address.key {
        folding.is_no_later(link.details.added, each.link.details.added)
      }
    }
}

// Each address has one choice, which has all of its copies and no others.
pub spec fn are_complete(choices: [Choice], found: [FoundLink]) -> Bool {
  (every each in found {
    choices.count(choice => choice.link.address.key == each.link.address.key) == 1
  })
    and every choice in choices {
      identical(
        choice.copies,
        found.filter(each => each.link.address.key == choice.link.address.key),
      )
    }
}

// The link's folder is one that it was in, and its title is one that it had.
pub spec fn is_from_its_copies(choice: Choice, folders: Folders) -> Bool {
  choice.copies.get(choice.kept) is some(kept)
    and folders.id_by_source.get(kept.origin.parent) == some(choice.folder)
    and any each in choice.copies { each.link.details.title == choice.link.details.title }
}

// The first export lacks the link, and one of the moves took it from a folder that it was in.
pub spec fn has_followed(choice: Choice, folders: Folders, moves: [Move]) -> Bool {
  (every each in choice.copies { each.origin.file != 0 }) and any move in moves {
    move.to == choice.folder and is_from_its_copies(Choice { ..choice, folder: move.from }, folders)
  }
}

// If the first export has the link, the copy whose place it takes is one of that export's.
pub spec fn prefers_first_export(choice: Choice) -> Bool {
  (every each in choice.copies { each.origin.file != 0 })
    or (choice.copies.get(choice.kept) is some(kept) and kept.origin.file == 0)
}

// The link's folder is only in the trash if all of its copies were. With --keep-first, only the
// first export's copies count, if it has any.
pub spec fn avoids_trash(
  choice: Choice,
  found: Collection,
  folders: Folders,
  keep_first: Bool,
) -> Bool {
  is_kept = keep_first and any each in choice.copies { each.origin.file == 0 }
  folders.all.get(choice.folder) is some(home) and every each in choice.copies {
    if home.is_in_trash and (each.origin.file == 0 or not is_kept) {
      found.folders.get(each.origin.parent) is some(source) and source.is_in_trash
    }
  }
}

// The choices are about the same copies, and have the same addresses and dates.
pub spec fn are_same_links(choices: [Choice], others: [Choice]) -> Bool {
  choices.size == others.size and every at in 0..choices.size {
    identical(choices[at].copies, others[at].copies)
      and choices[at].link.address == others[at].link.address
      and choices[at].link.details.added == others[at].link.details.added
  }
}

// The tree has one link to this link's page, whose date is no later. This goes by the addresses as
// they were written, so it doesn't trust their keys.
pub spec fn has_page_once(entries: [Entry], link: Link) -> Bool {
  opaque
  entries.count(entry => entry.item is :link(kept) and leads_to(kept, link.address)) == 1
    and every entry in entries {
      if entry.item is :link(kept) and leads_to(kept, link.address) {
        folding.is_no_later(kept.details.added, link.details.added)
      }
    }
}

spec fn leads_to(link: Link, address: Address) -> Bool {
  pages.is_same_page(link.address.written, address.written)
}

proof fn one_key_is_one_page(entries: [Entry], link: Link) {
  require entries.count(entry => entry.item is :link(kept) and kept.address.key == link.address.key)
    == 1
  require every entry in entries {
    if entry.item is :link(kept) and kept.address.key == link.address.key {
      folding.is_no_later(kept.details.added, link.details.added)
    }
  }

  claim has_page_once(entries, link)

  prove every entry in entries {
    if entry.item is :link(kept) {
      leads_to(kept, link.address) == (kept.address.key == link.address.key)
    }
  } by {
    if entry.item is :link(kept) {
      pages.keys_tell_pages_apart(kept.address.written, link.address.written)
    }
  }
}

pub fn make_plan(found: Collection, keep_first: Bool = false, sort: Bool = false) -> Plan {
  // Every distinct address appears exactly once.
  claim every each in found.links {
    result.entries.count(
      entry => entry.item is :link(link) and link.address.key == each.link.address.key
    ) == 1
  }

  claim every entry in result.entries {
    if entry.item is :link(link) { is_faithful(link, found.links) }
  }

  claim every each in found.links { has_page_once(result.entries, each.link) } by {
    one_key_is_one_page(result.entries, each.link)
  }

  // The report is made from the choices.
  claim are_complete(result.choices, found.links)
  claim every choice in result.choices {
    is_from_its_copies(choice, result.folders) or has_followed(choice, result.folders, result.moves)
  }

  // Emptying the trash loses no link that's in use.
  claim every choice in result.choices { avoids_trash(choice, found, result.folders, keep_first) }

  claim result.keep_first == keep_first
  claim if keep_first {
    every choice in result.choices { prefers_first_export(choice) }
  } else {
    result.moves.is_empty()
  }

  folders = merge_folders(found)
  var choices = choose_all(found.links, folders, rank_folders(found, folders))
  prove every choice in choices { avoids_trash(choice, found, folders, false) }
  var moves = List<Move>()
  if keep_first {
    keeping.keep_in_place(edit choices, found, folders)
    moves = strays.find_moves(found, folders, choices)
    strays.follow(edit choices, moves)
  }

  is_needed = needed_folders(found, folders, choices, keep_first)
  var entries = lay_out(found, folders, is_needed, choices)
  if sort { entries = sorting.sort_tree(entries) }

  Plan { keep_first, folders, choices, moves, is_needed, entries }
}

// Sorting changes nothing in a plan but the order of its entries.
pub proof fn sorting_only_reorders(found: Collection, keep_first: Bool) {
  claim if make_plan(found, keep_first, sort: false) returns usual {
    if make_plan(found, keep_first, sort: true) returns sorted {
      identical(sorted, Plan { ..usual, entries: sorted.entries })
        and is_permutation(sorted.entries, usual.entries)
    }
  }
}

// No folder that it was in ranks before its home.
spec fn has_best_home(choice: Choice, folders: Folders, ranks: [Rank]) -> Bool {
  ranks.get(choice.folder) is some(best) and every each in choice.copies {
    folders.id_by_source.get(each.origin.parent) is some(id)
      and ranks.get(id) is some(rank)
      and best <= rank
  }
}

fn choose_all(links: [FoundLink], folders: Folders, ranks: [Rank]) -> List<Choice> {
  claim are_complete(result, links)
  claim every choice in result { is_faithful(choice.link, links) }
  claim every choice in result { is_from_its_copies(choice, folders) }
  claim every choice in result { has_best_home(choice, folders, ranks) }

  groups = links.group_by(each => each.link.address.key)
  var choices = List<Choice>()
  for key, copies in groups {
    invariant every other: Text {
      choices.count(choice => choice.link.address.key == other)
        == Int(groups.has(other) and not _rest.has(other))
    }

    choice = choose(copies, folders, ranks)
    prove choice.link.address.key == key
    choices.push(choice)
  }

  choices
}

fn choose(copies: [FoundLink], folders: Folders, ranks: [Rank]) -> Choice {
  claim any each in copies { each.link.address == result.link.address }
  claim any each in copies { each.link.details.added == result.link.details.added }
  claim every each in copies {
    folding.is_no_later(result.link.details.added, each.link.details.added)
  }

  claim identical(result.copies, copies) and is_from_its_copies(result, folders)
  claim has_best_home(result, folders, ranks)

  homes = copies.map(each => folders.id_by_source[each.origin.parent])
  kept = homes.find_min_by(id => ranks[id]) else panic("an address has at least one copy")
  Choice {
    link: folding.fold_links(copies.map(each => each.link)),
    folder: homes[kept],
    copies,
    kept,
  }
}

// A folder that the merge has emptied is left out, but one that was always empty stays.
fn needed_folders(
  found: Collection,
  folders: Folders,
  choices: [Choice],
  keep_first: Bool,
) -> List<Bool> {
  var is_needed = List.filled(folders.all.size, true)
  for each in found.folders { is_needed[folders.id_by_source[each.origin.parent]] = false }
  for each in found.links { is_needed[folders.id_by_source[each.origin.parent]] = false }

  for choice in choices { is_needed[choice.folder] = true }
  for id, folder in reverse folders.all {
    if keep_first and folder.is_in_first_export(found) { is_needed[id] = true }
    if is_needed[id] { is_needed[folder.parent] = true }
  }

  is_needed
}

// An item, with the order in which it and each folder above it were found, from the top down.
// Sorting by that path puts a folder's contents just after it, in the order that the exports had.
data Row { path: List<Size>, item: Item }

fn lay_out(
  found: Collection,
  folders: Folders,
  is_needed: [Bool],
  choices: [Choice],
) -> List<Entry> {
  claim every key: Text {
    result.count(entry => entry.item is :link(link) and link.address.key == key)
      == choices.count(choice => choice.link.address.key == key)
  }

  claim every entry in result {
    if entry.item is :link(link) {
      any choice in choices { identical(choice.link, link) }
    }
  }

  var paths: List<List<Size>> = [[]], rows = List<Row>()
  for id in 1..folders.all.size {
    folder = folders.all[id]
    path = paths[folder.parent] + [found.folders[folder.sources[0]].origin.order]
    if is_needed[id] { rows.push(Row { path, item: :folder(folder.details) }) }
    paths.push(path)
  }

  for choice in choices {
    path = paths[choice.folder] + [choice.copies[choice.kept].origin.order]
    rows.push(Row { path, item: :link(choice.link) })
  }

  rows.sort_by(row => row.path[..])
  rows.map(row => Entry { depth: row.path.size - 1, item: row.item })
}
