// Plans the result: one link for each distinct address, each in its best home.
import ./bookmarks { Entry }
import ./choices { Choice }
import ./choosing { choose_all }
import ./collection { Collection }
import ./folders { Folders, merge_folders }
import ./homes { rank_folders }
import ./layout { lay_out, needed_folders }
import ./rules {
  are_complete, avoids_trash, has_followed, has_page_once, is_faithful, is_from_its_copies,
  one_key_is_one_page, prefers_first_export,
}
import ./sorting
import ./strays { Move }

pub data Plan {
  keep_first: Bool,
  folders: Folders,
  choices: List<Choice>,
  moves: List<Move>,
  is_needed: List<Bool>,  // Whether each merged folder is in the result.
  entries: List<Entry>,
}

pub fn make_plan(found: Collection, keep_first: Bool = false, sort: Bool = false) -> Plan {
  // Every distinct address appears exactly once.
  claim every each in found.links {
    result.entries.count(
      entry => entry.item is :link(link) and link.address.key == each.link.address.key
    ) == 1
  }

  claim every entry in result.entries {
    if entry.item is :link(link) { is_faithful(link, found.links) }
  }

  claim every each in found.links { has_page_once(result.entries, each.link) } by {
    one_key_is_one_page(result.entries, each.link)
  }

  // The report is made from the choices.
  claim are_complete(result.choices, found.links)
  claim every choice in result.choices {
    is_from_its_copies(choice, result.folders) or has_followed(choice, result.folders, result.moves)
  }

  // Emptying the trash loses no link that's in use.
  claim every choice in result.choices { avoids_trash(choice, found, result.folders, keep_first) }

  claim result.keep_first == keep_first
  claim if keep_first {
    every choice in result.choices { prefers_first_export(choice) }
  } else {
    result.moves.is_empty()
  }

  folders = merge_folders(found)
  var choices = choose_all(found, folders, rank_folders(found, folders), keep_first)
  var moves = List<Move>()
  if keep_first {
    moves = strays.find_moves(found, folders, choices)
    strays.follow(edit choices, moves)
  }

  is_needed = needed_folders(found, folders, choices, keep_first)
  var entries = lay_out(found, folders, is_needed, choices)
  if sort { entries = sorting.sort_tree(entries) }

  Plan { keep_first, folders, choices, moves, is_needed, entries }
}

// Sorting changes nothing in a plan but the order of its entries.
pub proof fn sorting_only_reorders(found: Collection, keep_first: Bool) {
  claim if make_plan(found, keep_first, sort: false) returns usual {
    if make_plan(found, keep_first, sort: true) returns sorted {
      identical(sorted, Plan { ..usual, entries: sorted.entries })
        and is_permutation(sorted.entries, usual.entries)
    }
  }
}
