// A folder that grew after it was renamed isn't paired, so its old name would come back for a stray
// link or two. With --keep-first, those follow the rest of its links.
import ./choices { Choice }
import ./collection { Collection, top_level }
import ./folders { Folders }
import ./roles { role_of }

// Added links that go to another merged folder than their home.
pub data Move {
  from: Size,
  to: Size,
  shared: Size,  // How many of the old folder's addresses the first export keeps in the new one.
  total: Size,   // How many distinct addresses any export has directly in the old folder.
}

// What the exports have directly in one merged folder.
data Tally {
  total: Size = 0,
  kept_by_folder: Map<Size, Int> = Map(),  // How many of the first export's links stay in each.
  is_home_to_added: Bool = false,
}

// Returns the moves in the order that their old folders were first read. The first export's links
// have to be in their places already.
pub fn find_moves(found: Collection, folders: Folders, choices: [Choice]) -> List<Move> {
  claim every move in result { folders.all.get(move.to) is some(to) and not to.is_in_trash }

  var moves = List<Move>()
  for from, tally in tally_folders(folders, choices) {
    if not tally.is_home_to_added or folders.all[from].is_in_first_export(found) { continue }
    for to, shared in tally.kept_by_folder {
      is_most = shared >= 2 and 2 * shared > tally.total
      if is_most and is_subject_in_use(folders, from) and is_subject_in_use(folders, to) {
        moves.push(Move { from, to, shared, total: tally.total })
      }
    }
  }

  moves
}

fn tally_folders(folders: Folders, choices: [Choice]) -> List<Tally> {
  var tallies = List.filled(folders.all.size, Tally {})
  for choice in choices {
    is_added = choice.is_added()
    if is_added { tallies[choice.folder].is_home_to_added = true }

    for id in Set.of(choice.copies.map(each => folders.id_by_source[each.origin.parent])) {
      tallies[id].total += 1
      if not is_added { tallies[id].kept_by_folder.increment(choice.folder) }
    }
  }

  tallies
}

fn is_subject_in_use(folders: Folders, id: Size) -> Bool {
  folder = folders.all[id]
  id != top_level and role_of(folder.details) is :subject and not folder.is_in_trash
}

pub fn follow(edit choices: [Choice], moves: [Move]) {
  destinations = Map.of(moves, move => (move.from, move.to))
  for edit choice in choices {
    if choice.is_added() and destinations.get(choice.folder) is some(to) { choice.folder = to }
  }
}
