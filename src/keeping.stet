// With --keep-first, the first export's links stay as it has them.
import ./choices { Choice }
import ./collection { Collection }
import ./folders { Folders, merge_folders }
import ./folding
import ./homes { Rank, rank_folders }
import ./roles { role_of }
import ./rules { are_same_links, avoids_trash, is_from_its_copies, prefers_first_export }
import ./titles

// One of the first export's folders, as a place for a link to stay. The lowest is the best, but any
// place outside the trash beats one in it.
data Place { is_off_toolbar: Bool, rank: Rank }

Place is Ordered

pub fn keep_in_place(edit choices: [Choice], found: Collection, folders: Folders) {
  proved require every choice in choices { is_from_its_copies(choice, folders) }
  proved require folders.keeps_trash_apart(found.folders)
  proved require every choice in choices { avoids_trash(choice, found, folders, false) }
  claim every choice in choices { avoids_trash(choice, found, folders, true) }
  claim are_same_links(choices, old choices)
  claim every choice in choices {
    is_from_its_copies(choice, folders) and prefers_first_export(choice)
  }

  places = places_in(found.first_export())
  for edit choice in choices { keep_link(edit choice, places, found, folders) }
}

// This merges and ranks the first export by itself, since the others would add to its folders'
// sizes, and could mark one as the toolbar or as the one for unfiled links.
fn places_in(first: Collection) -> List<Place> {
  folders = merge_folders(first)
  ranks = rank_folders(first, folders)
  folders.id_by_source.map(id => Place {
    is_off_toolbar: role_of(folders.all[id].details) is not :toolbar,
    rank: ranks[id],
  })
}

fn keep_link(edit choice: Choice, places: [Place], found: Collection, folders: Folders) {
  proved require is_from_its_copies(choice, folders)
  proved require folders.keeps_trash_apart(found.folders)
  proved require avoids_trash(choice, found, folders, false)
  claim avoids_trash(choice, found, folders, true)
  claim are_same_links([choice], [old choice])
  claim is_from_its_copies(choice, folders) and prefers_first_export(choice)

  var own = List<Size>()
  for at, each in choice.copies {
    invariant every done in 0..at { own.has(done) or choice.copies[done].origin.file != 0 }
    invariant every mine in own { mine < at and choice.copies[mine].origin.file == 0 }

    if each.origin.is_first_export() { own.push(at) }
  }

  kept = own.min_by(at => {
    parent = choice.copies[at].origin.parent
    (found.folders[parent].is_in_trash, places[parent])
  }) else return

  staying = choice.copies[kept]
  prove every at, each in choice.copies {
    if each.origin.file == 0 and found.folders[staying.origin.parent].is_in_trash {
      found.folders.get(each.origin.parent) is some(source) and source.is_in_trash
    }
  } by {
    prove own.has(at) or each.origin.file != 0
  }

  choice.folder = folders.id_by_source[staying.origin.parent]
  choice.kept = kept

  // Titles on the toolbar are shortened on purpose, even to nothing.
  if not places[staying.origin.parent].is_off_toolbar or titles.has_real_title(staying.link) {
    choice.link.details.title = staying.link.details.title
    folding.choose_feed(edit choice.link.details, choice.copies.map(each => each.link))
  }
}
