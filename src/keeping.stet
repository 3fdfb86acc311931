// With --keep-first, the first export's links stay as it has them.
import ./collection { Collection, FoundLink }
import ./folders { merge_folders }
import ./homes { Rank, rank_folders }
import ./roles { role_of }
import ./titles

// One of the first export's folders, as a place for a link to stay.
pub type Place { is_toolbar: Bool, rank: Rank }

// The lowest is the best. The toolbar beats any rank, but a toolbar that has been deleted mustn't
// beat a folder that's in use. So the rank's trash goes ahead of both.
fn Place.order(self) -> (Bool, Bool, Rank) { (@rank.is_in_trash, not @is_toolbar, @rank) }

// Each place is in the trash just if its folder is.
pub spec fn agree_on_trash(places: [Place], found: Collection) -> Bool {
  every id, place in places {
    found.folders.get(id) is some(folder) and folder.is_in_trash == place.rank.is_in_trash
  }
}

// The first export's folders as places, by their indexes in the collection. This merges and ranks
// that export by itself, since the others would add to its folders' sizes, and could mark one as
// the toolbar or as the one for unfiled links.
pub fn places_in(found: Collection) -> List<Place> {
  claim agree_on_trash(result, found)

  first = found.first_export()
  folders = merge_folders(first)
  ranks = rank_folders(first, folders)
  folders.id_by_source.map(id => Place {
    is_toolbar: role_of(folders.all[id].details) is :toolbar,
    rank: ranks[id],
  })
}

// The copy of a link that stays where it is, and whether the link has its title.
pub data Stay { at: Size, keeps_title: Bool }

// The copy is the first export's, and is only in the trash if all of that export's copies are.
pub spec fn may_stay(at: Size, copies: [FoundLink], places: [Place]) -> Bool {
  copies.get(at) is some(staying)
    and staying.origin.file == 0
    and places.get(staying.origin.parent) is some(home)
    and every each in copies {
      if home.rank.is_in_trash and each.origin.file == 0 {
        places.get(each.origin.parent) is some(place) and place.rank.is_in_trash
      }
    }
}

// Returns none if the first export lacks the link.
pub fn stay_of(copies: [FoundLink], places: [Place]) -> Stay? {
  claim (result is none) == every each in copies { each.origin.file != 0 }
  claim if result is some(stay) { may_stay(stay.at, copies, places) }

  var own = List<Size>()
  for at, each in copies {
    invariant every done in 0..at { own.has(done) or copies[done].origin.file != 0 }

    if each.origin.is_first_export() { own.push(at) }
  }

  at = try own.min_by(each => places[copies[each].origin.parent].order())
  staying = copies[at]

  // Titles on the toolbar are shortened on purpose, even to nothing.
  is_on_toolbar = places[staying.origin.parent].is_toolbar
  Stay { at, keeps_title: is_on_toolbar or titles.has_real_title(staying.link) }
}
