// With --sort, each folder's items are put in order of their titles.
import unicode
import ./bookmarks { Entry, Item }
import ./roles { role_of }

// Where an item goes among the others in its folder. The lowest is first.
data Place { is_link: Bool, is_untitled: Bool, name: Text }

Place is Ordered

// What's directly on the toolbar was arranged by hand, so it all ties.
const on_toolbar = Place { is_link: false, is_untitled: false, name: "" }

// An entry, with its rank and that of each folder above it, from the top down. Sorting by that path
// keeps a folder's contents just after it.
data Row { path: List<Size>, entry: Entry }

pub fn sort_tree(take entries: List<Entry>) -> List<Entry> {
  // Nothing is lost, added or changed, and each item keeps its depth.
  claim is_permutation(result, old entries)

  ranks = ranks_of(places_of(entries))
  var path = List<Size>(), rows = List<Row>()
  for at, entry in take entries {
    invariant identical(rows.map(row => row.entry), (old entries)[..at])

    path.truncate(entry.depth)
    path.push(ranks[at])
    rows.push(Row { path, entry })
  }

  rows.sort_by(row => row.path[..])
  rows.map(row => row.entry)
}

fn places_of(entries: [Entry]) -> List<Place> {
  // Whether the top level, and each folder that's open, is the toolbar.
  var is_toolbar: List<Bool> = [false], places = List<Place>()
  for entry in entries {
    is_toolbar.truncate(entry.depth + 1)
    places.push(if is_toolbar[entry.depth] { on_toolbar } else { place_by_title(entry.item) })
    if entry.item is :folder(details) { is_toolbar.push(role_of(details) is :toolbar) }
  }

  places
}

fn place_by_title(item: Item) -> Place {
  name = match item {
    :folder(details) => unicode.name_key(details.title)
    :link(link) => unicode.name_key(link.details.title)
  }

  Place { is_link: item is :link(_), is_untitled: name.is_empty(), name }
}

// Gives each place a different number, in order. Those that tie keep the order that they had.
fn ranks_of(places: [Place]) -> List<Size> {
  var ranks = List.filled(places.size, Size(0))
  for rank, at in places.sorted_indexes((place, other) => place < other) { ranks[at] = rank }
  ranks
}
