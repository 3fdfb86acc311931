// Finds the folders of different exports that hold largely the same links.
import unicode
import ./collection { Collection, top_level }
import ./roles { role_of }

pub data Likeness {
  first: Size,  // The two folders, as indexes into the collection's.
  second: Size,
  shared: Size,  // How many distinct addresses both hold.
  total: Size,   // How many either holds.
}

// One link in common is too easily a coincidence.
fn is_largely_the_same(shared: Size, total: Size) -> Bool { shared >= 2 and 2 * shared > total }

// Returns the best pairs first: those with the same name, and then those with the largest fraction
// of their links in common.
//
// A renamed folder may have gained subfolders, or may hold nothing else. So folders are compared by
// the links directly in them, which wins a tie, and again by all the links below them.
//
// `files` has, for each folder, the exports with one at its path. If an export has both of two
// folders, they can't be paired, so they aren't compared.
pub fn alike_folders(found: Collection, files: [Set<Size>]) -> List<Likeness> {
  direct = direct_contents(found)
  var pairs = compare(found, files, direct) + compare(found, files, with_subfolders(found, direct))
  pairs.sort_with((a, b) => a.shared * b.total > b.shared * a.total)

  names = found.folders.map(folder => unicode.name_key(folder.details.title))
  pairs.sort_by(pair => names[pair.first] != names[pair.second])
  pairs
}

// Each distinct address is given a number.
type Contents = Set<Int>

fn direct_contents(found: Collection) -> List<Contents> {
  var contents = List.filled(found.folders.size, Contents()), numbers = Map<Str, Int>()
  for each in found.links {
    contents[each.origin.parent].add(numbers.get_or_insert(each.link.address.key, numbers.size))
  }

  contents
}

fn with_subfolders(found: Collection, take contents: List<Contents>) -> List<Contents> {
  for id, folder in reverse found.folders {
    if id == top_level { continue }
    contents.edit_two(folder.origin.parent, id, (parent, child) => parent.add_all(child))
  }

  contents
}

// Folders that hold one address, and that the same exports have.
type Holders = List<Size>

// Looks each address up in an index, so that folders with nothing in common cost nothing.
fn compare(found: Collection, files: [Set<Size>], contents: [Contents]) -> List<Likeness> {
  var pairs = List<Likeness>(), holders_by_address = Map<Int, List<Holders>>()
  for second, folder in found.folders {
    // Links that have moved out of "Unsorted" don't make their new folder a renamed "Unsorted".
    if second == top_level or role_of(folder.details) is not :subject { continue }
    if folder.is_in_trash { continue }

    var shared_counts = Map<Size, Int>()
    for address in contents[second] {
      edit earlier = holders_by_address.get_or_insert(address, [])
      for holders in earlier {
        if files[holders[0]].has_any(files[second]) { continue }
        for first in holders { shared_counts.increment(first) }
      }

      if earlier.find_where(holders => files[holders[0]] == files[second]) is some(at) {
        earlier[at].push(second)
      } else {
        earlier.push([second])
      }
    }

    for first, shared in shared_counts {
      total = contents[first].size + contents[second].size - shared
      if is_largely_the_same(shared, total) {
        pairs.push(Likeness { first, second, shared, total })
      }
    }
  }

  pairs
}
