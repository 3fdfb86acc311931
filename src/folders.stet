// Lays the exports' folders over one another, to make the folders of the result.
import graph { UnionFind }
import unicode
import ./bookmarks { Details }
import ./collection { Collection, FoundFolder, top_level }
import ./folding
import ./likeness { Likeness, alike_folders }
import ./roles { Role, role_of }

pub data Folder {
  parent: Size,
  // The collection's folders that became this one. The first gives it its name and its place.
  sources: List<Size>,
  details: Details,
}

pub type Folders {
  pub readonly all: List<Folder>,  // The top level is first, and a folder comes after its parent.
  pub readonly id_by_source: List<Size>,
  pub readonly pairs: List<Likeness> = [],  // The sources that were paired by their contents.
}

// Folders are matched by path, and then by contents. Overlaying them again matches the subfolders
// of a renamed folder by name.
pub fn merge_folders(found: Collection) -> Folders {
  by_path = overlay(found.folders, groups_by_role(found.folders))
  (groups, pairs) = groups_by_contents(found, by_path)
  var folders = Folders { ..overlay(found.folders, groups), pairs }
  for edit folder in folders.all {
    copies = folder.sources.map(source => found.folders[source].details)
    folder.details = folding.fold_details(copies, copies[0].title)
  }

  folders
}

// A browser has one toolbar and one place for unfiled links, whatever it calls them.
fn groups_by_role(sources: [FoundFolder]) -> List<Size> {
  var first_by_role = Map<Role, Size>()
  List.filled_by(sources.size, source => match role_of(sources[source].details) {
    :toolbar => first_by_role.get_or_insert(:toolbar, source)
    :unfiled => first_by_role.get_or_insert(:unfiled, source)
    :catch_all | :subject => source
  })
}

// Joins alike folders, best pair first, unless some export has both and so keeps them apart.
fn groups_by_contents(found: Collection, by_path: Folders) -> (List<Size>, List<Likeness>) {
  var files = by_path.all.map(
    folder => Set.of(folder.sources.map(source => found.folders[source].origin.file))
  )
  var joined = UnionFind(), pairs = List<Likeness>()
  for pair in alike_folders(found) {
    first = joined.find(by_path.id_by_source[pair.first])
    second = joined.find(by_path.id_by_source[pair.second])
    if files[first].has_any(files[second]) { continue }

    _ = joined.union(first, second)
    root = joined.find(first)
    other = if root == first { second } else { first }
    files.edit_two(root, other, (all, more) => all.add_all(more))
    pairs.push(pair)
  }

  (by_path.id_by_source.map(id => joined.find(id)), pairs)
}

// Sources become one folder if they have the same number in `groups`, or else if they have the same
// name and their parents became one.
fn overlay(sources: [FoundFolder], groups: [Size]) -> Folders {
  top = Folder { parent: top_level, sources: [top_level], details: sources[top_level].details }
  var folders = Folders { all: [top], id_by_source: [top_level] }
  var id_by_group = Map<Size, Size>(), id_by_name = Map<(Size, Text), Size>()
  for source in 1..sources.size {
    details = sources[source].details
    parent = folders.id_by_source[sources[source].origin.parent]
    name = (parent, unicode.name_key(details.title))
    id: Size = id_by_group.get(groups[source]) else id_by_name.get(name) else folders.all.size
    if id == folders.all.size { folders.all.push(Folder { parent, sources: [], details }) }

    folders.all[id].sources.push(source)
    folders.id_by_source.push(id)
    id_by_group[groups[source]] = id
    if not id_by_name.has(name) { id_by_name[name] = id }
  }

  folders
}
