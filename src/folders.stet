// Lays the exports' folders over one another, to make the folders of the result.
import graph { UnionFind }
import unicode
import ./bookmarks { Details }
import ./collection { Collection, FoundFolder, top_level }
import ./folding
import ./likeness { Likeness, alike_folders }
import ./roles { Role, role_of }

pub data Folder {
  parent: Size,
  // The collection's folders that became this one. The first gives it its name and its place.
  sources: List<Size>,
  details: Details,
  is_in_trash: Bool,  // Either all of its sources are, or none is.
}

pub fn Folder.is_in_first_export(self, found: Collection) -> Bool {
  found.folders[@sources[0]].origin.is_first_export()
}

pub type Folders {
  pub readonly all: List<Folder>,  // The top level is first, and a folder comes after its parent.
  pub readonly id_by_source: List<Size>,
  pub readonly pairs: List<Likeness> = [],  // The sources that were paired by their contents.
}

// Each source is in the trash just if the folder that it became is.
pub spec fn Folders.keeps_trash_apart(self, sources: [FoundFolder]) -> Bool {
  every source, id in @id_by_source {
    id < @all.size and source < sources.size and @all[id].is_in_trash == sources[source].is_in_trash
  }
}

// Folders are matched by path, and then by contents.
pub fn merge_folders(found: Collection) -> Folders {
  claim result.keeps_trash_apart(found.folders)

  by_path = overlay(found.folders, groups_by_role(found.folders))
  var folders = pair_by_contents(found, by_path)
  for edit folder in folders.all {
    copies = folder.sources.map(source => found.folders[source].details)
    folder.details = folding.fold_details(copies, copies[0].title)
  }

  folders
}

// A browser has one toolbar and one place for unfiled links, whatever it calls them.
fn groups_by_role(sources: [FoundFolder]) -> List<Size> {
  var first_by_role = Map<Role, Size>()
  List.filled_by(sources.size, source => match role_of(sources[source].details) {
    :toolbar => first_by_role.get_or_insert(:toolbar, source)
    :unfiled => first_by_role.get_or_insert(:unfiled, source)
    :catch_all | :subject => source
  })
}

// A pair may come back if what it clashed with has gone, but two mustn't take turns forever.
const max_withdrawals = 2

// Joins alike folders, best pair first. Overlaying them again matches the subfolders of a renamed
// folder by name. As with a path, such a match beats a pair, so each round withdraws the pairs that
// clash with one, and adds those that now fit, until nothing changes.
fn pair_by_contents(found: Collection, by_path: Folders) -> Folders {
  proved require by_path.keeps_trash_apart(found.folders)
  claim result.keeps_trash_apart(found.folders)

  candidates = alike_folders(found, files_by_source(found, by_path))
  var folders = copy by_path, withdrawals = Map<(Size, Size), Int>()
  loop {
    var groups = groups_by_name(found, by_path, folders), pairs = List<Likeness>()
    for pair in folders.pairs {
      if groups.join(pair.first, pair.second) is :kept_apart {
        withdrawals.increment((pair.first, pair.second))
      } else {
        pairs.push(pair)
      }
    }

    for pair in candidates {
      if withdrawals.get((pair.first, pair.second)) == max_withdrawals { continue }
      if groups.join(pair.first, pair.second) is :joined { pairs.push(pair) }
    }

    if pairs == folders.pairs { return folders }

    var paired = Groups(found, by_path)
    for pair in pairs { _ = paired.join(pair.first, pair.second) }
    folders = Folders { ..overlay(found.folders, paired.by_source()), pairs }
  }
}

// The exports that have each merged folder.
fn files_of(found: Collection, folders: Folders) -> List<Set<Size>> {
  folders.all.map(folder => Set.of(folder.sources.map(source => found.folders[source].origin.file)))
}

fn files_by_source(found: Collection, folders: Folders) -> List<Set<Size>> {
  files = files_of(found, folders)
  folders.id_by_source.map(id => copy files[id])
}

// Joins the sources of each merged folder that have one name, and whose parents became one.
fn groups_by_name(found: Collection, by_path: Folders, merged: Folders) -> Groups {
  var groups = Groups(found, by_path), first_by_name = Map<(Size, Size, Text), Size>()
  for source in 1..found.folders.size {
    folder = found.folders[source]
    parent = merged.id_by_source[folder.origin.parent]
    name = (merged.id_by_source[source], parent, unicode.name_key(folder.details.title))
    _ = groups.join(first_by_name.get_or_insert(name, source), source)
  }

  groups
}

// Groups of the collection's folders. They start as those that were matched by path.
type Groups {
  id_by_source: List<Size>,
  joined: UnionFind,
  files: List<Set<Size>>,  // For each group's root, the exports that have one of its folders.
}

type Outcome = joined | already_one | kept_apart

fn Groups.new(found: Collection, by_path: Folders) -> Groups {
  files = files_of(found, by_path)
  Groups { id_by_source: by_path.id_by_source, joined: UnionFind(), files }
}

// Joins two sources' groups, unless some export has both and so keeps them apart.
fn Groups.join(edit self, first_source: Size, second_source: Size) -> Outcome {
  first = @joined.find(@id_by_source[first_source])
  second = @joined.find(@id_by_source[second_source])
  if first == second { return :already_one }
  if @files[first].has_any(@files[second]) { return :kept_apart }

  _ = @joined.union(first, second)
  root = @joined.find(first)
  other = if root == first { second } else { first }
  @files.edit_two(root, other, (all, more) => all.add_all(more))
  :joined
}

fn Groups.by_source(edit self) -> List<Size> { @id_by_source.map(id => @joined.find(id)) }

// Sources become one folder if they have the same number in `groups`, or else if they have the same
// name and their parents became one. Those in the trash never join those outside it, or a deleted
// toolbar could take the real one's links with it.
fn overlay(sources: [FoundFolder], groups: [Size]) -> Folders {
  claim result.keeps_trash_apart(sources)

  top = Folder {
    parent: top_level,
    sources: [top_level],
    details: sources[top_level].details,
    is_in_trash: sources[top_level].is_in_trash,
  }

  var folders = Folders { all: [top], id_by_source: [top_level] }
  var id_by_group = Map<(Size, Bool), Size>(), id_by_name = Map<(Size, Text, Bool), Size>()
  for source in 1..sources.size {
    invariant folders.id_by_source.size == source and folders.keeps_trash_apart(sources)
    invariant every key, id in id_by_group {
      id < folders.all.size and folders.all[id].is_in_trash == key.1
    }

    invariant every key, id in id_by_name {
      id < folders.all.size and folders.all[id].is_in_trash == key.2
    }

    FoundFolder { origin, details, is_in_trash } = sources[source]
    parent = folders.id_by_source[origin.parent]
    group = (groups[source], is_in_trash)
    name = (parent, unicode.name_key(details.title), is_in_trash)
    id: Size = id_by_group.get(group) else id_by_name.get(name) else folders.all.size
    if id == folders.all.size {
      folders.all.push(Folder { parent, sources: [], details, is_in_trash })
    }

    folders.all[id].sources.push(source)
    folders.id_by_source.push(id)
    id_by_group[group] = id
    if not id_by_name.has(name) { id_by_name[name] = id }
  }

  folders
}
