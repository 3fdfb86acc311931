import server/scenarios { CommandResult, read_file, run_command, write_file }
import ./drawers { Drawers, collect_drawers, overlap_of, source_of }
import ./generated { Exports, Page, Step, exports_of }
import ./main { with_program }
import ./merges { collect }
import ./sketches { html }

// Lists each merged folder as the names that it had, after its parent's name.
fn merged(exports: [Str]) -> Text {
  found = collect(exports)
  folders = merge_folders(found).all
  folders[1..]
    .map(folder => {
      names = folder.sources.map(source => found.folders[source].details.title).join("=")
      "{folders[folder.parent].details.title}/{names}"
    })
    .join(" ")
}

test "folders with the same path are one folder, whatever their case" {
  expect merged(["Work[ Tax[ a ] ]", "WORK[ tax[ b ] Pay[ ] ]"])
    == "/Work=WORK Work/Tax=tax Work/Pay"
  expect merged(["Work[ a ] Work[ b ]"]) == "/Work=Work"
}

test "the same name in another place is another folder" {
  expect merged(["Work[ Tax[ a ] ]", "Home[ Tax[ b ] ]"]) == "/Work Work/Tax /Home Home/Tax"
}

test "toolbars are one folder, whatever they're called" {
  expect merged(["*Bar[ News[ a ] ]", "*Leiste[ News[ b ] ]"]) == "/Bar=Leiste Bar/News=News"
}

test "folders for unfiled links are one folder, whatever they're called and wherever they are" {
  expect merged(["~Other_Bookmarks[ a b ]", "~Weitere_Lesezeichen[ a ]"])
    == "/Other Bookmarks=Weitere Lesezeichen"
  expect merged(["*Bar[ ] ~Loose[ ]", "Old[ ~Weitere[ ] ] Misc[ ]"])
    == "/Bar /Loose=Weitere /Old /Misc"
}

test "a renamed or moved folder is recognized by its links" {
  expect merged(["Recipes[ a b c ]", "Cooking[ a b c d ]"]) == "/Recipes=Cooking"
  expect merged(["Home[ Food[ a b ] ]", "Food[ a b ]"]) == "/Home Home/Food=Food"
}

test "a folder is followed through several renames as it grows" {
  expect merged(["A[ a b ]", "C[ a b c d e ]", "B[ a b c ]"]) == "/A=C=B"
}

test "the subfolders of a renamed folder are matched by name" {
  expect merged(["Dev[ Go[ a b ] C[ c ] ]", "Code[ Go[ a b ] C[ c ] ]"])
    == "/Dev=Code Dev/Go=Go Dev/C=C"
}

test "a folder is paired with its best match, and not with that one's parent" {
  expect merged(["Dev[ Go[ a b ] ]", "Golang[ a b ]"]) == "/Dev Dev/Go=Golang"
  expect merged(["Dev[ Go[ a b c ] d ]", "Go[ a b c d ]"]) == "/Dev Dev/Go=Go"
}

test "the larger fraction of links in common beats the larger number" {
  expect merged(["Cooking[ a b c ]", "Food[ a b c d e ] Recipes[ a b ]"])
    == "/Cooking=Recipes /Food"
}

test "folders that one export keeps apart aren't paired" {
  expect merged(["Work[ a b ]", "Old[ a b ] Work[ c d ]"]) == "/Work=Work /Old"
  expect merged(["A[ a b c ]", "B[ a b ] C[ a b c ]"]) == "/A=C /B"
}

test "folders that one export keeps apart stay apart when their parent was renamed" {
  expect merged(["A[ a b c Tax[ p q ] ]", "B[ a b c Tax[ z ] ] Old[ p q ]"])
    == "/A=B A/Tax=Tax /Old"
}

test "a withdrawn pair leaves its folders free for others" {
  expect merged(["A[ a b c Tax[ p q ] ]", "B[ a b c Tax[ z ] ] Old[ p q ]", "Older[ p q ]"])
    == "/A=B A/Tax=Tax=Older /Old"
  expect merged(["Y[ Z[ a b c ] W[ p q ] ]", "W[ a b c ] X[ a b c W[ a b c d ] Z[ p q ] ]"])
    == "/Y=X Y/Z=Z Y/W=W /W"
}

test "folders that have swapped places don't end up inside each other" {
  expect merged(["X[ a b Y[ c d ] ]", "Y[ c d X[ a b ] ]"]) == "/X=X X/Y=Y"
}

fn is_below(exports: Exports, folder: Size, above: Size) -> Bool {
  folder == above or (folder != 0 and is_below(exports, exports.folders[folder].parent, above))
}

fn pages_in(exports: Exports, folder: Size, with_subfolders: Bool) -> Set<Page> {
  links = exports.links.filter(link => {
    link.folder == folder or (with_subfolders and is_below(exports, link.folder, folder))
  })

  Set.of(links.map(link => link.seen.page))
}

test "paired folders are from different exports, and do share most of their links" (
  steps: List<Step>,
) {
  exports = exports_of(steps)
  folders = merge_folders(exports.collect())
  for pair in folders.pairs {
    expect folders.id_by_source[pair.first] == folders.id_by_source[pair.second]
    expect exports.folders[pair.first].export != exports.folders[pair.second].export
    expect [pair.first, pair.second].all(
      id => exports.folders[id].path.last()?.is_subject() == true
    )
    expect not exports.is_in_trash(pair.first) and not exports.is_in_trash(pair.second)
    expect pair.shared >= 2 and pair.shared > pair.total - pair.shared
    expect [false, true].any(with_subfolders => {
      first = pages_in(exports, pair.first, with_subfolders)
      second = pages_in(exports, pair.second, with_subfolders)
      pair.shared == first.intersection(second).size and pair.total == first.union(second).size
    })
  }
}

test "folders with one path or mark are merged, and no others without a reason" (
  steps: List<Step>,
) {
  exports = exports_of(steps)
  folders = merge_folders(exports.collect())
  ids = folders.id_by_source

  var related = UnionFind()
  for pair in folders.pairs { _ = related.union(pair.first, pair.second) }
  for a, first in exports.folders {
    for b, second in exports.folders {
      if first.path == second.path { expect ids[a] == ids[b] }

      if exports.is_in_trash(a) != exports.is_in_trash(b) {
        expect ids[a] != ids[b]
        continue
      }

      mark = first.path.last()?.mark else ""
      has_one_mark = mark != "" and second.path.last()?.mark == mark
      if has_one_mark { expect ids[a] == ids[b] }

      has_one_name = first.path.last() == second.path.last()
      if has_one_mark or (has_one_name and ids[first.parent] == ids[second.parent]) {
        _ = related.union(a, b)
      }
    }
  }

  for source, id in ids {
    expect folders.all[id].sources.has(source)
    expect related.find(source) == related.find(folders.all[id].sources[0])
  }
}

// A folder holds the links on one topic, so that many are alike.
table Topic  | links: Str {
  nothing    | ""
  fruit      | "a b c"
  more_fruit | "a b c d"
  fish       | "p q"
  stray      | "z"
}

type Label = v | w | x | y | z
data Shelf { label: Label, topic: Topic }
type Export = [(Shelf, [Shelf; 2]); 2]  // Two folders, each with two subfolders.
type FewExports = List<Export> where it.size <= 5

fn Shelf.sketch(self, inside: Str) -> Text { "{@label.name}[ {@topic.links} {inside} ]" }

fn collect_shelves(exports: [Export]) -> Collection {
  sketches = exports.map(export => {
    export
      .map(((outer, inner)) => outer.sketch(inner.map(each => each.sketch("")).join(" ")))
      .join(" ")
  })

  collect(sketches.map(each => each[..]))
}

fn source_path(found: Collection, source: Size) -> Text {
  if source == top_level { return "" }
  folder = found.folders[source]
  "{source_path(found, folder.origin.parent)}/{folder.details.title}"
}

test "folders that any export keeps apart are apart in the result" (exports: FewExports) {
  found = collect_shelves(exports)
  for folder in merge_folders(found).all {
    var path_by_export = Map<Size, Text>()
    for source in folder.sources {
      path = source_path(found, source)
      expect path_by_export.get_or_insert(found.folders[source].origin.file, path) == path
    }
  }
}

test "no work is spent on folders that could never be paired" (exports: FewExports) {
  found = collect_shelves(exports)
  by_path = overlay(found.folders, groups_by_role(found.folders))
  for pair in alike_folders(found, files_by_source(found, by_path)) {
    expect not files_with_path(found, pair.first).has_any(files_with_path(found, pair.second))
  }
}

fn files_with_path(found: Collection, source: Size) -> Set<Size> {
  var files = Set<Size>()
  for other, folder in found.folders {
    if source_path(found, other) == source_path(found, source) { files.add(folder.origin.file) }
  }

  files
}

test "no folder of the result has two subfolders of one name" (exports: FewExports) {
  folders = merge_folders(collect_shelves(exports)).all
  expect Set.of(folders.map(each => (each.parent, copy each.details.title))).size == folders.size
}

test "alike folders are only left apart if some export has both" (exports: FewExports) {
  found = collect_shelves(exports)
  folders = merge_folders(found)
  files = folders.all.map(each => Set.of(each.sources.map(id => found.folders[id].origin.file)))
  for a in 1..found.folders.size {
    for b in 1..found.folders.size {
      (ours, theirs) = (addresses_in(found, a), addresses_in(found, b))
      shared = ours.intersection(theirs).size
      if shared >= 2 and 2 * shared > ours.union(theirs).size {
        expect files[folders.id_by_source[a]].has_any(files[folders.id_by_source[b]])
      }
    }
  }
}

fn addresses_in(found: Collection, source: Size) -> Set<Text> {
  links = found.links.filter(each => each.origin.parent == source)
  Set.of(links.map(each => copy each.link.address.written))
}

test "alike folders only give way to pairs that are at least as good" (all: Drawers) {
  found = collect_drawers(all)
  folders = merge_folders(found)
  by_source = Map.of_pairs(List.filled_by(all.size, at => (source_of(found, at), all[at])))
  for a, first in by_source {
    for b, second in by_source {
      overlap = overlap_of(first, second) else continue
      var joined = UnionFind()
      for pair in folders.pairs {
        made = overlap_of(by_source[pair.first], by_source[pair.second]) else panic("not alike")
        if made.merit() >= overlap.merit() { _ = joined.union(pair.first, pair.second) }
      }

      // Those pairs alone have joined the two, or have given each a folder of the same export.
      var ours = Set<Int>(), theirs = Set<Int>()
      for source, drawer in by_source {
        if joined.find(source) == joined.find(a) { ours.add(drawer.export) }
        if joined.find(source) == joined.find(b) { theirs.add(drawer.export) }
      }

      expect ours.has_any(theirs)
    }
  }
}

test "the folders for unfiled links become one, under the first one's name" with scenarios {
  with_program(() => {
    write_file("new", html("~Other_Bookmarks[ 1|One 2|Two ]"))
    write_file("old", html("~Weitere_Lesezeichen[ 1|One ]"))
    stdout = """
      Read 3 links from 2 exports, kept 2, and folded away 1 duplicate.

      Duplicates:
        http://x.org/1 "One" (no date) is now in /Other Bookmarks
          kept   new:/Other Bookmarks: http://x.org/1 "One" (no date)
          folded old:/Weitere Lesezeichen: http://x.org/1 "One" (no date)

      """
    expect run_command("new old -o all") == CommandResult { stdout }
    expect read_file("all") == read_file("new")
  })
}
