import graph { UnionFind }
import ./drawers { Drawers, collect_drawers, overlap_of, source_of }
import ./folders { Folders }
import ./generated { Exports, Name, Page, Sighting, Step, exports_of, folded, links_to }
import ./merges { collect, collect_html, read_back }
import ./plan { make_plan }

fn report_on(exports: [Str], keep_first: Bool = false) -> Text {
  found = collect(exports)
  describe(found, make_plan(found, keep_first))
}

test "the report has each pair of folders, each emptied folder and each duplicate" {
  expect report_on([
    "Recipes[ a@1700000000|Pie b c ]",
    "Cooking[ a?gclid=1@86400 Soup[ b ] ] Misc[ b ]",
  ]) == """
    Read 6 links from 2 exports, kept 3, and folded away 3 duplicates.

    Folders paired by their contents:
      1.html:/Recipes and 2.html:/Cooking share 2 of 3 links

    Folders left out because everything in them moved:
      /Misc

    Duplicates:
      http://x.org/a "Pie" (1970-01-02) is now in /Recipes
        kept   1.html:/Recipes: http://x.org/a "Pie" (2023-11-14)
        folded 2.html:/Cooking: http://x.org/a?gclid=1 "" (1970-01-02)
      http://x.org/b "" (no date) is now in /Recipes/Soup
        folded 1.html:/Recipes: http://x.org/b "" (no date)
        kept   2.html:/Cooking/Soup: http://x.org/b "" (no date)
        folded 2.html:/Misc: http://x.org/b "" (no date)

    """
}

// The lines under a heading, without their margin.
pub fn lines_under(heading: Str, text: Str) -> List<Text> {
  rest = text.cut_text("\n\n{heading}:\n").1 else return []
  rest.cut_text("\n\n").0.lines().map(line => copy line.trim_prefix("  "))
}

const paired = "Folders paired by their contents"
const left_out = "Folders left out because everything in them moved"

test "a pair with many links is listed, and so is a catch-all that it empties" {
  text = report_on(["Travel[ 1 2 3 4 5 6 ]", "Trips[ 2 3 4 5 6 7 8 ] Unsorted[ 1 ]"])
  expect text.cut_text("\n\nDuplicates:\n").0 == """
    Read 14 links from 2 exports, kept 8, and folded away 6 duplicates.

    Folders paired by their contents:
      1.html:/Travel and 2.html:/Trips share 5 of 8 links

    Folders left out because everything in them moved:
      /Unsorted
    """
}

test "a pair that lost, or was withdrawn, isn't listed" {
  lost = report_on(["Cooking[ 1 2 3 ]", "Food[ 1 2 3 4 5 ] Recipes[ 1 2 ]"])
  expect lines_under(paired, lost) == ["1.html:/Cooking and 2.html:/Recipes share 2 of 3 links"]

  withdrawn = report_on(["A[ a b c Tax[ p q ] ]", "B[ a b c Tax[ z ] ] Old[ p q ]"])
  expect lines_under(paired, withdrawn) == ["1.html:/A and 2.html:/B share 3 of 3 links"]
}

test "every pair and every folder left out is listed, however many and however large" {
  var new = "", old = "", pairs = List<Text>(), emptied = List<Text>()
  for n in 1..=120 {
    size = if n == 1 { 1200 } else { 130 - n }
    links = List.filled_by(size, at => "{n}/{at}").join(" ")
    new.add("New{n}[ {links} ] ")
    old.add("Old{n}[ {links} {n}/extra ] Imported_{n}[ {n}/0 ] ")
    pairs.push("1.html:/New{n} and 2.html:/Old{n} share {size} of {size + 1} links")
    emptied.push("/Imported {n}")
  }

  text = report_on([new, old])
  expect lines_under(paired, text) == pairs
  expect lines_under(left_out, text) == emptied
}

test "the listed pairs have their true counts, and account for every merge by contents" (
  all: Drawers,
) {
  var true_lines = Map<Text, (Size, Size)>()
  for a, first in all {
    for b, second in all {
      overlap = overlap_of(first, second) else continue
      counts = "{overlap.shared} of {overlap.total}"
      true_lines["{first.place(a)} and {second.place(b)} share {counts} links"] = (a, b)
    }
  }

  found = collect_drawers(all)
  plan = make_plan(found)
  var listed = UnionFind()
  for line in lines_under(paired, describe(found, plan)) {
    expect true_lines.has(line)
    (a, b) = true_lines[line]
    expect listed.find(a) != listed.find(b)
    _ = listed.union(a, b)
  }

  ids = List.filled_by(all.size, at => plan.folders.id_by_source[source_of(found, at)])
  for a in 0..all.size {
    for b in 0..a {
      expect (listed.find(a) == listed.find(b)) == (ids[a] == ids[b])
    }
  }
}

expect report_on(["a"]) == "Read 1 link from 1 export, kept 1, and folded away 0 duplicates.\n"
expect report_on(["a@{bookmarks.max_date} a"]).contains("(5138-11-16)")
expect not report_on(["a|\u{1b}[2J a"]).has('\u{1b}')

test "an address can't forge a line" {
  export: Text = `<DL><A HREF="a&#10;    folded b&#13;c"></DL>`
  found = collect_html([export, export])
  text = describe(found, make_plan(found))
  expect text.lines().size == 6 and not text.has('\r')
}

fn shown_path(path: [Name]) -> Text { "/{path.map(name => name.title).join("/")}" }

fn shown_link(seen: Sighting) -> Text {
  date: Text = if seen.day is some(day) { "2020-01-0{day}" } else { "no date" }
  "{seen.address()} \"{seen.title.text}\" ({date})"
}

fn expected_duplicates(exports: Exports, merged: Folders, page: Page) -> List<Text> {
  copies = exports.copies_of(page)
  if copies.size < 2 { return [] }

  kept = exports.best_placed(merged, copies)
  home = exports.merged_path(merged, copies[kept].folder)
  var lines: List<Text> = ["  {shown_link(folded(copies))} is now in {shown_path(home)}"]
  for at, each in copies {
    fate = if at == kept { "kept  " } else { "folded" }
    path = shown_path(exports.folders[each.folder].path)
    lines.push("    {fate} {each.export + 1}.html:{path}: {shown_link(each.seen)}")
  }

  lines
}

test "each duplicate's line has its own export, folder, address, title and date" (
  steps: List<Step>,
) {
  exports = exports_of(steps)
  found = exports.collect()
  plan = make_plan(found)
  text = describe(found, plan)

  pages = Set.of(exports.links.map(link => link.seen.page)).keys()
  expect (text.cut_text("\nDuplicates:\n").1 else "")
    == pages
      .flat_map(page => expected_duplicates(exports, plan.folders, page))
      .map(line => "{line}\n")
      .join("")

  numbers = text.lines()[0].words().filter_map(word => word.trim_chars(",").to_int())
  expect numbers
    == [exports.links.size, exports.html.size, pages.size, exports.links.size - pages.size]
}

// The merged paths that get a link, or that are empty in every export that has them.
fn lasting_paths(exports: Exports, merged: Folders) -> List<List<Name>> {
  paths = List.filled_by(exports.folders.size, folder => exports.merged_path(merged, folder))
  var lasting = paths.filter(path => {
    not exports.links.any(link => paths[link.folder] == path)
      and not exports.folders.any(folder => paths[folder.parent] == path)
  })

  for _, copies in exports.links.group_by(link => link.seen.page) {
    lasting.push(paths[copies[exports.best_placed(merged, copies)].folder])
  }

  lasting
}

test "every folder is either saved or listed as left out, once" (steps: List<Step>) {
  exports = exports_of(steps)
  found = exports.collect()
  plan = make_plan(found)
  lasting = lasting_paths(exports, plan.folders)

  var missing = List<Text>()
  for folder in 1..exports.folders.size {
    path = exports.merged_path(plan.folders, folder)
    is_saved = plan.entries.any(entry => {
      entry.item is :folder(details) and details.description.lines().has("{folder}")
    })

    expect is_saved == lasting.any(each => each.starts_with(path))
    if not is_saved { missing.push_unique(shown_path(path)) }
  }

  expect lines_under(left_out, describe(found, plan)) == missing
}

test "the links added are listed in the order that they were read, and only on request" {
  exports = ["Food[ a ]", "c?gclid=1@86400 Food[ b|Pie a ]", "Work[ c|Rota ]"]
  expect lines_under("Links added", report_on(exports, keep_first: true)) == [
    `http://x.org/c "Rota" (1970-01-02) is now in /Work`,
    `http://x.org/b "Pie" (no date) is now in /Food`,
  ]

  expect not report_on(exports).contains("Links added")
  expect not report_on(["a b", "b"], keep_first: true).contains("Links added")
}

test "each page that the first export lacks is listed once, with the folder that it's saved in" (
  first: List<Step>,
  others: List<Step>,
) {
  exports = exports_of(first + [Step.next_export] + others)
  found = exports.collect()
  plan = make_plan(found, keep_first: true)
  saved = read_back(plan)

  var expected = List<Text>()
  for page, copies in exports.links.group_by(link => link.seen.page) {
    if copies.all(each => each.export > 0) {
      home = links_to(page, saved)[0].folders.map(folder => folder.title).join("/")
      expected.push("{shown_link(folded(copies))} is now in /{home}")
    }
  }

  expect lines_under("Links added", describe(found, plan)) == expected
}

test "each folder that a link followed the rest from is listed, just after the pairs" {
  text = report_on(
    [
      "Cooking[ 1 2 3 4 5 6 7 8 ] Work[ p q ]",
      "Soups[ 7 8 ] Recipes[ 1 2 3 ] Home[ Food[ 4 5 b ] ] Job[ p q ]",
      "Recipes[ a ]",
    ],
    keep_first: true,
  )
  expect text.cut_text("\n\nDuplicates:\n").0 == """
    Read 21 links from 3 exports, kept 12, and folded away 9 duplicates.

    Folders paired by their contents:
      1.html:/Work and 2.html:/Job share 2 of 2 links

    Folders whose links followed the rest:
      /Recipes to /Cooking, which had 3 of its 4 links
      /Home/Food to /Cooking, which had 2 of its 3 links

    Folders left out because everything in them moved:
      /Soups
      /Recipes
      /Home
      /Home/Food

    Links added:
      http://x.org/b "" (no date) is now in /Cooking
      http://x.org/a "" (no date) is now in /Cooking
    """
}

fn added_to(first: [Str], others: [Str]) -> List<Text> {
  exports = [first, others].map(export => {
    "<DL>{export.map(address => "<DT><A HREF='{address}'></A>").join("")}</DL>"
  })

  found = collect_html(exports)
  lines = lines_under("Links added", describe(found, make_plan(found, keep_first: true)))
  lines.map(line => line.replace(` "" (no date) is now in /`, ""))
}

test "an added link names the first of the first export's that it looks like, as that's saved" {
  expect added_to(
    ["https://x.org/b", "https://www.x.org/a?gclid=1", "https://x.org/a"],
    [
      "http://x.org/a", "http://x.org/a/", "https://WWW.x.org/a", "http://x.org/c",
      "https://x.org/c",
    ],
  )
    == [
      "http://x.org/a, and looks like https://WWW.x.org/a",
      "http://x.org/a/, and looks like https://WWW.x.org/a",
      "http://x.org/c",
      "https://x.org/c",
    ]
}
