import ./bookmarks
import ./folders { Folders }
import ./generated { Exports, Name, Page, Sighting, Step, exports_of, folded }
import ./plan { make_plan }
import ./reader
import ./sketches { collect }

fn report_on(exports: [Str]) -> Text {
  found = collect(exports)
  describe(found, make_plan(found))
}

test "the report has each pair of folders, each emptied folder and each duplicate" {
  expect report_on([
    "Recipes[ a@1700000000|Pie b c ]",
    "Cooking[ a?gclid=1@86400 Soup[ b ] ] Misc[ b ]",
  ]) == """
    Read 6 links from 2 exports, kept 3, and folded away 3 duplicates.

    Folders paired by their contents:
      1.html:/Recipes and 2.html:/Cooking share 2 of 3 links

    Folders left out because everything in them moved:
      /Misc

    Duplicates:
      http://x.org/a "Pie" (1970-01-02) is now in /Recipes
        kept   1.html:/Recipes: http://x.org/a "Pie" (2023-11-14)
        folded 2.html:/Cooking: http://x.org/a?gclid=1 "" (1970-01-02)
      http://x.org/b "" (no date) is now in /Recipes/Soup
        folded 1.html:/Recipes: http://x.org/b "" (no date)
        kept   2.html:/Cooking/Soup: http://x.org/b "" (no date)
        folded 2.html:/Misc: http://x.org/b "" (no date)

    """
}

expect report_on(["a"]) == "Read 1 link from 1 export, kept 1, and folded away 0 duplicates.\n"
expect report_on(["a@{bookmarks.max_date} a"]).contains("(5138-11-16)")
expect not report_on(["a|\u{1b}[2J a"]).has('\u{1b}')

test "an address can't forge a line" {
  var found = Collection()
  for name in ["1.html", "2.html"] {
    found.add(name, reader.read_tree(`<DL><A HREF="a&#10;    folded b&#13;c"></DL>`))
  }

  text = describe(found, make_plan(found))
  expect text.lines().size == 6 and not text.has('\r')
}

fn shown_path(path: [Name]) -> Text { "/{path.map(name => name.title).join("/")}" }

fn shown_link(seen: Sighting) -> Text {
  date: Text = if seen.day is some(day) { "2020-01-0{day}" } else { "no date" }
  "{seen.address()} \"{seen.title.text}\" ({date})"
}

fn expected_duplicates(exports: Exports, merged: Folders, page: Page) -> List<Text> {
  copies = exports.copies_of(page)
  if copies.size < 2 { return [] }

  kept = exports.best_placed(merged, copies)
  home = exports.merged_path(merged, copies[kept].folder)
  var lines: List<Text> = ["  {shown_link(folded(copies))} is now in {shown_path(home)}"]
  for at, each in copies {
    fate = if at == kept { "kept  " } else { "folded" }
    path = shown_path(exports.folders[each.folder].path)
    lines.push("    {fate} {each.export}.html:{path}: {shown_link(each.seen)}")
  }

  lines
}

test "each duplicate's line has its own export, folder, address, title and date" (
  steps: List<Step>,
) {
  exports = exports_of(steps)
  found = exports.collect()
  plan = make_plan(found)
  text = describe(found, plan)

  pages = Set.of(exports.links.map(link => link.seen.page)).keys()
  expect (text.cut_text("\nDuplicates:\n").1 else "")
    == pages
      .flat_map(page => expected_duplicates(exports, plan.folders, page))
      .map(line => "{line}\n")
      .join("")

  numbers = text.lines()[0].words().filter_map(word => word.trim_chars(",").to_int())
  expect numbers
    == [exports.links.size, exports.html.size, pages.size, exports.links.size - pages.size]
}

table Keyword | text: Str {
  empty       | ""
  short       | "w"
  capital     | "W"
  spaced      | "w "
  long        | "wiki"
}

type Keywords = List<Keyword> where it.size <= 3
data Shortcut { page: Page, is_tracked: Bool, keywords: Keywords }

fn Shortcut.address(self) -> Text {
  "http://x.org/{@page.name}{if @is_tracked { "?gclid=1" } else { "" }}"
}

fn Shortcut.html(self) -> Text {
  attributes = @keywords.map(keyword => " SHORTCUTURL='{keyword.text}'").join("")
  "<DT><A HREF='{@address()}'{attributes}></A>"
}

test "every keyword is either saved or reported, once" (exports: List<List<Shortcut>>) {
  var found = Collection()
  for export in exports {
    found.add("export", reader.read_tree("<DL>{export.map(each => each.html()).join("")}</DL>"))
  }

  plan = make_plan(found)
  var expected = ""
  for _, copies in exports.flatten().group_by(each => each.page) {
    address = (copies.first_where(each => not each.is_tracked) else copies[0]).address()
    keywords = Set.of(copies.flat_map(each => each.keywords.filter(word => word != :empty))).keys()
    kept = keywords.first() else continue
    expect plan.entries.any(entry => {
      entry.item is :link(link)
        and link.address.written == address
        and link.details.attributes.get("shortcuturl") == kept.text
    })

    for lost in keywords[1..] {
      expected.add("  {address} keeps \"{kept.text}\" and loses \"{lost.text}\"\n")
    }
  }

  before_duplicates = describe(found, plan).cut_text("\nDuplicates:\n").0
  expect before_duplicates.cut('\n').1
    == if expected == "" { "" } else { "\nKeywords dropped:\n{expected}" }
}
