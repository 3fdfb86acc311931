// Turns generated steps into exports, and remembers what it put where, so that a test can judge the
// result without trusting the reader.
import ./bookmarks { Details, Entry, Link }
import ./collection { Collection }
import ./folders { Folders }
import ./merges { collect_html, placed_items }

// There are few pages and names, so that exports often overlap.
pub type Page = a | b | c | d | e
pub type Day = Int where 1 <= it <= 5  // A day of January 2020.

pub table Spelling | prefix: Str | suffix: Str {
  plain            | ""          | ""
  dotted           | "./"        | ""
  tracked          | ""          | "?utm_source=x"
}

// A folder's title, and the attribute that a browser marks it with.
pub table Name | title: Str | mark: Str {
  work         | "Work"     | ""
  home         | "Home"     | ""
  tax          | "Tax"      | ""
  trash        | "Trash"    | ""
  misc         | "Misc"     | ""
  toolbar      | "Bar"      | "PERSONAL_TOOLBAR_FOLDER"
  unfiled      | "Loose"    | "UNFILED_BOOKMARKS_FOLDER"
  also_unfiled | "Weitere"  | "UNFILED_BOOKMARKS_FOLDER"
}

pub fn Name.is_subject(self) -> Bool { self is :work | :home | :tax | :trash }

pub table Title | text: Str           | usefulness: Int {
  blank         | ""                  | 0
  placeholder   | "Untitled Document" | 1
  address       | "http://x.org/"     | 2
  short         | "Pie"               | 3
  as_short      | "Jam"               | 3
  long          | "Apple pie"         | 4
}

pub data Sighting { page: Page, spelling: Spelling, day: Day?, title: Title }
pub type Step = add(List<Sighting>) | open(Name, List<Sighting>) | close | next_export

// The folders are numbered in the order that they're written. Number 0 is every top level.
pub data SourceFolder { export: Size, parent: Size, path: List<Name> }
pub data SourceLink { export: Size, folder: Size, seen: Sighting }

pub data Exports { html: List<Text>, folders: List<SourceFolder>, links: List<SourceLink> }

pub fn exports_of(steps: [Step]) -> Exports {
  top = SourceFolder { export: 0, parent: 0, path: [] }
  var exports = Exports { html: ["<DL><p>\n"], folders: [top], links: [] }, folder: Size = 0
  for step in steps {
    match step {
      :add(sightings) => exports.add_links(folder, sightings)
      :open(name, sightings) => {
        folder = exports.open_folder(folder, name)
        exports.add_links(folder, sightings)
      }
      :close => if folder != 0 {
        exports.write("</DL><p>")
        folder = exports.folders[folder].parent
      }
      :next_export => {
        exports.html.push("<DL><p>\n")
        folder = 0
      }
    }
  }

  exports
}

fn Exports.write(edit self, line: Str) { @html[@html.size - 1].add("{line}\n") }

// A folder's description is its number. Descriptions are pooled, so each folder of the result says
// which ones it was made from.
fn Exports.open_folder(edit self, parent: Size, name: Name) -> Size {
  number = @folders.size
  path = @folders[parent].path + [name]
  @folders.push(SourceFolder { export: @html.size - 1, parent, path })

  role: Text = if name.mark == "" { "" } else { " {name.mark}=\"true\"" }
  @write("<DT><H3{role}>{name.title}</H3>\n<DD>{number}\n<DL><p>")
  number
}

fn Exports.add_links(edit self, folder: Size, sightings: [Sighting]) {
  for seen in sightings {
    @links.push(SourceLink { export: @html.size - 1, folder, seen })
    date: Text = if seen.day is some(day) { " ADD_DATE=\"{seconds_of(day)}\"" } else { "" }
    @write("<DT><A HREF=\"{seen.address()}\"{date}>{seen.title.text}</A>")
  }
}

pub fn Exports.collect(self) -> Collection { collect_html(@html) }

pub fn Exports.copies_of(self, page: Page) -> List<SourceLink> {
  @links.filter(link => link.seen.page == page)
}

pub fn Exports.is_in_trash(self, folder: Size) -> Bool { @folders[folder].path.has(:trash) }

pub fn Sighting.address(self) -> Text {
  "http://x.org/{@spelling.prefix}{@page.name}{@spelling.suffix}"
}

pub fn seconds_of(day: Day) -> Int { 1_577_836_800 + (day - 1) * 86_400 }

pub fn page_of(link: Link) -> Page {
  name = link.address.written.cut('?').0.cut_last('/').1 else ""
  Page.from_name(name) else panic("no export has this address")
}

// A link of the result, and the folders that it's in, from the top down.
pub data PlacedLink { link: Link, folders: List<Details> }

pub fn links_to(page: Page, entries: [Entry]) -> List<PlacedLink> {
  placed_items(entries).filter_map(each => {
    :link(link) = each.item else return none
    if page_of(link) == page { some(PlacedLink { link, folders: each.folders }) } else { none }
  })
}

// What README.md says that the copies of a page become.
pub fn folded(copies: [SourceLink]) -> Sighting {
  var best = copy copies[0].seen
  for each in copies {
    seen = each.seen
    if best.spelling is :tracked and seen.spelling is not :tracked { best.spelling = seen.spelling }
    if seen.title.usefulness > best.title.usefulness { best.title = seen.title }
    if seen.day is some(day) and day < (best.day else 99) { best.day = day }
  }

  best
}

// The path of the merged folder that a source folder became. folders.tests checks the merging.
pub fn Exports.merged_path(self, merged: Folders, folder: Size) -> List<Name> {
  first = merged.all[merged.id_by_source[folder]].sources[0]
  if first == 0 { return [] }
  source = @folders[first]
  @merged_path(merged, source.parent) + source.path.last_items(1)
}

// Which of a page's copies README.md says is in its best home.
pub fn Exports.best_placed(self, merged: Folders, copies: [SourceLink]) -> Size {
  best = copies.find_min_by(each => {
    path = @merged_path(merged, each.folder)
    neighbors = @links.filter(link => @merged_path(merged, link.folder) == path)
    (
      @is_in_trash(each.folder),
      -path.count(name => name.is_subject()),
      path.count(name => name is :misc | :unfiled | :also_unfiled),
      path.is_empty(),
      Set.of(neighbors.map(link => link.seen.page)).size,
    )
  })

  best else panic("a page has a copy")
}

// The steps that write the first export.
pub fn first_steps(steps: [Step]) -> [Step] { steps[..steps.find(:next_export) else steps.size] }

// Which of a page's copies stays with --keep-first, given the first export alone.
pub fn Exports.staying(self, merged: Folders, page: Page) -> Size? {
  copies = @copies_of(page)
  if copies.is_empty() { return none }

  best = @best_placed(merged, copies)
  on_toolbar = copies.find_where(each => {
    @folders[each.folder].path.last() == :toolbar
      and @is_in_trash(each.folder) == @is_in_trash(copies[best].folder)
  })

  on_toolbar else best
}
