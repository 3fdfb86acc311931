// Tries the rules in NOTES.md on generated exports, from the HTML that's read to the HTML that's
// written.
import ./bookmarks { Entry }
import ./collection { Collection }
import ./plan { make_plan }
import ./reader { read_tree }
import ./report
import ./sketches { tree }
import ./writer { write_tree }

// There are few pages and names, so that exports often overlap.
type Page = a | b | c | d | e
type Day = Int where 1 <= it <= 5

table Spelling | prefix: Str | suffix: Str {
  plain        | ""          | ""
  dotted       | "./"        | ""
  tracked      | ""          | "?utm_source=x"
}

table Name | word: Str {
  work     | "Work["
  home     | "Home["
  tax      | "Tax["
  misc     | "Misc["
  toolbar  | "*Bar["
}

data Sighting { page: Page, spelling: Spelling, day: Day? }
type Step = add(List<Sighting>) | open(Name, List<Sighting>) | close | next_export

fn sightings_in(step: Step) -> List<Sighting> {
  match step {
    :add(sightings) | :open(_, sightings) => sightings
    :close | :next_export => []
  }
}

fn exports_of(steps: [Step]) -> Collection {
  var sketches: List<Text> = [""], depth = 0
  for step in steps {
    if step is :next_export {
      sketches.push("")
      depth = 0
    }

    edit text = sketches[sketches.size - 1]
    if step is :open(name, _) {
      text.add(" {name.word}")
      depth += 1
    } else if step is :close and depth > 0 {
      text.add(" ]")
      depth -= 1
    }

    for each in sightings_in(step) {
      text.add(" {each.spelling.prefix}{each.page.name}{each.spelling.suffix}")
      if each.day is some(day) { text.add("@{day}") }
      text.add("|{each.page.name}")
    }
  }

  var found = Collection()
  for text in sketches { found.add("export", read_tree(write_tree(tree(text)))) }
  found
}

// Each link's title names its page.
fn dates_of(page: Page, entries: [Entry]) -> List<Int> {
  entries.flat_map(entry => match entry.item {
    :link(link) if link.details.title == page.name => [link.details.added else 0]
    else => List<Int>()
  })
}

test "each page is in the result once, with its earliest date" (steps: List<Step>) {
  entries = make_plan(exports_of(steps)).entries
  read_back = read_tree(write_tree(entries))
  expect read_back == entries

  for page in Page.all {
    seen = steps.flat_map(step => sightings_in(step)).filter(each => each.page == page)
    earliest = seen.filter_map(each => each.day).min() else 0
    expected: List<Int> = if seen.is_empty() { [] } else { [earliest] }
    expect dates_of(page, read_back) == expected
  }
}

test "the report has a line for each copy that was folded away" (steps: List<Step>) {
  found = exports_of(steps)
  text = report.describe(found, make_plan(found))
  for page in Page.all {
    seen = steps.flat_map(step => sightings_in(step)).count(each => each.page == page)
    folded = text.lines()
      .count(line => line.starts_with("    folded ") and line.contains("\"{page.name}\""))
    expect folded == max(seen - 1, 0)
  }
}

test "merging the result with itself changes nothing" (steps: List<Step>) {
  entries = make_plan(exports_of(steps)).entries
  var again = Collection()
  for name in ["first", "second"] { again.add(name, entries) }
  expect make_plan(again).entries == entries
}
