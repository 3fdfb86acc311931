// Tries the rules in NOTES.md and README.md on generated exports, from the HTML that's read to the
// HTML that's written.
import random
import ./bookmarks { Tree }
import ./generated { Page, Step, exports_of, folded, links_to, seconds_of }
import ./merges { collect_html, collect_trees, read_back }
import ./plan { make_plan }
import ./reader { read_tree }
import ./report
import ./writer { write_tree }

test "each page is in the result once, with its earliest date" (steps: List<Step>) {
  exports = exports_of(steps)
  plan = make_plan(exports.collect())
  saved = read_back(plan)
  expect saved == plan.entries

  for page in Page.all {
    copies = exports.copies_of(page)
    earliest = copies.filter_map(each => each.seen.day).min().map(day => seconds_of(day)) else 0
    expected: List<Int> = if copies.is_empty() { [] } else { [earliest] }
    expect links_to(page, saved).map(each => each.link.details.added else 0) == expected
  }
}

test "a link has the most useful title and the cleanest address that it had" (steps: List<Step>) {
  exports = exports_of(steps)
  entries = make_plan(exports.collect()).entries
  for page in Page.all {
    for each in links_to(page, entries) {
      expected = folded(exports.copies_of(page))
      expect each.link.details.title == expected.title.text
      expect each.link.address.written == expected.address()
    }
  }
}

test "a link ends in a folder that it was in" (steps: List<Step>) {
  exports = exports_of(steps)
  entries = make_plan(exports.collect()).entries
  for page in Page.all {
    for each in links_to(page, entries) {
      made_from = (each.folders.last()?.description else "0").lines()
      expect exports.copies_of(page).any(source => made_from.has("{source.folder}"))
    }
  }
}

test "a link ends in the most specific of its folders" (steps: List<Step>) {
  exports = exports_of(steps)
  plan = make_plan(exports.collect())
  for page in Page.all {
    for each in links_to(page, plan.entries) {
      copies = exports.copies_of(page)
      home = copies[exports.best_placed(plan.folders, copies)].folder
      expect each.folders.map(folder => folder.title).join("/")
        == exports.merged_path(plan.folders, home).map(name => name.title).join("/")
    }
  }
}

test "the report has a line for each copy that was folded away" (steps: List<Step>) {
  exports = exports_of(steps)
  found = exports.collect()
  text = report.describe(found, make_plan(found))
  for page in Page.all {
    count = text.lines().count(line => {
      line.starts_with("    folded ")
        and (line.contains("x.org/{page.name}") or line.contains("x.org/./{page.name}"))
    })

    expect count == max(exports.copies_of(page).size - 1, 0)
  }
}

test "merging the result with itself changes nothing" (steps: List<Step>) {
  entries = make_plan(exports_of(steps).collect()).entries
  expect make_plan(collect_trees([Tree { entries }, Tree { entries }])).entries == entries
}

table Line | text: Str {
  one      | "one"
  two      | "two"
  start    | "on"
  end      | "wo"
  spaced   | " two "
  blank    | ""
}

type Lines = List<Line> where it.size <= 3
type Descriptions = List<Lines> where 1 <= it.size <= 5

// An export of one link.
fn described_as(lines: [Line]) -> Text {
  "<DL><DT><A HREF=a>A</A><DD>{lines.map(line => line.text).join("\n")}</DL>"
}

fn merged_html(exports: [Text]) -> Text { write_tree(make_plan(collect_html(exports)).entries) }

fn description_in(html: Str) -> Text {
  tree = read_tree(html)
  :link(link) = tree.entries[0].item else panic("the export has one link")
  link.details.description
}

fn has_lines_in_a_row(whole: Str, part: Str) -> Bool {
  lines = whole.lines()
  for at in 0..lines.size {
    if lines[at..].starts_with(part.lines()) { return true }
  }

  false
}

test "a description is left out just if another has all of its lines in a row" (
  descriptions: Descriptions,
) {
  exports = descriptions.map(lines => described_as(lines))
  texts = exports.map(html => description_in(html))
  var kept = List<Text>()
  for at, text in texts {
    is_in_another = texts.any(other => other != text and has_lines_in_a_row(other, text))
    if text != "" and not texts[..at].has(text) and not is_in_another { kept.push(text) }
  }

  expect description_in(merged_html(exports)) == kept.join("\n")
}

test "merging the result with its exports, in any order, changes no description" (
  descriptions: Descriptions,
  seed: u64,
) {
  var exports = descriptions.map(lines => described_as(lines)), rng = random.new(seed)
  merged = merged_html(exports)
  exports.push(merged)
  rng.shuffle(edit exports)
  expect description_in(merged_html(exports)) == description_in(merged)
}
