// Tries the rules in NOTES.md and README.md on generated exports, from the HTML that's read to the
// HTML that's written.
import ./bookmarks { Tree }
import ./generated { Page, Step, exports_of, folded, links_to, seconds_of }
import ./merges { collect_trees, read_back }
import ./plan { make_plan }

test "each page is in the result once, with its earliest date" (steps: List<Step>) {
  exports = exports_of(steps)
  plan = make_plan(exports.collect())
  saved = read_back(plan)
  expect saved == plan.entries

  for page in Page.all {
    copies = exports.copies_of(page)
    earliest = copies.filter_map(each => each.seen.day).min().map(day => seconds_of(day)) else 0
    expected: List<Int> = if copies.is_empty() { [] } else { [earliest] }
    expect links_to(page, saved).map(each => each.link.details.added else 0) == expected
  }
}

test "a link has the most useful title and the cleanest address that it had" (steps: List<Step>) {
  exports = exports_of(steps)
  entries = make_plan(exports.collect()).entries
  for page in Page.all {
    for each in links_to(page, entries) {
      expected = folded(exports.copies_of(page))
      expect each.link.details.title == expected.title.text
      expect each.link.address.written == expected.address()
    }
  }
}

test "a link ends in a folder that it was in" (steps: List<Step>) {
  exports = exports_of(steps)
  entries = make_plan(exports.collect()).entries
  for page in Page.all {
    for each in links_to(page, entries) {
      made_from = (each.folders.last()?.description else "0").lines()
      expect exports.copies_of(page).any(source => made_from.has("{source.folder}"))
    }
  }
}

test "a link ends in the most specific of its folders" (steps: List<Step>) {
  exports = exports_of(steps)
  plan = make_plan(exports.collect())
  for page in Page.all {
    for each in links_to(page, plan.entries) {
      copies = exports.copies_of(page)
      home = copies[exports.best_placed(plan.folders, copies)].folder
      expect each.folders.map(folder => folder.title).join("/")
        == exports.merged_path(plan.folders, home).map(name => name.title).join("/")
    }
  }
}

test "merging the result with itself changes nothing" (steps: List<Step>) {
  entries = make_plan(exports_of(steps).collect()).entries
  expect make_plan(collect_trees([Tree { entries }, Tree { entries }])).entries == entries
}
