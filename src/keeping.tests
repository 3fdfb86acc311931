import ./bookmarks { Item, Tree }
import ./generated { Page, Step, exports_of, first_steps, folded, page_of, seconds_of }
import ./merges { collect, collect_trees, kept, placed_items, read_back }
import ./plan { make_plan }
import ./sketches { tree }

test "the first export's items come first, in their order, and what's added follows" {
  expect kept(["a Work[ b Tax[ c ] d ] e", "f Work[ New[ i ] h Tax[ g d c ] a ] Old[ e ]"])
    == "a Work[ b Tax[ c g ] d New[ i ] h ] e f"
}

test "a link stays with the best of its copies in the first export, whose folders all stay" {
  (exports, expected) = each(
    (["Food[ a ] *Bar[ a ]", "Food[ Pies[ a ] ]"], "Food[ ] Bar[ a ]"),
    (["*Bar[ a b a ]", "*Bar[ b a ]"], "Bar[ a b ]"),
    // A folder on the toolbar isn't the toolbar.
    (["*Bar[ Food[ a ] ] Food[ Pies[ a ] ]", "a"], "Bar[ Food[ ] ] Food[ Pies[ a ] ]"),
    (["a Misc[ a b ] Food[ b ]", "Food[ a ]"], "a Misc[ ] Food[ b ]"),
    // A toolbar that has been deleted doesn't win.
    (["Trash[ *Bar[ a ] ] Misc[ a ]", "Trash[ a ]"], "Trash[ Bar[ ] ] Misc[ a ]"),
    // The others don't count towards a folder's size.
    (["Tax[ a b c ] Bills[ a b ]", "Bills[ d e ]"], "Tax[ c ] Bills[ a b d e ]"),
    // Nor do their marks count.
    (["Bar[ a ] Food[ Pies[ a ] ]", "*Bar[ ]"], "Bar[ ] Food[ Pies[ a ] ]"),
    (["Loose[ a ] Food[ a b ]", "~Loose[ ]"], "Loose[ a ] Food[ b ]"),
    // Folders are matched as they are without the option.
    (["Work[ a ] b WORK[ c ]", "Work[ d ]"], "Work[ a c d ] b"),
    (["Cooking[ a b ]", "Home[ Recipes[ c b a ] ]"], "Cooking[ a b c ]"),
    (["", "a Food[ a ]"], "Food[ a ]"),
  )
  expect kept(exports) == expected
}

test "a link has its own copy's title, unless that says nothing and isn't on the toolbar" {
  (first, expected) = each(
    ("a|Pie", "a|Pie"),
    ("a|Longer_one F[ a|Pie ]", "F[ a|Pie ]"),
    ("a", "a|Apple_pie"),
    ("a|Untitled", "a|Apple_pie"),
    ("a|x.org/a", "a|Apple_pie"),
    ("a|http://y.org/", "a|Apple_pie"),
    ("*Bar[ F[ a ] ]", "*Bar[ F[ a|Apple_pie ] ]"),
    ("*Bar[ a ]", "*Bar[ a ]"),
    ("*Bar[ a|Home ] a|Pie", "*Bar[ a|Home ]"),
    ("*Bar[ a|x.org ]", "*Bar[ a|x.org ]"),
  )
  expect make_plan(collect([first, "a|Apple_pie"]), keep_first: true).entries == tree(expected)
}

test "the copy that stays is the first export's own choice, and only gives its title" (
  steps: List<Step>,
) {
  (first, exports) = (exports_of(first_steps(steps)), exports_of(steps))
  own_folders = merge_folders(first.collect())
  for choice in make_plan(exports.collect(), keep_first: true).choices {
    page = page_of(choice.link)
    var expected = folded(exports.copies_of(page))
    if first.staying(own_folders, page) is some(at) {
      expect choice.kept == at
      own = first.copies_of(page)[at]
      is_on_toolbar = first.folders[own.folder].path.last() == :toolbar
      if is_on_toolbar or own.seen.title is not :blank | :placeholder | :address {
        expected.title = own.seen.title
      }
    }

    expect choice.link.details.title == expected.title.text
    expect choice.link.address.written == expected.address()
    expect choice.link.details.added == expected.day.map(day => seconds_of(day))
  }
}

// A folder goes by the number that it was first written with, and a link by its page.
fn name_of(item: Item) -> Text {
  match item {
    :folder(details) => "{details.title} {details.description.lines()[0]}"
    :link(link) => "{page_of(link).name}"
  }
}

// The path of every folder and link, in order.
fn saved_outline(steps: [Step]) -> List<Text> {
  plan = make_plan(exports_of(steps).collect(), keep_first: true)
  placed_items(read_back(plan)).map(each => {
    names = each.folders.map(folder => name_of(:folder(folder))) + [name_of(each.item)]
    "/{names.join("/")}"
  })
}

fn lines_in(folder: Str, lines: [Text]) -> List<Text> {
  lines.filter(line => line.cut_last('/').0 == folder)
}

test "no other export moves or reorders anything that the first has" (
  first: List<Step>,
  others: List<Step>,
) {
  alone = saved_outline(first_steps(first))
  together = saved_outline(first_steps(first) + [Step.next_export] + others)
  for folder in alone + [""] {
    expect lines_in(folder, together).starts_with(lines_in(folder, alone))
  }
}

test "with no duplicates in it, the first export is saved as it is" (steps: List<Step>) {
  entries = make_plan(exports_of(steps).collect()).entries
  expect make_plan(collect_trees([Tree { entries }]), keep_first: true).entries == entries
}

test "each of the first export's folders is saved, and each page once" (steps: List<Step>) {
  exports = exports_of(steps)
  entries = make_plan(exports.collect(), keep_first: true).entries
  for number in 1..exports_of(first_steps(steps)).folders.size {
    expect entries.any(entry => {
      entry.item is :folder(details) and details.description.lines().has("{number}")
    })
  }

  for page in Page.all {
    expect entries.count(entry => entry.item is :link(link) and page_of(link) == page)
      == min(exports.copies_of(page).size, 1)
  }
}
