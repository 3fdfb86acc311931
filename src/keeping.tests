import server/scenarios { CommandResult, read_file, run_command, write_file }
import ./bookmarks { Item, Tree }
import ./folders { merge_folders }
import ./generated { Page, Step, exports_of, first_steps, folded, page_of, seconds_of }
import ./main { with_program }
import ./merges { collect, collect_trees, kept, placed_items, read_back }
import ./plan { make_plan }
import ./sketches { html, list_of, tree }

test "the first export's items come first, in their order, and what's added follows" {
  expect kept(["a Work[ b Tax[ c ] d ] e", "f Work[ New[ i ] h Tax[ g d c ] a ] Old[ e ]"])
    == "a Work[ b Tax[ c g ] d New[ i ] h ] e f"
}

test "a link stays with the best of its copies in the first export, whose folders all stay" {
  (exports, expected) = each(
    (["Food[ a ] *Bar[ a ]", "Food[ Pies[ a ] ]"], "Food[ ] Bar[ a ]"),
    (["*Bar[ a b a ]", "*Bar[ b a ]"], "Bar[ a b ]"),
    // A folder on the toolbar isn't the toolbar.
    (["*Bar[ Food[ a ] ] Food[ Pies[ a ] ]", "a"], "Bar[ Food[ ] ] Food[ Pies[ a ] ]"),
    (["a Misc[ a b ] Food[ b ]", "Food[ a ]"], "a Misc[ ] Food[ b ]"),
    // A toolbar that has been deleted doesn't win.
    (["Trash[ *Bar[ a ] ] Misc[ a ]", "Trash[ a ]"], "Trash[ Bar[ ] ] Misc[ a ]"),
    // The others don't count towards a folder's size.
    (["Tax[ a b c ] Bills[ a b ]", "Bills[ d e ]"], "Tax[ c ] Bills[ a b d e ]"),
    // Nor do their marks count.
    (["Bar[ a ] Food[ Pies[ a ] ]", "*Bar[ ]"], "Bar[ ] Food[ Pies[ a ] ]"),
    (["Loose[ a ] Food[ a b ]", "~Loose[ ]"], "Loose[ a ] Food[ b ]"),
    // Folders are matched as they are without the option.
    (["Work[ a ] b WORK[ c ]", "Work[ d ]"], "Work[ a c d ] b"),
    (["Cooking[ a b ]", "Home[ Recipes[ c b a ] ]"], "Cooking[ a b c ]"),
    (["", "a Food[ a ]"], "Food[ a ]"),
  )
  expect kept(exports) == expected
}

test "a link has its own copy's title, unless that says nothing and isn't on the toolbar" {
  (first, expected) = each(
    ("a|Pie", "a|Pie"),
    ("a|Longer_one F[ a|Pie ]", "F[ a|Pie ]"),
    ("a", "a|Apple_pie"),
    ("a|Untitled", "a|Apple_pie"),
    ("a|x.org/a", "a|Apple_pie"),
    ("a|http://y.org/", "a|Apple_pie"),
    ("*Bar[ F[ a ] ]", "*Bar[ F[ a|Apple_pie ] ]"),
    ("*Bar[ a ]", "*Bar[ a ]"),
    ("*Bar[ a|Home ] a|Pie", "*Bar[ a|Home ]"),
    ("*Bar[ a|x.org ]", "*Bar[ a|x.org ]"),
  )
  expect make_plan(collect([first, "a|Apple_pie"]), keep_first: true).entries == tree(expected)
}

test "the copy that stays is the first export's own choice, and only gives its title" (
  steps: List<Step>,
) {
  (first, exports) = (exports_of(first_steps(steps)), exports_of(steps))
  own_folders = merge_folders(first.collect())
  for choice in make_plan(exports.collect(), keep_first: true).choices {
    page = page_of(choice.link)
    var expected = folded(exports.copies_of(page))
    if first.staying(own_folders, page) is some(at) {
      expect choice.kept == at
      own = first.copies_of(page)[at]
      is_on_toolbar = first.folders[own.folder].path.last() == :toolbar
      if is_on_toolbar or own.seen.title is not :blank | :placeholder | :address {
        expected.title = own.seen.title
      }
    }

    expect choice.link.details.title == expected.title.text
    expect choice.link.address.written == expected.address()
    expect choice.link.details.added == expected.day.map(day => seconds_of(day))
  }
}

// A folder goes by the number that it was first written with, and a link by its page.
fn name_of(item: Item) -> Text {
  match item {
    :folder(details) => "{details.title} {details.description.lines()[0]}"
    :link(link) => "{page_of(link).name}"
  }
}

// The path of every folder and link, in order.
fn saved_outline(steps: [Step]) -> List<Text> {
  plan = make_plan(exports_of(steps).collect(), keep_first: true)
  placed_items(read_back(plan)).map(each => {
    names = each.folders.map(folder => name_of(:folder(folder))) + [name_of(each.item)]
    "/{names.join("/")}"
  })
}

fn lines_in(folder: Str, lines: [Text]) -> List<Text> {
  lines.filter(line => line.cut_last('/').0 == folder)
}

test "no other export moves or reorders anything that the first has" (
  first: List<Step>,
  others: List<Step>,
) {
  alone = saved_outline(first_steps(first))
  together = saved_outline(first_steps(first) + [Step.next_export] + others)
  for folder in alone + [""] {
    expect lines_in(folder, together).starts_with(lines_in(folder, alone))
  }
}

test "with no duplicates in it, the first export is saved as it is" (steps: List<Step>) {
  entries = make_plan(exports_of(steps).collect()).entries
  expect make_plan(collect_trees([Tree { entries }]), keep_first: true).entries == entries
}

test "each of the first export's folders is saved, and each page once" (steps: List<Step>) {
  exports = exports_of(steps)
  entries = make_plan(exports.collect(), keep_first: true).entries
  for number in 1..exports_of(first_steps(steps)).folders.size {
    expect entries.any(entry => {
      entry.item is :folder(details) and details.description.lines().has("{number}")
    })
  }

  for page in Page.all {
    expect entries.count(entry => entry.item is :link(link) and page_of(link) == page)
      == min(exports.copies_of(page).size, 1)
  }
}

test "the toolbar and its short titles only stay with --keep-first" with scenarios {
  with_program(() => {
    write_file("new.html", html("""
      *Bookmarks_bar[ mail@1600000000|Mail maps@1600000000 me@1600000000|Home ] Work[
      mail@1600000000|Inbox_-_Example_Mail 1@1600000000|Rota 2@1600000000|Untitled ]
      """))
    write_file("old.html", html("""
      Work[ 3@1400000000|Page_3 Tools[ maps@1400000000|Maps_of_the_world
      me@1400000000|My_own_site 1@1400000000|Rota_for_the_whole_team 2@1400000000|Page_2 ] ]
      """))
    with_option = """
      Read 11 links from 2 exports, kept 6, and folded away 5 duplicates.

      Folders left out because everything in them moved:
        /Work/Tools

      Links added:
        http://x.org/3 "Page 3" (2014-05-13) is now in /Work

      Duplicates:
        http://x.org/mail "Mail" (2020-09-13) is now in /Bookmarks bar
          kept   new.html:/Bookmarks bar: http://x.org/mail "Mail" (2020-09-13)
          folded new.html:/Work: http://x.org/mail "Inbox - Example Mail" (2020-09-13)
        http://x.org/maps "" (2014-05-13) is now in /Bookmarks bar
          kept   new.html:/Bookmarks bar: http://x.org/maps "" (2020-09-13)
          folded old.html:/Work/Tools: http://x.org/maps "Maps of the world" (2014-05-13)
        http://x.org/me "Home" (2014-05-13) is now in /Bookmarks bar
          kept   new.html:/Bookmarks bar: http://x.org/me "Home" (2020-09-13)
          folded old.html:/Work/Tools: http://x.org/me "My own site" (2014-05-13)
        http://x.org/1 "Rota" (2014-05-13) is now in /Work
          kept   new.html:/Work: http://x.org/1 "Rota" (2020-09-13)
          folded old.html:/Work/Tools: http://x.org/1 "Rota for the whole team" (2014-05-13)
        http://x.org/2 "Page 2" (2014-05-13) is now in /Work
          kept   new.html:/Work: http://x.org/2 "Untitled" (2020-09-13)
          folded old.html:/Work/Tools: http://x.org/2 "Page 2" (2014-05-13)

      """
    expect run_command("new.html old.html --out merged.html --keep-first")
      == CommandResult { stdout: with_option }

    without = """
      Read 11 links from 2 exports, kept 6, and folded away 5 duplicates.

      Folders left out because everything in them moved:
        /Bookmarks bar

      Duplicates:
        http://x.org/mail "Inbox - Example Mail" (2020-09-13) is now in /Work
          folded new.html:/Bookmarks bar: http://x.org/mail "Mail" (2020-09-13)
          kept   new.html:/Work: http://x.org/mail "Inbox - Example Mail" (2020-09-13)
        http://x.org/maps "Maps of the world" (2014-05-13) is now in /Work/Tools
          folded new.html:/Bookmarks bar: http://x.org/maps "" (2020-09-13)
          kept   old.html:/Work/Tools: http://x.org/maps "Maps of the world" (2014-05-13)
        http://x.org/me "My own site" (2014-05-13) is now in /Work/Tools
          folded new.html:/Bookmarks bar: http://x.org/me "Home" (2020-09-13)
          kept   old.html:/Work/Tools: http://x.org/me "My own site" (2014-05-13)
        http://x.org/1 "Rota for the whole team" (2014-05-13) is now in /Work/Tools
          folded new.html:/Work: http://x.org/1 "Rota" (2020-09-13)
          kept   old.html:/Work/Tools: http://x.org/1 "Rota for the whole team" (2014-05-13)
        http://x.org/2 "Page 2" (2014-05-13) is now in /Work/Tools
          folded new.html:/Work: http://x.org/2 "Untitled" (2020-09-13)
          kept   old.html:/Work/Tools: http://x.org/2 "Page 2" (2014-05-13)

      """
    expect run_command("new.html old.html --out usual.html") == CommandResult { stdout: without }
  })
}

test "with --keep-first, the first export alone chooses between its folders, and all stay"
    with scenarios {
  with_program(() => {
    write_file("new.html", html("""
      Receipts[ 1|Page_1 2|Page_2 ] Tax[ 1|Page_1 2|Page_2 3|Page_3 ] Later[ 4|Page_4 ] Travel[
      Spain[ 4|Page_4 ] ]
      """))
    write_file("old.html", html("Receipts[ 5|Page_5 6|Page_6 ]"))
    stdout = """
      Read 9 links from 2 exports, kept 6, and folded away 3 duplicates.

      Links added:
        http://x.org/5 "Page 5" (no date) is now in /Receipts
        http://x.org/6 "Page 6" (no date) is now in /Receipts

      Duplicates:
        http://x.org/1 "Page 1" (no date) is now in /Receipts
          kept   new.html:/Receipts: http://x.org/1 "Page 1" (no date)
          folded new.html:/Tax: http://x.org/1 "Page 1" (no date)
        http://x.org/2 "Page 2" (no date) is now in /Receipts
          kept   new.html:/Receipts: http://x.org/2 "Page 2" (no date)
          folded new.html:/Tax: http://x.org/2 "Page 2" (no date)
        http://x.org/4 "Page 4" (no date) is now in /Travel/Spain
          folded new.html:/Later: http://x.org/4 "Page 4" (no date)
          kept   new.html:/Travel/Spain: http://x.org/4 "Page 4" (no date)

      """
    expect run_command("new.html old.html --out merged.html --keep-first")
      == CommandResult { stdout }
    expect read_file("merged.html") == html("""
      Receipts[ 1|Page_1 2|Page_2 5|Page_5 6|Page_6 ] Tax[ 3|Page_3 ] Later[ ]
      Travel[ Spain[ 4|Page_4 ] ]
      """)
  })
}

test "an added link that looks like one of the first export's is still saved" with scenarios {
  with_program(() => {
    write_file("new.html", list_of([
      `<A HREF="https://www.a.example/guide/">Guide</A>`,
      `<A HREF="https://a.example/guide">Guide again</A>`,
      `<A HREF="https://b.example/?q=1" SHORTCUTURL="b">One</A>`,
      `<A HREF="ftp://c.example/pub">Files</A>`,
    ]))
    write_file("old.html", list_of([
      `<A HREF="http://A.example/guide?utm_source=mail">Old guide</A>`,
      `<A HREF="http://b.example/?q=2">Two</A>`,
      `<A HREF="https://b.example/?q=1" SHORTCUTURL="one">One</A>`,
      `<A HREF="ftp://c.example/pub/">Old files</A>`,
      `<A HREF="http://d.example/">D</A>`,
      `<A HREF="https://d.example/">Safe D</A>`,
    ]))
    stdout = """
      Read 10 links from 2 exports, kept 9, and folded away 1 duplicate.

      Links added:
        http://A.example/guide?utm_source=mail "Old guide" (no date) is now in /, and looks like https://www.a.example/guide/
        http://b.example/?q=2 "Two" (no date) is now in /
        ftp://c.example/pub/ "Old files" (no date) is now in /
        http://d.example/ "D" (no date) is now in /
        https://d.example/ "Safe D" (no date) is now in /

      Keywords dropped:
        https://b.example/?q=1 keeps "b" and loses "one"

      Duplicates:
        https://b.example/?q=1 "One" (no date) is now in /
          kept   new.html:/: https://b.example/?q=1 "One" (no date)
          folded old.html:/: https://b.example/?q=1 "One" (no date)

      """
    expect run_command("new.html old.html --out merged.html --keep-first")
      == CommandResult { stdout }
  })
}
