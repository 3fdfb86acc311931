// A link that's in use is never saved in the trash.
import server/scenarios { CommandResult, read_file, run_command, write_file }
import ./generated { Page, Step, exports_of, links_to }
import ./main { with_program }
import ./merges { merged, read_back }
import ./plan { make_plan }
import ./sketches { html }

test "a marked folder that's in the trash doesn't take the one that's in use with it" {
  mark = each("*", "~")
  expect merged(["Trash[ {mark}Old[ a ] ]", "{mark}New[ b ]"]) == "Trash[ Old[ a ] ] New[ b ]"
  expect merged(["{mark}New[ b ]", "Trash[ {mark}Old[ a ] ]"]) == "New[ b ] Trash[ Old[ a ] ]"
  expect merged(["{mark}Trash[ a ]", "{mark}New[ b ]"]) == "Trash[ a ] New[ b ]"
}

test "a link is saved in the trash just if all the copies that count are there" (
  first: List<Step>,
  others: List<Step>,
) {
  exports = exports_of(first + [Step.next_export] + others)
  found = exports.collect()
  for keep_first in [false, true] {
    saved = read_back(make_plan(found, keep_first))
    for page in Page.all {
      copies = exports.copies_of(page)
      own = copies.filter(each => each.export == 0)
      counted = if keep_first and not own.is_empty() { own } else { copies }
      for each in links_to(page, saved) {
        expect each.folders.any(folder => folder.title == "Trash")
          == counted.all(source => exports.is_in_trash(source.folder))
      }
    }
  }
}

test "a link that's in use isn't saved in an older export's trash" with scenarios {
  with_program(() => {
    write_file("new.html", html("""
      Work[ wiki@1600000000|Wiki pay@1600000000|Payroll cal@1600000000|Calendar ]
      bank@1600000000|Bank
      """))
    write_file("old.html", html("""
      TRASH[ wiki@1400000000|Wiki gone@1400000000|Gone Money[ bank@1400000000|Bank ] ]
      """))
    stdout = """
      Read 7 links from 2 exports, kept 5, and folded away 2 duplicates.

      Folders left out because everything in them moved:
        /TRASH/Money

      Duplicates:
        http://x.org/wiki "Wiki" (2014-05-13) is now in /Work
          kept   new.html:/Work: http://x.org/wiki "Wiki" (2020-09-13)
          folded old.html:/TRASH: http://x.org/wiki "Wiki" (2014-05-13)
        http://x.org/bank "Bank" (2014-05-13) is now in /
          kept   new.html:/: http://x.org/bank "Bank" (2020-09-13)
          folded old.html:/TRASH/Money: http://x.org/bank "Bank" (2014-05-13)

      """
    expect run_command("new.html old.html --out merged.html") == CommandResult { stdout }
    expect read_file("merged.html") == html("""
      Work[ wiki@1400000000|Wiki pay@1600000000|Payroll cal@1600000000|Calendar ]
      bank@1400000000|Bank TRASH[ gone@1400000000|Gone ]
      """)
  })
}

test "the trash isn't paired with the folder that its links came from" with scenarios {
  with_program(() => {
    write_file("new.html", html("Trash[ soup|Soup pie|Pie stew|Stew ]"))
    write_file("old.html", html("Recipes[ soup|Soup pie|Pie stew|Stew bread|Bread ]"))
    stdout = """
      Read 7 links from 2 exports, kept 4, and folded away 3 duplicates.

      Folders left out because everything in them moved:
        /Trash

      Duplicates:
        http://x.org/soup "Soup" (no date) is now in /Recipes
          folded new.html:/Trash: http://x.org/soup "Soup" (no date)
          kept   old.html:/Recipes: http://x.org/soup "Soup" (no date)
        http://x.org/pie "Pie" (no date) is now in /Recipes
          folded new.html:/Trash: http://x.org/pie "Pie" (no date)
          kept   old.html:/Recipes: http://x.org/pie "Pie" (no date)
        http://x.org/stew "Stew" (no date) is now in /Recipes
          folded new.html:/Trash: http://x.org/stew "Stew" (no date)
          kept   old.html:/Recipes: http://x.org/stew "Stew" (no date)

      """
    expect run_command("new.html old.html --out merged.html") == CommandResult { stdout }
    expect read_file("merged.html") == read_file("old.html")
  })
}

test "with --keep-first, only what I've deleted stays in my trash, and nothing follows it"
    with scenarios {
  with_program(() => {
    write_file("new.html", html("""
      Work[ wiki|Wiki pay|Payroll cal|Calendar hr|Leave ] Trash[ wiki|Wiki soup|Soup pie|Pie ]
      """))
    write_file("old.html", html("""
      Recipes[ soup|Soup pie|Pie bread|Bread ] Home[ Trash[ pay|Payroll cal|Calendar gone|Gone ] ]
      """))
    stdout = """
      Read 13 links from 2 exports, kept 8, and folded away 5 duplicates.

      Links added:
        http://x.org/bread "Bread" (no date) is now in /Recipes
        http://x.org/gone "Gone" (no date) is now in /Home/Trash

      Duplicates:
        http://x.org/wiki "Wiki" (no date) is now in /Work
          kept   new.html:/Work: http://x.org/wiki "Wiki" (no date)
          folded new.html:/Trash: http://x.org/wiki "Wiki" (no date)
        http://x.org/pay "Payroll" (no date) is now in /Work
          kept   new.html:/Work: http://x.org/pay "Payroll" (no date)
          folded old.html:/Home/Trash: http://x.org/pay "Payroll" (no date)
        http://x.org/cal "Calendar" (no date) is now in /Work
          kept   new.html:/Work: http://x.org/cal "Calendar" (no date)
          folded old.html:/Home/Trash: http://x.org/cal "Calendar" (no date)
        http://x.org/soup "Soup" (no date) is now in /Trash
          kept   new.html:/Trash: http://x.org/soup "Soup" (no date)
          folded old.html:/Recipes: http://x.org/soup "Soup" (no date)
        http://x.org/pie "Pie" (no date) is now in /Trash
          kept   new.html:/Trash: http://x.org/pie "Pie" (no date)
          folded old.html:/Recipes: http://x.org/pie "Pie" (no date)

      """
    expect run_command("new.html old.html --out merged.html --keep-first")
      == CommandResult { stdout }
  })
}

test "the links in a folder's trash count when that folder is paired" with scenarios {
  with_program(() => {
    write_file("new.html", html("""
      Home[ Trash[ soup|Soup pie|Pie stew|Stew ] ] Trash[ *Old_bar[ mail|Mail ] ]
      """))
    write_file("old.html", html("""
      Recipes[ soup|Soup pie|Pie stew|Stew bread|Bread ] *Bookmarks_bar[ mail|Mail ]
      """))
    stdout = """
      Read 9 links from 2 exports, kept 5, and folded away 4 duplicates.

      Folders paired by their contents:
        new.html:/Home and old.html:/Recipes share 3 of 4 links

      Folders left out because everything in them moved:
        /Home/Trash
        /Trash
        /Trash/Old bar

      Duplicates:
        http://x.org/soup "Soup" (no date) is now in /Home
          folded new.html:/Home/Trash: http://x.org/soup "Soup" (no date)
          kept   old.html:/Recipes: http://x.org/soup "Soup" (no date)
        http://x.org/pie "Pie" (no date) is now in /Home
          folded new.html:/Home/Trash: http://x.org/pie "Pie" (no date)
          kept   old.html:/Recipes: http://x.org/pie "Pie" (no date)
        http://x.org/stew "Stew" (no date) is now in /Home
          folded new.html:/Home/Trash: http://x.org/stew "Stew" (no date)
          kept   old.html:/Recipes: http://x.org/stew "Stew" (no date)
        http://x.org/mail "Mail" (no date) is now in /Bookmarks bar
          folded new.html:/Trash/Old bar: http://x.org/mail "Mail" (no date)
          kept   old.html:/Bookmarks bar: http://x.org/mail "Mail" (no date)

      """
    expect run_command("new.html old.html --out merged.html") == CommandResult { stdout }
  })
}
