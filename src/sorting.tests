import server/scenarios { CommandResult, read_file, run_command, write_file }
import ./addresses { Address }
import ./bookmarks { Details, Link }
import ./generated { exports_of }
import ./main { with_program }
import ./merges { merged, placed_items, read_back }
import ./plan { make_plan }
import ./report { describe }
import ./sketches { html, sketch, tree }

fn sorted(text: Str) -> Text { sketch(sort_tree(tree(text))) }

test "subfolders come before links, at every level, and take their contents with them" {
  expect sorted("1|b Z[ 2|b Y[ 3|b 4|a ] 5|a X[ ] ] 6|a W[ 7|c ]")
    == "W[ 7 ] Z[ X[ ] Y[ 4 3 ] 5 2 ] 6 1"
}

test "titles are compared by Unicode number, in small letters" {
  (first, second) = each(
    ("apple", "Banana"),
    ("Part", "Part_10"),
    ("Part_10", "Part_9"),
    ("a_z", "ab"),
    ("^", "A"),  // This sign is between the capitals and the small letters.
    ("Zucchini", "Éclair"),
    ("Zucchini", "E\u{301}clair"),
    ("éa", "Éb"),
    ("ß", "st"),
    ("\u{ff5e}", "\u{1f600}"),  // UTF-16 would have these the other way round.
    ("Untitled", "Zoo"),
    ("\u{10ffff}", ""),
    ("z", "\u{a0}"),
  )
  expect sorted(each("1|{first} 2|{second}", "2|{second} 1|{first}")) == "1 2"
  expect sorted("{second}[ 2 ] {first}[ 1 ]") == sketch(tree("{first}[ 1 ] {second}[ 2 ]"))
}

test "titles that would name one folder tie, and stay in the order that they had" {
  (one, other) = each(
    ("notes", "NOTES"),
    ("Straße", "STRASSE"),
    ("ΟΔΟΣ", "οδος"),
    ("é", "E\u{301}"),
    ("a", "\u{a0}a"),
    ("", "\u{a0}"),
  )
  expect sorted("2|{one} 3|{other} 1|{one}") == "2 3 1"
}

expect sorted("1|a [ 2 ] Z[ ]") == "Z[ ] [ 2 ] 1"
expect sorted("") == ""

test "only what's directly on the toolbar stays as it was" {
  (before, after) = each(
    ("Z[ ] *Bar[ 1|b Y[ 2|b 3|a ] 4 X[ ] 5|a ] A[ ]", "A[ ] Bar[ 1 Y[ 3 2 ] 4 X[ ] 5 ] Z[ ]"),
    ("F[ 1|b *Bar[ 2|b 3|a ] 4|a G[ 5|b 6|a ] ]", "F[ Bar[ 2 3 ] G[ 6 5 ] 4 1 ]"),
    ("Bookmarks_bar[ 1|b 2|a ]", "Bookmarks_bar[ 2 1 ]"),
    ("~Other[ 1|b 2|a ]", "Other[ 2 1 ]"),
  )
  expect sorted(before) == after
}

// Each title has the position that README.md's rules for --sort give it.
table Title | text: Str | position: Int {
  sign      | "_"       | 1
  small     | "part"    | 2
  capitals  | "PART"    | 2
  ten       | "Part 10" | 3
  nine      | "part 9"  | 4
  last      | "Zoo"     | 5
  accented  | "Éclair"  | 6
  blank     | ""        | 7
}

type Step = add(Title) | open(Title) | open_toolbar(Title) | close

// Each item has its step's number as its description, so that no two are equal.
data Node { item: Item, title: Title, is_toolbar: Bool = false, children: List<Node> = [] }

// Reads one folder's items, from the step at `at` to the one that closes it.
fn nodes_of(steps: [Step], edit at: Int, is_top: Bool = false) -> List<Node> {
  var nodes = List<Node>()
  while steps.get(at) is some(step) {
    at += 1
    match step {
      :add(title) => {
        details = Details { title: title.text, description: "{at}" }
        nodes.push(Node { item: :link(Link { address: Address("a"), details }), title })
      }
      :open(title) | :open_toolbar(title) => {
        is_toolbar = step is :open_toolbar(_)
        var details = Details { title: title.text, description: "{at}" }
        if is_toolbar { details.attributes.push(("personal_toolbar_folder", "true")) }
        children = nodes_of(steps, edit at)
        nodes.push(Node { item: :folder(details), title, is_toolbar, children })
      }
      :close => if not is_top { break }
    }
  }

  nodes
}

// Subfolders and then links, with each position's items picked out in turn.
fn in_title_order(nodes: [Node]) -> List<Node> {
  var ordered = List<Node>()
  for are_links in [false, true] {
    for position in 1..=Title.blank.position {
      ordered += nodes.filter(node => {
        (node.item is :link(_)) == are_links and node.title.position == position
      })
    }
  }

  ordered
}

fn entries_of(nodes: [Node], depth: Size, sort: Bool) -> List<Entry> {
  var entries = List<Entry>()
  for node in nodes {
    children = if sort and not node.is_toolbar {
      in_title_order(node.children)
    } else {
      copy node.children
    }

    entries.push(Entry { depth, item: node.item })
    entries += entries_of(children, depth + 1, sort)
  }

  entries
}

test "any tree is sorted as a plain model says" (steps: List<Step>) {
  var at = 0
  nodes = nodes_of(steps, edit at, is_top: true)
  expect sort_tree(entries_of(nodes, 0, sort: false))
    == entries_of(in_title_order(nodes), 0, sort: true)
}

test "a merge is sorted by the titles and the toolbar that are saved" {
  (exports, expected) = each(
    (["1|Pie 2|Untitled 3", "3|Jam 2|Apples"], "2 3 1"),
    (["Bar[ 1|Pie 2|Jam ]", "*Bar[ 3|Apples ]"], "Bar[ 1 2 3 ]"),
    (["Misc[ 3|Jam ] Tarts[ 1 2 ]", "Cakes[ 1 2 ]"], "Misc[ 3 ] Tarts[ 1 2 ]"),
  )
  expect merged(exports, keep_first: each(false, true), sort: true) == expected
}

test "a link that follows the rest is sorted in among them" {
  exports = ["Food[ 1|B 2|D 3|E 4|F ]", "Old[ 1|B 2|D 5|C ]"]
  expect merged(exports, keep_first: true, sort: true) == "Food[ 1 5 2 3 4 ]"
}

test "sorting a merge changes nothing but order" (steps: List<generated.Step>, keep_first: Bool) {
  found = exports_of(steps).collect()
  (usual, plan) = (make_plan(found, keep_first), make_plan(found, keep_first, sort: true))
  expect describe(found, plan) == describe(found, usual)

  saved = placed_items(read_back(plan))
  expect saved.size == usual.entries.size
  for item in placed_items(usual.entries) { expect saved.count(each => each == item) == 1 }
}

test "a jumble of two exports is only sorted with --sort, and has one report" with scenarios {
  with_program(() => {
    write_file("new.html", html("""
      weather|Weather Work[ wiki|wiki pay|Payroll ] cooking[ soup@1600000000|Soup
      pasta|pasta_bake ] bank|Bank
      """))
    write_file("old.html", html("""
      Cooking[ soup@1400000000|Leek_soup pie|Apple_pie Baking[ scones|Scones bread|Bread ] ]
      Travel[ rail|Trains ] news|news
      """))
    stdout = """
      Read 12 links from 2 exports, kept 11, and folded away 1 duplicate.

      Duplicates:
        http://x.org/soup "Leek soup" (2014-05-13) is now in /cooking
          kept   new.html:/cooking: http://x.org/soup "Soup" (2020-09-13)
          folded old.html:/Cooking: http://x.org/soup "Leek soup" (2014-05-13)

      """
    expect run_command("new.html old.html --out sorted.html --sort") == CommandResult { stdout }
    expect read_file("sorted.html") == html("""
      cooking[ Baking[ bread|Bread scones|Scones ] pie|Apple_pie soup@1400000000|Leek_soup
      pasta|pasta_bake ] Travel[ rail|Trains ] Work[ pay|Payroll wiki|wiki ] bank|Bank news|news
      weather|Weather
      """)

    expect run_command("new.html old.html --out usual.html") == CommandResult { stdout }
    expect read_file("usual.html") == html("""
      weather|Weather Work[ wiki|wiki pay|Payroll ] cooking[ soup@1400000000|Leek_soup
      pasta|pasta_bake pie|Apple_pie Baking[ scones|Scones bread|Bread ] ] bank|Bank
      Travel[ rail|Trains ] news|news
      """)
  })
}

// Merges this file into an empty export, so that "Links added" shows the file's order.
fn links_listed_from(name: Str) -> Text {
  write_file("empty.html", html(""))
  outcome = run_command("empty.html {name} --keep-first --out listed.html")
  expect outcome.exit_code == 0
  outcome.stdout.cut_text("\n\nLinks added:\n").1 else ""
}

test "with --sort, ties and the toolbar keep their order, and no title goes last" with scenarios {
  with_program(() => {
    // A sketch would turn the underscore into a space.
    one = html("""
      Reading[ blank-b eclair|Éclair 9|Part_9 notes-b|notes zucchini|Zucchini 10|Part_10
      notes-a|NOTES part|Part blank-a under|draft ] *Bookmarks_bar[ mail|Mail Tools[ timer|Timer
      calc|Calculator ] maps cal|Calendar ] Art[ art|Gallery ]
      """)
    write_file("one.html", one.replace(">draft<", ">_draft<"))
    write_file("two.html", html("*Bookmarks_Toolbar[ atlas|Atlas ] Reading[ notes-0|Notes ]"))
    stdout = "Read 18 links from 2 exports, kept 18, and folded away 0 duplicates.\n"
    expect run_command("one.html two.html --out merged.html --sort") == CommandResult { stdout }
    expect links_listed_from("merged.html") == """
        http://x.org/art "Gallery" (no date) is now in /Art
        http://x.org/mail "Mail" (no date) is now in /Bookmarks bar
        http://x.org/calc "Calculator" (no date) is now in /Bookmarks bar/Tools
        http://x.org/timer "Timer" (no date) is now in /Bookmarks bar/Tools
        http://x.org/maps "" (no date) is now in /Bookmarks bar
        http://x.org/cal "Calendar" (no date) is now in /Bookmarks bar
        http://x.org/atlas "Atlas" (no date) is now in /Bookmarks bar
        http://x.org/under "_draft" (no date) is now in /Reading
        http://x.org/notes-b "notes" (no date) is now in /Reading
        http://x.org/notes-a "NOTES" (no date) is now in /Reading
        http://x.org/notes-0 "Notes" (no date) is now in /Reading
        http://x.org/part "Part" (no date) is now in /Reading
        http://x.org/10 "Part 10" (no date) is now in /Reading
        http://x.org/9 "Part 9" (no date) is now in /Reading
        http://x.org/zucchini "Zucchini" (no date) is now in /Reading
        http://x.org/eclair "Éclair" (no date) is now in /Reading
        http://x.org/blank-b "" (no date) is now in /Reading
        http://x.org/blank-a "" (no date) is now in /Reading

      """
  })
}

test "with --keep-first and --sort, what's added is sorted in among my own" with scenarios {
  with_program(() => {
    write_file("new.html", html("""
      *Bookmarks_bar[ mail|Mail cal|Calendar ] Work[ wiki@1600000000|Wiki expenses|Expenses
      Tax[ return|Tax_return ] ]
      """))
    write_file("old.html", html("""
      *Bookmarks_bar[ atlas|Atlas ] Work[ pay|Payroll wiki@1400000000|All_about_our_wiki
      Clients[ acme|Acme ] ] Garden[ seeds|Seeds ]
      """))
    stdout = """
      Read 10 links from 2 exports, kept 9, and folded away 1 duplicate.

      Links added:
        http://x.org/atlas "Atlas" (no date) is now in /Bookmarks bar
        http://x.org/pay "Payroll" (no date) is now in /Work
        http://x.org/acme "Acme" (no date) is now in /Work/Clients
        http://x.org/seeds "Seeds" (no date) is now in /Garden

      Duplicates:
        http://x.org/wiki "Wiki" (2014-05-13) is now in /Work
          kept   new.html:/Work: http://x.org/wiki "Wiki" (2020-09-13)
          folded old.html:/Work: http://x.org/wiki "All about our wiki" (2014-05-13)

      """
    expect run_command("new.html old.html --out merged.html --keep-first --sort")
      == CommandResult { stdout }
    expect read_file("merged.html") == html("""
      *Bookmarks_bar[ mail|Mail cal|Calendar atlas|Atlas ] Garden[ seeds|Seeds ] Work[
      Clients[ acme|Acme ] Tax[ return|Tax_return ] expenses|Expenses pay|Payroll
      wiki@1400000000|Wiki ]
      """)
  })
}
