import ./addresses { Address }
import ./bookmarks { Details, Link }
import ./generated { exports_of }
import ./merges { merged, placed_items, read_back }
import ./plan { make_plan }
import ./report { describe }
import ./sketches { sketch, tree }

fn sorted(text: Str) -> Text { sketch(sort_tree(tree(text))) }

test "subfolders come before links, at every level, and take their contents with them" {
  expect sorted("1|b Z[ 2|b Y[ 3|b 4|a ] 5|a X[ ] ] 6|a W[ 7|c ]")
    == "W[ 7 ] Z[ X[ ] Y[ 4 3 ] 5 2 ] 6 1"
}

test "titles are compared by Unicode number, in small letters" {
  (first, second) = each(
    ("apple", "Banana"),
    ("Part", "Part_10"),
    ("Part_10", "Part_9"),
    ("a_z", "ab"),
    ("^", "A"),  // This sign is between the capitals and the small letters.
    ("Zucchini", "Éclair"),
    ("Zucchini", "E\u{301}clair"),
    ("éa", "Éb"),
    ("ß", "st"),
    ("\u{ff5e}", "\u{1f600}"),  // UTF-16 would have these the other way round.
    ("Untitled", "Zoo"),
    ("\u{10ffff}", ""),
    ("z", "\u{a0}"),
  )
  expect sorted(each("1|{first} 2|{second}", "2|{second} 1|{first}")) == "1 2"
  expect sorted("{second}[ 2 ] {first}[ 1 ]") == sketch(tree("{first}[ 1 ] {second}[ 2 ]"))
}

test "titles that would name one folder tie, and stay in the order that they had" {
  (one, other) = each(
    ("notes", "NOTES"),
    ("Straße", "STRASSE"),
    ("ΟΔΟΣ", "οδος"),
    ("é", "E\u{301}"),
    ("a", "\u{a0}a"),
    ("", "\u{a0}"),
  )
  expect sorted("2|{one} 3|{other} 1|{one}") == "2 3 1"
}

expect sorted("1|a [ 2 ] Z[ ]") == "Z[ ] [ 2 ] 1"
expect sorted("") == ""

test "only what's directly on the toolbar stays as it was" {
  (before, after) = each(
    ("Z[ ] *Bar[ 1|b Y[ 2|b 3|a ] 4 X[ ] 5|a ] A[ ]", "A[ ] Bar[ 1 Y[ 3 2 ] 4 X[ ] 5 ] Z[ ]"),
    ("F[ 1|b *Bar[ 2|b 3|a ] 4|a G[ 5|b 6|a ] ]", "F[ Bar[ 2 3 ] G[ 6 5 ] 4 1 ]"),
    ("Bookmarks_bar[ 1|b 2|a ]", "Bookmarks_bar[ 2 1 ]"),
    ("~Other[ 1|b 2|a ]", "Other[ 2 1 ]"),
  )
  expect sorted(before) == after
}

// Each title has the position that README.md's rules for --sort give it.
table Title | text: Str | position: Int {
  sign      | "_"       | 1
  small     | "part"    | 2
  capitals  | "PART"    | 2
  ten       | "Part 10" | 3
  nine      | "part 9"  | 4
  last      | "Zoo"     | 5
  accented  | "Éclair"  | 6
  blank     | ""        | 7
}

type Step = add(Title) | open(Title) | open_toolbar(Title) | close

// Each item has its step's number as its description, so that no two are equal.
data Node { item: Item, title: Title, is_toolbar: Bool = false, children: List<Node> = [] }

// Reads one folder's items, from the step at `at` to the one that closes it.
fn nodes_of(steps: [Step], edit at: Int, is_top: Bool = false) -> List<Node> {
  var nodes = List<Node>()
  while steps.get(at) is some(step) {
    at += 1
    match step {
      :add(title) => {
        details = Details { title: title.text, description: "{at}" }
        nodes.push(Node { item: :link(Link { address: Address("a"), details }), title })
      }
      :open(title) | :open_toolbar(title) => {
        is_toolbar = step is :open_toolbar(_)
        var details = Details { title: title.text, description: "{at}" }
        if is_toolbar { details.attributes["personal_toolbar_folder"] = "true" }
        children = nodes_of(steps, edit at)
        nodes.push(Node { item: :folder(details), title, is_toolbar, children })
      }
      :close => if not is_top { break }
    }
  }

  nodes
}

// Subfolders and then links, with each position's items picked out in turn.
fn in_title_order(nodes: [Node]) -> List<Node> {
  var ordered = List<Node>()
  for are_links in [false, true] {
    for position in 1..=Title.blank.position {
      ordered += nodes.filter(node => {
        (node.item is :link(_)) == are_links and node.title.position == position
      })
    }
  }

  ordered
}

fn entries_of(nodes: [Node], depth: Size, sort: Bool) -> List<Entry> {
  var entries = List<Entry>()
  for node in nodes {
    children = if sort and not node.is_toolbar {
      in_title_order(node.children)
    } else {
      copy node.children
    }

    entries.push(Entry { depth, item: node.item })
    entries += entries_of(children, depth + 1, sort)
  }

  entries
}

test "any tree is sorted as a plain model says" (steps: List<Step>) {
  var at = 0
  nodes = nodes_of(steps, edit at, is_top: true)
  expect sort_tree(entries_of(nodes, 0, sort: false))
    == entries_of(in_title_order(nodes), 0, sort: true)
}

test "a merge is sorted by the titles and the toolbar that are saved" {
  (exports, expected) = each(
    (["1|Pie 2|Untitled 3", "3|Jam 2|Apples"], "2 3 1"),
    (["Bar[ 1|Pie 2|Jam ]", "*Bar[ 3|Apples ]"], "Bar[ 1 2 3 ]"),
    (["Misc[ 3|Jam ] Tarts[ 1 2 ]", "Cakes[ 1 2 ]"], "Misc[ 3 ] Tarts[ 1 2 ]"),
  )
  expect merged(exports, keep_first: each(false, true), sort: true) == expected
}

test "a link that follows the rest is sorted in among them" {
  exports = ["Food[ 1|B 2|D 3|E 4|F ]", "Old[ 1|B 2|D 5|C ]"]
  expect merged(exports, keep_first: true, sort: true) == "Food[ 1 5 2 3 4 ]"
}

test "sorting a merge changes nothing but order" (steps: List<generated.Step>, keep_first: Bool) {
  found = exports_of(steps).collect()
  (usual, plan) = (make_plan(found, keep_first), make_plan(found, keep_first, sort: true))
  expect describe(found, plan) == describe(found, usual)

  saved = placed_items(read_back(plan))
  expect saved.size == usual.entries.size
  for item in placed_items(usual.entries) { expect saved.count(each => each == item) == 1 }
}
