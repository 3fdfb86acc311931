// Helpers that run the steps of a merge without main, and look into its result.
import ./bookmarks { Details, Entry, Item, Tree }
import ./collection { Collection }
import ./plan { Plan, make_plan }
import ./reader { read_tree }
import ./sketches { sketch, tree }
import ./writer { write_tree }

// The exports are named 1.html, 2.html and so on.
pub fn collect_trees(exports: [Tree]) -> Collection {
  var found = Collection()
  for at, export in exports { found.add("{at + 1}.html", export) }
  found
}

pub fn collect_html(exports: [Text]) -> Collection {
  collect_trees(exports.map(html => read_tree(html)))
}

pub fn collect(sketches: [Str]) -> Collection {
  collect_trees(sketches.map(text => Tree { entries: tree(text) }))
}

// Merges sketches into a sketch.
pub fn merged(exports: [Str], keep_first: Bool = false, sort: Bool = false) -> Text {
  sketch(make_plan(collect(exports), keep_first, sort).entries)
}

pub fn kept(exports: [Str]) -> Text { merged(exports, keep_first: true) }

// The tree that's read from the file that this plan saves.
pub fn read_back(plan: Plan) -> List<Entry> { read_tree(write_tree(plan.entries)).entries }

// An item, and the folders that it's in, from the top down.
pub data Placed { item: Item, folders: List<Details> }

pub fn placed_items(entries: [Entry]) -> List<Placed> {
  var placed = List<Placed>(), folders = List<Details>()
  for entry in entries {
    folders.truncate(entry.depth)
    placed.push(Placed { item: entry.item, folders })
    if entry.item is :folder(details) { folders.push(details) }
  }

  placed
}
