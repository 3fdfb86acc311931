import server/scenarios { CommandResult, read_file, run_command, write_file }
import ./main { with_program }
import ./merges { collect, kept }
import ./plan { make_plan }
import ./sketches { html }

// Too large to be paired with any of the old folders below.
const grown = "1 2 3 4 5 6 7 8"

test "added links follow if at least two, and more than half, of their folder's stay in one" {
  (old, expected) = each(
    ("Old[ a 1 2 ]", "New[ {grown} a ]"),
    ("Old[ a 1 2 3 b ]", "New[ {grown} a b ]"),
    ("Old[ a 1 ]", "New[ {grown} ] Old[ a ]"),
    ("Old[ a 1 2 b ]", "New[ {grown} ] Old[ a b ]"),
    // Each address counts once, even if its home is elsewhere.
    ("Old[ a 1 1 1 ]", "New[ {grown} ] Old[ a ]"),
    ("Old[ a a a 1 2 ]", "New[ {grown} a ]"),
    ("Old[ a 1 2 b Sub[ b ] ]", "New[ {grown} ] Old[ a Sub[ b ] ]"),
    // Subfolders don't move, and each is judged by itself.
    ("Old[ a 1 2 Sub[ b c ] ]", "New[ {grown} a ] Old[ Sub[ b c ] ]"),
    ("Old[ a Sub[ 1 2 b ] ]", "New[ {grown} b ] Old[ a ]"),
    ("Misc[ Old[ a 1 2 ] ]", "New[ {grown} a ]"),
    // What follows is ordered with the rest of what's added.
    ("Old[ a 1 2 ] New[ b ] Older[ 3 4 c ]", "New[ {grown} a b c ]"),
  )
  expect kept(["New[ {grown} ]", old]) == expected
}

test "an old folder's links are counted across the exports, and by where they stay" {
  expect kept(["New[ {grown} ]", "Old[ 1 a ]", "Old[ 2 ]"]) == "New[ {grown} a ]"
  expect kept(["New[ {grown} ]", "Old[ 1 2 a ]", "Old[ b ]"]) == "New[ {grown} ] Old[ a b ]"
  expect kept(["New[ {grown} ] *Bar[ 1 ]", "Old[ 1 2 a ]"])
    == "New[ 2 3 4 5 6 7 8 ] Bar[ 1 ] Old[ a ]"
}

test "nothing leaves a folder that the first export has" {
  expect kept(["New[ {grown} ] Old[ ]", "Old[ 1 2 a ]"]) == "New[ {grown} ] Old[ a ]"
}

test "neither folder may be the toolbar, a catch-all or the top level" {
  (open, close) = each(("*Bar[ ", " ]"), ("~Loose[ ", " ]"), ("Misc[ ", " ]"), ("", ""))
  shown = open.trim_prefix("*").trim_prefix("~")
  expect kept(["New[ {grown} ]", "{open}1 2 a{close}"]) == "New[ {grown} ] {shown}a{close}"
  expect kept(["{open}{grown}{close}", "Old[ 1 2 a ]"]) == "{shown}{grown}{close} Old[ a ]"
}

test "nothing follows into the trash, out of it or within it" {
  (open, close) = each(("Trash[", "]"), ("Home[ tRASH[ Sub[", "] ] ]"))
  expect kept(["New[ {grown} ]", "{open} 1 2 a {close}"]) == "New[ {grown} ] {open} a {close}"
  expect kept(["{open} {grown} {close}", "Old[ 1 2 a ]"]) == "{open} {grown} {close} Old[ a ]"
  expect kept(["{open} {grown} {close}", "{open} Old[ 1 2 a ] {close}"])
    == "{open} {grown} Old[ a ] {close}"
}

test "nothing follows into a folder that another export marks as the toolbar" {
  expect kept(["Bar[ {grown} ]", "*Bar[ ] Old[ 1 2 a ]"]) == "Bar[ {grown} ] Old[ a ]"
}

table Label | opening: Str | is_subject: Bool {
  v         | "V["         | true
  w         | "W["         | true
  x         | "X["         | true
  y         | "Y["         | true
  z         | "Z["         | true
  misc      | "Misc["      | false
  toolbar   | "*Bar["      | false
  trash     | "Trash["     | false
}

type Start = Int where 0 <= it <= 6
type Length = Int where 2 <= it <= 4
type Stray = a | b | c | d | e | f

// A folder with a run of numbered links, which is three times as long in the first export.
data Run { label: Label, start: Start, length: Length, stray: Stray }
type Runs = [Run; 2]

fn sketch_runs(runs: Runs, growth: Int) -> Text {
  runs
    .map(run => {
      numbers = List.filled_by(growth * run.length, at => "{run.start + at}").join(" ")
      "{run.label.opening} {numbers} {run.stray.name} ]"
    })
    .join(" ")
}

test "added links go to their usual homes, or follow just as a plain model says" (
  exports: [Runs; 3],
) {
  texts = [sketch_runs(exports[0], 3), sketch_runs(exports[1], 1), sketch_runs(exports[2], 1)]
  found = collect(texts.map(text => text[..]))
  (usual, plan) = (make_plan(found), make_plan(found, keep_first: true))
  alone = make_plan(collect([texts[0]]), keep_first: true)
  stays_in = Map.of(alone.choices, choice => (copy choice.link.address.key, choice.folder))
  labels = exports.flat_map(runs => runs.map(run => run.label))

  var expected = List<Move>()
  for from in alone.folders.all.size..usual.folders.all.size {
    sources = usual.folders.all[from].sources
    links = found.links.filter(each => sources.has(each.origin.parent))
    keys = Set.of(links.map(each => copy each.link.address.key))
    has_stray = usual.choices.any(
      choice => choice.folder == from and not stays_in.has(choice.link.address.key)
    )
    for to in 1..alone.folders.all.size {
      shared = keys.count(key => stays_in.get(key) == to)
      are_subjects =
        [sources[0], alone.folders.all[to].sources[0]].all(source => labels[source - 1].is_subject)
      if has_stray and are_subjects and shared >= 2 and shared > keys.size - shared {
        expected.push(Move { from, to, shared, total: keys.size })
      }
    }
  }

  expect plan.moves == expected
  for at, choice in usual.choices {
    home = expected.first_where(move => move.from == choice.folder)?.to else choice.folder
    expect plan.choices[at].folder == (stays_in.get(choice.link.address.key) else home)
  }
}

test "stray links follow the rest, and merging the result again changes nothing" with scenarios {
  with_program(() => {
    write_file("new.html", html("Cooking[ 1|Page_1 2|Page_2 3|Page_3 4|Page_4 5|Page_5 6|Page_6 ]"))
    write_file("old.html", html("""
      Recipes[ 7@1400000000|Page_7 1|Page_1 2|Page_2 3|Page_3 Jam[ 8|Page_8 ] ] Food[ 4|Page_4
      5|Page_5 9|Page_9 ]
      """))
    stdout = """
      Read 14 links from 2 exports, kept 9, and folded away 5 duplicates.

      Folders whose links followed the rest:
        /Recipes to /Cooking, which had 3 of its 4 links
        /Food to /Cooking, which had 2 of its 3 links

      Folders left out because everything in them moved:
        /Food

      Links added:
        http://x.org/7 "Page 7" (2014-05-13) is now in /Cooking
        http://x.org/8 "Page 8" (no date) is now in /Recipes/Jam
        http://x.org/9 "Page 9" (no date) is now in /Cooking

      Duplicates:
        http://x.org/1 "Page 1" (no date) is now in /Cooking
          kept   new.html:/Cooking: http://x.org/1 "Page 1" (no date)
          folded old.html:/Recipes: http://x.org/1 "Page 1" (no date)
        http://x.org/2 "Page 2" (no date) is now in /Cooking
          kept   new.html:/Cooking: http://x.org/2 "Page 2" (no date)
          folded old.html:/Recipes: http://x.org/2 "Page 2" (no date)
        http://x.org/3 "Page 3" (no date) is now in /Cooking
          kept   new.html:/Cooking: http://x.org/3 "Page 3" (no date)
          folded old.html:/Recipes: http://x.org/3 "Page 3" (no date)
        http://x.org/4 "Page 4" (no date) is now in /Cooking
          kept   new.html:/Cooking: http://x.org/4 "Page 4" (no date)
          folded old.html:/Food: http://x.org/4 "Page 4" (no date)
        http://x.org/5 "Page 5" (no date) is now in /Cooking
          kept   new.html:/Cooking: http://x.org/5 "Page 5" (no date)
          folded old.html:/Food: http://x.org/5 "Page 5" (no date)

      """
    expect run_command("new.html old.html --out merged.html --keep-first")
      == CommandResult { stdout }

    again = """
      Read 23 links from 3 exports, kept 9, and folded away 14 duplicates.

      Folders left out because everything in them moved:
        /Food

      Duplicates:
        http://x.org/1 "Page 1" (no date) is now in /Cooking
          kept   merged.html:/Cooking: http://x.org/1 "Page 1" (no date)
          folded new.html:/Cooking: http://x.org/1 "Page 1" (no date)
          folded old.html:/Recipes: http://x.org/1 "Page 1" (no date)
        http://x.org/2 "Page 2" (no date) is now in /Cooking
          kept   merged.html:/Cooking: http://x.org/2 "Page 2" (no date)
          folded new.html:/Cooking: http://x.org/2 "Page 2" (no date)
          folded old.html:/Recipes: http://x.org/2 "Page 2" (no date)
        http://x.org/3 "Page 3" (no date) is now in /Cooking
          kept   merged.html:/Cooking: http://x.org/3 "Page 3" (no date)
          folded new.html:/Cooking: http://x.org/3 "Page 3" (no date)
          folded old.html:/Recipes: http://x.org/3 "Page 3" (no date)
        http://x.org/4 "Page 4" (no date) is now in /Cooking
          kept   merged.html:/Cooking: http://x.org/4 "Page 4" (no date)
          folded new.html:/Cooking: http://x.org/4 "Page 4" (no date)
          folded old.html:/Food: http://x.org/4 "Page 4" (no date)
        http://x.org/5 "Page 5" (no date) is now in /Cooking
          kept   merged.html:/Cooking: http://x.org/5 "Page 5" (no date)
          folded new.html:/Cooking: http://x.org/5 "Page 5" (no date)
          folded old.html:/Food: http://x.org/5 "Page 5" (no date)
        http://x.org/6 "Page 6" (no date) is now in /Cooking
          kept   merged.html:/Cooking: http://x.org/6 "Page 6" (no date)
          folded new.html:/Cooking: http://x.org/6 "Page 6" (no date)
        http://x.org/7 "Page 7" (2014-05-13) is now in /Cooking
          kept   merged.html:/Cooking: http://x.org/7 "Page 7" (2014-05-13)
          folded old.html:/Recipes: http://x.org/7 "Page 7" (2014-05-13)
        http://x.org/9 "Page 9" (no date) is now in /Cooking
          kept   merged.html:/Cooking: http://x.org/9 "Page 9" (no date)
          folded old.html:/Food: http://x.org/9 "Page 9" (no date)
        http://x.org/8 "Page 8" (no date) is now in /Recipes/Jam
          kept   merged.html:/Recipes/Jam: http://x.org/8 "Page 8" (no date)
          folded old.html:/Recipes/Jam: http://x.org/8 "Page 8" (no date)

      """
    expect run_command("merged.html new.html old.html --out again.html --keep-first")
      == CommandResult { stdout: again }
    expect read_file("again.html") == read_file("merged.html")
  })
}

test "no link follows into the toolbar, out of a catch-all or after only half" with scenarios {
  with_program(() => {
    write_file("new.html", html("""
      *Bookmarks_bar[ 1|Page_1 2|Page_2 ] Travel[ 3|Page_3 4|Page_4 5|Page_5 6|Page_6 7|Page_7
      ]
      """))
    write_file("old.html", html("""
      Daily[ 1|Page_1 2|Page_2 8|Page_8 ] Trips[ 3|Page_3 4|Page_4 9|Page_9 10|Page_10 ]
      Imported[ 5|Page_5 6|Page_6 11|Page_11 ]
      """))
    stdout = """
      Read 17 links from 2 exports, kept 11, and folded away 6 duplicates.

      Links added:
        http://x.org/8 "Page 8" (no date) is now in /Daily
        http://x.org/9 "Page 9" (no date) is now in /Trips
        http://x.org/10 "Page 10" (no date) is now in /Trips
        http://x.org/11 "Page 11" (no date) is now in /Imported

      Duplicates:
        http://x.org/1 "Page 1" (no date) is now in /Bookmarks bar
          kept   new.html:/Bookmarks bar: http://x.org/1 "Page 1" (no date)
          folded old.html:/Daily: http://x.org/1 "Page 1" (no date)
        http://x.org/2 "Page 2" (no date) is now in /Bookmarks bar
          kept   new.html:/Bookmarks bar: http://x.org/2 "Page 2" (no date)
          folded old.html:/Daily: http://x.org/2 "Page 2" (no date)
        http://x.org/3 "Page 3" (no date) is now in /Travel
          kept   new.html:/Travel: http://x.org/3 "Page 3" (no date)
          folded old.html:/Trips: http://x.org/3 "Page 3" (no date)
        http://x.org/4 "Page 4" (no date) is now in /Travel
          kept   new.html:/Travel: http://x.org/4 "Page 4" (no date)
          folded old.html:/Trips: http://x.org/4 "Page 4" (no date)
        http://x.org/5 "Page 5" (no date) is now in /Travel
          kept   new.html:/Travel: http://x.org/5 "Page 5" (no date)
          folded old.html:/Imported: http://x.org/5 "Page 5" (no date)
        http://x.org/6 "Page 6" (no date) is now in /Travel
          kept   new.html:/Travel: http://x.org/6 "Page 6" (no date)
          folded old.html:/Imported: http://x.org/6 "Page 6" (no date)

      """
    expect run_command("new.html old.html --out merged.html --keep-first")
      == CommandResult { stdout }
  })
}
