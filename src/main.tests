// These tests run the real main on a simulated machine.
import server/scenarios {
  CommandResult, check_all_or_nothing, read_file, run_command, start_command, write_file,
}
import ./sketches { html, list_of, tree }

// Runs a scene on a machine that has the program and no exports.
pub fn with_program(scene: fn()) { scenarios.run(main, autostart: false, scene) }

pub fn saved_tree(name: Str) -> Tree { reader.read_tree(read_file(name) else "") }

const laptop = "Food[ a@200|Pie b ] c"
const desktop = "Food[ Pies[ a?gclid=1@100 ] b ]"
const merged = "Food[ b Pies[ a@100|Pie ] ] c"

fn with_exports(scene: fn()) {
  scenarios.run(
    main,
    autostart: false,
    files: [("laptop", html(laptop)), ("desktop", html(desktop))],
    scene,
  )
}

fn failure(message: Str) -> CommandResult {
  CommandResult { exit_code: 1, stderr: "bookmark-merger: {message}\n" }
}

test "exports are merged into one file, with a report" with scenarios {
  with_exports(() => {
    stdout = """
      Read 5 links from 2 exports, kept 3, and folded away 2 duplicates.

      Duplicates:
        http://x.org/a "Pie" (1970-01-01) is now in /Food/Pies
          folded laptop:/Food: http://x.org/a "Pie" (1970-01-01)
          kept   desktop:/Food/Pies: http://x.org/a?gclid=1 "" (1970-01-01)
        http://x.org/b "" (no date) is now in /Food
          kept   laptop:/Food: http://x.org/b "" (no date)
          folded desktop:/Food: http://x.org/b "" (no date)

      """
    expect run_command("laptop desktop --out all") == CommandResult { stdout }
    expect read_file("all") == html(merged)
  })
}

test "with --keep-first, the other exports don't move a link" with scenarios {
  with_exports(() => {
    stdout = """
      Read 5 links from 2 exports, kept 3, and folded away 2 duplicates.

      Folders left out because everything in them moved:
        /Food/Pies

      Duplicates:
        http://x.org/a "Pie" (1970-01-01) is now in /Food
          kept   laptop:/Food: http://x.org/a "Pie" (1970-01-01)
          folded desktop:/Food/Pies: http://x.org/a?gclid=1 "" (1970-01-01)
        http://x.org/b "" (no date) is now in /Food
          kept   laptop:/Food: http://x.org/b "" (no date)
          folded desktop:/Food: http://x.org/b "" (no date)

      """
    expect run_command("laptop desktop --out all --keep-first") == CommandResult { stdout }
    expect read_file("all") == html("Food[ a@100|Pie b ] c")
    expect run_command("--help").stdout.contains("--keep-first")
  })
}

test "with --sort, the saved file is in another order, and the report is the same" with scenarios {
  with_exports(() => {
    expect run_command("laptop desktop -o sorted --sort") == run_command("laptop desktop -o all")
    expect read_file("sorted") == html("Food[ Pies[ a@100|Pie ] b ] c")
    expect run_command("--help").stdout.contains("--sort")
  })
}

test "nothing is saved if an export can't be read" with scenarios {
  with_exports(() => {
    write_file("json", "\{}")
    write_file("latin", concat(["<DL>caf", [0xe9]]))
    write_file("cut", "<DL>\n<A HREF=")
    expect run_command("laptop gone -o all") == failure("gone: no such file or folder")
    expect run_command("laptop json -o all") == failure("json: this isn't an HTML bookmark export")
    expect run_command("laptop latin -o all")
      == failure("latin: this isn't UTF-8, or in an encoding that it declares")
    expect run_command("laptop cut -o all")
      == failure("cut: line 2: a tag is cut off, is garbled or has a stray quote")
    expect read_file("all") is none
  })
}

test "a title that opens a comment can't hide the links after it" with scenarios {
  with_program(() => {
    write_file(
      "odd",
      """
        <DL><DT><A HREF="https://x.org/a">What <!-- means</A>
        <DT><A HREF="https://x.org/b">B</A>
        <DT><A HREF="https://x.org/c">x --> y</A></DL>
        """,
    )
    expect run_command("odd -o all")
      == failure("odd: line 1: a comment hides some of the bookmarks")
    expect read_file("all") is none
  })
}

test "a file is only overwritten on request, and an export never is" with scenarios {
  with_exports(() => {
    write_file("all", "precious")
    expect run_command("laptop -o all")
      == failure("all already exists; add --replace to overwrite it")
    expect read_file("all") == "precious"

    expect run_command("laptop desktop -o ./desktop --replace")
      == failure("desktop is an export, so it can't be the output")
    expect read_file("desktop") == html(desktop)

    expect run_command("laptop desktop -o all --replace").exit_code == 0
    expect read_file("all") == html(merged)
  })
}

test "whatever fails, the output is the old file or the whole new one" with scenarios {
  with_exports(() => {
    write_file("all", "old")
    check_all_or_nothing("laptop desktop -o all --replace")
  })
}

test "the exports and the output both have to be named" with scenarios {
  with_exports(() => {
    expect run_command(each("laptop", "--out all")).exit_code == 2
  })
}

test "the check before saving notices a file that differs from the plan" {
  expect reads_back(html("F[ a@1 ] b"), tree("F[ a@1 ] b"))
  expect not reads_back(
    each(html("F[ a@1 b ]"), html("F[ a@2 ] b"), html("F[ a@1 ]"), ""),
    tree("F[ a@1 ] b"),
  )
}

test "a report that can't be delivered is a failure" with scenarios {
  with_exports(() => {
    process = start_command("laptop desktop -o all")
    process.close_output()
    expect process.wait_for_exit(1m) == 1
    expect read_file("all") == html(merged)
  })
}

test "a link keeps its first keyword, and the report has the others" with scenarios {
  with_program(() => {
    exports = [
      ("a", `SHORTCUTURL="w"`, ""),
      ("b", `SHORTCUTURL="wiki"`, `SHORTCUTURL="m"`),
      ("c", `SHORTCUTURL="wiki"`, `SHORTCUTURL="m"`),
      ("d", `SHORTCUTURL="W"`, `SHORTCUTURL=""`),
    ]
    for (name, wiki, maps) in exports {
      write_file(name, list_of([
        "<A HREF='https://wiki.example/?q=%s' {wiki}>Wiki</A>",
        "<A HREF='https://maps.example/?q=%s' {maps}>Maps</A>",
      ]))
    }

    outcome = run_command("a b c d -o all")
    expect outcome.exit_code == 0
    expect outcome.stdout.cut_text("\n\nDuplicates:\n").0 == """
      Read 8 links from 4 exports, kept 2, and folded away 6 duplicates.

      Keywords dropped:
        https://wiki.example/?q=%s keeps "w" and loses "wiki"
        https://wiki.example/?q=%s keeps "w" and loses "W"
      """
  })
}

test "a second keyword in the same tag is reported too" with scenarios {
  with_program(() => {
    write_file("odd", list_of([`<A HREF="a" SHORTCUTURL="w" SHORTCUTURL="q&amp;a">A</A>`]))
    expect run_command("odd -o all").stdout.ends_with("  a keeps \"w\" and loses \"q&a\"\n")
  })
}

test "a description that a later one has all of is left out" with scenarios {
  with_program(() => {
    write_file("new", list_of(["<A HREF=a>A</A><DD>one"]))
    write_file("old", list_of(["<A HREF=a>A</A><DD>one\ntwo"]))
    expect run_command("new old -o all").exit_code == 0
    expect (read_file("all") else "").contains("<DD>one&#10;two\n")
  })
}

test "a keyword keeps the address and the form data that it searches with" with scenarios {
  with_program(() => {
    write_file("new.html", list_of([
      `<A HREF="https://find.example/?q=%25s">Search</A>`,
      `<A HREF="https://words.example/find" SHORTCUTURL="d">Dictionary</A>`,
      `<A HREF="https://maps.example/go" SHORTCUTURL="m">Maps</A>`,
      `<A HREF="javascript:go(&#x27;%25s&#x27;)">Go</A>`,
      `<A HREF="https://shop.example/?q=%25s" SHORTCUTURL="a">Shop</A>`,
    ]))
    write_file("old.html", list_of([
      `<A HREF="https://find.example/?q=%s&amp;utm_source=ff" SHORTCUTURL="s">Search</A>`,
      `<A HREF="https://words.example/find" SHORTCUTURL="t" POST_DATA="mode=t&amp;q=%s">Thesaurus</A>`,
      `<A HREF="https://maps.example/go" SHORTCUTURL="m" POST_DATA="q=%s">Maps</A>`,
      `<A HREF="javascript:go(&#x27;%s&#x27;)" SHORTCUTURL="g">Go</A>`,
      `<A HREF="https://shop.example/?q=%s" SHORTCUTURL="b">Shop</A>`,
    ]))
    stdout = """
      Read 10 links from 2 exports, kept 5, and folded away 5 duplicates.

      Keywords dropped:
        https://words.example/find keeps "d" and loses "t"
        https://shop.example/?q=%25s keeps "a" and loses "b"

      Duplicates:
        https://find.example/?q=%s&utm_source=ff "Search" (no date) is now in /
          kept   new.html:/: https://find.example/?q=%25s "Search" (no date)
          folded old.html:/: https://find.example/?q=%s&utm_source=ff "Search" (no date)
        https://words.example/find "Dictionary" (no date) is now in /
          kept   new.html:/: https://words.example/find "Dictionary" (no date)
          folded old.html:/: https://words.example/find "Thesaurus" (no date)
        https://maps.example/go "Maps" (no date) is now in /
          kept   new.html:/: https://maps.example/go "Maps" (no date)
          folded old.html:/: https://maps.example/go "Maps" (no date)
        javascript:go('%s') "Go" (no date) is now in /
          kept   new.html:/: javascript:go('%25s') "Go" (no date)
          folded old.html:/: javascript:go('%s') "Go" (no date)
        https://shop.example/?q=%25s "Shop" (no date) is now in /
          kept   new.html:/: https://shop.example/?q=%25s "Shop" (no date)
          folded old.html:/: https://shop.example/?q=%s "Shop" (no date)

      """
    expect run_command("new.html old.html --out merged.html") == CommandResult { stdout }
    expect saved_tree("merged.html") == reader.read_tree(list_of([
      `<A HREF="https://find.example/?q=%s&amp;utm_source=ff" SHORTCUTURL="s">Search</A>`,
      `<A HREF="https://words.example/find" SHORTCUTURL="d">Dictionary</A>`,
      `<A HREF="https://maps.example/go" SHORTCUTURL="m" POST_DATA="q=%s">Maps</A>`,
      `<A HREF="javascript:go('%s')" SHORTCUTURL="g">Go</A>`,
      `<A HREF="https://shop.example/?q=%25s" SHORTCUTURL="a">Shop</A>`,
    ]))
  })
}

test "a live bookmark keeps the feed that goes with its title, and the report has the others"
    with scenarios {
  with_program(() => {
    (news, blog) = ("https://news.example/", "https://blog.example/")
    write_file("new.html", list_of([
      "<A HREF='{news}' FEEDURL='{news}world.xml' SHORTCUTURL='n'>World news</A>",
      "<A HREF='{news}' FEEDURL='{news}football.xml'>Football results</A>",
      "<A HREF='{blog}'>A blog about bread</A>",
    ]))
    write_file("old.html", list_of([
      "<A HREF='{news}' FEEDURL='{news}world.xml' SHORTCUTURL='news'>World news</A>",
      "<A HREF='{blog}' FEEDURL='{blog}posts.xml'>Posts</A>",
      "<A HREF='{blog}' FEEDURL='{blog}comments.xml'>Comments</A>",
    ]))
    stdout = """
      Read 6 links from 2 exports, kept 2, and folded away 4 duplicates.

      Keywords dropped:
        https://news.example/ keeps "n" and loses "news"

      Feeds dropped:
        https://news.example/ keeps "https://news.example/football.xml" and loses "https://news.example/world.xml"
        https://blog.example/ keeps "https://blog.example/posts.xml" and loses "https://blog.example/comments.xml"

      Duplicates:
        https://news.example/ "Football results" (no date) is now in /
          kept   new.html:/: https://news.example/ "World news" (no date)
          folded new.html:/: https://news.example/ "Football results" (no date)
          folded old.html:/: https://news.example/ "World news" (no date)
        https://blog.example/ "A blog about bread" (no date) is now in /
          kept   new.html:/: https://blog.example/ "A blog about bread" (no date)
          folded old.html:/: https://blog.example/ "Posts" (no date)
          folded old.html:/: https://blog.example/ "Comments" (no date)

      """
    expect run_command("new.html old.html --out merged.html") == CommandResult { stdout }
    expect saved_tree("merged.html") == reader.read_tree(list_of([
      "<A HREF='{news}' FEEDURL='{news}football.xml' SHORTCUTURL='n'>Football results</A>",
      "<A HREF='{blog}' FEEDURL='{blog}posts.xml'>A blog about bread</A>",
    ]))
  })
}

test "a description keeps its words and its lines, whatever markup it has" with scenarios {
  with_program(() => {
    write_file("new.html", list_of([
      `<A HREF=a>A</A><DD>See <a href="https://b.example/">this</a> first. Code 4711.`,
      "<A HREF=c>C</A><DD>above<hr>below",
      "<A HREF=d>D</A><DD>Serves 4<p>2 eggs</p><p>Flour</p>",
      "<A HREF=e>E</A><DD>Serves 4&#13;2 eggs",
      "<A HREF=f>F</A><DD>Serves 4\r2 eggs",
      "<A HREF=g>G</A><DD>Serves 4<DD>2 eggs",
    ]))
    stdout = "Read 7 links from 1 export, kept 7, and folded away 0 duplicates.\n"
    expect run_command("new.html --out merged.html") == CommandResult { stdout }
    expect saved_tree("merged.html") == reader.read_tree(list_of([
      "<A HREF=a>A</A><DD>See this first. Code 4711.",
      `<A HREF="https://b.example/">this</A>`,
      "<A HREF=c>C</A><DD>above\nbelow",
      "<A HREF=d>D</A><DD>Serves 4\n2 eggs\nFlour",
      "<A HREF=e>E</A><DD>Serves 4\n2 eggs",
      "<A HREF=f>F</A><DD>Serves 4\n2 eggs",
      "<A HREF=g>G</A><DD>Serves 4\n2 eggs",
    ]))
  })
}
