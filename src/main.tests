// These tests run the real main on a simulated machine, to see what it saves and what it refuses.
// Whole runs that are about one rule of the merge are with that rule's other tests.
import server/scenarios {
  CommandResult, check_all_or_nothing, read_file, run_command, start_command, write_file,
}
import ./sketches { html, tree }

// Runs a scene on a machine that has the program and no exports.
pub fn with_program(scene: fn()) { scenarios.run(main, autostart: false, scene) }

pub fn saved_tree(name: Str) -> Tree { reader.read_tree(read_file(name) else "") }

const laptop = "Food[ a@200|Pie b ] c"
const desktop = "Food[ Pies[ a?gclid=1@100 ] b ]"
const merged = "Food[ b Pies[ a@100|Pie ] ] c"

fn with_exports(scene: fn()) {
  scenarios.run(
    main,
    autostart: false,
    files: [("laptop", html(laptop)), ("desktop", html(desktop))],
    scene,
  )
}

fn failure(message: Str) -> CommandResult {
  CommandResult { exit_code: 1, stderr: "bookmark-merger: {message}\n" }
}

test "exports are merged into one file, with a report" with scenarios {
  with_exports(() => {
    stdout = """
      Read 5 links from 2 exports, kept 3, and folded away 2 duplicates.

      Duplicates:
        http://x.org/a "Pie" (1970-01-01) is now in /Food/Pies
          folded laptop:/Food: http://x.org/a "Pie" (1970-01-01)
          kept   desktop:/Food/Pies: http://x.org/a?gclid=1 "" (1970-01-01)
        http://x.org/b "" (no date) is now in /Food
          kept   laptop:/Food: http://x.org/b "" (no date)
          folded desktop:/Food: http://x.org/b "" (no date)

      """
    expect run_command("laptop desktop --out all") == CommandResult { stdout }
    expect read_file("all") == html(merged)
  })
}

test "with --keep-first, the other exports don't move a link" with scenarios {
  with_exports(() => {
    stdout = """
      Read 5 links from 2 exports, kept 3, and folded away 2 duplicates.

      Folders left out because everything in them moved:
        /Food/Pies

      Duplicates:
        http://x.org/a "Pie" (1970-01-01) is now in /Food
          kept   laptop:/Food: http://x.org/a "Pie" (1970-01-01)
          folded desktop:/Food/Pies: http://x.org/a?gclid=1 "" (1970-01-01)
        http://x.org/b "" (no date) is now in /Food
          kept   laptop:/Food: http://x.org/b "" (no date)
          folded desktop:/Food: http://x.org/b "" (no date)

      """
    expect run_command("laptop desktop --out all --keep-first") == CommandResult { stdout }
    expect read_file("all") == html("Food[ a@100|Pie b ] c")
    expect run_command("--help").stdout.contains("--keep-first")
  })
}

test "with --sort, the saved file is in another order, and the report is the same" with scenarios {
  with_exports(() => {
    expect run_command("laptop desktop -o sorted --sort") == run_command("laptop desktop -o all")
    expect read_file("sorted") == html("Food[ Pies[ a@100|Pie ] b ] c")
    expect run_command("--help").stdout.contains("--sort")
  })
}

test "nothing is saved if an export can't be read" with scenarios {
  with_exports(() => {
    write_file("json", "\{}")
    write_file("latin", concat(["<DL>caf", [0xe9]]))
    write_file("cut", "<DL>\n<A HREF=")
    expect run_command("laptop gone -o all") == failure("gone: no such file or folder")
    expect run_command("laptop json -o all") == failure("json: this isn't an HTML bookmark export")
    expect run_command("laptop latin -o all")
      == failure("latin: this isn't UTF-8, or in an encoding that it declares")
    expect run_command("laptop cut -o all")
      == failure("cut: line 2: a tag is cut off, is garbled or has a stray quote")
    expect read_file("all") is none
  })
}

test "a title that opens a comment can't hide the links after it" with scenarios {
  with_program(() => {
    write_file(
      "odd",
      """
        <DL><DT><A HREF="https://x.org/a">What <!-- means</A>
        <DT><A HREF="https://x.org/b">B</A>
        <DT><A HREF="https://x.org/c">x --> y</A></DL>
        """,
    )
    expect run_command("odd -o all")
      == failure("odd: line 1: a comment hides some of the bookmarks")
    expect read_file("all") is none
  })
}

test "a file is only overwritten on request, and an export never is" with scenarios {
  with_exports(() => {
    write_file("all", "precious")
    expect run_command("laptop -o all")
      == failure("all already exists; add --replace to overwrite it")
    expect read_file("all") == "precious"

    expect run_command("laptop desktop -o ./desktop --replace")
      == failure("desktop is an export, so it can't be the output")
    expect read_file("desktop") == html(desktop)

    expect run_command("laptop desktop -o all --replace").exit_code == 0
    expect read_file("all") == html(merged)
  })
}

fn all_files() -> Map<Text, List<u8>> { scenarios.main_host().edit_disk(disk => copy disk.files) }

test "a run that's refused creates no file and changes none" with scenarios {
  with_program(() => {
    write_file("new.html", html("1@1600000000|Page_1"))
    write_file("old.html", html("2|Page_2 3|Page_3").replace(`/2">`, "/2>"))
    write_file("precious.html", "precious\n")
    (command, message) = each(
      (
        "new.html --out precious.html",
        "precious.html already exists; add --replace to overwrite it",
      ),
      ("new.html --out ./new.html --replace", "new.html is an export, so it can't be the output"),
      (
        "new.html old.html --out merged.html",
        "old.html: line 6: a tag is cut off, is garbled or has a stray quote",
      ),
    )
    before = all_files()
    expect run_command(command) == failure(message)
    expect all_files() == before
  })
}

test "whatever fails, the output is the old file or the whole new one" with scenarios {
  with_exports(() => {
    write_file("all", "old")
    check_all_or_nothing("laptop desktop -o all --replace")
  })
}

test "the exports and the output both have to be named" with scenarios {
  with_exports(() => {
    expect run_command(each("laptop", "--out all")).exit_code == 2
  })
}

test "the check before saving notices a file that differs from the plan" {
  expect reads_back(html("F[ a@1 ] b"), tree("F[ a@1 ] b"))
  expect not reads_back(
    each(html("F[ a@1 b ]"), html("F[ a@2 ] b"), html("F[ a@1 ]"), ""),
    tree("F[ a@1 ] b"),
  )
}

test "a report that can't be delivered is a failure" with scenarios {
  with_exports(() => {
    process = start_command("laptop desktop -o all")
    process.close_output()
    expect process.wait_for_exit(1m) == 1
    expect read_file("all") == html(merged)
  })
}
