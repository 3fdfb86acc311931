// An export that may be cut off is merged, with a warning.
import server/scenarios { CommandResult, read_file, run_command, write_file }
import ./main { with_program }
import ./sketches { html }

fn cut_off_warning(name: Str) -> Text {
  "bookmark-merger: {name} may be cut off, so links may be missing\n"
}

test "a half-copied export is merged, with a warning" with scenarios {
  with_program(() => {
    write_file("new", html("Work[ a@1600000000|A ]"))
    write_file("old", html("Work[ a@1400000000|A b|B ]").cut_text("</DL>").0)
    stdout = """
      Read 3 links from 2 exports, kept 2, and folded away 1 duplicate.

      Exports that may be cut off:
        old

      Duplicates:
        http://x.org/a "A" (2014-05-13) is now in /Work
          kept   new:/Work: http://x.org/a "A" (2020-09-13)
          folded old:/Work: http://x.org/a "A" (2014-05-13)

      """
    expect run_command("new old -o all") == CommandResult { stdout, stderr: cut_off_warning("old") }
    expect read_file("all") == html("Work[ a@1400000000|A b|B ]")
  })
}

test "an export with no list may be cut off, and a stray end tag closes no later list"
    with scenarios {
  with_program(() => {
    write_file("stub", "<!DOCTYPE NETSCAPE-Bookmark-file-1>\n<H1>Bookmarks</H1>\n")
    write_file("extra", html("a") + "</DL><p>\n")
    write_file("open", `</DL><p><DL><p><DT><A HREF="http://x.org/b">B</A>`)
    write_file("empty", html(""))
    stdout = """
      Read 2 links from 4 exports, kept 2, and folded away 0 duplicates.

      Exports that may be cut off:
        stub
        open

      """
    expect run_command("stub extra open empty -o all")
      == CommandResult { stdout, stderr: cut_off_warning("stub") + cut_off_warning("open") }
  })
}

test "wherever an export is cut, it's refused or merged with a warning" with scenarios {
  with_program(() => {
    whole = html("F[ a@1|A G[ ] ] b")
    for size in 0..=whole.size {
      write_file("part", whole[..size])
      outcome = run_command("part -o all --replace")
      is_in_a_tag = whole[..size].count("<") > whole[..size].count(">")
      if size == 0 or is_in_a_tag {
        expect outcome.exit_code == 1
      } else {
        is_complete = not whole[size..].contains("</DL>")
        expect outcome.exit_code == 0
        expect outcome.stderr == if is_complete { "" } else { cut_off_warning("part") }
        expect outcome.stdout.contains("cut off:\n  part\n") == not is_complete
      }
    }
  })
}

table Markup | html: Str            | bracket: Str {
  list       | "<DL>"               | "("
  folder     | "<DT><H3>F</H3><dl>" | "("
  list_end   | "</DL>"              | ")"
  link       | "<DT><A HREF=a></A>" | ""
}

type RoughExports = List<List<Markup>> where 1 <= it.size <= 4

fn is_unfinished(export: [Markup]) -> Bool {
  var brackets = export.map(each => each.bracket).join("")
  if not brackets.has('(') { return true }
  while brackets.contains("()") { brackets = brackets.replace("()", "") }
  brackets.has('(')
}

test "just the exports with an open list or none are named, in order" (exports: RoughExports)
    with scenarios {
  with_program(() => {
    var names = List<Text>(), unfinished = List<Text>()
    for at, export in exports {
      name = "{9 - at}.html"
      body = export.map(each => each.html).join("")
      write_file(name, "<!DOCTYPE NETSCAPE-Bookmark-file-1>{body}")
      names.push(name)
      if is_unfinished(export) { unfinished.push(name) }
    }

    outcome = run_command("{names.join(" ")} -o all")
    expect outcome.exit_code == 0
    expect outcome.stderr == unfinished.map(name => cut_off_warning(name)).join("")

    first_section = outcome.stdout.split_text("\n\n").get(1) else ""
    listed = first_section.strip_prefix("Exports that may be cut off:") else ""
    expect listed.words().list().join(" ") == unfinished.join(" ")
  })
}
