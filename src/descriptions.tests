// How a description is read, and how those of a link's copies are pooled.
import random
import server/scenarios { CommandResult, read_file, run_command, write_file }
import ./bookmarks { Entry }
import ./main { saved_tree, with_program }
import ./merges { collect_html }
import ./plan { make_plan }
import ./reader { read_tree }
import ./sketches { list_of, sketch }
import ./writer { write_tree }

test "the description of an anchor with no address isn't given to the link before it" {
  entries = read_tree(`<DL><DT><A HREF="a">A</A><DT><A HREF="">Gone</A><DD>Don't use</DL>`).entries
  expect entries == read_tree(`<DL><DT><A HREF="a">A</A></DL>`).entries
}

// Markup around a word of a description, and what a reader sees before and after that word.
table Markup   | open: Str           | close: Str            | before: Str | after: Str {
  plain        | " "                 | ""                    | " "         | ""
  bold         | " <b>"              | "</b>"                | " "         | ""
  link         | " <a href=b>"       | "</a>"                | " "         | ""
  open_link    | " <a href=b>"       | ""                    | " "         | ""
  target       | " <a name=n>"       | "</a>"                | " "         | ""
  no_address   | ` <a href="">`      | "</a>"                | " "         | ""
  line_feed    | "\n"                | ""                    | "\n"        | ""
  raw_cr       | "\r"                | ""                    | "\n"        | ""
  escaped_cr   | "&#13;"             | ""                    | "\n"        | ""
  cr_lf        | "\r\n"              | ""                    | "\n"        | ""
  line_break   | "<br>"              | ""                    | "\n"        | ""
  closed_break | "<br/>"             | ""                    | "\n"        | ""
  end_break    | "</br>"             | ""                    | "\n"        | ""
  rule         | "\n  <HR>\n  "      | ""                    | "\n"        | ""
  second_note  | "\n  <DD>"          | ""                    | "\n"        | ""
  closed_note  | "</DD>\n<DD>"       | ""                    | "\n"        | ""
  paragraph    | "<p>"               | "</p>"                | "\n"        | "\n"
  quotation    | "<div><blockquote>" | "</blockquote></div>" | "\n"        | "\n"
  list_item    | "<ul>\n  <li>"      | "</li>\n</ul>"        | "\n"        | "\n"
  linked_item  | "<li><a href=b>"    | "</a></li>"           | "\n"        | "\n"
  cell         | "<td>"              | "</td>"               | "\n"        | "\n"
  top_heading  | "<h1>"              | "</h1>"               | "\n"        | "\n"
  heading      | "<h3>"              | "</h3>"               | "\n"        | "\n"
  term         | "<dl><dt>"          | "</dt></dl>"          | "\n"        | "\n"
  definition   | "<dl><dd>"          | "</dd></dl>"          | "\n"        | "\n"
}

fn Markup.is_link(self) -> Bool { self is :link | :open_link | :linked_item }

// What may follow a description, with no part in it.
table Sequel  | html: Str {
  nothing     | ""
  row         | "\n<DT><A HREF=c>Next</A><DD>Its own"
  separator   | "\n<HR>\n<DT><A HREF=c>Next</A>"
  folder      | "\n<DT><H3>Next</H3><DL></DL>"
  bare_row    | "</DD><A HREF=c>Next</A><DD>Its own"
  bare_folder | "\n<H3>Next</H3><DD>Its own<DL></DL>"
  list        | "\n<DL><p>\n<DT><A HREF=c>Next</A></DL>"
  bare_list   | "\n<DL><A HREF=c>Next</A></DL>"
  list_end    | "\n</DL>stray"
  note_end    | "</DD>stray"
}

test "a link's description has each of its words, on its own line, and no others" (
  markups: List<Markup>,
  sequel: Sequel,
) {
  // The export's own list makes a folder of the heading before it.
  if sequel is :list | :bare_list and markups.has(:heading) { return }

  var html = "<DL><DT><A HREF=a>A</A>\n<DD>first", expected = "first", pending = ""
  for at, markup in markups {
    html.add("{markup.open}word{at}{markup.close}")
    expected.add("{if pending == "" { markup.before } else { pending }}word{at}")
    pending = markup.after
  }

  links = read_tree(html + sequel.html).entries.filter_map(entry => {
    if entry.item is :link(link) { some(link) } else { none }
  })

  expect links[0].details.description == expected
  inner = links.filter(link => link.address.written == "b")
  expect inner.size == markups.count(markup => markup.is_link())
  expect inner.all(link => link.details.title.starts_with("word"))
  expect inner.all(link => link.details.description == "")
}

fn description_of(entry: Entry) -> Text {
  match entry.item {
    :link(link) => link.details.description
    :folder(details) => details.description
  }
}

test "a description keeps its own blank lines and spaces, except around a block" {
  (html, expected) = each(
    ("a\n\n  b", "a\n\n  b"),
    ("a<br><br>b<br/><br/>c", "a\n\nb\n\nc"),
    ("a\r\rb\r\n\r\nc&#13;&#10;d", "a\n\nb\n\nc\nd"),
    ("a<br>\n<p></p>\n<p> b </p>", "a\nb"),
    ("<b>S</b>erves 4", "Serves 4"),
    ("a</DD><p><DD>b", "a\nb"),
  )
  expect description_of(read_tree("<DL><DT><A HREF=a>A</A><DD>{html}</DL>").entries[0]) == expected
}

test "a folder's description is read in the same way, and a link in it still ends the folder" {
  (html, description, expected) = each(
    ("above<hr>below<p>more\rlast", "above\nbelow\nmore\nlast", "F[ a ]"),
    ("See <a name=n>this</a> first", "See this first", "F[ a ]"),
    ("See <a href=b>this</a> first", "See this first", "F[ ] b a"),
  )
  entries = read_tree("<DL><DT><H3>F</H3><DD>{html}<DL><DT><A HREF=a>A</A></DL></DL>").entries
  expect description_of(entries[0]) == description
  expect sketch(entries) == expected
}

test "a heading in a description is only left out of it if it has a list of bookmarks" {
  (list, description, expected) = each(
    ("<DL><p><DT><A HREF=b>B</A></DL>", "note", "a F[ b ]"),
    ("<dl><dt>eggs<dd>two</dl>", "note\nF\neggs\ntwo", "a F[ ]"),
  )
  entries = read_tree("<DL><DT><A HREF=a>A</A><DD>note<H3>F</H3>{list}</DL>").entries
  expect description_of(entries[0]) == description
  expect sketch(entries) == expected
}

test "a description keeps its words and its lines, whatever markup it has" with scenarios {
  with_program(() => {
    write_file("new.html", list_of([
      `<A HREF=a>A</A><DD>See <a href="https://b.example/">this</a> first. Code 4711.`,
      "<A HREF=c>C</A><DD>above<hr>below",
      "<A HREF=d>D</A><DD>Serves 4<p>2 eggs</p><p>Flour</p>",
      "<A HREF=e>E</A><DD>Serves 4&#13;2 eggs",
      "<A HREF=f>F</A><DD>Serves 4\r2 eggs",
      "<A HREF=g>G</A><DD>Serves 4<DD>2 eggs",
    ]))
    stdout = "Read 7 links from 1 export, kept 7, and folded away 0 duplicates.\n"
    expect run_command("new.html --out merged.html") == CommandResult { stdout }
    expect saved_tree("merged.html") == read_tree(list_of([
      "<A HREF=a>A</A><DD>See this first. Code 4711.",
      `<A HREF="https://b.example/">this</A>`,
      "<A HREF=c>C</A><DD>above\nbelow",
      "<A HREF=d>D</A><DD>Serves 4\n2 eggs\nFlour",
      "<A HREF=e>E</A><DD>Serves 4\n2 eggs",
      "<A HREF=f>F</A><DD>Serves 4\n2 eggs",
      "<A HREF=g>G</A><DD>Serves 4\n2 eggs",
    ]))
  })
}

table Line | text: Str {
  one      | "one"
  two      | "two"
  start    | "on"
  end      | "wo"
  spaced   | " two "
  blank    | ""
}

type Lines = List<Line> where it.size <= 3
type Descriptions = List<Lines> where 1 <= it.size <= 5

// An export of one link.
fn described_as(lines: [Line]) -> Text {
  "<DL><DT><A HREF=a>A</A><DD>{lines.map(line => line.text).join("\n")}</DL>"
}

fn merged_html(exports: [Text]) -> Text { write_tree(make_plan(collect_html(exports)).entries) }

fn description_in(html: Str) -> Text { description_of(read_tree(html).entries[0]) }

fn has_lines_in_a_row(whole: Str, part: Str) -> Bool {
  lines = whole.lines()
  for at in 0..lines.size {
    if lines[at..].starts_with(part.lines()) { return true }
  }

  false
}

test "a description is left out just if another has all of its lines in a row" (
  descriptions: Descriptions,
) {
  exports = descriptions.map(lines => described_as(lines))
  texts = exports.map(html => description_in(html))
  var kept = List<Text>()
  for at, text in texts {
    is_in_another = texts.any(other => other != text and has_lines_in_a_row(other, text))
    if text != "" and not texts[..at].has(text) and not is_in_another { kept.push(text) }
  }

  expect description_in(merged_html(exports)) == kept.join("\n")
}

test "merging the result with its exports, in any order, changes no description" (
  descriptions: Descriptions,
  seed: u64,
) {
  var exports = descriptions.map(lines => described_as(lines)), rng = random.new(seed)
  merged = merged_html(exports)
  exports.push(merged)
  rng.shuffle(edit exports)
  expect description_in(merged_html(exports)) == description_in(merged)
}

test "a description that a later one has all of is left out" with scenarios {
  with_program(() => {
    write_file("new", list_of(["<A HREF=a>A</A><DD>one"]))
    write_file("old", list_of(["<A HREF=a>A</A><DD>one\ntwo"]))
    expect run_command("new old -o all").exit_code == 0
    expect (read_file("all") else "").contains("<DD>one&#10;two\n")
  })
}
