import server/scenarios { CommandResult, run_command, write_file }
import ./attributes { Attribute }
import ./main { with_program }
import ./sketches { list_of, sketch }

const firefox = """
  <!DOCTYPE NETSCAPE-Bookmark-file-1>
  <META HTTP-EQUIV="Content-Type" CONTENT="text/html; charset=UTF-8">
  <TITLE>Bookmarks</TITLE>
  <H1>Bookmarks Menu</H1>
  <DL><p>
      <DT><H3 ADD_DATE="10" PERSONAL_TOOLBAR_FOLDER="true">Bookmarks Toolbar</H3>
      <DD>Shown on top
      <DL><p>
          <DT><A HREF=" http://x.org/?a&amp;b " ADD_DATE="20" TAGS="x,y" o:dd>  Fish &amp;
              <b>chips</b></A> stray
          <DD>Line one<BR>line two
          <HR>stray
      </DL><p>
  </DL>
  """

test "an export's names, dates, descriptions and attributes are read" {
  toolbar = Details {
    title: "Bookmarks Toolbar",
    added: 10,
    description: "Shown on top",
    attributes: [("personal_toolbar_folder", "true")],
  }

  details = Details {
    title: "Fish & chips",
    added: 20,
    description: "Line one\nline two\nstray",
    attributes: [("tags", "x,y")],
  }

  expect read_tree(firefox).entries == [
    Entry { depth: 0, item: :folder(toolbar) },
    Entry { depth: 1, item: :link(Link { address: Address("http://x.org/?a&b"), details }) },
  ]
}

test "the comment and the security policy that browsers put at the top are accepted" {
  source = """
    <!DOCTYPE NETSCAPE-Bookmark-file-1>
    <!-- This is an automatically generated file.
         It will be read and overwritten.
         DO NOT EDIT! -->
    <meta http-equiv="Content-Security-Policy"
          content="default-src 'self'; script-src 'none'; img-src data: *"></meta>
    <DL><p><DT><A HREF="http://x.org/it's">It's</A></DL>
    """
  expect sketch(read_tree(source).entries) == "it's"
}

test "loose nesting is understood" {
  (source, expected) = each(
    ("<DL><H3>F</H3><DL><H3>G</H3><DL><A HREF=a></DL><A HREF=b></DL><A HREF=c>", "F[ G[ a ] b ] c"),
    // Safari has no outer list.
    ("<DT><H3>F</H3><DL><DT><A HREF=a></A></DL><DT><H3>G</H3><DL></DL>", "F[ a ] G[ ]"),
    ("<dl><dt><h3>F</h3></dt><dd><dl><dt><a href=a></a></dt></dl></dd></dl>", "F[ a ]"),
    ("<DL><DT><H3>No list</H3><DT><A HREF=a></A></DL>", "No_list[ ] a"),
    ("<DL><H3>No heading</H3><DL><DL><A HREF=a></DL><A HREF=b></DL></DL>", "No_heading[ a b ]"),
    ("<DL><DT><H3>Never closed<DL><DT><A HREF=a>A<DT><A HREF=b>B", "Never_closed[ a b ]"),
    ("<DL></DL></DL></DL><H3>F</H3><DL><A HREF=a></DL>", "F[ a ]"),
    ("<DL><A NAME=top></A><A HREF=''></A><A HREF=a></A></DL>", "a"),
    ("<!DOCTYPE NETSCAPE-Bookmark-file-1>", ""),
  )
  expect sketch(read_tree(source).entries) == expected
}

test "a live bookmark with no site is a link to its feed" {
  (attributes, expected) = each(
    (`FEEDURL="feed"`, "feed"),
    (`HREF="" FEEDURL="feed"`, "feed"),
    (`FEEDURL="feed" HREF="site"`, "site"),
  )
  expect sketch(read_tree("<DL><DT><A {attributes}>News</A></DL>").entries) == expected
}

test "a date that only starts with a number is unknown" {
  expect read_tree("<DL><A HREF=a ADD_DATE={each("12.03.2021", "1.7E+09")}>")
    == read_tree("<DL><A HREF=a>")
}

test "another kind of file is refused" {
  expect read_tree(each("", `{"roots": []}`, "<!DOCTYPE html><a href=a>A</a>")) fails NotAnExport {}
}

test "an export is refused if the tokenizer skips a link" {
  tokens = Tokenizer.tokenize("<DL><A HREF=a>")
  Tokenizer.tokenize.answer_next(tokens)
  expect read_tree(
    "<DL><A HREF=a>{each("<A HREF=b>", "<a\nhref=b>", "<A/HREF=b>")}"
  ) fails MissedLinks {}
}

test "only a bookmarklet may have a link's tag in its address" {
  address = each("javascript:write('<a href=x>')", "Data:text/html,<A HREF=x>")
  expect sketch(read_tree("<DL><A HREF=\"{address}\"><abbr>").entries) == address

  attributes: List<Attribute> = [("href", "a><A HREF=b>")]
  tokens: List<Token> = [:doctype("netscape-bookmark-file"), :start(Tag { name: "a", attributes })]
  Tokenizer.tokenize.answer_next(tokens)
  expect read_tree(`<A HREF="a><A HREF=b>">`) fails MissedLinks {}
}

table Piece   | html: Str {
  list        | "<DL>"
  list_end    | "</DL>"
  heading     | "<H3>"
  heading_end | "</H3>"
  link        | "<A HREF=a>"
  link_end    | "</A>"
  term        | "<DT>"
  description | "<DD>"
  rule        | "<HR>"
  text        | "text"
}

test "tags in any order give a proper tree, with every link and folder" (pieces: List<Piece>) {
  entries = read_tree("<DL>{pieces.map(piece => piece.html).join("")}").entries
  expect entries.count(entry => entry.item is :link(_)) == pieces.count(piece => piece is :link)
  expect entries.count(entry => entry.item is :folder(_))
    == pieces.count(piece => piece is :heading)

  var max_depth_here = 0
  for entry in entries {
    expect entry.depth <= max_depth_here
    max_depth_here = entry.depth + Int(entry.item is :folder(_))
  }
}

table RowKind | start: Str         | end: Str | is_kept: Bool {
  link        | "<DT><A HREF=a>"   | "</A>"   | true
  open_link   | "<DT><A HREF=a>"   | ""       | true
  heading     | "<DT><H3>"         | "</H3>"  | true
  no_address  | `<DT><A HREF="">`  | "</A>"   | false
  target      | "<DT><A NAME=top>" | "</A>"   | false
  plain_text  | "<DT>"             | ""       | false
  separator   | "<HR>"             | ""       | false
}

test "each item has the title and the description of its own row" (rows: List<(RowKind, Bool)>) {
  var html = "<DL>", expected = List<(Text, Text)>(), is_in_note = false
  for at, row in rows {
    (kind, has_note) = row
    html.add("{kind.start}title {at}{kind.end}\n")
    if has_note { html.add("<DD>note {at}\n") }
    if kind.is_kept {
      expected.push(("title {at}", if has_note { "note {at}" } else { "" }))
    }

    // In a description, a rule only starts a line.
    if kind is :separator and is_in_note {
      expected[expected.size - 1].1.add("\ntitle {at}{if has_note { "\nnote {at}" } else { "" }}")
    } else {
      is_in_note = kind.is_kept and has_note
    }
  }

  items = read_tree(html).entries.map(entry => match entry.item {
    :link(link) => copy link.details
    :folder(details) => copy details
  })

  expect items.map(details => (copy details.title, copy details.description)) == expected
}

// What a program that doesn't escape its titles might leave in one.
table Hazard   | html: Str {
  comment      | "<!--"
  comment_end  | "-->"
  section      | "<![CDATA["
  section_end  | "]]>"
  instruction  | "<?"
  script       | "<script>"
  text_area    | "<textarea>"
  open_tag     | "<b "
  open_value   | "<b c="
  open_quote   | `<b c="`
  quote        | `"`
  single_quote | "'"
  tag_end      | " >"
  line_break   | "\n"
}

table Quoting | mark: Str {
  double      | `"`
  single      | "'"
  bare        | ""
}

type Hazards = List<Hazard> where it.size <= 2

// Links may be cut off after their address, and then lack their title.
data RoughLink { quoting: Quoting, title: Hazards, is_cut_off: Bool, is_bookmarklet: Bool = false }

fn rough_html(address: Str, link: RoughLink) -> Text {
  start = "<DT><A HREF={link.quoting.mark}{address}"
  if link.is_cut_off { return start }
  "{start}{link.quoting.mark}>{link.title.map(each => each.html).join("")}</A>"
}

fn expect_all_or_refusal(links: [RoughLink]) {
  addresses = List.filled_by(links.size, at => {
    "{if links[at].is_bookmarklet { "javascript:" } else { sketches.site }}{at}"
  })

  html = List.filled_by(links.size, at => rough_html(addresses[at], links[at])).join("")
  entries = read_tree("<DL>{html}</DL>").entries catch _ {
    expect links.any(link => link.is_cut_off or not link.title.is_empty())
    return
  }

  expect not links.any(link => link.is_cut_off)
  expect sketch(entries) == addresses.map(address => address.trim_prefix(sketches.site)).join(" ")
}

test "a damaged export gives every link with its own address, or is refused" (
  links: List<RoughLink>,
) {
  expect_all_or_refusal(links)
}

// Most generated exports have some damage that's refused, so this tries each small case in turn.
test "no two titles can hide the link between them" {
  for quoting in Quoting.all {
    for opening in Hazard.all {
      for closing in Hazard.all {
        titles: List<Hazards> = [[opening], [], [closing, :tag_end]]
        expect_all_or_refusal(titles.map(title => RoughLink { quoting, title, is_cut_off: false }))
      }
    }
  }
}

test "no title can close the address of a cut-off link before it" {
  (first, second) = (each(Quoting.all), each(Quoting.all))
  is_bookmarklet = each(false, true)
  for closing in Hazard.all {
    expect_all_or_refusal([
      RoughLink { quoting: first, title: [], is_cut_off: true, is_bookmarklet },
      RoughLink { quoting: second, title: [closing, :tag_end], is_cut_off: false },
    ])
  }
}

// Each way to lose, add or change one character.
fn slips_in(text: Str) -> List<Text> {
  var slips = List<Text>()
  for at in 0..text.size {
    for typo in ["", "x", " ", "\n", "<", ">", "/", "!", "?", "=", `"`, "'", "\u{0}"] {
      slips.push("{text[..at]}{typo}{text[at..]}")
      slips.push("{text[..at]}{typo}{text[at + 1..]}")
    }
  }

  slips
}

test "no slip in the markup around an address loses a link" {
  quote = each(`"`, "'")
  address = each("http://x.org/?b=2", "javascript:go()")
  before = "</A><DT><A HREF={quote}"
  after = "{quote} ADD_DATE={quote}1{quote}>B</A><DT>"
  damaged = slips_in(before).map(slip => slip + address + after)
    + slips_in(after).map(slip => before + address + slip)

  for middle in damaged {
    entries = read_tree(
      `<DL><DT><A HREF="a">A` + middle + `<A HREF="c">C</A></DL>`
    ).entries catch _ {
      expect middle != before + address + after
      continue
    }

    // A typo just inside the quotes is a part of the address.
    read = entries.filter_map(each => if each.item is :link(link) { some(link) } else { none })
    expect read.size == 3 and read[1].address.written.contains(address)
    expect read[0].address.written == "a" and read[2].address.written == "c"
  }
}

test "a date is read exactly, in any unit" (seconds: bookmarks.Date) {
  // Before March 1973, milliseconds can't be told from seconds.
  unit = each("", ".25", "999", "999999")
  if unit.starts_with("9") and seconds < 100_000_000 { return }
  expect parse_date("{seconds}{unit}") == seconds
}

test "dates in any unit are compared, and an export needs no outer list" with scenarios {
  with_program(() => {
    write_file("new.html", list_of([
      `<A HREF="https://x.example/1" ADD_DATE="1600000000">One</A>`,
      `<A HREF="https://x.example/2" ADD_DATE="0">Two</A>`,
      `<A HREF="https://x.example/3" ADD_DATE="12.03.2021">Three</A>`,
    ]))
    write_file(
      "old.html",
      """
        <!DOCTYPE NETSCAPE-Bookmark-file-1>
        <DT><H3>Work</H3>
        <DL><p>
        <DT><A HREF="https://x.example/1" ADD_DATE="1400000000123">One</A>
        <DT><A HREF="https://x.example/2" ADD_DATE="1500000000123456">Two</A>
        </DL><p>
        <DT><A HREF="https://x.example/3" ADD_DATE="-5">Three</A>
        """,
    )
    stdout = """
      Read 6 links from 2 exports, kept 3, and folded away 3 duplicates.

      Duplicates:
        https://x.example/1 "One" (2014-05-13) is now in /Work
          folded new.html:/: https://x.example/1 "One" (2020-09-13)
          kept   old.html:/Work: https://x.example/1 "One" (2014-05-13)
        https://x.example/2 "Two" (2017-07-14) is now in /Work
          folded new.html:/: https://x.example/2 "Two" (no date)
          kept   old.html:/Work: https://x.example/2 "Two" (2017-07-14)
        https://x.example/3 "Three" (no date) is now in /
          kept   new.html:/: https://x.example/3 "Three" (no date)
          folded old.html:/: https://x.example/3 "Three" (no date)

      """
    expect run_command("new.html old.html --out merged.html") == CommandResult { stdout }
  })
}
