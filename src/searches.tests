// A link keeps one keyword, with the address and the form that it searches with. Its other keywords
// are reported.
import server/scenarios { CommandResult, run_command, write_file }
import ./attributes { value_of }
import ./bookmarks { Entry, Link }
import ./generated { Page }
import ./main { saved_tree, with_program }
import ./merges { collect_html, read_back }
import ./plan { make_plan }
import ./reader { read_tree }
import ./report { describe }
import ./sketches { list_of }

// Both spellings of a slot are the same address, but a browser only fills in the plain one.
table Site    | plain: Str                | escaped: Str {
  query       | "http://x.org/?q=%s"      | "http://x.org/?q=%25s"
  raw_query   | "http://x.org/?q=%S"      | "http://x.org/?q=%25S"
  path        | "http://x.org/%s?a"       | "http://x.org/%25s?a"
  bookmarklet | "javascript:go(%22%s%22)" | "javascript:go(%22%25s%22)"
}

type Letter = a | b
type Letters = List<Letter?> where it.size <= 2
type Form = q | r

data Search { has_slot: Bool, is_tracked: Bool, keywords: Letters, form: Form?, has_form: Bool }
type Searches = List<Search> where 1 <= it.size <= 5

fn Search.address(self, site: Site) -> Text {
  tracking = if @is_tracked and site is not :bookmarklet { "&gclid=1" } else { "" }
  "{if @has_slot { site.plain } else { site.escaped }}{tracking}"
}

// A keyword or a form that's none is written as an empty attribute.
fn Search.html(self, site: Site) -> Text {
  keywords = @keywords.map(keyword => " SHORTCUTURL='{keyword?.name else ""}'").join("")
  form: Text = if @has_form { " POST_DATA='{@form?.name else ""}'" } else { "" }
  "<DL><DT><A HREF='{@address(site)}'{keywords}{form}></A></DL>"
}

fn saved_link(exports: [Text], keep_first: Bool) -> Link {
  entries = read_back(make_plan(collect_html(exports), keep_first))
  [Entry { item: :link(link), .. }] = entries else panic("the copies are of one link")
  link
}

test "the keyword that's kept searches as it did in the copies that had it" (
  site: Site,
  copies: Searches,
  keep_first: Bool,
) {
  saved = saved_link(copies.map(each => each.html(site)), keep_first)
  keyword = copies.flat_map(each => each.keywords.filter_map(word => word)).first()
  expect value_of(saved.details.attributes, :shortcuturl) == (keyword?.name else "")

  owners = copies.filter(each => keyword is not none and each.keywords.has(keyword))
  spelling = owners.first_where(each => each.has_slot)
    else copies.first_where(each => not each.address(site).contains("gclid"))
    else copies[0]
  expect saved.address.written == spelling.address(site)

  givers = if keyword is none { copies[..] } else { owners[..] }
  form = givers.filter(each => each.has_form).filter_map(each => each.form).first()
  expect value_of(saved.details.attributes, :post_data) == (form?.name else "")
}

table Keyword | text: Str {
  empty       | ""
  short       | "w"
  capital     | "W"
  spaced      | "w "
  long        | "wiki"
}

type Keywords = List<Keyword> where it.size <= 3
data Shortcut { page: Page, is_tracked: Bool, keywords: Keywords }

fn Shortcut.address(self) -> Text {
  "http://x.org/{@page.name}{if @is_tracked { "?gclid=1" } else { "" }}"
}

fn Shortcut.html(self) -> Text {
  attributes = @keywords.map(keyword => " SHORTCUTURL='{keyword.text}'").join("")
  "<DT><A HREF='{@address()}'{attributes}></A>"
}

test "every keyword is either saved or reported, once" (exports: List<List<Shortcut>>) {
  found = collect_html(exports.map(export => "<DL>{export.map(each => each.html()).join("")}</DL>"))
  plan = make_plan(found)
  var expected = ""
  for _, copies in exports.flatten().group_by(each => each.page) {
    address = (copies.first_where(each => not each.is_tracked) else copies[0]).address()
    keywords = Set.of(copies.flat_map(each => each.keywords.filter(word => word != :empty))).keys()
    kept = keywords.first() else continue
    expect plan.entries.any(entry => {
      entry.item is :link(link)
        and link.address.written == address
        and value_of(link.details.attributes, :shortcuturl) == kept.text
    })

    for lost in keywords[1..] {
      expected.add("  {address} keeps \"{kept.text}\" and loses \"{lost.text}\"\n")
    }
  }

  before_duplicates = describe(found, plan).cut_text("\nDuplicates:\n").0
  expect before_duplicates.cut('\n').1
    == if expected == "" { "" } else { "\nKeywords dropped:\n{expected}" }
}

test "a link keeps its first keyword, and the report has the others" with scenarios {
  with_program(() => {
    exports = [
      ("a", `SHORTCUTURL="w"`, ""),
      ("b", `SHORTCUTURL="wiki"`, `SHORTCUTURL="m"`),
      ("c", `SHORTCUTURL="wiki"`, `SHORTCUTURL="m"`),
      ("d", `SHORTCUTURL="W"`, `SHORTCUTURL=""`),
    ]
    for (name, wiki, maps) in exports {
      write_file(name, list_of([
        "<A HREF='https://wiki.example/?q=%s' {wiki}>Wiki</A>",
        "<A HREF='https://maps.example/?q=%s' {maps}>Maps</A>",
      ]))
    }

    outcome = run_command("a b c d -o all")
    expect outcome.exit_code == 0
    expect outcome.stdout.cut_text("\n\nDuplicates:\n").0 == """
      Read 8 links from 4 exports, kept 2, and folded away 6 duplicates.

      Keywords dropped:
        https://wiki.example/?q=%s keeps "w" and loses "wiki"
        https://wiki.example/?q=%s keeps "w" and loses "W"
      """
  })
}

test "a second keyword in the same tag is reported too" with scenarios {
  with_program(() => {
    write_file("odd", list_of([`<A HREF="a" SHORTCUTURL="w" SHORTCUTURL="q&amp;a">A</A>`]))
    expect run_command("odd -o all").stdout.ends_with("  a keeps \"w\" and loses \"q&a\"\n")
  })
}

test "a keyword keeps the address and the form data that it searches with" with scenarios {
  with_program(() => {
    write_file("new.html", list_of([
      `<A HREF="https://find.example/?q=%25s">Search</A>`,
      `<A HREF="https://words.example/find" SHORTCUTURL="d">Dictionary</A>`,
      `<A HREF="https://maps.example/go" SHORTCUTURL="m">Maps</A>`,
      `<A HREF="javascript:go(&#x27;%25s&#x27;)">Go</A>`,
      `<A HREF="https://shop.example/?q=%25s" SHORTCUTURL="a">Shop</A>`,
    ]))
    write_file("old.html", list_of([
      `<A HREF="https://find.example/?q=%s&amp;utm_source=ff" SHORTCUTURL="s">Search</A>`,
      `<A HREF="https://words.example/find" SHORTCUTURL="t" POST_DATA="mode=t&amp;q=%s">Thesaurus</A>`,
      `<A HREF="https://maps.example/go" SHORTCUTURL="m" POST_DATA="q=%s">Maps</A>`,
      `<A HREF="javascript:go(&#x27;%s&#x27;)" SHORTCUTURL="g">Go</A>`,
      `<A HREF="https://shop.example/?q=%s" SHORTCUTURL="b">Shop</A>`,
    ]))
    stdout = """
      Read 10 links from 2 exports, kept 5, and folded away 5 duplicates.

      Keywords dropped:
        https://words.example/find keeps "d" and loses "t"
        https://shop.example/?q=%25s keeps "a" and loses "b"

      Duplicates:
        https://find.example/?q=%s&utm_source=ff "Search" (no date) is now in /
          kept   new.html:/: https://find.example/?q=%25s "Search" (no date)
          folded old.html:/: https://find.example/?q=%s&utm_source=ff "Search" (no date)
        https://words.example/find "Dictionary" (no date) is now in /
          kept   new.html:/: https://words.example/find "Dictionary" (no date)
          folded old.html:/: https://words.example/find "Thesaurus" (no date)
        https://maps.example/go "Maps" (no date) is now in /
          kept   new.html:/: https://maps.example/go "Maps" (no date)
          folded old.html:/: https://maps.example/go "Maps" (no date)
        javascript:go('%s') "Go" (no date) is now in /
          kept   new.html:/: javascript:go('%25s') "Go" (no date)
          folded old.html:/: javascript:go('%s') "Go" (no date)
        https://shop.example/?q=%25s "Shop" (no date) is now in /
          kept   new.html:/: https://shop.example/?q=%25s "Shop" (no date)
          folded old.html:/: https://shop.example/?q=%s "Shop" (no date)

      """
    expect run_command("new.html old.html --out merged.html") == CommandResult { stdout }
    expect saved_tree("merged.html") == read_tree(list_of([
      `<A HREF="https://find.example/?q=%s&amp;utm_source=ff" SHORTCUTURL="s">Search</A>`,
      `<A HREF="https://words.example/find" SHORTCUTURL="d">Dictionary</A>`,
      `<A HREF="https://maps.example/go" SHORTCUTURL="m" POST_DATA="q=%s">Maps</A>`,
      `<A HREF="javascript:go('%s')" SHORTCUTURL="g">Go</A>`,
      `<A HREF="https://shop.example/?q=%25s" SHORTCUTURL="a">Shop</A>`,
    ]))
  })
}
