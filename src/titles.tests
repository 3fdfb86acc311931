import server/scenarios { CommandResult, read_file, run_command, write_file }
import ./addresses { Address }
import ./bookmarks { Details }
import ./main { saved_tree, with_program }
import ./sketches { html, link, list_of }

test "the more useful title wins, whichever comes first" {
  (worse, better) = each(
    ("", "Untitled"),
    ("404_Not_Found", "x.org"),
    ("Just_a_moment...", "Pie"),
    ("Loading…", "Pie"),
    ("http://x.org/recipes/pie", "Pie"),
    ("www.X.org/recipes", "Pie"),
    ("\u{a0}\u{a0}\u{a0}\u{a0}", "Pie"),
    ("Pie", "Apple_pie"),
    ("派派", "Pie"),
    ("Pie", "Why_http://_is_slow"),
  )
  copies = [link("recipes/pie|{worse}"), link("recipes/pie|{better}")]
  expect most_useful(copies) == copies[1].details.title
  expect most_useful(copies.reversed()) == copies[1].details.title
}

expect most_useful([link("a|One"), link("a|Two")]) == "One"

test "an address as a browser shows it isn't a real title" {
  shown = each("x.org/café", "http://x.org/café_au_lait", "x.org/caf%C3%A9%20au%20lait/")
  copies = [link("caf%C3%A9%20au%20lait|{shown}"), link("caf%C3%A9%20au%20lait|Pie")]
  expect most_useful(copies) == "Pie"
}

test "a title that only mentions a scheme is a real one, even with no spaces" {
  expect most_useful([link("a|http://x.org/a"), link("a|什么是https://协议")])
    == "什么是https://协议"
}

test "an escape needn't be UTF-8, or whole" {
  text = each("See%aa", "caf%E9", "100%")
  expect most_useful([link("{text}|x.org/{text}"), link("{text}|{text}")]) == text
}

fn titled(address: Str, title: Str) -> Link {
  Link { address: Address(address), details: Details { title } }
}

test "no way of showing an address beats a real title" (name: Text) {
  scheme = each("", "https://", "https://www.")
  paths: List<Text> = ["{name.replace("%", "%25")}z", "{name.percent_encode()}z"]
  address = "https://www.x.org/{paths[each(0, 1)]}"
  shown = "{scheme}x.org/{paths[each(0, 1)]}{each("", "/")}"
  expect most_useful([titled(address, shown), titled(address, "Pie")]) == "Pie"
}

test "a title that starts with other words beats the address, whatever follows" (rest: Text) {
  address = "https://x.org/"
  title = "{each("See ", "关于")}{each("", address)}{rest}"
  expect most_useful([titled(address, address), titled(address, title)]) == title
}

table Site  | address: Str                           | host: Str {
  plain     | "https://food.example/pie"             | "food.example"
  with_www  | "http://WWW.Food.example/pie"          | "food.example"
  with_port | "https://food.example:8080/pie"        | "food.example"
  with_user | "https://me:pass@www.food.example/pie" | "food.example"
  no_path   | "https://food.example?to=me@x.org/"    | "food.example"
  fragment  | "https://food.example#pie"             | "food.example"
  one_word  | "http://intranet/pie"                  | "intranet"
  accented  | "https://MÜNCHEN.de/pie"               | "münchen.de"
  numeric   | "http://[::1]:8080/pie"                | "[::1]"
  not_web   | "ftp://food.example/pie"               | "food.example"
}

test "no page of the link's site, or of any www site, beats a real title" (site: Site, text: Text) {
  rest = unicode.words(text).join("")
  start: Text = each("{site.host}/", "www.{site.host}/", "www.")
  shown = "{each(start, unicode.upper(start))}{rest}"
  expect not has_real_title(titled(site.address, shown))
  expect most_useful([titled(site.address, shown), titled(site.address, "P")]) == "P"
}

test "a title that has a space, or starts with anything else, is a real one" (site: Site) {
  title: Text = each(
    "Node.js/Express",
    "other.example/pie",
    "my{site.host}/pie",
    "{site.host}.uk/pie",
    "{site.host}/pie is down",
    "www.{site.host}\u{3000}首页",
    "wwwhat",
  )
  expect has_real_title(titled(site.address, title))
}

test "after a scheme, only a plain space makes a title a real one" {
  expect has_real_title(titled("https://x.org/", "https://y.org/ is down"))
  expect not has_real_title(titled("https://x.org/", "https://y.org/{each("\u{a0}", "\u{3000}")}a"))
}

test "a scheme may be unknown, or have another before it" {
  title = each("chrome-extension://abc/a", "view-source:http://y.org/", "://y.org/")
  expect not has_real_title(titled("https://x.org/", title))
}

test "a backslash ends a link's host" {
  address = `https://x.org\me@y.org/`
  expect not has_real_title(titled(address, "x.org/pie"))
  expect has_real_title(titled(address, "y.org/pie"))
}

test "an address with no host gives no title the look of one" {
  expect has_real_title(titled(each("file:///pie", "about:blank", "javascript:go()"), "/r/pie"))
}

test "an address with no scheme doesn't beat a real title" with scenarios {
  with_program(() => {
    write_file("new.html", list_of([
      `<A HREF="https://food.example/pie">www.food.example/recipes/2014/pie.html</A>`,
      `<A HREF="https://www.food.example/soup">Food.example/soup?utm_source=mail</A>`,
      `<A HREF="https://dev.example/guide">Guide</A>`,
      `<A HREF="https://food.example/stew">Untitled</A>`,
    ]))
    write_file("old.html", list_of([
      `<A HREF="https://food.example/pie">Apple pie</A>`,
      `<A HREF="https://www.food.example/soup">Leek soup</A>`,
      `<A HREF="https://dev.example/guide">Node.js/Express</A>`,
      `<A HREF="https://food.example/stew">food.example/recipes/stew.html</A>`,
    ]))
    expect run_command("new.html old.html --out merged.html").exit_code == 0
    expect saved_tree("merged.html") == saved_tree("old.html")
  })
}

test "with --keep-first, an address with no scheme is replaced, except on the toolbar"
    with scenarios {
  with_program(() => {
    write_file("new.html", html("""
      *Bookmarks_bar[ mail|www.x.org/inbox ] pie|x.org/recipes/2014/pie.html guide|Node.js/Express
      """))
    write_file("old.html", html("mail|My_mail pie|Apple_pie guide|A_long_guide_to_web_servers"))
    expect run_command("new.html old.html --out merged.html --keep-first").exit_code == 0
    expect read_file("merged.html")
      == html("*Bookmarks_bar[ mail|www.x.org/inbox ] pie|Apple_pie guide|Node.js/Express")
  })
}

test "each kind of address loses to a real title, and beats a placeholder" with scenarios {
  with_program(() => {
    write_file("new.html", list_of([
      `<A HREF="https://x.example/caf%C3%A9%20au%20lait">x.example/café au lait</A>`,
      `<A HREF="https://x.example/2">https://other.example/moved/here</A>`,
      `<A HREF="https://x.example/3">Just a moment...</A>`,
      `<A HREF="https://me@x.example:8080/4">x.example/old/page.html</A>`,
      `<A HREF="https://x.example/5">Why https:// is slow</A>`,
    ]))
    write_file("old.html", list_of([
      `<A HREF="https://x.example/caf%C3%A9%20au%20lait">Coffee</A>`,
      `<A HREF="https://x.example/2">Two</A>`,
      `<A HREF="https://x.example/3">x.example</A>`,
      `<A HREF="https://me@x.example:8080/4">Four</A>`,
      `<A HREF="https://x.example/5">Five</A>`,
    ]))
    stdout = """
      Read 10 links from 2 exports, kept 5, and folded away 5 duplicates.

      Duplicates:
        https://x.example/caf%C3%A9%20au%20lait "Coffee" (no date) is now in /
          kept   new.html:/: https://x.example/caf%C3%A9%20au%20lait "x.example/café au lait" (no date)
          folded old.html:/: https://x.example/caf%C3%A9%20au%20lait "Coffee" (no date)
        https://x.example/2 "Two" (no date) is now in /
          kept   new.html:/: https://x.example/2 "https://other.example/moved/here" (no date)
          folded old.html:/: https://x.example/2 "Two" (no date)
        https://x.example/3 "x.example" (no date) is now in /
          kept   new.html:/: https://x.example/3 "Just a moment..." (no date)
          folded old.html:/: https://x.example/3 "x.example" (no date)
        https://me@x.example:8080/4 "Four" (no date) is now in /
          kept   new.html:/: https://me@x.example:8080/4 "x.example/old/page.html" (no date)
          folded old.html:/: https://me@x.example:8080/4 "Four" (no date)
        https://x.example/5 "Why https:// is slow" (no date) is now in /
          kept   new.html:/: https://x.example/5 "Why https:// is slow" (no date)
          folded old.html:/: https://x.example/5 "Five" (no date)

      """
    expect run_command("new.html old.html --out merged.html") == CommandResult { stdout }
  })
}
