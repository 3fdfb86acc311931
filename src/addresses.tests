import server/scenarios { CommandResult, run_command, write_file }
import ./main { with_program }
import ./sketches { list_of }

fn are_equivalent(first: Str, second: Str) -> Bool { Address(first).key == Address(second).key }

test "spellings of one address are equivalent" {
  (first, second) = each(
    ("HTTPS://Example.COM/a", "https://example.com/a"),
    ("https://example.com", "https://example.com/"),
    ("https://example.com?a=1", "https://example.com/?a=1"),
    ("https://example.com:443/", "https://example.com/"),
    ("http://[::1]:80/", "http://[::1]/"),
    ("http://Ann:pw@X.org:80/", "http://Ann:pw@x.org/"),
    ("http://x.org/a/%2e%2E/b", "http://x.org/b"),
    (`http://x.org/?q=a\b&gclid=1`, `http://x.org/?q=a\b`),
    ("http://x.org/a/./b/../c", "http://x.org/a/c"),
    ("http://x.org/%7eann/%2f", "http://x.org/~ann/%2F"),
    ("http://x.org/café au lait", "http://x.org/caf%c3%a9%20au%20lait"),
    (`http://x.org/a|b^{c}?d=e|f`, "http://x.org/a%7Cb%5E%7Bc%7D?d=e%7cf"),
    ("http://x.org/?utm_source=mail", "http://x.org/"),
    ("http://x.org/?gclid&a=1&fbclid=2&b=3#top", "http://x.org/?a=1&b=3#top"),
    (`javascript:go("é")`, "JAVASCRIPT:%67o%28%22%c3%A9%22)"),
    ("javascript:a%b%2", "javascript:a%25b%252"),
    ("javascript:%%32%32", "javascript:%2522"),
    ("javascript:%e9", "javascript:%E9"),
  )
  expect are_equivalent(first, second)
}

test "addresses that a site could tell apart stay distinct" {
  (first, second) = each(
    ("http://x.org/", "https://x.org/"),
    ("http://www.x.org/", "http://x.org/"),
    ("http://x.org:443/", "http://x.org/"),
    ("http://x.org:8080/", "http://x.org:80/"),
    ("http://Ann@x.org/", "http://ann@x.org/"),
    ("http://x.org/a", "http://x.org/A"),
    ("http://x.org/a", "http://x.org/a/"),
    ("http://x.org/a//b", "http://x.org/a/b"),
    ("http://x.org/a%2Fb", "http://x.org/a/b"),
    ("http://x.org/%2541", "http://x.org/%41"),
    ("http://x.org/%%32%46", "http://x.org/%2F"),
    ("http://x.org/#/inbox", "http://x.org/#/sent"),
    ("http://x.org/#a?utm_source=1", "http://x.org/#a"),
    ("http://x.org/?a=1&b=2", "http://x.org/?b=2&a=1"),
    ("http://x.org/?ref=1", "http://x.org/"),
    ("http://x.org/?utm_other=1", "http://x.org/"),
    ("http://x.org/?gclid2=1", "http://x.org/"),
    ("http://x.org/?GCLID=1", "http://x.org/"),
    ("http://x.org/?q=gclid", "http://x.org/"),
    ("http://x.org/?q=1%26gclid=2", "http://x.org/?q=1"),
    ("http://x.org/?gclid=1;page=2", "http://x.org/"),
    // A browser takes a backslash for a slash, skips a third slash, and leaves out a tab.
    (`http://x.org\A`, `http://x.org\a`),
    (`http://x.org/a\b/../c`, "http://x.org/c"),
    ("http:///x.org/../y.org", "http:///y.org"),
    ("http://x.org/a/.\t./../b", "http://x.org/a/b"),
    // The first of these leads nowhere, so it mustn't take the second's place.
    ("http://x.org:8080:80/", "http://x.org:8080/"),
    ("http://:80/x.org", "http:///x.org"),
    ("javascript:go('http://x.org/?gclid=1')", "javascript:go('http://x.org/')"),
    ("javascript:go()", "javascript:Go()"),
    ("javascript:%2522", "javascript:%22"),
    ("javascript:a+b", "javascript:a b"),
    ("javascript:%E8", "javascript:%E9"),
    ("javascript:%E9", "javascript:%25E9"),
    ("javascript%3Aa", "javascript:a"),
    ("data:,a%20b", "data:,a b"),
    ("file:///a?gclid=1", "file:///a"),
  )
  expect not are_equivalent(first, second)
}

fn look_alike(first: Str, second: Str) -> Bool {
  Address(first).look() is some(look) and Address(second).look() == look
}

test "web addresses look alike despite their scheme, one www. and one final slash" {
  (first, second) = each(
    ("http://x.org/a", "https://www.x.org/a/"),
    ("HTTP://WWW.X.org:80/%61/?gclid=1", "https://x.org:443/a"),
    ("http://x.org:8080/a/?q=1#top", "https://x.org:8080/a?q=1#top"),
    ("http://x.org/a/#b?c", "http://x.org/a#b?c"),
    ("http://ann@www.x.org", "http://ann@x.org/"),
    ("http://x.org/a/.", "http://x.org/a"),
    // These are left with "/" and an empty path, which are equivalent.
    ("http://x.org//", "http://x.org/"),
  )
  expect look_alike(first, second)
}

test "no other difference is overlooked, and no other kind of address looks like any" {
  (first, second) = each(
    ("http://www.www.x.org/", "http://www.x.org/"),
    ("http://www2.x.org/", "http://x.org/"),
    ("http://a.www.x.org/", "http://a.x.org/"),
    ("http://www.ann@x.org/", "http://ann@x.org/"),
    ("http://x.org/a@www.b", "http://x.org/a@b"),
    ("http://x.org/a//", "http://x.org/a/"),
    ("http://x.org/a%2F", "http://x.org/a"),
    ("http://x.org/A", "https://x.org/a"),
    ("http://x.org/?q=a/", "http://x.org/?q=a"),
    ("http://x.org/#a/", "http://x.org/#a"),
    ("http://x.org/#a", "https://x.org/"),
    ("http://x.org:443/", "https://x.org/"),
    ("https://x.org:80/", "http://x.org/"),
    (`http://x.org/a\b`, `https://x.org/a\b`),
    ("http://https://x.org/", "https://x.org/"),
    ("ftp://x.org/a/", "ftp://x.org/a"),
    ("x.org/a", "http://x.org/a"),
    ("javascript:a/", "javascript:a"),
  )
  expect not look_alike(first, second)
}

test "any path, query and fragment look alike under either scheme, with or without www." (
  rest: Text,
) {
  tail = rest.percent_encode().replace("%2F", "/").replace("%3F", "?").replace("%23", "#")
  expect look_alike("http://x.org/{tail}", "https://www.x.org/{tail}")
}

table Parameter | text: Str      | is_listed: Bool {
  source        | "utm_source=a" | true
  click         | "fbclid"       | true
  page          | "page=2"       | false
  lookalike     | "xgclid=1"     | false
  as_value      | "q=utm_id"     | false
}

test "a query loses its listed parameters, and keeps the rest in order" (query: List<Parameter>) {
  if query.is_empty() { return }
  address = Address("http://x.org/?{query.map(each => each.text).join("&")}")
  kept = query.filter(each => not each.is_listed).map(each => each.text).join("&")
  expect address.key == if kept == "" { "http://x.org/" } else { "http://x.org/?{kept}" }
  expect address.is_tracked == query.any(each => each.is_listed)
}

test "any address is kept as written, and is equivalent to its own key" (rest: Text) {
  address = Address("http://x.org/{rest}")
  expect address.written == "http://x.org/{rest}"
  expect are_equivalent(address.written, address.key)
}

const readme: [u8] = embed "../README.md"

// The claims take the list from the code, so they would agree with any name that was added to it.
test "the tracking parameters are exactly those that README.md lists" {
  after = readme.utf8_lossy().cut_text("these tracking parameters: ").1 else panic("no list")
  listed = after.cut('.').0.words().filter(word => word != "and")
  expect listed.map(word => word.trim_chars(",").trim_chars("`")).join(" ")
    == tracking_names.join(" ")
}

test "a bookmarklet is kept once, however its code is escaped" with scenarios {
  with_program(() => {
    write_file("new", list_of([
      `<A HREF="javascript:say(%22a%20b%22,%27c%27)" ADD_DATE="1600000000">Say</A>`,
      `<A HREF="data:text/plain,a%20b">Note</A>`,
    ]))
    write_file("old", list_of([
      `<A HREF="JavaScript:say(&quot;a b&quot;,&#x27;c&#x27;)" ADD_DATE="1400000000">Say it</A>`,
      `<A HREF="javascript:say(%22a%2520b%22,%27c%27)">Say</A>`,
      `<A HREF="javascript:Say(&quot;a b&quot;,&#x27;c&#x27;)">Say</A>`,
      `<A HREF="data:text/plain,a b">Note</A>`,
    ]))
    stdout = """
      Read 6 links from 2 exports, kept 5, and folded away 1 duplicate.

      Duplicates:
        javascript:say(%22a%20b%22,%27c%27) "Say it" (2014-05-13) is now in /
          kept   new:/: javascript:say(%22a%20b%22,%27c%27) "Say" (2020-09-13)
          folded old:/: JavaScript:say("a b",'c') "Say it" (2014-05-13)

      """
    expect run_command("new old -o all") == CommandResult { stdout }
  })
}

test "a merge folds the spellings of one page, and no others" with scenarios {
  with_program(() => {
    write_file("new.html", list_of([
      `<A HREF="https://x.example/a/b?utm_source=mail&amp;p=1#top">One</A>`,
      `<A HREF="https://x.example/a%2Fb">Two</A>`,
      `<A HREF="https://x.example/c?gclid=1;p=2">Three</A>`,
      `<A HREF="https://x.example/~ann">Four</A>`,
    ]))
    write_file("old.html", list_of([
      `<A HREF="HTTPS://X.example:443/a/./c/../b?p=1#top">One</A>`,
      `<A HREF="https://x.example/a/b">Five</A>`,
      `<A HREF="https://x.example/c">Six</A>`,
      `<A HREF="https://x.example/%7eann">Four</A>`,
      `<A HREF="https://x.example/~Ann">Seven</A>`,
    ]))
    stdout = """
      Read 9 links from 2 exports, kept 7, and folded away 2 duplicates.

      Duplicates:
        HTTPS://X.example:443/a/./c/../b?p=1#top "One" (no date) is now in /
          kept   new.html:/: https://x.example/a/b?utm_source=mail&p=1#top "One" (no date)
          folded old.html:/: HTTPS://X.example:443/a/./c/../b?p=1#top "One" (no date)
        https://x.example/~ann "Four" (no date) is now in /
          kept   new.html:/: https://x.example/~ann "Four" (no date)
          folded old.html:/: https://x.example/%7eann "Four" (no date)

      """
    expect run_command("new.html old.html --out merged.html") == CommandResult { stdout }
  })
}
