// A live bookmark keeps the feed that goes with its title. Its other feeds are reported.
import server/scenarios { CommandResult, run_command, write_file }
import ./attributes { value_of }
import ./bookmarks { Details }
import ./generated { Title }
import ./main { saved_tree, with_program }
import ./merges { collect_html, read_back }
import ./plan { make_plan }
import ./reader { read_tree }
import ./report { describe, lines_under }
import ./sketches { list_of }

table Feed | address: Str {
  empty    | ""
  world    | "http://x.org/world"
  respelt  | "http://X.org/world"
  football | "http://x.org/football"
}

type Feeds = List<Feed> where it.size <= 2
data LiveBookmark { is_news: Bool, title: Title, feeds: Feeds }

fn LiveBookmark.site(self) -> Str {
  if @is_news { "http://news.org/" } else { "http://blog.org/" }
}

fn LiveBookmark.html(self) -> Text {
  attributes = @feeds.map(feed => " FEEDURL='{feed.address}'").join("")
  "<DT><A HREF='{@site()}'{attributes}>{@title.text}</A>"
}

fn feeds_in(copies: [LiveBookmark]) -> List<Text> {
  feeds = copies.flat_map(each => each.feeds.filter(feed => feed != :empty))
  Set.of(feeds).keys().map(feed => Text(feed.address))
}

test "a link is saved with its title's feed, and every other feed is reported, once" (
  exports: List<List<LiveBookmark>>,
  keep_first: Bool,
) {
  found = collect_html(exports.map(export => "<DL>{export.map(each => each.html()).join("")}</DL>"))
  plan = make_plan(found, keep_first)
  var saved = Map<Text, Details>()
  for entry in read_back(plan) {
    if entry.item is :link(link) { saved[link.address.written] = link.details }
  }

  var expected = List<Text>()
  for _, copies in exports.flatten().group_by(each => each.is_news) {
    site = copies[0].site()
    titled = copies.filter(each => each.title.text == saved[site].title)
    kept = value_of(saved[site].attributes, :feedurl)
    expect kept == ((feeds_in(titled) + feeds_in(copies)).first() else "")

    for feed in feeds_in(copies) {
      if feed != kept {
        expected.push("{site} keeps \"{kept}\" and loses \"{feed}\"")
      }
    }
  }

  expect lines_under("Feeds dropped", describe(found, plan)) == expected
}

test "a live bookmark keeps the feed that goes with its title, and the report has the others"
    with scenarios {
  with_program(() => {
    (news, blog) = ("https://news.example/", "https://blog.example/")
    write_file("new.html", list_of([
      "<A HREF='{news}' FEEDURL='{news}world.xml' SHORTCUTURL='n'>World news</A>",
      "<A HREF='{news}' FEEDURL='{news}football.xml'>Football results</A>",
      "<A HREF='{blog}'>A blog about bread</A>",
    ]))
    write_file("old.html", list_of([
      "<A HREF='{news}' FEEDURL='{news}world.xml' SHORTCUTURL='news'>World news</A>",
      "<A HREF='{blog}' FEEDURL='{blog}posts.xml'>Posts</A>",
      "<A HREF='{blog}' FEEDURL='{blog}comments.xml'>Comments</A>",
    ]))
    stdout = """
      Read 6 links from 2 exports, kept 2, and folded away 4 duplicates.

      Keywords dropped:
        https://news.example/ keeps "n" and loses "news"

      Feeds dropped:
        https://news.example/ keeps "https://news.example/football.xml" and loses "https://news.example/world.xml"
        https://blog.example/ keeps "https://blog.example/posts.xml" and loses "https://blog.example/comments.xml"

      Duplicates:
        https://news.example/ "Football results" (no date) is now in /
          kept   new.html:/: https://news.example/ "World news" (no date)
          folded new.html:/: https://news.example/ "Football results" (no date)
          folded old.html:/: https://news.example/ "World news" (no date)
        https://blog.example/ "A blog about bread" (no date) is now in /
          kept   new.html:/: https://blog.example/ "A blog about bread" (no date)
          folded old.html:/: https://blog.example/ "Posts" (no date)
          folded old.html:/: https://blog.example/ "Comments" (no date)

      """
    expect run_command("new.html old.html --out merged.html") == CommandResult { stdout }
    expect saved_tree("merged.html") == read_tree(list_of([
      "<A HREF='{news}' FEEDURL='{news}football.xml' SHORTCUTURL='n'>Football results</A>",
      "<A HREF='{blog}' FEEDURL='{blog}posts.xml'>A blog about bread</A>",
    ]))
  })
}

test "with --keep-first, the feed goes with my title, even if its tag gives it second"
    with scenarios {
  with_program(() => {
    write_file("new.html", list_of([
      `<A HREF="https://news.example/" FEEDURL="" FEEDURL="https://news.example/world.xml" SHORTCUTURL="n" SHORTCUTURL="news">World</A>`,
    ]))
    write_file("old.html", list_of([
      `<A HREF="https://news.example/" FEEDURL="https://news.example/football.xml" FEEDURL="https://news.example/golf.xml">Football results</A>`,
      `<A FEEDURL="https://blog.example/posts.xml">Posts</A>`,
    ]))
    stdout = """
      Read 3 links from 2 exports, kept 2, and folded away 1 duplicate.

      Links added:
        https://blog.example/posts.xml "Posts" (no date) is now in /

      Keywords dropped:
        https://news.example/ keeps "n" and loses "news"

      Feeds dropped:
        https://news.example/ keeps "https://news.example/world.xml" and loses "https://news.example/football.xml"
        https://news.example/ keeps "https://news.example/world.xml" and loses "https://news.example/golf.xml"

      Duplicates:
        https://news.example/ "World" (no date) is now in /
          kept   new.html:/: https://news.example/ "World" (no date)
          folded old.html:/: https://news.example/ "Football results" (no date)

      """
    expect run_command("new.html old.html --out merged.html --keep-first")
      == CommandResult { stdout }
  })
}
