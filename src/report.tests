import ./bookmarks
import ./plan { make_plan }
import ./sketches { collect }

fn report_on(exports: [Str]) -> Text {
  found = collect(exports)
  describe(found, make_plan(found))
}

test "the report has each pair of folders, each emptied folder and each duplicate" {
  expect report_on([
    "Recipes[ a@1700000000|Pie b c ]",
    "Cooking[ a?gclid=1@86400 Soup[ b ] ] Misc[ b ]",
  ]) == """
    Read 6 links from 2 exports, kept 3, and folded away 3 duplicates.

    Folders paired by their contents:
      1.html:/Recipes and 2.html:/Cooking share 2 of 3 links

    Folders left out because everything in them moved:
      /Misc

    Duplicates:
      http://x.org/a "Pie" (1970-01-02) is now in /Recipes
        kept   1.html:/Recipes: http://x.org/a "Pie" (2023-11-14)
        folded 2.html:/Cooking: http://x.org/a?gclid=1 "" (1970-01-02)
      http://x.org/b "" (no date) is now in /Recipes/Soup
        folded 1.html:/Recipes: http://x.org/b "" (no date)
        kept   2.html:/Cooking/Soup: http://x.org/b "" (no date)
        folded 2.html:/Misc: http://x.org/b "" (no date)

    """
}

expect report_on(["a"]) == "Read 1 link from 1 export, kept 1, and folded away 0 duplicates.\n"
expect report_on(["a@{bookmarks.max_date} a"]).contains("(5138-11-16)")
expect not report_on(["a|\u{1b}[2J a"]).has('\u{1b}')
