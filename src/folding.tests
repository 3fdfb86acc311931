import ./merges { collect_html }
import ./plan { make_plan }
import ./sketches { link, list_of }
import ./titles { most_useful }
import ./writer { write_tree }

fn fold(words: Str) -> Link {
  copies = words.words().map(word => link(word))
  fold_links(copies, most_useful(copies))
}

test "the date, the title and the spelling may each come from a different copy" {
  expect fold("a?gclid=1@100|A a@300 a?fbclid=2@200|Apples") == link("a@100|Apples")
}

test "a copy with no date doesn't count as the earliest" {
  expect fold("a a@200 a@100 a") == link("a@100")
  expect fold("a a") == link("a")
}

test "an address is never rewritten, even if every copy is tracked" {
  expect fold("a?gclid=1 a?gclid=2") == link("a?gclid=1")
}

fn noted(description: Str, attributes: List<Attribute>) -> Details {
  Details { title: "", description, attributes }
}

test "descriptions and tags are pooled, and other attributes keep their first value" {
  copies = [
    noted("", [("icon", ""), ("tags", "b, a")]),
    noted("Good\nfast", [("icon", "first")]),
    noted("Go", [("icon", "second"), ("tags", "a,c,"), ("shortcuturl", "g")]),
    noted("fast", []),
  ]
  expect fold_details(copies, "")
    == noted("Good\nfast\nGo", [("icon", "first"), ("tags", "b,a,c"), ("shortcuturl", "g")])
}

test "a description stays if it takes two others to make it up" {
  copies = [noted("a\nb", []), noted("c\nd", []), noted(each("b\nc", "b\n\nc"), [])]
  expect fold_details(copies, "").description == "a\nb\nc\nd\n{copies[2].description}"
}

// The row that's saved for these copies of one link or folder, without its margin.
fn saved_row(rows: [Str]) -> Text {
  html = write_tree(make_plan(collect_html([list_of(rows)])).entries)
  (html.cut_text("<DT>").1 else panic("nothing was saved")).cut('\n').0
}

test "an attribute that a tag gives again only counts if it's a link's keyword, form or feed" {
  (row, expected) = each(
    (`<A HREF=a ICON="" ICON=i TAGS=x TAGS=y>`, `<A HREF="a" ICON="" TAGS="x"></A>`),
    (`<A HREF=a HREF=a ADD_DATE=2 ADD_DATE=1>`, `<A HREF="a" ADD_DATE="2"></A>`),
    (`<A HREF=a POST_DATA="" POST_DATA=q>`, `<A HREF="a" POST_DATA=""></A>`),
    (`<A HREF=a FEEDURL="" FEEDURL=f>`, `<A HREF="a" FEEDURL="f"></A>`),
    (
      `<A HREF=a POST_DATA="" SHORTCUTURL="" POST_DATA=q SHORTCUTURL=w>`,
      `<A HREF="a" POST_DATA="q" SHORTCUTURL="w"></A>`,
    ),
    (`<H3 SHORTCUTURL="" SHORTCUTURL=w ID=1 ID=2>`, `<H3 SHORTCUTURL="" ID="1"></H3>`),
  )
  expect saved_row([row]) == expected
}

test "attributes are saved in the order that they were first read, even if they were empty" {
  expect saved_row([
    `<A HREF=a TAGS="," FEEDURL="" POST_DATA=q SHORTCUTURL="" ICON="">`,
    `<A HREF=a ID=1 ICON=i SHORTCUTURL=w FEEDURL=f>`,
  ]) == `<A HREF="a" TAGS="," FEEDURL="f" SHORTCUTURL="w" ICON="i" ID="1"></A>`
}
