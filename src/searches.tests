// Tries keyword searches on generated copies of one link, from the HTML that's read to the HTML
// that's written.
import ./bookmarks { Entry, Link }
import ./merges { collect_html, read_back }
import ./plan { make_plan }

// Both spellings of a slot are the same address, but a browser only fills in the plain one.
table Site    | plain: Str                | escaped: Str {
  query       | "http://x.org/?q=%s"      | "http://x.org/?q=%25s"
  raw_query   | "http://x.org/?q=%S"      | "http://x.org/?q=%25S"
  path        | "http://x.org/%s?a"       | "http://x.org/%25s?a"
  bookmarklet | "javascript:go(%22%s%22)" | "javascript:go(%22%25s%22)"
}

type Keyword = a | b
type Keywords = List<Keyword?> where it.size <= 2
type Form = q | r

data Search { has_slot: Bool, is_tracked: Bool, keywords: Keywords, form: Form?, has_form: Bool }
type Searches = List<Search> where 1 <= it.size <= 5

fn Search.address(self, site: Site) -> Text {
  tracking = if @is_tracked and site is not :bookmarklet { "&gclid=1" } else { "" }
  "{if @has_slot { site.plain } else { site.escaped }}{tracking}"
}

// A keyword or a form that's none is written as an empty attribute.
fn Search.html(self, site: Site) -> Text {
  keywords = @keywords.map(keyword => " SHORTCUTURL='{keyword?.name else ""}'").join("")
  form: Text = if @has_form { " POST_DATA='{@form?.name else ""}'" } else { "" }
  "<DL><DT><A HREF='{@address(site)}'{keywords}{form}></A></DL>"
}

fn saved_link(exports: [Text], keep_first: Bool) -> Link {
  entries = read_back(make_plan(collect_html(exports), keep_first))
  [Entry { item: :link(link), .. }] = entries else panic("the copies are of one link")
  link
}

test "the keyword that's kept searches as it did in the copies that had it" (
  site: Site,
  copies: Searches,
  keep_first: Bool,
) {
  saved = saved_link(copies.map(each => each.html(site)), keep_first)
  keyword = copies.flat_map(each => each.keywords.filter_map(word => word)).first()
  expect (saved.details.attributes.get("shortcuturl") else "") == (keyword?.name else "")

  owners = copies.filter(each => keyword is not none and each.keywords.has(keyword))
  spelling = owners.first_where(each => each.has_slot)
    else copies.first_where(each => not each.address(site).contains("gclid"))
    else copies[0]
  expect saved.address.written == spelling.address(site)

  givers = if keyword is none { copies[..] } else { owners[..] }
  form = givers.filter(each => each.has_form).filter_map(each => each.form).first()
  expect (saved.details.attributes.get("post_data") else "") == (form?.name else "")
}
