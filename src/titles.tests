import ./addresses { Address }
import ./bookmarks { Details }
import ./sketches { link }

test "the more useful title wins, whichever comes first" {
  (worse, better) = each(
    ("", "Untitled"),
    ("404_Not_Found", "x.org"),
    ("Just_a_moment...", "Pie"),
    ("Loading…", "Pie"),
    ("http://x.org/recipes/pie", "Pie"),
    ("www.X.org/recipes", "Pie"),
    ("\u{a0}\u{a0}\u{a0}\u{a0}", "Pie"),
    ("Pie", "Apple_pie"),
    ("派派", "Pie"),
    ("Pie", "Why_http://_is_slow"),
  )
  copies = [link("recipes/pie|{worse}"), link("recipes/pie|{better}")]
  expect most_useful(copies) == copies[1].details.title
  expect most_useful(copies.reversed()) == copies[1].details.title
}

expect most_useful([link("a|One"), link("a|Two")]) == "One"

test "an address as a browser shows it isn't a real title" {
  shown = each("x.org/café", "http://x.org/café_au_lait", "x.org/caf%C3%A9%20au%20lait/")
  copies = [link("caf%C3%A9%20au%20lait|{shown}"), link("caf%C3%A9%20au%20lait|Pie")]
  expect most_useful(copies) == "Pie"
}

test "a title that only mentions a scheme is a real one, even with no spaces" {
  expect most_useful([link("a|http://x.org/a"), link("a|什么是https://协议")])
    == "什么是https://协议"
}

test "an escape needn't be UTF-8, or whole" {
  text = each("See%aa", "caf%E9", "100%")
  expect most_useful([link("{text}|x.org/{text}"), link("{text}|{text}")]) == text
}

fn titled(address: Str, title: Str) -> Link {
  Link { address: Address(address), details: Details { title } }
}

test "no way of showing an address beats a real title" (name: Text) {
  scheme = each("", "https://", "https://www.")
  paths: List<Text> = ["{name.replace("%", "%25")}z", "{name.percent_encode()}z"]
  address = "https://www.x.org/{paths[each(0, 1)]}"
  shown = "{scheme}x.org/{paths[each(0, 1)]}{each("", "/")}"
  expect most_useful([titled(address, shown), titled(address, "Pie")]) == "Pie"
}

test "a title that starts with other words beats the address, whatever follows" (rest: Text) {
  address = "https://x.org/"
  title = "{each("See ", "关于")}{each("", address)}{rest}"
  expect most_useful([titled(address, address), titled(address, title)]) == title
}
