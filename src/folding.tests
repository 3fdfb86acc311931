import ./sketches { link }

fn fold(words: Str) -> Link { fold_links(words.words().map(word => link(word))) }

test "the date, the title and the spelling may each come from a different copy" {
  expect fold("a?gclid=1@100|A a@300 a?fbclid=2@200|Apples") == link("a@100|Apples")
}

test "a copy with no date doesn't count as the earliest" {
  expect fold("a a@200 a@100 a") == link("a@100")
  expect fold("a a") == link("a")
}

test "an address is never rewritten, even if every copy is tracked" {
  expect fold("a?gclid=1 a?gclid=2") == link("a?gclid=1")
}

fn noted(description: Str, attributes: List<(Text, Text)>) -> Details {
  Details { title: "", description, attributes: Map.of_pairs(attributes) }
}

test "descriptions and tags are pooled, and other attributes keep their first value" {
  copies = [
    noted("", [("icon", ""), ("tags", "b, a")]),
    noted("Good\nfast", [("icon", "first")]),
    noted("Go", [("icon", "second"), ("tags", "a,c,"), ("shortcuturl", "g")]),
    noted("fast", []),
  ]
  expect fold_details(copies, "")
    == noted("Good\nfast\nGo", [("icon", "first"), ("tags", "b,a,c"), ("shortcuturl", "g")])
}

test "a description stays if it takes two others to make it up" {
  copies = [noted("a\nb", []), noted("c\nd", []), noted(each("b\nc", "b\n\nc"), [])]
  expect fold_details(copies, "").description == "a\nb\nc\nd\n{copies[2].description}"
}
