import ./sketches { link }

test "the more useful title wins, whichever comes first" {
  (worse, better) = each(
    ("", "Untitled"),
    ("404_Not_Found", "x.org"),
    ("Just_a_moment...", "Pie"),
    ("Loading…", "Pie"),
    ("http://x.org/recipes/pie", "Pie"),
    ("www.X.org/recipes", "Pie"),
    ("\u{a0}\u{a0}\u{a0}\u{a0}", "Pie"),
    ("Pie", "Apple_pie"),
    ("派派", "Pie"),
    ("Pie", "Why_http://_is_slow"),
  )
  copies = [link("recipes/pie|{worse}"), link("recipes/pie|{better}")]
  expect most_useful(copies) == copies[1].details.title
  expect most_useful(copies.reversed()) == copies[1].details.title
}

expect most_useful([link("a|One"), link("a|Two")]) == "One"
