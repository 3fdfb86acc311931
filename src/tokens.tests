fn start(name: Str, attributes: List<(Text, Text)> = []) -> Token {
  :start(Tag { name, attributes: Map.of_pairs(attributes) })
}

test "tags, attributes and text are split apart" {
  expect Tokenizer.tokenize(`<!DOCTYPE x><!-- no --><A HREF='u' Href=v FOLDED>Q &amp; A</A>`) == [
    :doctype("DOCTYPE x"),
    start("a", [("href", "u"), ("folded", "")]),
    :text("Q & A"),
    :end("a"),
  ]
}

test "an attribute's references are decoded once, and only if they're whole" {
  (written, decoded) = each(
    ("?a=1&amp;b=2", "?a=1&b=2"),
    ("?a=1&copy=2&region=eu&notify;", "?a=1&copy=2&region=eu&notify;"),
    ("&amp;amp;", "&amp;"),
    ("&#39;&#x41;&#10;&eacute;", "'A\né"),
  )
  expect Tokenizer.tokenize("<a href=\"{written}\">") == [start("a", [("href", decoded)])]
}

test "a script tag doesn't hide what follows it" {
  expect Tokenizer.tokenize("<script><a>") == [start("script"), start("a")]
}

test "a broken tag is refused, with its line" {
  broken = each(
    `<A HREF="http://cut.o`,
    `<A HREF="http://a/>A</A> <A HREF="http://b/">B</A>`,
    `<A HREF="javascript:say("hi")">A</A>`,
    `<!-- <A HREF="http://a/">A</A>`,
    "<A\u{0} HREF=a>",
  )
  expect Tokenizer.tokenize("<DL>\n{broken}") fails BrokenTag { line: 2 }
}
