import ./addresses { Address }
import ./bookmarks { Date, Link, Tree }
import ./reader { read_tree }
import ./sketches { tree }

test "a tree is written as browsers write it" {
  expect write_tree(tree("Work[ Empty[ ] a?b&c@100|Q_<&>_A ] d")).strip_prefix(header) == """
        <DT><H3>Work</H3>
        <DL><p>
            <DT><H3>Empty</H3>
            <DL><p>
            </DL><p>
            <DT><A HREF="http://x.org/a?b&amp;c" ADD_DATE="100">Q &lt;&amp;&gt; A</A>
        </DL><p>
        <DT><A HREF="http://x.org/d"></A>
    </DL><p>

    """
}

type Step = open(Text, Date?) | add(Text, Date?) | close

// The reader trims what it reads, so the text goes between two letters.
fn details_with(text: Str, added: Date?) -> Details {
  Details {
    title: "a{text}z".words().list().join(" "),
    added,
    description: "a{text.replace("\r", "")}z",
    attributes: [("tags", text)],
  }
}

fn tree_of(steps: [Step]) -> List<Entry> {
  var entries = List<Entry>(), depth = 0
  for step in steps {
    match step {
      :open(text, added) => {
        entries.push(Entry { depth, item: :folder(details_with(text, added)) })
        depth += 1
      }
      :add(text, added) => {
        link = Link { address: Address("a{text}z"), details: details_with(text, added) }
        entries.push(Entry { depth, item: :link(link) })
      }
      :close => if depth > 0 { depth -= 1 }
    }
  }

  entries
}

test "any tree reads back as it was" (steps: List<Step>) {
  entries = tree_of(steps)
  expect read_tree(write_tree(entries)) == Tree { entries }
}

test "awkward text reads back as it was" {
  text = each(`</A></DL><!--`, `"' x="`, "&amp;&copy=&#65;", "\r\n\t\u{0}\u{1}\u{85}\u{a0}\u{ffff}")
  entries = tree_of([:open(text, none), :add(text, bookmarks.max_date)])
  expect read_tree(write_tree(entries)) == Tree { entries }
}
