// Reads a description as plain lines. Browsers escape theirs, but one from a hand-edited export or
// another tool may have any markup, even the tags that the export's own rows and lists are made of.
import ./tokens { Token }

// How many of these tokens, which begin with a DD, are a part of its description.
pub fn extent(rest: [Token], is_of_folder: Bool) -> Size {
  var own_lists = 0, last_heading: Size? = none
  for at, token in rest {
    after = rest[at + 1..]
    match token {
      :start(tag) => match tag.name {
        "h3" => last_heading = at
        "a" => last_heading = none
        "dl" => {
          // A list of bookmarks belongs to the heading before it, which was then a folder's.
          if is_of_folder or not begins_with_words(after) { return last_heading else at }
          own_lists += 1
          last_heading = none
        }
        "dt" => if own_lists == 0 or not begins_with_words(after) { return at }
        else => {}
      }
      :end("dl") => if own_lists == 0 { return at } else { own_lists -= 1 }
      :end("dd") => if own_lists == 0 and not begins_with_description(after) { return at }
      else => {}
    }
  }

  rest.size
}

// Whether a list or a row has words before it has a link, a folder or a list, or ends.
fn begins_with_words(rest: [Token]) -> Bool {
  for token in rest {
    match token {
      :text(text) if not text.is_blank() => return true
      :start(tag) if tag.name is "a" | "h3" | "dl" => return false
      :end("dl") => return false
      else => {}
    }
  }

  false
}

fn begins_with_description(rest: [Token]) -> Bool {
  rest.first_where(token => token is :start(_)) is some(:start(tag)) and tag.name == "dd"
}

// What a browser shows apart from the text around it.
const block_tags: Set<Text> = Set.of([
  "address", "article", "aside", "blockquote", "caption", "center", "dd", "details", "dialog",
  "dir", "div", "dl", "dt", "fieldset", "figcaption", "figure", "footer", "form", "h1", "h2", "h3",
  "h4", "h5", "h6", "header", "hgroup", "hr", "legend", "li", "listing", "main", "menu", "nav",
  "ol", "optgroup", "option", "p", "plaintext", "pre", "search", "section", "summary", "table",
  "tbody", "td", "tfoot", "th", "thead", "tr", "ul", "xmp",
])

// Each block has lines of its own, with no blank one around them. Every line break becomes an LF.
pub fn text_of(description: [Token]) -> Text {
  description
    .split_where(token => is_block_tag(token))
    .map(block => text_of_block(block))
    .filter(text => not text.is_empty())
    .join("\n")
}

fn is_block_tag(token: Token) -> Bool {
  match token {
    :start(tag) => block_tags.has(tag.name)
    :end(name) => block_tags.has(name)
    :text(_) | :doctype(_) => false
  }
}

fn text_of_block(block: [Token]) -> Text {
  var text = ""
  for token in block {
    match token {
      :text(piece) => text.add(piece.replace("\r\n", "\n").replace("\r", "\n"))
      :start(tag) if tag.name == "br" => text.add("\n")
      // A browser takes </br> for <br>, but the tokenizer gives both for <br/>.
      :end("br") if not text.ends_with("\n") => text.add("\n")
      else => {}
    }
  }

  text.trim()
}
