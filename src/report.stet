// Tells the user what the merge did.
import printf
import time
import ./attributes { Known, value_of }
import ./bookmarks { Link }
import ./choices { Choice }
import ./collection { Collection, top_level }
import ./folding
import ./plan { Plan, make_plan }

pub fn describe(found: Collection, plan: Plan) -> Text {
  lines = [summary(found, plan)]
    + section("Exports that may be cut off", found.cut_off_names)
    + section("Folders paired by their contents", paired_folders(found, plan))
    + section("Folders whose links followed the rest", followed_folders(plan))
    + section("Folders left out because everything in them moved", emptied_folders(plan))
    + section("Links added", added_links(plan))
    + section("Keywords dropped", plan.choices.flat_map(choice => dropped(choice, :shortcuturl)))
    + section("Feeds dropped", plan.choices.flat_map(choice => dropped(choice, :feedurl)))
    + section("Duplicates", plan.choices.flat_map(choice => duplicates(found, plan, choice)))

  // Titles come from web pages, so they mustn't be able to control a terminal or forge a line.
  lines.map(line => "{printf.replace_control_chars(line)}\n").join("")
}

// The report is the same with --sort, word for word.
pub proof fn ignores_sorting(found: Collection, keep_first: Bool) {
  claim if make_plan(found, keep_first, sort: false) returns usual {
    if make_plan(found, keep_first, sort: true) returns sorted {
      describe(found, sorted) == describe(found, usual)
    }
  }
}

fn summary(found: Collection, plan: Plan) -> Text {
  links = found.links.size.with_noun("link", "links")
  exports = found.file_names.size.with_noun("export", "exports")
  folded = (found.links.size - plan.choices.size).with_noun("duplicate", "duplicates")
  "Read {links} from {exports}, kept {plan.choices.size}, and folded away {folded}."
}

fn section(heading: Str, lines: [Text]) -> List<Text> {
  if lines.is_empty() { return [] }
  var all: List<Text> = ["", "{heading}:"]
  for line in lines { all.push("  {line}") }
  all
}

fn paired_folders(found: Collection, plan: Plan) -> List<Text> {
  plan.folders.pairs.map(pair => {
    first = source_folder(found, found.folders[pair.first].origin.file, pair.first)
    second = source_folder(found, found.folders[pair.second].origin.file, pair.second)
    "{first} and {second} share {pair.shared} of {pair.total} links"
  })
}

fn followed_folders(plan: Plan) -> List<Text> {
  plan.moves.map(move => {
    (from, to) = (merged_folder(plan, move.from), merged_folder(plan, move.to))
    "{from} to {to}, which had {move.shared} of its {move.total} links"
  })
}

fn emptied_folders(plan: Plan) -> List<Text> {
  var paths = List<Text>()
  for id in 1..plan.folders.all.size {
    if not plan.is_needed[id] { paths.push(merged_folder(plan, id)) }
  }

  paths
}

fn added_links(plan: Plan) -> List<Text> {
  if not plan.keep_first { return [] }

  // The choices are in the order that they were read, so the first export's come first.
  var lines = List<Text>(), first_by_look = Map<Text, Str>()
  for choice in plan.choices {
    address = choice.link.address
    if choice.is_added() {
      var line = outcome(plan, choice)
      if address.look() is some(look) and first_by_look.get(look) is some(other) {
        line.add(", and looks like {other}")
      }

      lines.push(line)
    } else if address.look() is some(look) {
      _ = first_by_look.get_or_insert(look, address.written)
    }
  }

  lines
}

// A line for each value of an attribute that the link's copies had, but for the one that's saved.
fn dropped(choice: Choice, attribute: Known) -> List<Text> {
  kept = value_of(choice.link.details.attributes, attribute)
  if kept.is_empty() { return [] }  // None of the copies gave it a value.

  folding.all_values(choice.copies.map(each => each.link), attribute)
    .filter(value => value != kept)
    .map(lost => "{choice.link.address.written} keeps \"{kept}\" and loses \"{lost}\"")
}

fn duplicates(found: Collection, plan: Plan, choice: Choice) -> List<Text> {
  if choice.copies.size == 1 { return [] }

  var lines: List<Text> = [outcome(plan, choice)]
  for at, each in choice.copies {
    fate = if at == choice.kept { "kept  " } else { "folded" }
    place = source_folder(found, each.origin.file, each.origin.parent)
    lines.push("  {fate} {place}: {link_text(each.link)}")
  }

  lines
}

fn outcome(plan: Plan, choice: Choice) -> Text {
  "{link_text(choice.link)} is now in {merged_folder(plan, choice.folder)}"
}

fn link_text(link: Link) -> Text {
  date: Text = if link.details.added is some(seconds) {
    "{time.date(Moment.from_seconds(seconds))}"
  } else {
    "no date"
  }

  "{link.address.written} \"{link.details.title}\" ({date})"
}

fn source_folder(found: Collection, file: Size, id: Size) -> Text {
  path = path_of(
    id,
    each => found.folders[each].origin.parent,
    each => copy found.folders[each].details.title,
  )
  "{found.file_names[file]}:{path}"
}

fn merged_folder(plan: Plan, id: Size) -> Text {
  path_of(
    id,
    each => plan.folders.all[each].parent,
    each => copy plan.folders.all[each].details.title,
  )
}

fn path_of(folder: Size, parent_of: fn(Size) -> Size, name_of: fn(Size) -> Text) -> Text {
  var names = List<Text>(), id = folder
  while id != top_level {
    names.push(name_of(id))
    id = parent_of(id)
  }

  "/{names.reversed().join("/")}"
}
