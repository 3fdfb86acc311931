// Generated folders that each hold a run of numbered links, so that they overlap by any amount.
import ./collection { Collection }
import ./merges { collect }

pub type Export = Int where 1 <= it <= 3
pub type Label = x | y | z
pub type Few = Int where 0 <= it <= 4
pub type Several = Int where 2 <= it <= 14

// It has `size` links from `start` on, and the next `below` in a subfolder.
pub data Drawer { export: Export, label: Label, start: Few, size: Several, below: Few }
pub type Drawers = List<Drawer> where it.size <= 10

// Each drawer gets a parent of its own, so none is matched by path. Its parent and its subfolder
// are catch-alls, so only drawers are paired.
pub fn collect_drawers(drawers: [Drawer]) -> Collection {
  var exports = List.filled(3, Text())
  for at, drawer in drawers {
    own = drawer.links(false)
    below = drawer.links(true).difference(own)
    contents = "{own.keys().join(" ")} Misc[ {below.keys().join(" ")} ]"
    exports[drawer.export - 1].add("Imported_{at}[ {drawer.label.name}[ {contents} ] ] ")
  }

  collect(exports.map(each => each[..]))
}

// Where a drawer is among the collection's folders.
pub fn source_of(found: Collection, at: Size) -> Size {
  parent = found.folders.find_where(folder => folder.details.title == "Imported {at}")
  (parent else panic("every drawer was collected")) + 1
}

// How the report names it.
pub fn Drawer.place(self, at: Size) -> Text { "{@export}.html:/Imported {at}/{@label.name}" }

fn Drawer.links(self, with_subfolder: Bool) -> Set<Text> {
  Set.of(List.filled_by(if with_subfolder { @size + @below } else { @size }, at => "{@start + at}"))
}

pub data Overlap { has_one_name: Bool, shared: Size, total: Size }

// The higher, the better the pair.
pub fn Overlap.merit(self) -> F64 { F64(Int(@has_one_name)) + F64(@shared) / F64(@total) }

// The better of the two ways to compare them, or none if they're alike in neither.
pub fn overlap_of(first: Drawer, second: Drawer) -> Overlap? {
  overlaps = [false, true].map(with_subfolder => {
    (ours, theirs) = (first.links(with_subfolder), second.links(with_subfolder))
    Overlap {
      has_one_name: first.label == second.label,
      shared: ours.intersection(theirs).size,
      total: ours.union(theirs).size,
    }
  })

  alike = overlaps.filter(each => each.shared >= 2 and each.shared > each.total - each.shared)
  alike.max_by(each => each.merit())
}
