// Everything in all of the exports, with the place where each item was found.
import ./bookmarks { Details, Link, Tree }
import ./roles { is_trash }

// The exports share one folder that stands for their top levels. It's its own parent.
pub const top_level = 0

pub data Origin {
  file: Size,    // Which export, counting from 0.
  parent: Size,  // An index into the collection's folders.
  order: Size,   // How many items came before, in all the exports.
}

pub fn Origin.is_first_export(self) -> Bool { @file == 0 }

pub data FoundFolder { origin: Origin, details: Details, is_in_trash: Bool }
pub data FoundLink { origin: Origin, link: Link }

pub type Collection {
  pub readonly file_names: List<Text> = [],
  pub readonly cut_off_names: List<Text> = [],  // Those of the exports that may be cut off.
  pub readonly folders: List<FoundFolder>,      // A folder comes after its parent.
  pub readonly links: List<FoundLink> = [],
}

pub fn Collection.new() -> Collection {
  origin = Origin { file: 0, parent: top_level, order: 0 }
  top = FoundFolder { origin, details: Details { title: "" }, is_in_trash: false }
  Collection { folders: [top] }
}

// The first export's folders and links. Each folder has the same index as here.
pub fn Collection.first_export(self) -> Collection {
  end = @folders.find_where(each => not each.origin.is_first_export()) else @folders.size
  Collection {
    folders: copy @folders[..end],
    links: @links.filter(each => each.origin.is_first_export()),
  }
}

pub spec fn Collection.has_link(self, link: Link) -> Bool {
  any each in @links { identical(each.link, link) }
}

pub fn Collection.add(edit self, file_name: Str, tree: Tree) {
  claim identical(
    @links.map(each => each.link),
    (old @links).map(each => each.link) + bookmarks.links_in(tree.entries),
  )

  file = @file_names.size
  @file_names.push(file_name)
  if tree.may_be_cut_off { @cut_off_names.push(file_name) }

  var open_folders: List<Size> = [top_level]
  for entry in tree.entries {
    open_folders.truncate(entry.depth + 1)
    origin = Origin { file, parent: open_folders[entry.depth], order: @folders.size + @links.size }
    match entry.item {
      :link(link) => @links.push(FoundLink { origin, link })
      :folder(details) => {
        is_in_trash = is_trash(details) or @folders[origin.parent].is_in_trash
        open_folders.push(@folders.size)
        @folders.push(FoundFolder { origin, details, is_in_trash })
      }
    }
  }
}
