// States the rules that a plan has to keep. It's only for claims, so none of it runs.
import ./addresses { Address }
import ./bookmarks { Entry, Link }
import ./choices { Choice }
import ./collection { Collection, FoundLink }
import ./folders { Folders }
import ./folding
import ./homes { Rank }
import ./pages
import ./strays { Move }

// An export has this very address, and the date is the earliest of those recorded for its
// equivalents.
pub spec fn is_faithful(link: Link, found: [FoundLink]) -> Bool {
  (any each in found { each.link.address == link.address })
    and (any each in found {
      each.link.address.key == link.address.key and each.link.details.added == link.details.added
    })
    and every each in found {
      if each.link.address.key == link.address.key {
        folding.is_no_later(link.details.added, each.link.details.added)
      }
    }
}

// Each address has one choice, which has all of its copies and no others.
pub spec fn are_complete(choices: [Choice], found: [FoundLink]) -> Bool {
  (every each in found {
    choices.count(choice => choice.link.address.key == each.link.address.key) == 1
  })
    and every choice in choices {
      identical(
        choice.copies,
        found.filter(each => each.link.address.key == choice.link.address.key),
      )
    }
}

// The link's folder is one that it was in, and its title is one that it had.
pub spec fn is_from_its_copies(choice: Choice, folders: Folders) -> Bool {
  choice.copies.get(choice.kept) is some(kept)
    and folders.id_by_source.get(kept.origin.parent) == some(choice.folder)
    and any each in choice.copies { each.link.details.title == choice.link.details.title }
}

// No folder that it was in ranks before its home.
pub spec fn has_best_home(choice: Choice, folders: Folders, ranks: [Rank]) -> Bool {
  ranks.get(choice.folder) is some(best) and every each in choice.copies {
    folders.id_by_source.get(each.origin.parent) is some(id)
      and ranks.get(id) is some(rank)
      and best <= rank
  }
}

// The first export lacks the link, and one of the moves took it from a folder that it was in.
pub spec fn has_followed(choice: Choice, folders: Folders, moves: [Move]) -> Bool {
  (every each in choice.copies { each.origin.file != 0 }) and any move in moves {
    move.to == choice.folder and is_from_its_copies(Choice { ..choice, folder: move.from }, folders)
  }
}

// If the first export has the link, the copy whose place it takes is one of that export's.
pub spec fn prefers_first_export(choice: Choice) -> Bool {
  (every each in choice.copies { each.origin.file != 0 })
    or (choice.copies.get(choice.kept) is some(kept) and kept.origin.file == 0)
}

// The link's folder is only in the trash if all of its copies were. With --keep-first, only the
// first export's copies count, if it has any.
pub spec fn avoids_trash(
  choice: Choice,
  found: Collection,
  folders: Folders,
  keep_first: Bool,
) -> Bool {
  is_kept = keep_first and any each in choice.copies { each.origin.file == 0 }
  folders.all.get(choice.folder) is some(home) and every each in choice.copies {
    if home.is_in_trash and (each.origin.file == 0 or not is_kept) {
      found.folders.get(each.origin.parent) is some(source) and source.is_in_trash
    }
  }
}

// The tree has one link to this link's page, whose date is no later. This goes by the addresses as
// they were written, so it doesn't trust their keys.
pub spec fn has_page_once(entries: [Entry], link: Link) -> Bool {
  opaque
  entries.count(entry => entry.item is :link(kept) and leads_to(kept, link.address)) == 1
    and every entry in entries {
      if entry.item is :link(kept) and leads_to(kept, link.address) {
        folding.is_no_later(kept.details.added, link.details.added)
      }
    }
}

spec fn leads_to(link: Link, address: Address) -> Bool {
  pages.is_same_page(link.address.written, address.written)
}

pub proof fn one_key_is_one_page(entries: [Entry], link: Link) {
  require entries.count(entry => entry.item is :link(kept) and kept.address.key == link.address.key)
    == 1
  require every entry in entries {
    if entry.item is :link(kept) and kept.address.key == link.address.key {
      folding.is_no_later(kept.details.added, link.details.added)
    }
  }

  claim has_page_once(entries, link)

  prove every entry in entries {
    if entry.item is :link(kept) {
      leads_to(kept, link.address) == (kept.address.key == link.address.key)
    }
  } by {
    if entry.item is :link(kept) {
      pages.keys_tell_pages_apart(kept.address.written, link.address.written)
    }
  }
}
