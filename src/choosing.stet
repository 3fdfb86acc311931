// Chooses one link, and one home for it, for each distinct address.
import ./choices { Choice }
import ./collection { Collection, FoundLink }
import ./folders { Folders }
import ./folding
import ./homes { Rank, knows_trash }
import ./keeping { Place, Stay }
import ./rules {
  are_complete, avoids_trash, has_best_home, is_faithful, is_from_its_copies, prefers_first_export,
}
import ./titles

pub fn choose_all(
  found: Collection,
  folders: Folders,
  ranks: [Rank],
  keep_first: Bool,
) -> List<Choice> {
  proved require folders.keeps_trash_apart(found.folders) and knows_trash(ranks, folders)
  claim are_complete(result, found.links)
  claim every choice in result { is_faithful(choice.link, found.links) }
  claim every choice in result { is_from_its_copies(choice, folders) }
  claim every choice in result { avoids_trash(choice, found, folders, keep_first) }
  claim if keep_first {
    every choice in result { prefers_first_export(choice) }
  }

  claim every choice in result {
    has_best_home(choice, folders, ranks)
      or (keep_first and any each in choice.copies { each.origin.file == 0 })
  }

  places: List<Place> = if keep_first { keeping.places_in(found) } else { [] }
  groups = found.links.group_by(each => each.link.address.key)

  // This could be a `map`, but from a clean start the prover failed to prove std's own claims about
  // that call, whatever steps it was given. If you change it back, try `stet prove --fresh`.
  var choices = List<Choice>()
  for key, copies in groups {
    invariant every other: Text {
      choices.count(choice => choice.link.address.key == other)
        == Int(groups.has(other) and not _rest.has(other))
    }

    stay = if keep_first { keeping.stay_of(copies, places) } else { none }
    choice = choose(copies, stay, folders, ranks)
    prove choice.link.address.key == key
    choices.push(choice)
  }

  choices
}

// A link that stays has that copy's home. Any other goes to the best of its homes.
fn choose(copies: [FoundLink], stay: Stay?, folders: Folders, ranks: [Rank]) -> Choice {
  claim any each in copies { each.link.address == result.link.address }
  claim any each in copies { each.link.details.added == result.link.details.added }
  claim every each in copies {
    folding.is_no_later(result.link.details.added, each.link.details.added)
  }

  claim identical(result.copies, copies) and is_from_its_copies(result, folders)
  claim if stay is some(own) {
    result.kept == own.at
  } else {
    has_best_home(result, folders, ranks)
  }

  homes = copies.map(each => folders.id_by_source[each.origin.parent])
  kept = stay?.at else homes.find_min_by(id => ranks[id]) else panic("an address has a copy")

  links = copies.map(each => each.link)
  title = if stay is some(own) and own.keeps_title {
    copy links[kept].details.title
  } else {
    titles.most_useful(links)
  }

  Choice { link: folding.fold_links(links, title), folder: homes[kept], copies, kept }
}
