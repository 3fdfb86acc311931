// Chooses one link, and one home for it, for each distinct address.
import ./choices { Choice }
import ./collection { FoundLink }
import ./folders { Folders }
import ./folding
import ./homes { Rank }
import ./rules { are_complete, has_best_home, is_faithful, is_from_its_copies }

pub fn choose_all(links: [FoundLink], folders: Folders, ranks: [Rank]) -> List<Choice> {
  claim are_complete(result, links)
  claim every choice in result { is_faithful(choice.link, links) }
  claim every choice in result { is_from_its_copies(choice, folders) }
  claim every choice in result { has_best_home(choice, folders, ranks) }

  groups = links.group_by(each => each.link.address.key)

  // This could be a `map`, but from a clean start the prover failed to prove std's own claims about
  // that call, whatever steps it was given. If you change it back, try `stet prove --fresh`.
  var choices = List<Choice>()
  for key, copies in groups {
    invariant every other: Text {
      choices.count(choice => choice.link.address.key == other)
        == Int(groups.has(other) and not _rest.has(other))
    }

    choice = choose(copies, folders, ranks)
    prove choice.link.address.key == key
    choices.push(choice)
  }

  choices
}

fn choose(copies: [FoundLink], folders: Folders, ranks: [Rank]) -> Choice {
  claim any each in copies { each.link.address == result.link.address }
  claim any each in copies { each.link.details.added == result.link.details.added }
  claim every each in copies {
    folding.is_no_later(result.link.details.added, each.link.details.added)
  }

  claim identical(result.copies, copies) and is_from_its_copies(result, folders)
  claim has_best_home(result, folders, ranks)

  homes = copies.map(each => folders.id_by_source[each.origin.parent])
  kept = homes.find_min_by(id => ranks[id]) else panic("an address has at least one copy")
  Choice {
    link: folding.fold_links(copies.map(each => each.link)),
    folder: homes[kept],
    copies,
    kept,
  }
}
