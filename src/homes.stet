// Ranks the merged folders by how good a home each is for a link.
import ./collection { Collection, top_level }
import ./folders { Folders }
import ./roles { role_of }

// The lowest rank is the best. Each field only breaks ties in those above it.
pub data Rank {
  is_in_trash: Bool,
  generality: Int,     // Falls by one for each subject folder in the path.
  catch_alls: Int,     // How many catch-all folders are in the path.
  is_top_level: Bool,  // The toolbar was a choice, and the top level wasn't.
  addresses: Int,      // How many distinct addresses any export has directly in the folder.
}

pub Rank is Ordered

pub spec fn knows_trash(ranks: [Rank], folders: Folders) -> Bool {
  ranks.size == folders.all.size
    and every id, rank in ranks { rank.is_in_trash == folders.all[id].is_in_trash }
}

pub fn rank_folders(found: Collection, folders: Folders) -> List<Rank> {
  claim knows_trash(result, folders)

  var keys = List.filled(folders.all.size, Set<Str>())
  for each in found.links {
    keys[folders.id_by_source[each.origin.parent]].add(each.link.address.key)
  }

  top = Rank {
    is_in_trash: folders.all[top_level].is_in_trash,
    generality: 0,
    catch_alls: 0,
    is_top_level: true,
    addresses: keys[top_level].size,
  }

  var ranks: List<Rank> = [top]
  for id in 1..folders.all.size {
    folder = folders.all[id]
    var rank = Rank {
      ..ranks[folder.parent],
      is_in_trash: folder.is_in_trash,
      is_top_level: false,
      addresses: keys[id].size,
    }

    match role_of(folder.details) {
      :subject => rank.generality -= 1
      :catch_all | :unfiled => rank.catch_alls += 1
      :toolbar => {}
    }

    ranks.push(rank)
  }

  ranks
}
