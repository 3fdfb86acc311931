// What the merge decides for each distinct address.
import ./bookmarks { Link }
import ./collection { FoundLink }

// What became of one address.
pub data Choice {
  link: Link,
  folder: Size,  // The merged folder that it goes in.
  copies: List<FoundLink>,
  kept: Size,  // The copy whose place it takes. The others are folded away.
}

// Whether the first export lacks it.
pub fn Choice.is_added(self) -> Bool { not @copies.any(each => each.origin.is_first_export()) }
