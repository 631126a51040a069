// Cuts a failing case down to what it needs.

// Removes items for as long as `still_fails` accepts what's left, until no single one can go. The
// result is the last list that was accepted.
pub fn shrink<Item: Owned + Copy + Equal, E>(
  take items: List<Item>,
  still_fails: fn([Item]) -> Bool fails E,
) -> List<Item> fails E {
  var width = items.size
  while width > 0 {
    size_before = items.size
    remove_pieces(edit items, width, still_fails)
    if width > 1 or items.size == size_before { width /= 2 }
  }

  items
}

// Makes one pass, from the end, trying to remove `width` items at a time.
fn remove_pieces<Item: Owned + Copy + Equal, E>(
  edit items: List<Item>,
  width: Int,
  still_fails: fn([Item]) -> Bool fails E,
) fails E {
  require width > 0

  var end = items.size, was_next_needed = false
  while end >= width {
    start = end - width

    // Removing either of two like pieces leaves the same list, so a held input costs one try.
    is_repeat = was_next_needed and items[start..end] == items[end..end + width]
    was_next_needed = is_repeat or not still_fails(items[..start] + items[end..])
    if not was_next_needed { items.remove_range(start, end) }
    end = start
  }
}
