// Gives back the memory of what a call takes out of a list.

// A list keeps its capacity when it shrinks, so a small pair that was cut from a long one would
// hold as much memory as the long one did. Freeing it moves the items that are left, so that's only
// done when they're few beside the `removed` ones, and a small edit stays quick.
pub fn free_spare<T: Owned>(edit list: List<T>, removed: Int) {
  claim identical(list, old list)

  if removed > list.size / 2 { list.shrink_to_fit() }
}
