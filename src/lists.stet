// Returns the position of `item` in the list, after adding it if it's new.
pub fn intern<T: Equal + Owned>(edit items: List<T>, take item: T) -> Size {
  if items.find(item) is some(at) { return at }
  items.push(item)
  items.size - 1
}
