// A Set keeps its keys in the order that they were added, so a key's place can stand for it.

// Returns the key's place. A new key is added, and gets the next one.
pub fn number_in<K: Key + Copy + Owned>(edit keys: Set<K>, key: K) -> Size {
  if keys.position(key) is some(place) { return place }
  keys.add(key)
  keys.size - 1
}
