// Sorts windows into classes by a key. Two of a class's windows, from different groups, are enough
// to give every member one of another group.

pub type Classes<K: Key + Copy> { by_key: Map<K, Class> }

// The first window and its group, and the first window of any other group.
type Class { first: Size, group: Int, other: Size? = none }

// Makes room for about this many classes.
pub fn Classes.new(count: Size) -> Classes<K> {
  claim every key: K {
    every group: Int { result.outside(key, group) is none }
  }

  var by_key = Map<K, Class>()
  by_key.reserve(count)
  Classes { by_key }
}

pub inline fn Classes.add(edit self, key: K, at: Size, group: Int) {
  from key

  claim every asked: K {
    every asker: Int {
      before = (old self).outside(asked, asker)
      @outside(asked, asker)
        == if before is none and asked == key and asker != group { at } else { before }
    }
  }

  edit class = @by_key.get_or_insert(key, Class { first: at, group })
  if class.group != group and class.other is none { class.other = at }
}

// Returns the first window that was added with this key, and that isn't in this group.
pub inline fn Classes.outside(self, key: K, group: Int) -> Size? {
  class = try @by_key.get(key)
  if class.group != group { class.first } else { class.other }
}
