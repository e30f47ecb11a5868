// Numbers the distinct lists that it's given, and then ranks them by how often each came.
import ./score { Id }

pub type Tally<T: Key> { ids: Map<List<T>, Id>, counts: List<Int> }

// `new_ids` translates each id that `add` returned into a position in `items`.
pub data Ranking<T> { items: List<List<T>>, new_ids: List<Id> }

pub fn Tally.new<T: Key + Copy>() -> Tally<T> { Tally { ids: Map(), counts: [] } }

pub fn Tally.add<T: Key + Copy + Owned>(edit self, item: [T], count: Int = 1) -> Id {
  if @ids.get(item) is some(id) {
    @counts[id] += count
    return id
  }

  id = Id(@counts.size)
  @ids[copy item] = id
  @counts.push(count)
  id
}

pub fn Tally.count<T: Key>(edit self, id: Id, more: Int) { @counts[id] += more }

// Adds another tally's items and counts, and returns the id here for each of its own.
pub fn Tally.add_all<T: Key + Copy + Owned>(edit self, other: Tally<T>) -> List<Id> {
  var new_ids = List<Id>()
  for item, id in other.ids { new_ids.push(@add(item, other.counts[id])) }
  new_ids
}

// Puts the commonest item first. Items that tie stay in the order that they first came.
pub fn Tally.ranked<T: Key + Copy>(self) -> Ranking<T> {
  var items = List<List<T>>(), new_ids = List.filled(@counts.size, Id(0))
  for rank, entry in @ids.entry_list().sorted_by(entry => -@counts[entry.value]) {
    items.push(entry.key)
    new_ids[entry.value] = Id(rank)
  }

  Ranking { items, new_ids }
}

test "the commonest item is ranked first" {
  var tally = Tally<u8>()
  expect ["a", "b", "c", "b"].map(word => tally.add(word)) == [0, 1, 2, 1]
  ranking = tally.ranked()
  expect ranking.items == ["b".bytes, "a".bytes, "c".bytes] and ranking.new_ids == [1, 0, 2]
}
