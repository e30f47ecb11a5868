// Numbers the distinct lists that it's given, and then ranks them by how often each came.
import ./score { Id }

pub type Tally<T: Key> { ids: Map<List<T>, Id>, counts: List<Int> }

// `new_ids` translates each id that `add` returned into a position in `items`.
pub data Ranking<T> { items: List<List<T>>, new_ids: List<Id> }

pub fn Tally.new<T: Key + Copy>() -> Tally<T> { Tally { ids: Map(), counts: [] } }

pub fn Tally.add<T: Key + Copy + Owned>(edit self, item: [T]) -> Id {
  if @ids.get(item) is some(id) {
    @counts[id] += 1
    return id
  }

  id = Id(@counts.size)
  @ids[copy item] = id
  @counts.push(1)
  id
}

// Puts the commonest item first. Items that tie stay in the order that they first came.
pub fn Tally.ranked<T: Key + Copy>(self) -> Ranking<T> {
  var items = List<List<T>>(), new_ids = List.filled(@counts.size, Id(0))
  for rank, entry in @ids.entry_list().sorted_by(entry => -@counts[entry.value]) {
    items.push(entry.key)
    new_ids[entry.value] = Id(rank)
  }

  Ranking { items, new_ids }
}
