// Headlines that are waiting for a frame, in order of that frame and then of id. A frame in which
// none is due only looks at the first.

import sorted { SortedMap }
import ./playlist { HeadlineId }

pub type Agenda { items: SortedMap<(Int, Int), ()> }

pub fn Agenda.new() -> Agenda { Agenda { items: SortedMap.new() } }

pub fn Agenda.add(edit self, frame: Int, id: HeadlineId) { _ = @items.put((frame, Int(id)), ()) }

pub fn Agenda.remove(edit self, frame: Int, id: HeadlineId) { _ = @items.remove((frame, Int(id))) }

pub fn Agenda.ids(self) -> List<HeadlineId> { @items.keys().map(key => HeadlineId(key.1)) }

// Removes the headlines that are due by this frame, and returns them in order.
pub fn Agenda.take_due(edit self, frame: Int) -> List<HeadlineId> {
  var due = List<HeadlineId>()
  while @items.first() is some(item) and item.key.0 <= frame {
    due.push(HeadlineId(item.key.1))
    _ = @items.pop_first()
  }

  due
}
