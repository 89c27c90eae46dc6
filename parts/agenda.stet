// Headlines that are waiting for a frame, in order of that frame and then of id. A frame in which
// none is due only looks at the first.

import sorted { SortedMap }
import ./playlist { HeadlineId }

pub type Agenda { items: SortedMap<(Int, Int), ()> }
  claim @items.is_valid()

pub fn Agenda.new() -> Agenda {
  claim every frame: Int {
    every id: HeadlineId { not result.has(frame, id) }
  }

  Agenda { items: SortedMap.new() }
}

pub fn Agenda.add(edit self, frame: Int, id: HeadlineId) {
  claim every at: Int {
    every other: HeadlineId {
      @has(at, other) == ((old self).has(at, other) or (at == frame and other == id))
    }
  }

  _ = @items.put((frame, Int(id)), ())
}

pub fn Agenda.remove(edit self, frame: Int, id: HeadlineId) {
  claim every at: Int {
    every other: HeadlineId {
      @has(at, other) == ((old self).has(at, other) and not (at == frame and other == id))
    }
  }

  _ = @items.remove((frame, Int(id)))
}

pub fn Agenda.ids(self) -> List<HeadlineId> { @items.keys().map(key => HeadlineId(key.1)) }

// Removes the headlines that are due in this frame, and returns them in order of id.
pub fn Agenda.take_due(edit self, frame: Int) -> List<HeadlineId> {
  proved require every at: Int {
    every id: HeadlineId {
      if @has(at, id) { at >= frame }
    }
  }

  claim every id: HeadlineId { result.has(id) == (old self).has(frame, id) }
  claim every at: Int {
    every id: HeadlineId { @has(at, id) == ((old self).has(at, id) and at != frame) }
  }

  claim is_ascending(result)

  var due = List<HeadlineId>()
  while @items.first() is some(item) and item.key.0 <= frame {
    invariant every at: Int {
      every id: HeadlineId {
        @has(at, id) == ((old self).has(at, id) and not (at == frame and due.has(id)))
      }
    }

    invariant every id in due {
      every later: HeadlineId {
        if @has(frame, later) { Int(id) < Int(later) }
      }
    }

    prove @has(item.key.0, HeadlineId(item.key.1))
    due.push(HeadlineId(item.key.1))
    _ = @items.pop_first()
  }

  due
}

pub spec fn Agenda.has(self, frame: Int, id: HeadlineId) -> Bool { @items.has((frame, Int(id))) }

pub spec fn is_ascending(ids: [HeadlineId]) -> Bool {
  every i in 0..ids.size {
    every j in 0..i { Int(ids[j]) < Int(ids[i]) }
  }
}
