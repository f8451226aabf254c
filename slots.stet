// Moves items in and out of slots, each of which is empty while its item is elsewhere.

import ./origins { Origins }
import ./positions { Positions, has_no_repeats }

must only panic explicitly

pub fn into_slots<T: Owned>(take items: List<T>) -> List<T?> {
  claim result.size == old items.size
  claim every index, item in old items { identical(result[index], some(item)) }

  var slots = List<T?>()
  slots.reserve_exact(items.size)
  for item in take items { slots.push(some(item)) }
  slots
}

pub fn is_empty_at<T: Owned>(slots: [T?], position: Int) -> Bool {
  0 <= position < slots.size and slots[position] is none
}

// Returns the positions of the slots that have items, in order.
pub fn filled_positions<T: Owned>(slots: [T?]) -> Positions {
  claim every position: Int {
    result.list().has(position) == (0 <= position < slots.size and slots[position] is not none)
  }

  claim result.list().is_sorted()

  var filled = List<Size>()
  for position, slot in slots {
    invariant has_no_repeats(filled) and every earlier in filled { earlier < position }

    // So far, the list has just the positions whose slots are filled.
    invariant every earlier in 0..position { filled.has(earlier) == (slots[earlier] is not none) }

    if slot is not none { filled.push(position) }
  }

  Positions.listed(filled)
}

// Empties the slots at these positions, and returns their items in the same order.
pub fn move_out<T: Owned>(edit slots: [T?], positions: Positions) -> List<T> {
  claim has_moved(old slots, slots, positions.list(), result)
  claim slots.count(slot => slot is none) == (old slots).count(slot => slot is none) + result.size

  var items = List<T>()
  items.reserve_exact(positions.size())
  for index in 0..positions.size() {
    invariant has_moved(old slots, slots, positions.list()[..index], items)
    invariant slots.count(slot => slot is none) == (old slots).count(slot => slot is none) + index

    edit slot = slots.get(positions.at(index)) else panic("a position that's lent exists")
    items.push(slot.take() else panic("a position that's lent isn't out already"))
  }

  items
}

// Puts each item in the empty slot at its position.
pub fn move_in<T: Owned>(edit slots: [T?], origins: Origins, take items: List<T>) {
  proved require items.size == origins.list().size
  claim has_moved(slots, old slots, origins.list(), old items)
  claim slots.count(slot => slot is none)
    == (old slots).count(slot => slot is none) - old items.size

  for index, item in take items {
    invariant has_moved(slots, old slots, origins.list()[..index], (old items)[..index])
    invariant slots.count(slot => slot is none) == (old slots).count(slot => slot is none) - index

    edit slot =
      slots.get(origins.position_at(index)) else panic("a piece's positions are in its lender")
    if slot is not none { panic("a piece's positions are out") }
    slot = some(item)
  }
}

// Whether `full` has these items at these places, where `emptied` has none, and they're otherwise
// the same.
pub spec fn has_moved<T: Owned>(full: [T?], emptied: [T?], places: [Int], items: [T]) -> Bool {
  full.size == emptied.size
    and items.size == places.size
    and (every index, place in places {
      0 <= place < full.size
        and identical(full[place], some(items[index]))
        and emptied[place] is none
    })
    and every place in 0..full.size { places.has(place) or identical(full[place], emptied[place]) }
}
