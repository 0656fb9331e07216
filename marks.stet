// One bit for each slot. lib/bitset can't clear a range, as a move has to.

pub type Marks { words: List<u64> }

pub fn Marks.new(slots: Size) -> Marks { Marks { words: List.filled(slots.ceil_div(64), u64(0)) } }

pub fn Marks.has(self, slot: Size) -> Bool { (@words[slot >> 6] & bit(slot)) != 0 }

pub fn Marks.add(edit self, slot: Size) { @words[slot >> 6] |= bit(slot) }

pub fn Marks.remove_range(edit self, start: Size, end: Size) {
  each_word(start, end, (index, mask) => { @words[index] &= ~mask })
}

pub fn Marks.count_in(self, start: Size, end: Size) -> Size {
  var count = 0
  each_word(start, end, (index, mask) => { count += (@words[index] & mask).count_ones() })
  count
}

// Visits the marked slots in start..end, in order.
pub inline fn Marks.each_in(self, start: Size, end: Size, visit: fn(Size)) {
  each_word(start, end, (index, mask) => {
    var rest = @words[index] & mask
    while rest != 0 {
      decreases rest

      visit(index * 64 + rest.trailing_zeros())
      rest &= rest - 1
    }
  })
}

fn bit(slot: Size) -> u64 { u64(1) << (slot & 63) }

// Visits each word that start..end touches, with a mask of the bits that are in that range.
inline fn each_word(start: Size, end: Size, visit: fn(Size, u64)) {
  if start >= end { return }
  last = (end - 1) >> 6
  var mask = u64.max_value() <<% (start & 63)
  for index in (start >> 6)..last {
    visit(index, mask)
    mask = u64.max_value()
  }

  visit(last, mask & (u64.max_value() >> (63 - ((end - 1) & 63))))
}
