// One bit for each slot. lib/bitset can't clear a range, as a move has to.

pub type Marks { words: List<u64>, pub readonly count: Size }
  claim @count == @words.sum(word => word.count_ones())
  claim every method { @capacity() == (old self).capacity() }

pub fn Marks.new(slots: Size) -> Marks {
  claim result.capacity() >= slots and result.count == 0

  Marks { words: List.filled(slots.ceil_div(64), u64(0)), count: 0 }
}

pub spec fn Marks.capacity(self) -> Int { @words.size * 64 }

pub spec fn Marks.is_marked(self, slot: Int) -> Bool {
  0 <= slot < @capacity() and has_bit(@words[slot / 64], slot % 64)
}

// This is why a caller may skip its search when the count is zero.
pub proof fn none_counted(marks: Marks) {
  require marks.count == 0
  claim every slot: Int { not marks.is_marked(slot) }
}

pub fn Marks.add(edit self, slot: Size) {
  claim every other: Int {
    @is_marked(other) == ((old self).is_marked(other) or other == slot)
  }

  claim @count == old @count + Int(not (old self).is_marked(slot))

  bit = u64(1) << (slot % 64)
  if (@words[slot / 64] & bit) == 0 { @count += 1 }
  @words[slot / 64] |= bit
}

pub fn Marks.remove_range(edit self, start: Size, end: Size) {
  claim every slot: Int {
    @is_marked(slot) == ((old self).is_marked(slot) and not start <= slot < end)
  }

  if start >= end { return }
  for index in start / 64..end.ceil_div(64) {
    invariant every slot: Int {
      @is_marked(slot) == ((old self).is_marked(slot) and not start <= slot < min(end, index * 64))
    }

    word = @words[index]
    kept = word & ~mask(index, start, end)
    @count -= word.count_ones() - kept.count_ones()
    @words[index] = kept
  }
}

// Returns the marks that are both in start..end and in one word, whose lowest bit is for the slot
// `index * 64`.
pub inline fn Marks.word(self, index: Size, start: Size, end: Size) -> u64 {
  require start < (index + 1) * 64, index * 64 < end
  claim every bit in 0..64 {
    has_bit(result, bit) == (start <= index * 64 + bit < end and @is_marked(index * 64 + bit))
  }

  @words[index] & mask(index, start, end)
}

// Returns the bits of a word that are in start..end, which has to touch that word.
inline fn mask(index: Size, start: Size, end: Size) -> u64 {
  require start < (index + 1) * 64, index * 64 < end
  claim every bit in 0..64 { has_bit(result, bit) == (start <= index * 64 + bit < end) }

  (u64.max_value() <<% max(start - index * 64, 0))
    & (u64.max_value() >> max((index + 1) * 64 - end, 0))
}
