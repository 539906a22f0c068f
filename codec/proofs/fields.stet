// Lemmas about the words that the strands store and take.

part of fields

proof fn tables_are_right(set: u8, strand: Int) {
  require 0 <= strand < strands

  spec place = members_before(set, strand)
  claim place < strands and places[strands * Int(set) + strand] == place

  claim if has_bit(set, strand) {
    place < set.count_ones()
      and members[strands * Int(set) + strands - set.count_ones() + place] == strand
  }
}

proof fn short_strands_are_members(unread: Unread, needs: Vector, set: u8, end: Int) {
  require 0 <= end <= strands
  require every k in 0..strands { has_bit(set, k) == (needs.at64(k) > unread.counts.at64(k)) }

  claim unread.short_before(end, needs) == members_before(set, end)
  decreases end

  if end > 0 { short_strands_are_members(unread, needs, set, end - 1) }
}

// `now` is the stream once `was` has been given the joined fields, and its full words were stored.
proof fn words_come_back(
  was: Position,
  before: Unread,
  now: Unread,
  joined: Vector,
  needs: Vector,
  kept: Vector,
  filled: Vector,
  full: u8,
) {
  require was.fills(joined, needs, filled, kept, now.counts, full), fit(joined, needs, 8)
  require before.counts == was.counts, not before.has_overrun, not now.has_overrun
  require now.rest.size >= 8 * members_before(full, strands),
    now.rest[8 * members_before(full, strands)..] == before.rest
  require every k in 0..strands { left64(was.words.at64(k), was.counts.at64(k)) == 0 }
  require every k in 0..strands {
    before.waiting.at64(k) == right64(was.words.at64(k), u64(64) -% was.counts.at64(k))
  }

  require every k in 0..strands {
    now.waiting.at64(k) == right64(kept.at64(k), u64(64) -% now.counts.at64(k))
  }

  require every k in 0..strands {
    not has_bit(full, k) or word_in(now.rest, members_before(full, k)) == filled.at64(k)
  }

  claim every k in 0..strands { left64(kept.at64(k), now.counts.at64(k)) == 0 }
  claim agree(now.windows(needs), joined, needs, 8) and now.without(needs) == before

  prove every k in 0..strands {
    needs.at64(k) <= 64 and lowest(joined.at64(k), needs.at64(k)) == joined.at64(k)
  }

  prove every k in 0..strands { has_bit(full, k) == (needs.at64(k) > now.counts.at64(k)) }
  prove every k in 0..=strands { now.short_before(k, needs) == members_before(full, k) }

  prove every k in 0..strands {
    left64(kept.at64(k), now.counts.at64(k)) == 0
      and lowest(now.windows(needs).at64(k), needs.at64(k)) == joined.at64(k)
      and now.without(needs).waiting.at64(k) == before.waiting.at64(k)
  } by {
    spec next = now.word_for(k, needs)
    word_comes_back(was.words.at64(k), was.counts.at64(k), joined.at64(k), needs.at64(k), next)
  }

  prove every k in 0..strands { now.without(needs).counts.at64(k) == before.counts.at64(k) }

  same_lanes(now.without(needs).waiting, before.waiting, 8)
  same_lanes(now.without(needs).counts, before.counts, 8)
}

proof fn word_comes_back(word: u64, count: u64, joined: u64, need: u64, next: u64) {
  require count < 64, need <= 64, left64(word, count) == 0, lowest(joined, need) == joined
  require count + need < 64 or next == filled_word(word, count, joined, need)

  spec kept = kept_word(word, count, joined, need)
  spec left = (count +% need) & 63
  spec waiting = right64(kept, u64(64) -% left)
  claim left64(kept, left) == 0
  claim lowest(waiting | left64(next, left), need) == joined
  claim left_of(waiting, left, need, next) == right64(word, u64(64) -% count)

  // Each word is compared a bit at a time, since there are too many shifts to take it whole.
  spec filled = filled_word(word, count, joined, need)
  spec window = waiting | left64(next, left)
  shifts_move_bits(kept, u64(64) -% left)
  shifts_move_bits(next, u64(64) -% count)
  lowest_keeps_bits(joined, need)
  lowest_keeps_bits(window, need)
  prove every i in 0..64 - count { not has_bit(word, i) }

  if count + need >= 64 {
    prove left == count + need - 64 and next == filled
    prove every i in 0..64 {
      has_bit(kept, i) == (i >= 64 - left and has_bit(joined, i + left - 64))
    }

    prove every i in 0..64 { has_bit(waiting, i) == (i < left and has_bit(joined, i)) }
    prove left_of(waiting, left, need, next) == right64(next, u64(64) -% count)
  } else {
    prove left == count + need and kept == filled
  }

  same_bits(left64(kept, left), 0)
  same_bits(lowest(window, need), joined)
  same_bits(left_of(waiting, left, need, next), right64(word, u64(64) -% count))
}

proof fn shifts_move_bits(x: u64, n: u64) {
  claim every i in 0..64 { has_bit(left64(x, n), i) == (i >= n and has_bit(x, i - n)) }
  claim every i in 0..64 {
    has_bit(right64(x, n), i) == (i + n < 64 and has_bit(x, i + n))
  }
}

proof fn lowest_keeps_bits(x: u64, n: u64) {
  claim every i in 0..64 { has_bit(lowest(x, n), i) == (i < n and has_bit(x, i)) }
}

proof fn same_bits(a: u64, b: u64) {
  require every i in 0..64 { has_bit(a, i) == has_bit(b, i) }
  claim a == b
}

proof fn bits_are_dropped(word: u64, count: u64, need: u64) {
  require count < 64
  claim if need <= count {
    right64(word, u64(64) -% ((count -% need) & 63))
      == right64(right64(word, u64(64) -% count), need)
  }
}
