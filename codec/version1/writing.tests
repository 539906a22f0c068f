// The encoder for version 1, which makes arrays to test its decoder with.

import cursor/low_bits
import ../../support/arrays { sealed }
import ../binning
import ../columns { Column, Raw }
import ../cost { log2, one_bit }
import ../keys { Kind }
import ../ranges { Count, max_keys, max_ranges }
import ../sampling
import ./ans { lanes, spread }
import ./offsets { Bin }
import ./weights { Weights, max_state_bits }

// Returns an array of these little-endian numbers, with `chunk_size` of them in each chunk.
pub fn in_version1(bytes: [u8], kind: Kind, chunk_size: Size = max_keys) -> List<u8> {
  var body = concat(["BINS", [1, u8(Int(kind))]])
  for part in bytes.chunks(chunk_size * kind.size) {
    write_chunk(Raw { bytes: part, of_kind: kind, order: :little }, edit body)
  }

  sealed(body)
}

pub fn write_chunk<C: Column>(column: C, edit out: List<u8>) {
  keys = column.keys_at(List.filled_by(column.count(), i => u32(i)))
  chosen = binning.choose(column, sampling.propose(column).cuts)
  labels = List.filled_by(keys.size, i => u16(chosen.bin_at(i)))
  bins = chosen.bins.map(range => Bin(range.low, (range.high - range.low).bit_width()))
  fitted = fit_weights(chosen.bins.map(range => range.count))
  label_stream = encode_labels(labels, fitted)

  out.put_le32(u32(keys.size))
  out.put_le16(u16(bins.size))
  for i, bin in bins {
    out.extend(bin.low.le_bytes()[..column.kind().size])
    out.push(u8(bin.width))
    out.put_le16(fitted.of_symbol[i])
  }

  out.put_le32(u32(label_stream.size))
  out.extend(label_stream)

  size_at = out.size
  out.put_le32(0)
  write_offsets(keys, labels, bins, edit out)
  out.store_le32(size_at, u32(out.size - size_at - 4))
}

// How to encode a symbol. The encoder's states run from the table's size to just under twice that.
// It sheds the low bits of one until what's left is from the weight to just under twice that, which
// takes `most_bits` bits, or one fewer for a state below `threshold`.
data Rule { most_bits: u8, threshold: u16, first_state: i32 }

// The bits that the four lanes shed in one turn.
data Turn { bits: u64, size: u8 }

pub fn encode_labels(symbols: [u16], weights: Weights) -> List<u8> {
  size = 1 << weights.state_bits
  (rules, next_states) = encoding_tables(weights)

  // The decoder undoes the encoder's steps, last first, so they're taken in reverse.
  var states = [u32(size); lanes]
  var turns = List.filled(symbols.size.ceil_div(lanes), Turn { bits: 0, size: 0 })
  for turn in reverse 0..turns.size {
    var bits = u64(0), bit_count = 0
    for lane in 0..lanes {
      rule = rules[symbols.get(turn * lanes + lane) else 0]  // The last turn is padded with 0.
      shed = rule.most_bits - u8(states[lane] < rule.threshold)
      bits |= u64(states[lane] & ((u32(1) << shed) - 1)) << bit_count
      bit_count += shed
      states[lane] = next_states[Int(rule.first_state) + (states[lane] >> shed)]
    }

    turns[turn] = Turn { bits, size: u8(bit_count) }
  }

  var out = List.filled((turns.size + 1) * lanes * weights.state_bits / 8 + 8, u8(0))
  var at = 0, word = u64(0), waiting = 0
  for state in states {
    low_bits.add_bits(edit word, edit waiting, state - u32(size), weights.state_bits)
  }

  low_bits.flush_bytes(edit out, edit at, edit word, edit waiting)
  for turn in turns {
    low_bits.add_bits(edit word, edit waiting, turn.bits, turn.size)
    low_bits.flush_bytes(edit out, edit at, edit word, edit waiting)
  }

  out.truncate(at + waiting.ceil_div(8))
  out
}

// Returns each symbol's rule, and all the states in order of their symbols.
fn encoding_tables(weights: Weights) -> (List<Rule>, List<u16>) {
  var rules = List<Rule>(), free_places = List<Int>(), total = 0
  for weight in weights.of_symbol {
    most_bits = u8(weights.state_bits + 1 - u64(weight).bit_width())
    rules.push(Rule { most_bits, threshold: weight << most_bits, first_state: i32(total - weight) })
    free_places.push(total)
    total += weight
  }

  var next_states = List.filled(total, u16(0))
  for state, symbol in spread(weights) {
    next_states[free_places[symbol]] = u16(total + state)
    free_places[symbol] += 1
  }

  (rules, next_states)
}

// Appends the offsets, lowest bit first, and pads them with zeros to a whole byte.
pub fn write_offsets(keys: [u64], labels: [u16], bins: [Bin], edit out: List<u8>) {
  require labels.size == keys.size

  var at = out.size, word = u64(0), waiting = 0
  size = labels.sum(label => bins[label].width).ceil_div(8)
  end = at + size
  out.grow_by(size + 8, 0)

  // The unfinished word is stored on every pass, to save a branch that couldn't be predicted.
  for i, key in keys {
    bin = bins[labels[i]]
    offset = key - bin.low
    if offset > bin.mask { panic("a key is in the bin that it's labeled with") }
    word |= offset <<% waiting
    out.store_le64(at, word)

    filled = waiting + bin.width
    overflow = (offset >> 1) >> (63 - waiting)
    is_full = u64(filled / 64)
    word = (word & (is_full -% 1)) | overflow
    at += 8 * Int(is_full)
    waiting = filled % 64
  }

  out.store_le64(at, word)
  out.truncate(end)
}

data Bid { symbol: Int, priority: F64 }

// Hands out states one at a time, each to the symbol that gains most by it. A small table decodes
// faster, so this stops at the first power of two that's close enough to the entropy.
pub fn fit_weights(counts: [Count]) -> Weights {
  require 1 <= counts.size <= max_ranges, counts.sum() <= max_keys

  var of_symbol = List.filled(counts.size, u16(1)), bids = Heap<Bid>()
  for symbol, count in counts { bids.push(bid(symbol, count, 1), is_higher) }

  entropy = coded_cost(counts, symbol => counts[symbol], counts.sum())
  close_enough = entropy + entropy / 256 + 8 * one_bit
  var states = counts.size
  loop {
    if states.is_power_of_two() {
      cost = coded_cost(counts, symbol => of_symbol[symbol], states)
      if cost <= close_enough or states == 1 << max_state_bits { break }
    }

    symbol = bids.peek()?.symbol else panic("every symbol has a bid")
    of_symbol[symbol] += 1
    states += 1
    _ = bids.replace_first(bid(symbol, counts[symbol], of_symbol[symbol]), is_higher)
  }

  Weights.checked(of_symbol) else panic("the weights add up to a power of two")
}

// One more state saves count * log((weight + 1) / weight), which is close to this quotient.
fn bid(symbol: Int, count: Count, weight: u16) -> Bid {
  Bid { symbol, priority: F64(count) / (F64(weight) + 0.5) }
}

fn is_higher(a: Bid, b: Bid) -> Bool { a.priority > b.priority }

// The cost of coding the symbols, if each has a probability of share(symbol) / total.
fn coded_cost(counts: [Count], share: fn(Int) -> Count, total: Count) -> Int {
  var cost = 0
  for symbol, count in counts { cost += count * (log2(total) - log2(share(symbol))) }
  cost
}
