import random

// A vector of fields and one of their widths, with the same in numbers.
data Row { fields: Vector, widths: Vector, numbers: List<(u64, Int)> }

fn any_row(edit rng: random.Rng, size: Int) -> Row {
  var row = Row { fields: Vector {}, widths: Vector {}, numbers: [] }
  (least, most) = [(0, 0), (0, 1), (0, 8 * size), (8 * size, 8 * size)][rng.below(4)]
  for at in 0..vector_size by size {
    width = rng.between(least, most)
    field = right64(rng.next(), u64(64 - width))
    row.fields.bytes[at..at + size].copy_from(field.le_bytes()[..size])
    row.widths.bytes[at] = u8(width)
    row.numbers.push((field, width))
  }

  row
}

// Lays the rows out as FORMAT.md says, going forward a bit at a time.
fn plain_stream(rows: [Row]) -> List<u8> {
  var bits = List.filled(strands, List<Int>()), ends = List<(Int, Int)>()
  for row in rows {
    for i, (field, width) in row.numbers {
      strand = i * strands / row.numbers.size
      for bit in 0..width { bits[strand].push(Int((field >> bit) & 1)) }
    }

    for strand in 0..strands { ends.push((strand, bits[strand].size)) }
  }

  var out = low_bits.Writer(), stored = bits.map(strand => strand.size % 64)
  for strand, count in stored {
    out.put(count, 6)
    for bit in bits[strand][..count] { out.put(bit, 1) }
  }

  out.align()
  for (strand, end) in ends {
    if end <= stored[strand] { continue }
    for bit in bits[strand][stored[strand]..stored[strand] + 64] { out.put(bit, 1) }
    stored[strand] += 64
  }

  out.finish()
}

fn written<size>(rows: [Row]) -> Writer {
  var writer = Writer(rows.sum(row => row.numbers.sum(((_, width)) => width)))
  for row in reverse rows {
    writer.position.write<size>(edit writer.bytes, row.fields, row.widths)
  }

  writer
}

fn reads_back<size>(bytes: [u8], loan: [u8], rows: [Row]) -> Bool {
  var (stream, position) = Stream.open(bytes) else return false
  stream.repay(position, loan)
  var is_same = true
  for row in rows {
    is_same &= position.read<size>(stream, row.widths) == row.fields
  }

  is_same and stream.is_end(position)
}

fn expect_plain_layout<size>(seed: u32) {
  var rng = random.new(seed)
  rows = List.filled_by(rng.below(20), _ => any_row(edit rng, size))
  var writer = written<size>(rows)
  writer.finish()
  bytes = writer.written()
  expect bytes == plain_stream(rows) and reads_back<size>(bytes, [], rows)
  expect not reads_back<size>(bytes + [0], [], rows)
  expect not reads_back<size>(bytes[..bytes.size - 1], [], rows)

  var lender = written<size>(rows)
  loan_size = rng.between(0, max_loan)
  loan = lender.lend(loan_size)
  lender.finish()
  expect reads_back<size>(lender.written(), loan[..loan_size], rows)
}

test "fields of each size match a plain version, and come back" (seed: u32) {
  expect_plain_layout<1>(seed)
  expect_plain_layout<2>(seed)
  expect_plain_layout<4>(seed)
  expect_plain_layout<8>(seed)
}

test "a loan's padding has to be zeros" {
  expect reads_back<8>([0; 6], [0, 0], [])
  expect not reads_back<8>([0; 6], [0, 1], [])
}
