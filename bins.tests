import random

fn comes_back<T: Element + Equal>(values: [T]) -> Bool { decode<T>(encode(values)) == values }

test "unsigned integers come back" (a: List<u8>, b: List<u16>, c: List<u32>, d: List<u64>) {
  expect comes_back(a) and comes_back(b) and comes_back(c) and comes_back(d)
}

test "signed integers come back" (a: List<i8>, b: List<i16>, c: List<i32>, d: List<Int>) {
  expect comes_back(a) and comes_back(b) and comes_back(c) and comes_back(d)
}

test "floats come back bit for bit" (singles: List<F32>, doubles: List<F64>) {
  expect decode<F32>(encode(singles)).map(x => x.bits()) == singles.map(x => x.bits())
  expect decode<F64>(encode(doubles)).map(x => x.bits()) == doubles.map(x => x.bits())
}

test "rare special floats come back from among ordinary ones" {
  var rng = random.new(1)
  var fluxes = List.filled_by(5000, _ => 100.0 + rng.normal())
  specials = [
    -0.0,
    0.0,
    F64.from_bits(1),
    F64.infinity(),
    -F64.infinity(),
    -F64.max_value(),
    0.0 / 0.0,
  ]
  for i, special in specials { fluxes[700 * i + 1] = special }
  expect decode<F64>(encode(fluxes)).map(x => x.bits()) == fluxes.map(x => x.bits())
}

test "an array only decodes as its own type" {
  encoded = encode([i32(-1), 2])
  expect describe(encoded) == Summary { kind: :int32, count: 2 }
  expect decode<u32>(encoded) fails :wrong_kind(:int32)
  expect decode<F32>(encoded) fails :wrong_kind(:int32)
}

test "max_bytes limits the result" {
  encoded = encode(List.filled(1000, u32(7)))
  expect decode<u32>(encoded, max_bytes: 4000).size == 1000
  expect decode<u32>(encoded, max_bytes: 3999) fails :too_large(4000)
}

fn bits_per_value(count: Size, draw: fn(edit random.Rng) -> Int) -> F64 {
  var rng = random.new(1)
  values = List.filled_by(count, _ => draw(edit rng))
  expect comes_back(values)
  F64(8 * encode(values).size) / F64(count)
}

// A round trip would pass with the worst of bins, so these compare with the sources' entropies.
test "sizes are close to the entropy" {
  expect bits_per_value(20_000, (edit _) => -5) < 0.02
  expect bits_per_value(20_000, (edit rng) => rng.between(-512, 511)) < 10.02

  // Eight lumps of 256 values, far apart.
  expect bits_per_value(20_000, (edit rng) => (rng.below(8) << 50) + rng.below(256)) < 11.1

  // A long tail: one of 32 sizes, and then 15.5 bits on average.
  expect bits_per_value(20_000, (edit rng) => {
    size = 1 << rng.below(32)
    size + rng.below(size)
  }) < 20.8

  // Noise can't shrink, but it hardly grows.
  expect bits_per_value(20_000, (edit rng) => Int.wrap(rng.next())) < 64.02
}

test "raw bytes come back" (bytes: List<u8>, kind: Kind, order: ByteOrder) {
  whole = bytes[..bytes.size - bytes.size % kind.size]
  expect decode_raw(encode_raw(whole, kind, order), order) == whole
}

test "raw bytes keep each NaN's sign and payload" {
  nans: List<u64> = [
    0x7ff8_0000_0000_0000,
    0x7ff0_0000_0000_0001,
    0xfff8_0000_dead_beef,
    u64.max_value(),
  ]
  bytes = nans.flat_map(bits => bits.be_bytes().list())
  encoded = encode_raw(bytes, :float64, :big)
  expect decode_raw(encoded, :big) == bytes
  expect decode<F64>(encoded).all(x => x.is_nan())
}

test "raw and typed arrays have one encoding" {
  expect encode_raw([0xff, 2], :int8, each(:big, :little)) == encode([i8(-1), 2])
  expect encode_raw([0xff, 0xfe, 1, 2], :int16, :big) == encode([i16(-2), 0x102])
  expect encode_raw([0, 0, 0xc0, 0xbf], :float32, :little) == encode([F32(-1.5)])
  expect decode_raw(encode([F32(-1.5)]), :big) == [0xbf, 0xc0, 0, 0]
  expect decode_raw(encode([-2]), :little) == [0xfe, 0xff, 0xff, 0xff, 0xff, 0xff, 0xff, 0xff]
}

test "raw calls refuse a partial number, and a result that's too large" {
  expect encode_raw([1, 2, 3, 4, 5], :float32, :big) fails PartialNumber { extra_bytes: 1 }
  expect decode_raw(encode([1, 2]), :big, max_bytes: 15) fails :too_large(16)
}
