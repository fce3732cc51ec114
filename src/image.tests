import ./helpers { Sample, graph_of }

fn image_of(words: [Int]) -> List<u8> {
  var bytes = copy signature
  for word in words { bytes.put_le_i64(word) }
  bytes
}

test "an image, worked by hand" {
  // Two cells, the root #0, then #1 and -1, and then + and 3.
  bytes = image_of([2, 0, 0b1_00, -3, 0b1000_10, 0b11_01])
  expect encode(graph_of("+ 3 -1")) == bytes and decode(bytes) == graph_of("+ 3 -1")
  expect decode(image_of([0, 0b111_01])) == graph_of("7")
}

test "decoding undoes encoding" (sample: Sample) {
  expect decode(encode(sample.graph())) == sample.graph()
}

test "an image that's cut short or added to is refused" {
  bytes = encode(graph_of("S K K 1"))
  for size in 0..8 { expect decode(bytes[..size]) fails :no_signature }
  for size in 8..bytes.size { expect decode(bytes[..size]) fails :wrong_size }
  expect decode(bytes + [0]) fails :wrong_size
  expect decode(image_of([each(-1, 1 << 60, max_cells), 1])) fails :wrong_size
}

test "a bad word is refused, with its offset" {
  expect decode(image_of([0, 0])) fails :stray_word(16)
  expect decode(image_of([1, 0, 0, 0b1_00])) fails :stray_word(32)
  expect decode(image_of([1, 0, 0b10111_10, 0])) fails :bad_word(24)

  // This would be a forwarding cell that leads to itself.
  expect decode(image_of([1, 0, 0b10_11, 0])) fails :bad_word(24)
}
