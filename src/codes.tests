test "the codes, worked by hand" {
  var writer = Writer()
  put_number(edit writer, 0)                                         // 1
  put_number(edit writer, 4)                                         // 00101
  put_signed(edit writer, -1, 2)                                     // 101
  put_interval(edit writer, Interval { steps: -7, semitones: -12 })  // 010 1 1
  expect writer.finish() == [0b1_00101_10, 0b1_010_1_1_00]
}

fn put_all<S: Sink>(edit sink: S, items: [(Number, Order, i32, Interval)]) {
  for (n, order, signed, interval) in items {
    put_number(edit sink, n, order)
    put_signed(edit sink, signed, order)
    put_interval(edit sink, interval)
  }
}

test "what's written is read back, from as many bits as were counted" (
  items: List<(Number, Order, i32, Interval)>,
) {
  var writer = Writer(), counter = Counter()
  put_all(edit writer, items)
  put_all(edit counter, items)
  bytes = writer.finish()
  var reader = Reader(bytes)
  for (n, order, signed, interval) in items {
    expect reader.number(order) == n
    expect reader.signed(order) == signed
    expect reader.interval() == interval
  }

  expect Int(reader.position) == counter.total
  reader.expect_end()
}

fn read_only_number(bytes: [u8]) -> Number {
  var reader = Reader(bytes)
  n = reader.number()
  reader.expect_end()
  n
}

test "a code that's cut short, too long or followed by more is refused" {
  expect read_only_number([0b0100_0000]) == 1
  expect read_only_number([]) fails Malformed {}
  expect read_only_number([0b0000_0001]) fails Malformed {}
  expect read_only_number([0, 0, 0, 0, 0, 0, 0, 255, 0, 0, 0, 0, 0, 0, 0]) fails Malformed {}
  expect read_only_number([0b0100_0001]) fails Malformed {}
  expect read_only_number([0b0100_0000, 0]) fails Malformed {}
}
