import ./pointer { Format }
import ./sample { Sample }
import ./view { Range }

expect Test("") fails :no_bytes
expect Test("ab", mask: [0xff]) fails :wrong_mask_size
expect Test("ab", window: 1) fails :window_too_small
expect "{InvalidTest.no_bytes}" == "a test has no bytes to look for"

expect Test("b", at: 1).check(:whole("ab")) == :passed(1)
expect Test("b").check(:whole("ab")) == :failed
expect Test("b", window: 1 << 56).check(:whole("ab")) == :passed(1)
expect Test("b", at: 1 << 56, window: 1 << 56).check(:whole("ab")) == :failed

fn x_via(pointer: Pointer, at: Size = 0) -> Test { Test("x", at: at, via: [pointer]) }

test "each format is read in its own size and byte order" {
  (format, number) = each(
    (Format.byte, [9, 1, 1, 1, 1, 1, 1, 1]),
    (Format.be16, [0, 9, 1, 1, 1, 1, 1, 1]),
    (Format.le16, [9, 0, 1, 1, 1, 1, 1, 1]),
    (Format.be32, [0, 0, 0, 9, 1, 1, 1, 1]),
    (Format.le32, [9, 0, 0, 0, 1, 1, 1, 1]),
    (Format.be64, [0, 0, 0, 0, 0, 0, 0, 9]),
    (Format.le64, [9, 0, 0, 0, 0, 0, 0, 0]),
  )

  data = concat([number.map(byte => u8(byte)), "-x"])
  expect x_via(Pointer { format }).check(:whole(data)) == :passed(9)
}

test "a pointer may be scaled, shifted and relative" {
  view = View.whole("-\x02xxxxxx")
  expect x_via(Pointer { format: :byte, scale: 3 }, 1).check(view) == :passed(6)
  expect x_via(Pointer { format: :byte, scale: 3, add: -2 }, 1).check(view) == :passed(4)
  expect x_via(Pointer { format: :byte, is_relative: true }, 1).check(view) == :passed(3)
}

test "a chain of pointers may lead backward, to a window" {
  byte = Pointer { format: :byte }
  expect Test("x", window: 3, via: [byte, byte]).check(:whole("\x05---x\x02")) == :passed(4)
}

test "a pointer that leads outside complete data fails its test" {
  expect x_via(Pointer { format: :byte }).check(:whole("\x02x")) == :failed
  expect x_via(Pointer { format: :byte, add: -2 }).check(:whole("\x01x")) == :failed
  expect x_via(Pointer { format: :le32 }).check(:whole("\x02\0x")) == :failed
}

test "a huge pointer doesn't wrap around, and isn't worth a request" {
  var sample = Sample()
  sample.push([0xff; 8])
  sample.push("x")
  pointer = Pointer { format: :le64, scale: each(1, 0xffff_ffff), add: each(9, Int.max_value()) }
  expect x_via(pointer).check(:partial(sample)) == :failed
}

test "a pointer is followed to any offset that data could have, and no further" {
  var sample = Sample()
  sample.push([1])
  last = (1 << 56) - 1
  view = View.partial(sample)
  expect x_via(Pointer { format: :byte, add: last - 1 }).check(view)
    == :needs(:bytes(Range { at: last, size: 1 }))
  expect x_via(Pointer { format: :byte, add: each(last, -2) }).check(view) == :failed
}

test "a masked byte has to be there and seen, even if none of its bits count" {
  any_second = Test("a?", mask: [0xff, 0])
  var sample = Sample()
  sample.push("a")
  expect any_second.check(:partial(sample)) == :needs(:bytes(Range { at: 1, size: 1 }))
  expect any_second.check(:whole("a")) == :failed
}

test "a pointer's bytes are asked for first, and then those that it leads to" {
  pe = Test("PE", at: 60, via: [Pointer { format: :le32 }])
  var sample = Sample()
  sample.add(60, [0, 1])
  expect pe.check(:partial(sample)) == :needs(:bytes(Range { at: 62, size: 2 }))
  sample.add(62, [0, 0])
  expect pe.check(:partial(sample)) == :needs(:bytes(Range { at: 256, size: 2 }))
  sample.end_at(257)
  expect pe.check(:partial(sample)) == :failed
}
