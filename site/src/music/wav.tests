import codec

fn levels(file: [u8]) -> List<Int> {
  List.filled_by(
    (file.size - 44) / 2,
    i => Int(i16.wrap(file.le16(44 + 2 * i) else panic("short"))),
  )
}

test "the header says 16-bit stereo PCM, and the channels take turns" {
  file = encode(Samples { left: [0.0, 0.5], right: [-0.25, 0.001] }, 48000)
  expect codec.hex(file[..44])
    == "524946462c00000057415645666d74201000000001000200"
      + "80bb000000ee0200040010006461746108000000"
  expect levels(file) == [0, -8192, 16384, 33]
}

test "a sound that's too loud is turned down as a whole, and not clipped" {
  file = encode(Samples { left: [0.5, 1.0], right: [-2.0, 1.5] }, 48000)
  expect levels(file) == [8110, -32439, 16220, 24329]
}

test "silence stays silent" {
  expect levels(encode(Samples { left: [0.0], right: [0.0] }, 48000)) == [0, 0]
}
