import random
import ./samples { any_layout, cove }

fn sample() -> Design {
  Design { name: "Ana & <b>Bo</b> #1? 石 100%", daylight: :morning, layout: cove() }
}

// If this fails, the links that people have sent no longer lead to their shores.
test "a link that this version of the page wrote is read" {
  code = "AQACARwJDQECBAQWJw5BbmEgJiA8Yj5CbzwvYj4gIzE_IOefsyAxMDAl418d900b"
  expect write(sample()) == code and read(code) == sample()
}

test "any design comes back from its link" (seed: u16, name: Name, daylight: Daylight) {
  var rng = random.new(seed)
  design = Design { name, daylight, layout: any_layout(edit rng) }
  expect read(write(design)) == design
}

test "a name may have thirty characters of any size, and one that's blank has a title" {
  design = Design { ..sample(), name: "🗿".repeat(30) }
  expect read(write(design)) == design and Name.of("a".repeat(31)) is none
  expect Design { ..design, name: " \u{3000}" }.title() == "Unnamed shore"
  expect Design { ..design, name: " A  b " }.title() == " A  b "
}

test "a link that's cut anywhere, or has a character more or a different one, is refused" {
  code = write(sample())
  for at in 0..code.size {
    expect read(code[..at]) is none and read(code[..at] + "A" + code[at..]) is none
    for other in ["A", "b", "0", "_", "石"] {
      expect other[0] == code[at] or read(code[..at] + other + code[at + 1..]) is none
    }
  }
}

// These get past the checksum, as a link that was made by hand would.
test "bytes that break a rule are refused" {
  for (at, byte) in [
    (0, 0), (0, 14),                 // No such ring.
    (1, 3), (7, 0), (7, 4), (9, 6),  // No such daylight, width or facing.
    (5, 57), (11, 255), (13, 200),   // Outside the ring.
    (5, 12), (11, 38),               // The Child touches the Watcher, or their platforms touch.
    (13, 13), (13, 22),              // A rock under the Watcher, or on a platform.
    (14, 255), (14, 10),             // A name that isn't text, or isn't one line.
  ] {
    var bytes = pack(sample())
    bytes[at] = u8(byte)
    expect unpack(bytes) is none
  }

  expect unpack([1, 0, 2, 0, 0, 9, 13, 1, 2, 4, 4, 22, 39]) is not none
  expect unpack([1, 0, 1, 0, 0, 9, 1, 4, 22]) is none
  expect unpack(concat([[1, 0, 2, 0, 31, 9, 13, 1, 2, 4, 4, 22, 39], "a".repeat(31)])) is none
}

test "no bytes make the reader panic, and what it reads is written the same way" (
  changes: List<(u8, u8)>,
) {
  var bytes = pack(sample())
  for (at, byte) in changes { bytes[Int(at) % bytes.size] = byte }
  if unpack(bytes) is some(design) { expect pack(design) == bytes }
}
