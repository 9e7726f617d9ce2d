// Writes a made shore as the code in its link, and reads one back. People keep their links, so
// link.tests pins the format.
//
// The code is some bytes in base64, and then a checksum of that text in hex, so it never ends in a
// sign that a mail program would leave out of the link. The bytes are, in order:
// - the ring's number, the daylight, and how many statues, rocks and bytes of name there are
// - each statue's left corner, then each one's width, and then each one's facing
// - each platform's left corner
// - each rock
// - the name
import codec
import fnv
import ./design { Design, Name }
import ./grid { Facing, Point }
import ./layout { Layout, Pair }
import ./ring { Inside, Ring, RingNumber }
import ./shore { Daylight }
import ./statue { Statue, Width }

pub fn write(design: Design) -> Text {
  body = codec.base64_url(pack(design))
  body + checksum(body)
}

// Returns none if the code is cut short or altered, or if its shore breaks the editor's rules.
pub fn read(code: Str) -> Design? {
  if code.size < checksum_size { return none }
  (body, ending) =
    (code.bytes[..code.size - checksum_size], code.bytes[code.size - checksum_size..])
  if ending != checksum(body).bytes { return none }
  unpack(try codec.from_base64_exact(body, codec.base64_url_safe))
}

// A link opens exactly the shore that was shared.
pub proof fn a_link_reads_back(design: Design) {
  claim if write(design) returns code and read(code) returns opened { opened == design }
}

const checksum_size = 8

pub fn checksum(body: [u8]) -> Text {
  claim result.size == checksum_size

  codec.hex(fnv.hash_32(body).be_bytes())
}

// The format that's described above.
spec fn holds(bytes: [u8], design: Design) -> Bool {
  (layout, points) = (design.layout, design.layout.ring.points())
  (count, rocks_at) = (layout.pairs.size, 5 + 4 * layout.pairs.size)
  bytes.size == rocks_at + layout.rocks.size + design.name.size
    and bytes[0] == layout.ring.number
    and bytes[1] == Int(design.daylight)
    and bytes[2] == count
    and bytes[3] == layout.rocks.size
    and bytes[4] == design.name.size
    and (every i, pair in layout.pairs {
      points.get(bytes[5 + i]) == pair.statue.left
        and bytes[5 + count + i] == pair.statue.width
        and bytes[5 + 2 * count + i] == Int(pair.statue.facing)
        and points.get(bytes[5 + 3 * count + i]) == pair.home
    })
    and (every i, rock in layout.rocks { points.get(bytes[rocks_at + i]) == rock })
    and bytes[rocks_at + layout.rocks.size..] == design.name.bytes
}

fn pack(design: Design) -> List<u8> {
  claim holds(result, design)

  (ring, rocks, pairs) = (design.layout.ring, design.layout.rocks, design.layout.pairs)
  head = [ring.number, Int(design.daylight), pairs.size, rocks.size, design.name.size]
  concat([
    head.map(number => u8(number)),
    pairs.map(pair => byte_for(pair.statue.left, ring)),
    pairs.map(pair => u8(pair.statue.width)),
    pairs.map(pair => u8(Int(pair.statue.facing))),
    pairs.map(pair => byte_for(pair.home, ring)),
    rocks.map(rock => byte_for(rock, ring)),
    design.name.bytes,
  ])
}

fn byte_for(point: Point, ring: Ring) -> u8 {
  claim ring.points().get(result) == point

  u8(ring.points().find(point) else panic("a layout lies inside its ring"))
}

fn unpack(bytes: [u8]) -> Design? {
  claim every design: Design {
    if holds(bytes, design) { result == design }
  }

  if bytes.size < 5 { return none }
  ring = Ring { number: try RingNumber.of(bytes[0]) }
  daylight = try Daylight.all.get(bytes[1])
  count = Int(bytes[2])
  rocks_at = 5 + 4 * count
  name_at = rocks_at + bytes[3]
  if bytes.size != name_at + bytes[4] { return none }

  var pairs = List<Pair>(), rocks = List<Point>()
  for i in 0..count {
    invariant every design: Design {
      if holds(bytes, design) { pairs == design.layout.pairs[..i] }
    }

    statue = Statue {
      left: try ring.points().get(bytes[5 + i]),
      width: try Width.of(bytes[5 + count + i]),
      facing: try Facing.all.get(bytes[5 + 2 * count + i]),
    }

    pairs.push(Pair { statue, home: try ring.points().get(bytes[5 + 3 * count + i]) })
  }

  for i, byte in bytes[rocks_at..name_at] {
    invariant every design: Design {
      if holds(bytes, design) { rocks == design.layout.rocks[..i] }
    }

    rocks.push(try ring.points().get(byte))
  }

  prove every design: Design {
    if holds(bytes, design) {
      ring == design.layout.ring and pairs == design.layout.pairs and rocks == design.layout.rocks
    }
  }

  layout = Layout.of(ring, rocks, pairs) catch _ { return none }
  Design { name: try Name.of(try bytes[name_at..].utf8()), daylight, layout }
}
