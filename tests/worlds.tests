// Makes random tables and files. They use so few byte values that matches, ties and pointers
// that stay inside the file are all common.

import random { Rng }
import sniff { Format, Pointer, Sample, Signature, Sniffer, Test }

pub type Origin = start | end | previous

// A plain description of a test, which the model can read. The mask is never left out.
pub data PlainTest {
  bytes: List<u8>,
  mask: List<u8>,
  origin: Origin,
  at: Int,
  window: Size,
  via: List<Pointer>,
  is_for_absence: Bool = false,
}

// A type's name is its position in the table. Its only hint is "*." and its extension.
pub data PlainType { parent: Size?, priority: Int, extension: Int, any_of: List<List<PlainTest>> }

// Runs a check on many tables and files, with a file name's extension for each.
pub fn in_many_worlds<E>(seed: u32, check: fn([PlainType], [u8], Int, edit Rng) fails E) fails E {
  var rng = random.new(seed)
  for _ in 0..40 {
    types = random_table(edit rng)
    file = random_file(edit rng)
    extension = rng.below(4)
    check(types, file, extension, edit rng)
  }
}

// Tells a sample about a few bytes anywhere in the file, or a read past its end, or its size.
pub fn reveal_some(edit seen: Sample, file: [u8], edit rng: Rng) {
  if rng.chance(0.1) { return seen.set_size(file.size) }
  at = rng.below(file.size + 3)
  if at >= file.size { return seen.end_at(at) }
  seen.add(at, file[at..].first_items(rng.between(1, 3)))
}

fn random_file(edit rng: Rng) -> List<u8> {
  size = rng.below(14)
  random_bytes(edit rng, size)
}

pub fn random_bytes(edit rng: Rng, size: Size) -> List<u8> {
  List.filled_by(size, _ => u8(if rng.chance(0.03) { 255 } else { max(0, rng.below(5) - 1) }))
}

fn random_table(edit rng: Rng) -> List<PlainType> {
  // A few tables are long, since a sort may handle those in another way.
  size = if rng.chance(0.1) { rng.between(21, 40) } else { rng.between(1, 8) }

  // Each type's parent is earlier in this order, which has nothing to do with the table's.
  var order = List.filled_by(size, index => index)
  rng.shuffle(edit order)

  // Half the tables only count from the start.
  origins = Origin.all[..if rng.chance(0.5) { 1 } else { Origin.all.size }]
  var types = List.filled_by(order.size, index => {
    elders = order[..order.find(index) else panic("the order has every index")]
    PlainType {
      parent: if rng.chance(0.7) { rng.choice(elders) } else { none },
      priority: if rng.chance(0.6) { 0 } else { rng.between(-1, 1) },
      extension: rng.below(3),
      any_of: List.filled_by(rng.between(1, 2), _ => random_alternative(edit rng, origins)),
    }
  })

  if rng.chance(0.5) { turn_some_to_absence(edit types, edit rng) }
  types
}

fn turn_some_to_absence(edit types: List<PlainType>, edit rng: Rng) {
  for edit plain in types {
    for edit tests in plain.any_of {
      for edit one in tests { one.is_for_absence = rng.chance(0.5) }
    }
  }
}

fn random_alternative(edit rng: Rng, origins: [Origin]) -> List<PlainTest> {
  openers = origins.filter(origin => origin != :previous)
  size = if rng.chance(0.1) { 3 } else { rng.below(3) }
  List.filled_by(size, index => random_test(edit rng, if index == 0 { openers } else { origins }))
}

fn random_test(edit rng: Rng, origins: [Origin]) -> PlainTest {
  // Tests that may be chained often are, and are mostly short, or hardly any chain would pass.
  size = if origins.size > 1 and rng.chance(0.7) { 1 } else { rng.between(1, 3) }
  is_masked = rng.chance(0.4)
  is_chained = origins.has(:previous) and rng.chance(0.3)
  origin: Origin = if is_chained { :previous } else { origins[rng.below(origins.size)] }
  PlainTest {
    bytes: random_bytes(edit rng, size),
    mask: List.filled_by(size, _ => u8(if is_masked { rng.below(4) } else { 255 })),
    origin,
    at: rng.below(8) - if origin == :previous { 4 } else { 0 },
    window: size + if rng.chance(0.5) { 0 } else { rng.below(12) },
    via: List.filled_by(max(0, rng.below(5) - 2), _ => Pointer {
      format: if rng.chance(0.6) { :byte } else { Format.all[rng.below(Format.all.size)] },
      scale: u32(rng.below(4)),
      add: rng.between(-2, 3),
      is_relative: rng.chance(0.3),
    }),
  }
}

pub fn build(types: [PlainType]) -> Sniffer { Sniffer(signatures_of(types)) }

pub fn signatures_of(types: [PlainType]) -> List<Signature> {
  var signatures = List<Signature>()
  for index, plain in types {
    signatures.push(Signature {
      name: "{index}",
      any_of: plain.any_of.map(tests => tests.map(plain_test => build_test(plain_test))),
      parent: plain.parent.map(parent => "{parent}"),
      priority: plain.priority,
      hints: ["*.{plain.extension}"],
    })
  }

  signatures
}

fn build_test(plain: PlainTest) -> Test {
  mask: List<u8> = if plain.mask.all(bits => bits == 255) { [] } else { plain.mask }
  built = match plain.origin {
    :start => Test(plain.bytes, plain.at, mask, plain.window, plain.via)
    :end => Test.from_end(plain.bytes, plain.at, mask, plain.window, plain.via)
    :previous => Test.from_previous(plain.bytes, plain.at, mask, plain.window, plain.via)
  }

  if plain.is_for_absence { built.absent() } else { built }
}
