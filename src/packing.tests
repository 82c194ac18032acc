const country = Bounds { west: -100_000_000, south: 0, east: 120_000_000, north: 200_000_000 }

fn country_packing() -> Packing { choose(country, 40_000_000) else panic("no packing") }

test "a country in millimeters leaves room for rectangles of 4 km" {
  packing = country_packing()
  expect packing.position_bits == 28 and packing.half_id_bits == 14
  expect packing.fits(packing.shift(80_000_000, -100_000_000, 0, -96_000_000, 4_000_000))
  expect not packing.fits(packing.shift(1, 0, 0, 5_000_000, 1))
}

test "there's no packing for the largest numbers" {
  expect choose(Bounds { ..country, east: 1 << 32 }, 1) is none
  expect choose(Bounds { ..country, east: 1 << 31 }, Int.max_value()) is none
}

test "a rectangle fits exactly if it comes back unchanged and is on the map" (packing: Packing) {
  (edge, size) = (1 << packing.position_bits, 1 << packing.size_bits())
  last_id = Int.wrap((~u64(0) >> (64 - 2 * packing.half_id_bits)) & (~u64(0) >> 1))
  for id in [0, last_id, last_id.saturating_add(1)] {
    for low in [-1, 0, 1, edge - 2, edge - 1, edge] {
      for high in [low, low + 1, low + size - 1, low + size] {
        wide = Shifted { id, west: low, south: 1, east: high, north: 1 }
        tall = Shifted { id, west: 1, south: low, east: 1, north: high }
        for r in [wide, tall] {
          expect packing.fits(r)
            == (packing.unpack(packing.pack(r)) == r and 0 < low and high < edge - 1)
        }
      }
    }
  }
}

test "shifting loses nothing" (packing: Packing, b: Bounds, side: Side) {
  expect packing.rectangle(side, packing.shift(7, b.west, b.south, b.east, b.north))
    == Rectangle(side, 7, b)
}
