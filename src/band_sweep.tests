import ./model { Recipe, Survey }
import ./packing
import ./pair_text { max_pair_bytes }
import ./rectangle { Bounds }

// It covers part of a recipe's grid, so some rectangles reach off it. Sizes are below 2^26.
const small_map = Packing { west: -16, south: -16, position_bits: 6, half_id_bits: 32 }

fn shifted(id: Int, b: Bounds) -> Shifted { small_map.shift(id, b.west, b.south, b.east, b.north) }

// Every third rectangle is treated as large, whatever its size.
fn is_large(id: Int, b: Bounds) -> Bool { id % 3 == 0 or not small_map.fits(shifted(id, b)) }

fn loaded(survey: Survey, strip: Strip) -> (BandSweep, Large) {
  var sweep = BandSweep(small_map, survey.parcels.size + survey.works.size)
  var large: Large = [[], []]
  for side in Side.all {
    var bytes = List<u8>()
    for id, b in if side is :parcel { survey.parcels } else { survey.works } {
      r = shifted(id, b)
      if is_large(id, b) {
        large[Int(side)].push(r)
      } else if r.west < strip.east and max(r.west + 1, r.east) > strip.west {
        bytes.put_le64(small_map.pack(r).x)
        bytes.put_le64(small_map.pack(r).y)
      }
    }

    sweep.sort(side, bytes)
  }

  (sweep, large)
}

fn expect_right_pairs(survey: Survey, strip: Strip) {
  (sweep, large) = loaded(survey, strip)
  var found = List<u8>(), text = List.filled(batch_pairs * max_pair_bytes, u8(0))
  var batch = Pairs()
  sweep.sweep(strip, large, edit batch, (edit full) => {
    size = full.write(edit text)
    found.extend(text[..size])
  })

  expected = survey.pairs().filter(((p, w)) => {
    (parcel, work) = (survey.parcels[p], survey.works[w])
    strip.west <= max(parcel.west, work.west) - small_map.west < strip.east
      and not (is_large(p, parcel) and is_large(w, work))
  })

  expect found.lines().map(line => line.utf8_lossy()).sorted()
    == expected.map(((p, w)) => "{p} {w}").sorted()
  expect sweep.comparisons(strip, large) >= expected.size
}

type Column = Int where 0 <= it <= 40

test "the sweep finds the pairs that its strip owns" (recipe: Recipe, west: Column, width: Column) {
  expect_right_pairs(recipe.survey(), Strip { west, east: west + 1 + width })
}

test "and with many bands, and more pairs than a batch" {
  (parcels, works) = each((400, 60), (60, 400))
  expect_right_pairs(model.random_survey(1, parcels, works, 30, 40), strips.whole_map)
}

test "compact shapes take few comparisons, and tall ones many" {
  height = each(1, 40)
  plots = List.filled_by(400, i => Bounds {
    west: 0,
    south: i % 40 / height,
    east: 1,
    north: i % 40 / height + height,
  })

  (sweep, large) = loaded(Survey { parcels: plots, works: plots }, strips.whole_map)
  expect (sweep.comparisons(strips.whole_map, large) > 400 * 200) == (height == 40)
}
