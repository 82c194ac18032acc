// Why the rows that the join reports are those of the works that overlap a parcel.
part of unmatched

// Whether `all` has just these parcels and works, with each work's row as its id.
spec fn stand_for(all: [Rectangle], parcels: [Bounds], works: [Bounds]) -> Bool {
  parcels.all(parcel => all.has(Rectangle(:parcel, 0, parcel)))
    and works.size <= 1 << 56
    and (every row in 0..works.size { all.has(Rectangle(:work, row, works[row])) })
    and all.all(r => has_area(r) and is_one_of(r, parcels, works))
}

spec fn is_one_of(r: Rectangle, parcels: [Bounds], works: [Bounds]) -> Bool {
  match r.side() {
    :parcel => parcels.any(parcel => r == Rectangle(:parcel, 0, parcel))
    :work => 0 <= r.id < works.size and r == Rectangle(:work, r.id, works[r.id])
  }
}

proof fn every_pair_has_every_work(all: [Rectangle], reported: [(Rectangle, Rectangle)]) {
  require every parcel: Rectangle {
    every work: Rectangle {
      reported.count_of((parcel, work))
        == if is_pair(parcel, work) { all.count_of(parcel) * all.count_of(work) } else { 0 }
    }
  }

  spec rows = reported.map(pair => pair.1.id)
  claim all_have_pairs(rows, all) and none_is_missed(rows, all)

  prove every pair in reported {
    all.has(pair.0) and all.has(pair.1) and is_pair(pair.0, pair.1)
  } by {
    prove reported.count_of((pair.0, pair.1)) > 0
  }
}

proof fn is_found_if_it_overlaps(
  all: [Rectangle],
  parcels: [Bounds],
  works: [Bounds],
  found: [Int],
  row: Size,
) {
  require stand_for(all, parcels, works), row < works.size
  require all_have_pairs(found, all), none_is_missed(found, all)

  claim found.has(row) == parcels.any(parcel => overlap(parcel, works[row]))
}
