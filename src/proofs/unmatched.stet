// Why the rows that the join reports are those of the works that overlap a parcel.
part of unmatched

// Whether `all` has just these parcels and works, with each work's row as its id.
spec fn stand_for(all: [Rectangle], parcels: [Bounds], works: [Bounds]) -> Bool {
  parcels.all(parcel => all.has(Rectangle(:parcel, 0, parcel)))
    and works.size <= 1 << 56
    and (every row in 0..works.size { all.has(Rectangle(:work, row, works[row])) })
    and all.all(r => has_area(r) and is_one_of(r, parcels, works))
}

spec fn is_one_of(r: Rectangle, parcels: [Bounds], works: [Bounds]) -> Bool {
  match r.side() {
    :parcel => parcels.any(parcel => r == Rectangle(:parcel, 0, parcel))
    :work => 0 <= r.id < works.size and r == Rectangle(:work, r.id, works[r.id])
  }
}

proof fn is_reported_if_it_overlaps(
  all: [Rectangle],
  parcels: [Bounds],
  works: [Bounds],
  reported: [(Rectangle, Rectangle)],
  row: Size,
) {
  require stand_for(all, parcels, works), row < works.size
  require every parcel: Rectangle {
    every work: Rectangle {
      reported.count_of((parcel, work))
        == if parcel.side() is :parcel and work.side() is :work and share_a_cell(parcel, work) {
          all.count_of(parcel) * all.count_of(work)
        } else {
          0
        }
    }
  }

  claim reported.map(pair => pair.1.id).has(row)
    == parcels.any(parcel => overlap(parcel, works[row]))

  spec own = Rectangle(:work, row, works[row])
  prove every bounds in parcels {
    reported.has((Rectangle(:parcel, 0, bounds), own)) == overlap(bounds, works[row])
  } by {
    prove share_a_cell(Rectangle(:parcel, 0, bounds), own) == overlap(bounds, works[row])
  }

  prove every pair in reported {
    if pair.1.id == row { parcels.any(parcel => overlap(parcel, works[row])) }
  } by {
    prove reported.count_of((pair.0, pair.1)) > 0
  }
}
