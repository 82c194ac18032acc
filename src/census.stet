// What's known of a strip's contents without reading them: how many, and a sample of their edges.
import random
import ./plan { PartCount }
import ./rectangle { Rectangle }
import ./strips { Parts, Strip }

// With this many, a part seldom gets more than one and a half times its share.
const edges_per_part = 32

pub type Census {
  pub readonly strip: Strip,
  parts: PartCount,
  counts: [Size; 2] = [0, 0],  // by side
  edges_seen: Size = 0,
  sample: List<Int> = [],
  rng: random.Rng,
  pub readonly added: ProofOnly<List<Rectangle>> = proof_only([]),
}
  claim @counts[0] == @added.count(r => r.side() is :parcel)
  claim @counts[1] == @added.count(r => r.side() is :work)

// The seed is fixed, so the same input always gives the same output.
pub fn Census.new(strip: Strip, parts: PartCount) -> Census {
  Census { strip, parts, rng: random.new(strip.west) }
}

pub fn Census.add(edit self, rectangle: Rectangle) {
  claim @added == old @added + [rectangle] and @strip == old @strip

  @counts[Int(rectangle.side())] += 1
  @added = proof_only(@added + [rectangle])
  if @strip.west <= rectangle.west { @offer(rectangle.west) }
  if rectangle.east < @strip.east { @offer(rectangle.east) }
}

// Reservoir sampling. Taking every nth edge would find the same few columns in a regular grid.
fn Census.offer(edit self, edge: Int) {
  @edges_seen += 1
  if @sample.size < edges_per_part * @parts {
    @sample.push(edge)
  } else if edit @sample.get(@rng.below(@edges_seen)) is some(replaced) {
    replaced = edge
  }
}

pub fn Census.size(self) -> Int {
  claim result == @added.size

  @counts[0] + @counts[1]
}

pub fn Census.has_both_sides(self) -> Bool {
  claim result == (@added.any(r => r.side() is :parcel) and @added.any(r => r.side() is :work))

  @counts[0] > 0 and @counts[1] > 0
}

pub fn Census.choose_parts(self) -> Parts {
  claim result.cuts[0] == @strip.west and result.cuts[result.size()] == @strip.east
  claim result.size() <= plan.max_parts

  Parts(@strip, @sample.sorted(), @parts)
}
