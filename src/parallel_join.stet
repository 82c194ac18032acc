// The fast way to join a map that doesn't fit in memory, on all cores.
//
// It cuts the map into strips before it sorts, so each rectangle is written and read just once. The
// few that span a strip stay in memory, and are settled in the sweep of each strip that they cross.
// That takes regular files, and mostly small rectangles. Otherwise it's left to src/join.stet.
import cores
import io
import ./band_sweep { BandSweep, Large }
import ./chains { BlockBytes, link_bytes }
import ./dealing { Dealt, is_small }
import ./heap
import ./join { Stats }
import ./lane_plan { LanePlan, text_buffers }
import ./layout { Layout, StripCount, each_pair_has_one_strip, is_in, max_strips, owns }
import ./memory_sweep { Index }
import ./packing { Packed, Shifted, overlap, packed_bytes }
import ./pair_text { Pairs }
import ./pieces { Inputs }
import ./printer { Printer, batch_bytes }
import ./rectangle { Rectangle, Side, are_in_order }
import ./sampling
import ./sorting
import ./strips { Strip }
import ./temp_file { TempFile }
import ./turns { Rota, Turn, Turns }

// "1 0 0 1 1" and a line break, which the last line of a file may lack.
const min_line_bytes = 10

const usual_line_bytes = 48
const probes_per_strip = 48

// Beyond this many comparisons for each rectangle, the tree of src/memory_sweep.stet is faster.
const max_comparisons = 2048

// A map that has been read and cut into strips.
pub type CutMap {
  plan: LanePlan,
  layout: Layout,
  block_bytes: BlockBytes,
  temporaries: List<TempFile>,  // by lane
  pieces: List<Dealt>,
  large: Large,
}
  claim @pieces.sum(dealt => dealt.rectangles) > @plan.capacity
  claim @temporaries.size <= @plan.lanes
  claim @plan.can_hold(@large[0].size + @large[1].size, @pieces.size * @layout.size())

  // Each strip goes through all the large rectangles. That work grows no faster than the map.
  claim @layout.size() * (@large[0].size + @large[1].size)
    <= 2 * @pieces.sum(dealt => dealt.rectangles)

pub spec fn CutMap.plan(self) -> LanePlan { @plan }

pub spec fn CutMap.rectangles(self) -> Int { @pieces.sum(dealt => dealt.rectangles) }

// Returns none if the map may fit in memory or doesn't suit this join. It also does if anything
// fails. Nothing has been printed, so the general join starts afresh and reports the first failure.
pub fn cut(parcels: Path, works: Path, plan: LanePlan, folder: Path) -> CutMap? {
  claim if result is some(map) { map.plan() == plan }
  claim never uses Stdout

  inputs = Inputs(try open_regular(parcels), try open_regular(works)) catch _ { return none }
  if inputs.size() / min_line_bytes < plan.capacity { return none }

  map = cut_inputs(inputs, plan, folder) catch _ { none }

  // Whichever join comes next needs all of the memory.
  heap.release_freed(plan.memory(), ended: :dealing)
  map
}

// A pipe isn't opened, as its writer would see it close.
fn open_regular(path: Path) -> io.File? {
  if (try io.stat(path)).kind is :file { io.open(path) } else { none }
}

// There are so many large rectangles that the map should have at most this many strips. That's
// under half as many as were tried, so it can happen only a few times.
data TooManyStrips { most: StripCount }

fn cut_inputs(inputs: Inputs, plan: LanePlan, folder: Path) -> CutMap? {
  claim if succeeds and result is some(map) { map.plan() == plan }

  var most_strips: StripCount = max_strips
  loop {
    return cut_into(inputs, most_strips, plan, folder) catch TooManyStrips { most } {
      most_strips = most
      continue
    }
  }
}

fn cut_into(inputs: Inputs, most_strips: StripCount, plan: LanePlan, folder: Path) -> CutMap? {
  claim if succeeds and result is some(map) { map.plan() == plan }
  claim before dealing.deal(_, _, _, _, _, _) {
    any sampling.has_more_than(_, _, limit) returned true { limit == plan.capacity }
  }

  claim before dealing.deal(_, pieces, temporaries, layout, block_bytes, max_large) {
    lane_plan.dealing_bytes(temporaries.size, pieces.size, layout.size(), block_bytes, max_large)
      <= plan.dealing_room()
  }

  layout = try choose_layout(inputs, plan, most_strips)
  shrinking = inputs.shrinking(plan.lanes)
  block_bytes = try plan.block_bytes(layout.size(), shrinking.size)
  lanes = min(cores.count(), plan.lanes)
  temporaries = List.filled_by(lanes, _ => TempFile(folder))
  proof lane_plan.dealing_fits(plan, lanes, shrinking.size, layout.size(), block_bytes)
  var pieces = dealing.deal(inputs, shrinking, temporaries, layout, block_bytes, plan.max_large)

  large = [take_large(edit pieces, :parcel), take_large(edit pieces, :work)]
  (rectangles, large_count) = (pieces.sum(dealt => dealt.rectangles), large[0].size + large[1].size)
  if rectangles <= plan.capacity { return none }

  if not plan.can_hold(large_count, pieces.size * layout.size()) { return none }

  if layout.size() * large_count > 2 * rectangles {
    fail TooManyStrips { most: try StripCount.of(rectangles / large_count) }
  }

  map = CutMap { plan, layout, block_bytes, temporaries, pieces, large }
  for strip in 0..map.layout.size() {
    if map.most_rectangles_in(strip) > plan.capacity { return none }
  }

  map
}

// Joins one side's large rectangles from south to north, with as few copies as it can.
fn take_large(edit pieces: [Dealt], side: Side) -> List<Shifted> {
  var all = List<Shifted>()
  all.reserve_exact(pieces.sum(dealt => if dealt.piece.side == side {
    dealt.large.size
  } else {
    0
  }))

  for edit dealt in pieces {
    if dealt.piece.side == side { all.extend(dealt.large.take()) }
  }

  sorting.sort(edit all, r => r.south)
  all
}

// Returns none unless the map is sure not to fit in memory, and its strips are likely to.
fn choose_layout(inputs: Inputs, plan: LanePlan, most_strips: StripCount) -> Layout? {
  cores.at_most(min(plan.lanes, heap.most_cores()))
  pieces = inputs.even(plan.lanes)
  probes = probes_per_strip * plan.strips(inputs.size() / usual_line_bytes)
  sample = sampling.sample(inputs, pieces, inputs.size() / probes + 1, plan.max_edges / probes)
  strips = min(plan.strips(sample.rectangles), most_strips)
  if sample.rectangles <= plan.capacity or sample.rectangles / strips > plan.capacity {
    return none
  }

  packing = try packing.choose(try sample.extent, sample.largest_id)
  if not sampling.has_both_sides(inputs) { return none }
  if not sampling.has_more_than(inputs, pieces, plan.capacity) { return none }
  Layout(packing, sample.wests, strips)
}

fn CutMap.side_records(self, strip: Size, side: Side) -> Size {
  @pieces.sum(dealt => if dealt.piece.side == side { dealt.chains[strip].records } else { 0 })
}

fn CutMap.records_in(self, strip: Size) -> Size {
  @side_records(strip, :parcel) + @side_records(strip, :work)
}

pub fn CutMap.large_count(self) -> Size { @large[0].size + @large[1].size }

pub fn CutMap.chain_count(self) -> Int { @pieces.size * @layout.size() }

// Counts every large rectangle, though some may not reach the strip.
fn CutMap.most_rectangles_in(self, strip: Size) -> Size { @records_in(strip) + @large_count() }

// Reads one side of a strip into `buffer`. Its records begin at `link_bytes`, and this returns
// where they end.
fn CutMap.load(self, strip: Size, side: Side, edit buffer: [u8]) -> Size {
  size = link_bytes + @side_records(strip, side) * packed_bytes
  var end = size
  for dealt in reverse @pieces {
    if dealt.piece.side != side { continue }

    chain = dealt.chains[strip]
    chain.read(@temporaries[dealt.lane], @block_bytes, edit buffer[..end])
    end -= chain.records * packed_bytes
  }

  size
}

// What a lane has done. `left_over` has the strips that were too full or too awkward for it.
data Swept { pairs: Int = 0, left_over: List<Size> = [] }

// Prints each pair that overlaps, and returns how many there were.
pub fn CutMap.finish(take self) -> (Stats, Int) {
  swept = @sweep_in_lanes()
  heap.release_freed(@plan.memory(), ended: :lane_sweeps)
  var output = Printer()
  @sweep_rest(swept.flat_map(lane => lane.left_over).sorted(), edit output)
  output.flush()

  // Closing the files would free their space too, but on one core.
  _ = cores.map(@temporaries, file => file.resize(0) catch _ {})
  stats = Stats {
    rectangles: @pieces.sum(dealt => dealt.rectangles),
    subdivided: 1,
    temporary_bytes: @pieces.sum(dealt => dealt.temporary_bytes),
  }

  (stats, swept.sum(lane => lane.pairs) + output.pairs)
}

fn CutMap.sweep_in_lanes(self) -> List<Swept> {
  limit = @plan.lane_capacity(@large_count(), @chain_count())
  var capacity: Size = 0
  for strip in 0..@layout.size() {
    if @records_in(strip) <= limit { capacity = max(capacity, @records_in(strip)) }
  }

  // A strip is read into its turn's buffer, which holds its text once it has been sorted.
  lanes = @temporaries.size
  buffer_bytes = max(link_bytes + capacity * packed_bytes, 4 * batch_bytes)
  proof lane_plan.sweeping_fits(
    @plan,
    lanes,
    capacity,
    buffer_bytes,
    @chain_count(),
    @large_count(),
  )
  @run_lanes(lanes, capacity, text_buffers(lanes), buffer_bytes)
}

fn CutMap.run_lanes(
  self,
  lanes: Size,
  capacity: Size,
  buffers: Size,
  buffer_bytes: Size,
) -> List<Swept> {
  spare = List.filled_by(buffers, _ => {
    var buffer = heap.list_to_be<u8>(:given_back, buffer_bytes, 1)
    buffer.grow_to(buffer_bytes, 0)
    buffer
  })

  with Turns = Rota(spare) {
    cores.map(List.filled(lanes, capacity), records => @run_lane(records))
  }
}

fn CutMap.run_lane(self, capacity: Size) -> Swept {
  var sweep = BandSweep(@layout.packing, capacity), swept = Swept {}
  loop {
    var turn = turns.start()
    strip = turn.strip
    if strip < @layout.size() {
      pairs = if @records_in(strip) <= capacity {
        @sweep_strip(edit sweep, edit turn)
      } else {
        none
      }

      if pairs is some(count) { swept.pairs += count } else { swept.left_over.push(strip) }
    }

    turn.finish()
    if strip >= @layout.size() { return swept }
  }
}

// Writes the strip's pairs and returns their number, or none if its shapes would take too long.
fn CutMap.sweep_strip(self, edit sweep: BandSweep, edit turn: Turn) -> Int? {
  claim before BandSweep.sweep(_, strip, large, _, _) {
    strip == @layout.strip(old turn.strip) and large == @large
  }

  for side in Side.all {
    end = @load(turn.strip, side, edit turn.buffer)
    sweep.sort(side, turn.buffer[link_bytes..end])
  }

  strip = @layout.strip(turn.strip)
  if sweep.comparisons(strip, @large) > max_comparisons * @most_rectangles_in(turn.strip) {
    return none
  }

  var count = 0, batch = Pairs()
  sweep.sweep(strip, @large, edit batch, (edit pairs) => {
    if turn.buffer.size - turn.size < batch_bytes { turn.make_room() }
    count += pairs.size
    turn.size += pairs.write(edit turn.buffer[turn.size..])
  })

  count
}

// The lists for the sweeps that have all of the memory. The runtime keeps what's freed by now, so
// they're made once, with room for the fullest strip.
type LeftOverLists { index: Index, rectangles: List<Rectangle> = [], buffer: List<u8> = [] }

fn LeftOverLists.sweep(edit self, strip: Strip, edit output: Printer) {
  claim before memory_sweep.sweep(all, _, _, _, _) {
    are_in_order(all) and is_permutation(all, old @rectangles)
  }

  sorting.sort(edit @rectangles, rectangle => rectangle.south)
  memory_sweep.sweep(
    edit @rectangles,
    strip,
    edit @index,
    (parcel_id, work_id) => output.add_pair(parcel_id, work_id),
  )
  @rectangles.clear()
}

// Finds the pairs that the lanes didn't.
fn CutMap.sweep_rest(self, left_over: [Size], edit output: Printer) {
  records = left_over.map(strip => @records_in(strip)).max() else 0
  room = records + @large_count()
  var lists = LeftOverLists { index: Index(room) }
  lists.rectangles.reserve_exact(room)
  lists.buffer = List.filled(link_bytes + records * packed_bytes, u8(0))
  for strip in left_over { @sweep_alone(strip, edit lists, edit output) }
  @sweep_large(edit lists, edit output)
}

// Sweeps a strip that was too full or too awkward for a lane.
fn CutMap.sweep_alone(self, number: Size, edit lists: LeftOverLists, edit output: Printer) {
  claim before LeftOverLists.sweep(_, strip, _) {
    strip == layout.on_fine_grid(@layout.packing, @layout.strip(number))
  }

  (strip, packing) = (@layout.strip(number), @layout.packing)

  // Leaving out one side's large rectangles, and then the other's, skips the pairs of two of them.
  for (small_sides, large_side) in [(Side.all[..], Side.work), (Side.all[1..], Side.parcel)] {
    if large_side is :parcel and @large[0].is_empty() { break }

    for side in small_sides {
      end = @load(number, side, edit lists.buffer)
      for bytes in lists.buffer[link_bytes..end].chunks(packed_bytes) {
        lists.rectangles.push(packing.rectangle(side, packing.unpack(Packed.load(bytes, 0))))
      }
    }

    for r in @large[Int(large_side)] {
      if band_sweep.reaches(r, strip) { lists.rectangles.push(packing.rectangle(large_side, r)) }
    }

    lists.sweep(layout.on_fine_grid(packing, strip), edit output)
  }
}

// Finds the pairs in which both rectangles are large.
fn CutMap.sweep_large(self, edit lists: LeftOverLists, edit output: Printer) {
  if @large[0].is_empty() or @large[1].is_empty() { return }

  for side in Side.all {
    for r in @large[Int(side)] { lists.rectangles.push(@layout.packing.rectangle(side, r)) }
  }

  lists.sweep(strips.whole_map, edit output)
}

// Whether a strip's sweep has the rectangle, either from its chains or from memory.
spec fn is_given(layout: Layout, number: Size, r: Shifted) -> Bool {
  number < layout.size() and (not is_small(layout, r) or is_in(r, layout.strip(number)))
}

spec fn is_found_in(layout: Layout, number: Size, parcel: Shifted, work: Shifted) -> Bool {
  is_given(layout, number, parcel)
    and is_given(layout, number, work)
    and (is_small(layout, parcel) or is_small(layout, work))
    and overlap(parcel, work)
    and owns(layout.strip(number), parcel, work)
}

// Given what dealing and the sweeps claim, a pair that overlaps is found just once: by one strip,
// or by the last sweep if both are large. No other pair is found.
pub proof fn each_pair_is_found_once(layout: Layout, parcel: Shifted, work: Shifted) {
  spec are_large = not is_small(layout, parcel) and not is_small(layout, work)
  claim range_list(0, layout.size()).count(number => is_found_in(layout, number, parcel, work))
      + Int(are_large and overlap(parcel, work))
    == Int(overlap(parcel, work))

  if overlap(parcel, work) { each_pair_has_one_strip(layout, parcel, work) }
}
