// Many lists of packed rectangles, written at once to one temporary file.
//
// Each list is a chain of blocks, which begin with the place of the block before. So no table in
// memory grows with the file. Only a chain's last block may be short.
import masks
import ./bits { set_bits }
import ./packing { Packed, packed_bytes }
import ./temp_file { TempFile }

// A link takes the room of a record, so that a block can be a power of two.
pub const link_bytes = packed_bytes

// Full blocks are gathered into writes that end at multiples of this, which the system caches best.
pub const write_bytes = 256 << 10

pub type BlockBytes = Int where 2 * packed_bytes <= it <= write_bytes and it.is_power_of_two()

pub data Chain { last_block: Size = 0, records: Size = 0 }

// A record that has been stored in a chain's block.
pub data Added { chain: u32, record: Packed }

// Holds a block of each chain. The next record of chain c goes at `blocks[ends[c]]`.
pub type ChainWriter {
  block_bytes: BlockBytes,
  chains: List<Chain>,
  blocks: List<u8>,
  ends: List<u32>,
  unwritten: List<u8> = [],
  pub readonly file_size: Size = 0,
  pub readonly added: ProofOnly<List<Added>> = proof_only([]),
}

pub fn ChainWriter.new(count: Size, block_bytes: BlockBytes) -> ChainWriter {
  require count * block_bytes < 1 << 32

  claim result.blocks.size == count * block_bytes
    and result.chains.size == count
    and result.ends.size == count

  var writer = ChainWriter {
    block_bytes,
    chains: List.filled(count, Chain {}),
    blocks: List.filled(count * block_bytes, u8(0)),
    ends: List.filled_by(count, chain => u32(chain * block_bytes + link_bytes)),
  }

  writer.unwritten.reserve_exact(write_bytes + 2 * block_bytes)
  writer
}

// A batch of records, and the chain that each is for.
pub data Batch { xs: [u64; 64] = [0; 64], ys: [u64; 64] = [0; 64], chains: [u32; 64] = [0; 64] }

pub spec fn Batch.item(self, k: Int) -> Added {
  require 0 <= k < 64

  Added { chain: @chains[k], record: Packed { x: @xs[k], y: @ys[k] } }
}

pub spec fn Batch.items(self, chosen: u64) -> [Added] { set_bits(chosen, 64).map(k => @item(k)) }

proof fn first_item(batch: Batch, chosen: u64) {
  claim if chosen == 0 { batch.items(chosen) == [] }
  claim if chosen != 0 {
    batch.items(chosen)
      == [batch.item(masks.first_set_bit(chosen))] + batch.items(masks.clear_first_set_bit(chosen))
  }

  bits.first_bit(chosen, 64)
}

// Adds the records that have a bit in `chosen`.
pub fn ChainWriter.add(edit self, file: TempFile, batch: Batch, chosen: u64) {
  claim if succeeds { @added == old @added + batch.items(chosen) }

  var left = @add_until_full(batch, chosen)
  while left != 0 {
    @end_block(file, batch.chains[masks.first_set_bit(left)])
    left = @add_until_full(batch, masks.clear_first_set_bit(left))
  }

  proof first_item(batch, 0)
}

// Stops once a record fills its block, and returns the bits from that one's on. Making no calls
// keeps this loop in registers.
simd fn ChainWriter.add_until_full(edit self, batch: Batch, chosen: u64) -> u64 {
  claim @added + batch.items(masks.clear_first_set_bit(result)) == old @added + batch.items(chosen)

  within_block = @block_bytes - 1
  var left = chosen
  while left != 0 {
    proof first_item(batch, left)
    number = masks.first_set_bit(left)
    edit end = @ends[batch.chains[number]]
    at = Int(end)
    record = Packed { x: batch.xs[number], y: batch.ys[number] }
    record.store(edit @blocks, at)
    @added =
      proof_only(@added + [Added { chain: batch.chains[number], record: Packed.load(@blocks, at) }])
    @blocks.prefetch(at)
    @blocks.prefetch(at + 64)
    end = u32(at + packed_bytes)
    if (at + packed_bytes) & within_block == 0 { break }
    left = masks.clear_first_set_bit(left)
  }

  left
}

// Writes out the chains and returns them. The writer goes on with empty ones.
pub fn ChainWriter.finish(edit self, file: TempFile) -> List<Chain> {
  for chain in 0..@chains.size { @end_block(file, chain) }

  // Later blocks are read faster if they don't straddle the system's pages.
  @unwritten.grow_by((-(@file_size + @unwritten.size)).floor_mod(@block_bytes), 0)
  @write(file)
  replace(edit @chains, List.filled(@chains.size, Chain {}))
}

fn ChainWriter.end_block(edit self, file: TempFile, number: Size) {
  start = number * @block_bytes
  size = Int(replace(edit @ends[number], u32(start + link_bytes))) - start
  if size == link_bytes { return }

  edit chain = @chains[number]
  @blocks.store_le64(start, u64(chain.last_block))
  chain.last_block = @file_size + @unwritten.size
  chain.records += (size - link_bytes) / packed_bytes
  @unwritten.extend(@blocks[start..start + size])
  if @file_size % write_bytes + @unwritten.size >= write_bytes { @write(file) }
}

fn ChainWriter.write(edit self, file: TempFile) {
  file.write_at(@file_size, @unwritten)
  @file_size += @unwritten.size
  @unwritten.clear()
}

// Reads the records into the end of `bytes`, in the order that they were added. The `link_bytes`
// before them are overwritten too.
pub fn Chain.read(self, file: TempFile, block_bytes: BlockBytes, edit bytes: [u8]) {
  require bytes.size >= link_bytes + @records * packed_bytes

  full_size = block_bytes - link_bytes
  var place = @last_block, left = @records * packed_bytes, end = bytes.size
  while left > 0 {
    size = (left - 1) % full_size + 1
    edit block = bytes[end - size - link_bytes..end]
    file.read_at(place, edit block)
    place = Int(block.load_le64(0))
    left -= size
    end -= size
  }
}
