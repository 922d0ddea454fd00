// Why no repeated id gets past the shards.
part of catalog

spec fn are_hashes(hashes: [u32], text: [u8], rows: [Row]) -> Bool {
  text.size <= 1 << 48
    and hashes.size == rows.size
    and every at, row in rows { hashes[at] == hash_bytes(cell_of(text, row.id)) }
}

spec fn is_same_id(text: [u8], rows: [Row], hashes: [u32], a: Int, b: Int) -> Bool {
  hashes[a] == hashes[b] and cell_of(text, rows[a].id) == cell_of(text, rows[b].id)
}

spec fn is_shard(index: HashIndex, text: [u8], rows: [Row], hashes: [u32], shard: Int) -> Bool {
  opaque

  index.is_below(rows.size) and hashes.size == rows.size and every later in 0..rows.size {
    every earlier in 0..later {
      hashes[later] % shard_count != shard or not is_same_id(text, rows, hashes, earlier, later)
    }
  }
}

proof fn shards_cover_ids(shards: [HashIndex], text: [u8], rows: [Row], hashes: [u32]) {
  require are_hashes(hashes, text, rows), shards.size == shard_count
  require every shard, index in shards { is_shard(index, text, rows, hashes, shard) }
  claim have_different_ids(text, rows)

  prove every later in 0..rows.size {
    every earlier in 0..later {
      cell_of(text, rows[earlier].id) != cell_of(text, rows[later].id)
    }
  } by {
    spec shard = hashes[later] % shard_count
    unfold is_shard(shards[shard], text, rows, hashes, shard)
  }
}
