// Says which cars a file lists under each destination, for claims to compare with what's read.
import ../train { Block, ids_of }

// A block's destination and its cars' IDs, as they're written.
pub spec data Written { destination: List<u8>, ids: List<List<u8>> }

pub spec fn as_written(block: Block) -> Written {
  Written { destination: block.destination.bytes, ids: ids_of(block.cars) }
}

// Says what a file's blocks are. Each `cars` line adds to the last `destination` above it.
pub spec fn blocks_in(lines: [Str]) -> List<Written> {
  line = lines.last() else return []
  all = line.bytes.word_list()
  after_line(blocks_in(lines[..lines.size - 1]), all[..all.find("#") else all.size])
}

pub spec fn after_line(blocks: [Written], words: [List<u8>]) -> List<Written> {
  if words.size > 1 and words[0] == "destination" {
    return blocks + [Written { destination: words[1..].join(" "), ids: [] }]
  }

  if words.size > 5 and words[0] == "cars" { return with_more_cars(blocks, words[5..]) }

  blocks
}

pub spec fn with_more_cars(blocks: [Written], ids: [List<u8>]) -> List<Written> {
  open = blocks.last() else return blocks
  blocks[..blocks.size - 1] + [Written { ..open, ids: open.ids + ids }]
}
