// A graph as a file. It's a series of 64-bit words, lowest byte first:
//
//   the signature, the number of cells, the root, and then each cell's function and argument
import ./graph { Graph, fits_in }
import ./word { Cell, Word, max_cells }

// No text starts with this first byte, and the last is the format's version.
pub const signature: [u8] = [0x89, 'G', 'R', 'A', 'P', 'H', 0, 1]

const count_offset = 8
const root_offset = 16
const header_size = 24
const cell_size = 16

pub type Damaged = no_signature | wrong_size | bad_word(offset: Int) | stray_word(offset: Int)

Damaged is Shown {
  fn text(self) -> Text {
    match self {
      :no_signature => "it doesn't start with an image's signature"
      :wrong_size => "its size doesn't match its count of cells"
      :bad_word(offset) => "the word at byte {offset} means nothing"
      :stray_word(offset) => "the word at byte {offset} leads outside the image"
    }
  }
}

spec fn is_image_of(bytes: [u8], graph: Graph) -> Bool {
  bytes.size == 24 + 16 * graph.cells.size
    and bytes[..8] == signature
    and bytes.le_i64(8) == graph.cells.size
    and bytes.le_i64(16) == graph.root.bits
    and holds_cells(bytes, graph.cells)
}

spec fn holds_cells(bytes: [u8], cells: [Cell]) -> Bool {
  every at, cell in cells {
    bytes.le_i64(24 + 16 * at) == cell.function.bits
      and bytes.le_i64(32 + 16 * at) == cell.argument.bits
  }
}

pub fn is_meant_as_image(bytes: [u8]) -> Bool { bytes.first() == signature[0] }

pub fn encode(graph: Graph) -> List<u8> {
  claim is_image_of(result, graph)

  var bytes = copy signature
  bytes.put_le_i64(graph.cells.size)
  bytes.put_le_i64(graph.root.bits)
  for at, cell in graph.cells {
    invariant bytes.size == 24 + 16 * at and bytes[..8] == signature
    invariant bytes.le_i64(8) == graph.cells.size and bytes.le_i64(16) == graph.root.bits
    invariant holds_cells(bytes, graph.cells[..at])

    bytes.put_le_i64(cell.function.bits)
    bytes.put_le_i64(cell.argument.bits)
  }

  bytes
}

pub fn decode(bytes: [u8]) -> Graph fails Damaged {
  claim never panics
  claim if succeeds { is_image_of(bytes, result) }

  // No valid image is refused, or read as some other graph.
  claim every graph: Graph {
    if is_image_of(bytes, graph) { succeeds and result == graph }
  }

  if not bytes.starts_with(signature) { fail :no_signature }
  count = bytes.le_i64(count_offset) else fail :wrong_size
  if not 0 <= count <= max_cells or bytes.size != header_size + count * cell_size {
    fail :wrong_size
  }

  root = read_word(bytes, root_offset, count)
  var cells = List<Cell>()
  for address in 0..count {
    invariant cells.size == address and holds_cells(bytes, cells)
    invariant every cell in cells {
      fits_in(cell.function, count) and fits_in(cell.argument, count)
    }

    offset = header_size + address * cell_size
    function = read_word(bytes, offset, count)
    argument = read_word(bytes, offset + 8, count)
    cells.push(Cell { function, argument })
  }

  Graph { root, cells }
}

// Every graph can be read back from its image.
pub proof fn graph_reads_back(graph: Graph) { claim decode(encode(graph)) == graph }

fn read_word(bytes: [u8], offset: Int, cell_count: Int) -> Word fails Damaged {
  bits = bytes.le_i64(offset) else fail :wrong_size
  word = Word.from_bits(bits) else fail :bad_word(offset)
  if word.meaning() is :forward { fail :bad_word(offset) }
  if not fits_in(word, cell_count) { fail :stray_word(offset) }
  word
}
