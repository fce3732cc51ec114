// A word has 64 bits. The low two are its tag, and the other 62 are a signed payload.
//
//   tag 0  pointer   the address of a cell
//   tag 1  number    the number itself
//   tag 2  operator  its code
//   tag 3  constant  0 for false, 1 for true, 2 for the mark of a forwarding cell, and 3 for []
import ./operator { Operator }

must not panic

pub const max_cells = 1 << 32

pub type Address = Int where 0 <= it < max_cells
pub type Number = Int where -(1 << 61) <= it < 1 << 61

pub type Meaning =
  | pointer(Address)
  | number(Number)
  | operator(Operator)
  | truth(Bool)
  | forward
  | empty

pub type Word { pub readonly bits: Int }
  claim is_word(@bits)

const pointer_tag = 0
const number_tag = 1
const operator_tag = 2
const constant_tag = 3

fn is_word(bits: Int) -> Bool {
  payload = bits >> 2
  match bits & 3 {
    word.pointer_tag => 0 <= payload < max_cells
    word.number_tag => true
    word.operator_tag => 0 <= payload < Operator.all.size
    else => 0 <= payload <= 3
  }
}

// Returns none for bits that mean nothing, such as an unknown operator's.
pub fn Word.from_bits(bits: Int) -> Word? {
  if is_word(bits) { Word { bits } } else { none }
}

pub inline fn Word.of(meaning: Meaning) -> Word {
  claim result.meaning() == meaning

  bits = match meaning {
    :pointer(address) => address * 4 + pointer_tag
    :number(number) => number * 4 + number_tag
    :operator(operator) => Int(operator) * 4 + operator_tag
    :truth(truth) => Int(truth) * 4 + constant_tag
    :forward => 2 * 4 + constant_tag
    :empty => 3 * 4 + constant_tag
  }

  Word { bits }
}

pub inline fn Word.meaning(self) -> Meaning {
  payload = @bits >> 2
  match @bits & 3 {
    word.pointer_tag => :pointer(payload)
    word.number_tag => :number(payload)
    word.operator_tag => :operator(Operator.all[payload])
    _ if payload == 2 => :forward
    _ if payload == 3 => :empty
    else => :truth(payload == 1)
  }
}

// No two words mean the same, so comparing their bits compares their meanings.
pub proof fn one_word_for_each_meaning(word: Word) { claim Word.of(word.meaning()) == word }

// Every word can be read back from its bits.
pub proof fn bits_read_back(word: Word) { claim Word.from_bits(word.bits) == word }

// A function applied to an argument. When a rewrite's result is something that already exists, its
// cell becomes a forwarding cell, which has the mark as its function and the result as its
// argument.
pub data Cell { function: Word, argument: Word }

pub inline fn Cell.forward_to(target: Word) -> Cell {
  Cell { function: Word.of(:forward), argument: target }
}

pub inline fn Cell.is_forward(self) -> Bool {
  claim result == (@function.meaning() is :forward)

  @function == Word.of(:forward)
}
