// What one line of source says, before its labels are looked up.
part proofs/syntax

import codec
import ./instructions { is_jump, operation }
import ./listing

// Labels are kept in lower case.
pub data Line { label: List<u8>? = none, statement: Statement? = none, has_lone_cr: Bool = false }

// Whatever a line holds between its label and its comment. It takes one byte, even if it's faulty.
pub data Statement { hex: u8? = none, instruction: Instruction }

pub type Instruction =
  | exact(u8)
  | jump_to(Jump, List<u8>)  // a jump of the right kind but any distance, and its label
  | unknown(List<u8>)        // the words that were written

pub type Jump = u8 where is_jump(it)

const every_byte: List<u8> = List.filled_by(256, byte => u8(byte))

// Each byte's spelling. These come from the listings, so that source is always spelled as they are.
const spellings: List<List<u8>> = every_byte.map(byte => listing.assembly(byte).into_bytes())

// One of the instructions that begin with each word.
pub const by_mnemonic: Map<List<u8>, u8> =
  Map.of(every_byte, byte => (copy operation(byte).mnemonic.cut(' ').0.bytes, byte))

// Every CR is directly followed by LF.
pub spec fn pairs_every_cr(source: [u8]) -> Bool {
  every at in 0..source.size {
    if source[at] == '\r' { at + 1 < source.size and source[at + 1] == '\n' }
  }
}

pub fn read_lines(source: [u8]) -> List<Line> {
  claim pairs_every_cr(source) == every line in result { not line.has_lone_cr }

  proof lone_crs_stay_in_lines(source)
  source.lines().map(read_line)
}

// The text comes without its line ending, so any CR in it is a lone one.
pub fn read_line(text: [u8]) -> Line {
  has_lone_cr = text.has('\r')
  code = text.cut(';').0.map(folded)
  (before, after) = code.cut(':')
  label = before.trim_start_chars(" ")
  if after is some(rest) and is_name(label) {
    return Line { label, statement: read_statement(rest), has_lone_cr }
  }

  Line { statement: read_statement(code), has_lone_cr }
}

// Case never matters, and a tab is as good as a space.
fn folded(byte: u8) -> u8 {
  if byte == '\t' { ' ' } else { byte.lower_ascii() }
}

fn is_name(word: [u8]) -> Bool {
  word.size > 0 and not word[0].is_digit() and word.all(c => c is 'a'..='z' | '0'..='9' | '_')
}

fn read_statement(code: [u8]) -> Statement? {
  words = words_of(code)
  if words.is_empty() { return none }

  // No mnemonic is two hex digits, so these can't be the start of an instruction.
  if words.size > 1 and codec.from_hex(words[0]) is some([hex]) {
    return Statement { hex, instruction: read_instruction(words[1..]) }
  }

  Statement { instruction: read_instruction(words) }
}

fn words_of(code: [u8]) -> List<[u8]> {
  claim result == code.parts(' ').filter(word => word.size > 0)

  code.split(' ').filter(word => word.size > 0)
}

fn read_instruction(words: [[u8]]) -> Instruction {
  if words is [mnemonic, label]
      and by_mnemonic.get(mnemonic) is some(jump)
      and is_jump(jump)
      and is_name(label) {
    return :jump_to(jump, label)
  }

  spelling = words.join(" ")
  if spellings.find(spelling) is some(byte) { :exact(u8(byte)) } else { :unknown(spelling) }
}
