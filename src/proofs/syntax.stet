// Where a lone CR ends up, and how each kind of line that `source` prints is read.
part of syntax

proof fn lone_crs_stay_in_lines(source: [u8]) {
  claim pairs_every_cr(source) == every text in source.line_list() { not text.has('\r') }

  spec end = source.find_or_end('\n')
  if end < source.size { lone_crs_stay_in_lines(source[end + 1..]) }
}

// The name of the label that's printed with this number.
pub spec fn numbered(number: Int) -> [u8] { "l" + signed_decimal(number) }

pub proof fn comment_is_read(text: [u8]) {
  require text.size > 0 and text[0] == ';' and not text.has('\r')
  claim read_line(text) == Line {}
}

pub proof fn label_is_read(text: [u8], number: Int) {
  require number >= 0 and text == "L" + signed_decimal(number) + ":"
  claim read_line(text).label == numbered(number) and read_line(text).statement is none
  claim not read_line(text).has_lone_cr

  spec name = numbered(number)
  spec code = text.cut(';').0.map(folded)
  prove code.cut(':').0.trim_start_chars(" ") == name
}

spec fn is_plain_word(word: [u8]) -> Bool {
  word.size > 0 and every c in word { c is 'a'..='z' | '0'..='9' | '+' | '-' }
}

// A spelling is a word that isn't two hex digits, and may have one more word after it.
spec fn is_spelling(text: [u8]) -> Bool {
  (first, rest) = text.cut(' ')
  is_plain_word(first)
    and (first.size != 2 or first[0] > 'f')
    and if rest is some(second) { is_plain_word(second) } else { true }
}

proof fn spelling_is_listed(byte: u8) {
  claim spellings[byte] == listing.assembly(byte) by { cases byte }
}

proof fn spellings_differ(one: u8, other: u8) {
  claim if spellings[one] == spellings[other] { one == other }
}

proof fn spelling_is_plain(byte: u8) {
  claim is_spelling(listing.assembly(byte)) by { cases operation(byte) }
}

proof fn spelling_is_read(code: [u8], spelling: [u8], byte: u8) {
  require code == "  " + spelling and is_spelling(spelling) and spelling == listing.assembly(byte)
  claim read_statement(code) == Statement { instruction: :exact(byte) }

  spelling_is_listed(byte)
  if spellings.find(spellings[byte]) is some(found) { spellings_differ(byte, u8(found)) }
  parts_join([], ' ', spelling)
  parts_join([], ' ', " " + spelling)
  spec first = spelling.cut(' ').0
  spec words = words_of(code)
  if spelling.cut(' ').1 is some(second) {
    prove spelling == first + " " + second
    parts_join(first, ' ', second)
    prove code.parts(' ') == [[], [], first, second]
    prove words == [first, second]
    prove codec.from_hex(words[0]) is not some([_])
    prove if by_mnemonic.get(first) is some(jump) and is_jump(jump) { not is_name(second) }
    prove words.join(" ") == spelling
  } else {
    parts_one(first, ' ')
    prove code.parts(' ') == [[], [], first]
    prove words == [first]
    prove words.join(" ") == spelling
  }
}

pub proof fn instruction_is_read(text: [u8], byte: u8) {
  require text == "  " + listing.assembly(byte)
  claim read_line(text) == Line { statement: Statement { instruction: :exact(byte) } }

  spelling_is_plain(byte)
  prove every c in text { c is 'a'..='z' | '0'..='9' | '+' | '-' | ' ' }
  spec code = text.cut(';').0.map(folded)
  spelling_is_read(code, text[2..], byte)
}

proof fn jump_words_are_read(words: [[u8]], jump: Jump) {
  require words.size == 2 and words[0] == operation(jump).mnemonic and is_name(words[1])
  claim read_instruction(words) is :jump_to(kind, name)
    and operation(kind) == operation(jump)
    and name == words[1]
}

pub proof fn jump_is_read(text: [u8], jump: Jump, number: Int) {
  require number >= 0 and text == "  " + operation(jump).mnemonic + " L" + signed_decimal(number)
  claim read_line(text) is Line { label: none, statement: some(statement), has_lone_cr: false }
    and statement is Statement { hex: none, instruction: :jump_to(kind, name) }
    and operation(kind) == operation(jump)
    and name == numbered(number)

  spec label = numbered(number)
  spec mnemonic = operation(jump).mnemonic.bytes
  prove every c in signed_decimal(number) { '0' <= c <= '9' }
  prove mnemonic.size > 0 and mnemonic[0] == 'j' and every c in mnemonic { 'a' <= c <= 'z' }
  prove text.cut(';').0 == text
  spec code = text.cut(';').0.map(folded)
  prove code == "  " + mnemonic + " " + label
  prove code.cut(':').1 is none
  parts_join(mnemonic, ' ', label)
  parts_join([], ' ', mnemonic + " " + label)
  parts_join([], ' ', " " + mnemonic + " " + label)
  prove code.parts(' ') == [[], [], mnemonic, label]
  spec words = words_of(code)
  prove words == [mnemonic, label]
  prove codec.from_hex(words[0]) is none
  jump_words_are_read(words, jump)
}
