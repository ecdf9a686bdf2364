// Turns text, bytes or a caller's own tokens into the symbols that profiles count.

import fnv
import unicode

pub type Symbol = u32

// In text, this stands for a run of white space, and for each end of the text.
const space: Symbol = 0x20

// No character has this bit, so a hash that has it can't be mistaken for one.
const hash_bit: Symbol = 1 << 31

// How a sequence was read, and from which text, less any characters that were skipped. Bytes and
// tokens are the same as their symbols.
type Source = text(Text) | exact_text(Text) | bytes | tokens

fn Source.is_text(self) -> Bool { self is :text(_) | :exact_text(_) }

// What a profile keeps of a sequence. Two are equal if they were read in one way from one source.
pub type Sample { source: Source, pub readonly symbols: List<Symbol>, non_latin: List<Bool> }

pub Sample is Equal

// How many more of its symbols are non-Latin letters than aren't, apart from a text's white space.
internal fn Sample.non_latin_lead(self) -> Int {
  spaces = if @source.is_text() { @symbols.count(symbol => symbol == space) } else { 0 }
  2 * @non_latin.count(is_letter => is_letter) - (@symbols.size - spaces)
}

// A sample to learn from, or an input to identify. It remembers where each symbol came from, so
// that results are given as positions in the source.
pub type Sequence {
  pub readonly symbols: List<Symbol>,
  // Where each symbol starts in the source, and then where the source ends.
  offsets: List<Size>,
  // Whether each symbol is a non-Latin letter, up to the last that is. The symbols can't tell,
  // since some are hashes, and the micro sign folds to a Greek letter.
  non_latin: List<Bool>,
  source: Source,
}
  claim @offsets.size == @symbols.size + 1 and @offsets[0] == 0
  claim every late in 0..@offsets.size {
    every early in 0..=late { @offsets[early] <= @offsets[late] }
  }

// Reads text with no regard to case, or to which digit or apostrophe is which, and as if it had no
// byte order marks, soft hyphens, zero-width spaces, direction marks or word joiners. Positions are
// byte offsets in the text as it was given.
pub fn Sequence.of_text(text: Str) -> Sequence {
  claim result.source_size() == text.size and result.is_text()

  if not text.chars.any(is_invisible) { return read_text(text, is_folded: true) }

  // They're taken out first, since one may stand between a letter and its accent.
  sequence = read_text(without_invisibles(text), is_folded: true)
  Sequence { ..sequence, offsets: offsets_in(text, sequence.offsets) }
}

// Like of_text, but tells capitals from small letters and one digit or apostrophe from another,
// and keeps the invisible characters.
pub fn Sequence.of_exact_text(text: Str) -> Sequence {
  claim result.source_size() == text.size and result.is_text()

  read_text(text, is_folded: false)
}

// Takes anything that you can number, such as words, notes or events. Positions are indexes.
pub fn Sequence.of_symbols(take symbols: List<Symbol>) -> Sequence {
  claim result.symbols == old symbols and result.source_size() == old symbols.size
  claim not result.is_text()

  indexed(symbols, :tokens)
}

// Takes each byte as a symbol. Positions are indexes.
pub fn Sequence.of_bytes(bytes: [u8]) -> Sequence {
  claim result.source_size() == bytes.size and not result.is_text()

  indexed(bytes.map(byte => Symbol(byte)), :bytes)
}

fn indexed(take symbols: List<Symbol>, take source: Source) -> Sequence {
  offsets = List<Size>.filled_by(symbols.size + 1, at => at)
  Sequence { symbols, offsets, non_latin: [], source }
}

fn Sequence.is_text(self) -> Bool { @source.is_text() }

internal fn Sequence.sample(self) -> Sample {
  Sample { source: @source, symbols: @symbols, non_latin: @non_latin }
}

// The size of what the sequence was made from.
pub fn Sequence.source_size(self) -> Size { @offsets[@symbols.size] }

// The same, without any white space at the end of a text.
internal fn Sequence.trimmed_size(self) -> Size {
  @offsets[if @is_text() and not @symbols.is_empty() { @symbols.size - 1 } else { @symbols.size }]
}

// Where a symbol starts in the source. One past the last symbol is the end of the source.
pub fn Sequence.offset(self, at: Int) -> Size {
  require 0 <= at <= @symbols.size

  @offsets[at]
}

// Counts the symbols in start..end, leaving out the white space of a text.
pub fn Sequence.length(self, start: Int, end: Int) -> Size {
  require 0 <= start <= end <= @symbols.size

  claim result == end - start - if @is_text() { @symbols[start..end].count_of(space) } else { 0 }

  @symbols[start..end].count(symbol => not (@is_text() and symbol == space))
}

// Whether it has nothing but a text's white space.
internal fn Sequence.is_blank(self) -> Bool {
  claim result == @symbols.all(symbol => @is_text() and symbol == space)

  @length(0, @symbols.size) == 0
}

// Only text has white space.
pub fn Sequence.is_space(self, at: Int) -> Bool {
  require 0 <= at < @symbols.size

  @is_text() and @symbols[at] == space
}

// Whether it's text that has no non-Latin letter in start..end.
internal fn Sequence.lacks_non_latin(self, start: Size, end: Size) -> Bool {
  claim result == @is_text_without_non_latin(start, end)

  for at in start..min(end, @non_latin.size) {
    if @non_latin[at] { return false }
  }

  @is_text()
}

// The same, for claims. Text of nothing but digits or emoji has no such letter either.
pub spec fn Sequence.is_text_without_non_latin(self, start: Int, end: Int) -> Bool {
  @is_text() and every at in start..end { @non_latin.get(at) != true }
}

// Whether a cut just before this symbol would be a clean one. In text, that's only after a space.
pub fn Sequence.is_clean_cut(self, at: Int) -> Bool {
  require 0 <= at < @symbols.size

  claim result != @is_mid_word(at)

  not @is_text() or at == 0 or @symbols[at - 1] == space
}

// Only text has words. This is for claims, so that they don't rest on is_clean_cut.
pub spec fn Sequence.is_mid_word(self, at: Int) -> Bool {
  @is_text() and 0 < at < @symbols.size and @symbols[at - 1] != space
}

// The last symbol of a text stands for its end, and any white space just before that.
pub spec fn Sequence.is_text_end(self, at: Int) -> Bool { @is_text() and at == @symbols.size - 1 }

// The joiners U+200C and U+200D aren't here, since they change how their neighbors look.
fn is_invisible(char: Char) -> Bool {
  char is '\u{feff}' | '\u{ad}' | '\u{200b}' | '\u{200e}' | '\u{200f}' | '\u{2060}'
}

fn without_invisibles(text: Str) -> Text {
  var visible = ""
  for char in text.chars {
    if not is_invisible(char) { visible.push_char(char) }
  }

  visible
}

// Turns the offsets of a text's visible part into offsets in the whole text. An invisible character
// goes with the character before it, or with the first one if it begins the text.
fn offsets_in(text: Str, visible_offsets: [Size]) -> List<Size> {
  proved require visible_offsets.first() == 0

  claim result.size == visible_offsets.size and result.last() == text.size
  claim result.size == 1 or result[0] == 0
  claim every late in 0..result.size {
    every early in 0..=late { result[early] <= result[late] }
  }

  var offsets = List<Size>(), at: Size = 0, visible_at = 0
  for offset in visible_offsets[..visible_offsets.size - 1] {
    while offset > 0 and text.bytes.decode_char(at) is some((char, size)) {
      if not is_invisible(char) {
        if visible_at == offset { break }
        visible_at += size
      }

      at += size
    }

    offsets.push(at)
  }

  offsets.push(text.size)
  offsets
}

// A space goes at each end, so that a field's first word looks like a word in a sentence does.
// Those two spaces may have no width in the source. Blank text is a single space.
fn read_text(text: Str, is_folded: Bool) -> Sequence {
  claim result.source_size() == text.size and result.is_text() and not result.symbols.is_empty()

  var symbols: List<Symbol> = [space], offsets: List<Size> = [0], at = 0
  var non_latin = List<Bool>()
  for grapheme in unicode.graphemes(text) {
    (symbol, is_non_latin) = read_grapheme(grapheme, is_folded)
    if is_non_latin {
      non_latin.grow_to(symbols.size, false)
      non_latin.push(true)
    }

    if symbol != space or symbols.last() != space {
      symbols.push(symbol)
      offsets.push(at)
    }

    at += grapheme.size
  }

  if symbols.last() != space {
    symbols.push(space)
    offsets.push(text.size)
  }

  offsets.push(text.size)
  source: Source = if is_folded { :text(text) } else { :exact_text(text) }
  Sequence { symbols, offsets, non_latin, source }
}

// Each character that a person sees is one symbol, so no result can part a letter from its accent.
// This returns that symbol, and whether it's a non-Latin letter.
fn read_grapheme(grapheme: Str, is_folded: Bool) -> (Symbol, Bool) {
  if only_char(grapheme) is some(char) and Int(char) < 0x300 {
    return (symbol_of_char(char, is_folded), false)  // Normalizing changes nothing below U+0300.
  }

  if grapheme == "\r\n" { return (space, false) }

  composed = unicode.nfc(grapheme)
  (symbol_of(composed, is_folded), composed.chars.any(is_non_latin_letter))
}

// U+1E00 to U+1EFF are Latin letters with accents, such as those of Vietnamese.
fn is_non_latin_letter(char: Char) -> Bool {
  Int(char) >= 0x370 and char is not '\u{1e00}'..='\u{1eff}' and unicode.is_letter(char)
}

fn symbol_of(composed: Str, is_folded: Bool) -> Symbol {
  if only_char(composed) is some(char) { return symbol_of_char(char, is_folded) }

  if not is_folded { return fnv.hash_32(composed) | hash_bit }

  // A small letter may compose with an accent where its capital doesn't.
  var folded = ""
  for char in composed.chars { folded.push_char(fold(char)) }
  spelling = unicode.nfc(folded)
  if only_char(spelling) is some(char) { return symbol_of_char(char, is_folded) }
  fnv.hash_32(spelling) | hash_bit
}

fn symbol_of_char(char: Char, is_folded: Bool) -> Symbol {
  if char.is_space() { return space }
  Symbol(Int(if is_folded { fold(char) } else { char }))
}

fn fold(char: Char) -> Char {
  // This mark would fold to a whole iota, which no letter composes with.
  if char == '\u{345}' { return char }

  if char is '\u{2018}' | '\u{2019}' | '\u{2bc}' { return '\'' }
  if unicode.is_digit(char) { '0' } else { unicode.fold_char(char) }
}

fn only_char(text: Str) -> Char? {
  (char, size) = try text.bytes.decode_char(0)
  if size == text.size { char } else { none }
}
