// Says when two learners' names are the same. Two schools seldom type a name alike, so case,
// accents, spaces, hyphens, apostrophes, full stops and invisible characters don't count, and nor
// does how a letter is encoded. README.md gives the rule's limits.
import text_search
import unicode

// Two names are the same just when their keys are. Keys are saved, so a change to what this returns
// needs a migration with `block_rollback`.
pub fn key(name: Str) -> Text {
  // `fold` drops accents, but only knows the case of the common letters.
  decomposed = unicode.nfkd(without(name, is_dropped_before_folding))
  folded = unicode.fold_full(text_search.fold(decomposed))

  var letters = without(folded, is_dropped_after_folding)
  for (typed, kept) in variants { letters = letters.replace(typed, kept) }
  unicode.nfc(letters)
}

// ## Characters that don't count
// `fold` keeps the breve of й only if it comes straight after the и. So those that are dropped
// before it leave that letter й, and those that are dropped after it make it и.

fn is_dropped_before_folding(c: Char) -> Bool {
  is_control(c) or is_braille_blank(c) or is_annotation_mark(c)
}

// This leaves out U+0000, so that a search for that is refused, as a name is.
fn is_control(c: Char) -> Bool { c is '\u{1}'..='\u{1f}' | '\u{7f}'..='\u{9f}' }

fn is_braille_blank(c: Char) -> Bool { c == '\u{2800}' }
fn is_annotation_mark(c: Char) -> Bool { c is '\u{fff9}'..='\u{fffb}' }

fn is_dropped_after_folding(c: Char) -> Bool {
  c.is_space()
    or unicode.is_default_ignorable(c)
    or unicode.category(c) is :dash_punctuation
    or punctuation.has(c)
    or is_rare_accent(c)
}

// `fold` has already turned the commonest variants, such as a curly apostrophe, into plain ones.
const apostrophes: Str = "'`\u{201b}\u{2b9}\u{2bd}\u{2be}\u{2bf}\u{a78b}\u{a78c}\u{55a}\u{5f3}"

const full_stops: Str = ".。։۔।።܁܂᙮᠃᠉⳹⳾⸼꓿꘎꛳\u{16af5}\u{16e98}\u{1bc9f}\u{1da88}"
const ethiopic_space: Str = "\u{1361}"
const punctuation: List<Char> = "{apostrophes}{full_stops}{ethiopic_space}".char_list()

fn is_rare_accent(c: Char) -> Bool {
  c is '\u{1ab0}'..='\u{1aff}' | '\u{1dc0}'..='\u{1dff}' | '\u{fe20}'..='\u{fe2f}'
}

fn without(text: Str, is_dropped: fn(Char) -> Bool) -> Text {
  var kept = ""
  for c in text.chars {
    if not is_dropped(c) { kept.push_char(c) }
  }

  kept
}

// ## Letters that can be typed in two ways

// Unicode's normal forms keep each of these pairs apart. The first of a pair is replaced by the
// second, in this order.
const variants: List<(Text, Text)> = [
  // In Bengali and Malayalam the parts also begin a conjunct, where a search must still find them.
  ("\u{9ce}", "\u{9a4}\u{9cd}"),
  ("\u{d7a}", "\u{d23}\u{d4d}"),
  ("\u{d7b}", "\u{d28}\u{d4d}"),
  ("\u{d7c}", "\u{d30}\u{d4d}"),
  ("\u{d7d}", "\u{d32}\u{d4d}"),
  ("\u{d7e}", "\u{d33}\u{d4d}"),
  ("\u{d7f}", "\u{d15}\u{d4d}"),
  // Thai's is taken apart first, so that a run of its parts always pairs up from the left.
  ("\u{e41}", "\u{e40}\u{e40}"),
  ("\u{e40}\u{e40}", "\u{e41}"),
  // Devanagari
  ("\u{905}\u{93e}", "\u{906}"),
  // The dot of Catalan's ŀ is an accent.
  ("l·", "l"),
  // Armenian's և has two spellings in capitals.
  ("եւ", "եվ"),
]
