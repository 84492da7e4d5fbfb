// The rule by itself. ../names.tests tries it through the server.
import ./made_up_names { Letter, controls, typed }

test "two names are the same just when their letters are" (
  first: List<Letter>,
  second: List<Letter>,
  seeds: (Int, Int),
) {
  first_key = key(typed(first, seeds.0))
  for other in [first, second, first.reversed(), first + second] {
    expect (key(typed(other, seeds.1)) == first_key) == (other == first)
  }
}

// ## Every character, going by Unicode's own tables

fn every_char() -> List<Char> {
  List.filled_by(0x20000, code => code).filter_map(code => Char.of(u32(code)))
}

// Whether a name is the same with either text in it.
fn is_same(first: Str, second: Str) -> Bool { key("b{first}d") == key("b{second}d") }

test "no letter's case counts" {
  // Ancient Greek's iota subscript is ignored as an accent, but its capital is a whole letter.
  chars = every_char().map(c => "{c}").filter(c => not unicode.nfd(c).contains("\u{345}"))
  expect chars.first_where(
    c => not is_same(c, unicode.upper(c)) or not is_same(c, unicode.lower(c))
  ) == none
}

test "no letter's encoding counts" {
  chars = every_char().map(c => "{c}")
  expect chars.first_where(c => not is_same(c, unicode.nfd(c)) or not is_same(c, unicode.nfkc(c)))
    == none
}

test "what the first release took for one letter still is" {
  // A double prime is two apostrophes, though that release took it for a quotation mark.
  chars = every_char()
    .filter(c => c != '\u{2033}' and unicode.category(c) is not :unassigned)
    .map(c => "{c}")
  expect chars.first_where(c => not is_same(c, text_search.fold(c))) == none
  expect not is_same("й", "и") and is_same("Й", "и\u{306}")
}

test "no space, dash or invisible character counts" {
  marks = every_char().filter(c => {
    unicode.category(c) is :space_separator | :dash_punctuation or unicode.is_default_ignorable(c)
  })

  expect marks.first_where(c => not is_same("{c}", "")) == none
}

test "no control character counts, even between the parts of a letter" {
  marks =
    every_char().filter(c => c != '\0' and unicode.category(c) is :control) + controls.char_list()
  samples: List<Text> = Letter.all.flat_map(letter => letter.forms) + ["Андрей", "Coŀ", "Արևիկ"]
  for name in samples {
    parts = unicode.nfkd(name).char_list().map(c => "{c}")
    expect marks.first_where(c => not is_same("{c}{parts.join("{c}")}{c}", name)) == none
  }
}

test "each syllable of Korean, letter of Japanese and Chinese character is its own spelling" {
  letters = every_char().filter(c => c is '가'..='힣' | 'ぁ'..='ゖ' | 'ァ'..='ヺ' | '一'..='鿿')
  expect Set.of(letters.map(c => key("{c}"))).size == letters.size
}

// ## Letters that Unicode's tables don't take apart

const typed_in_two: List<(Char, Char, Char)> = [
  ('\u{9ce}', '\u{9a4}', '\u{9cd}'),
  ('\u{d7a}', '\u{d23}', '\u{d4d}'),
  ('\u{d7b}', '\u{d28}', '\u{d4d}'),
  ('\u{d7c}', '\u{d30}', '\u{d4d}'),
  ('\u{d7d}', '\u{d32}', '\u{d4d}'),
  ('\u{d7e}', '\u{d33}', '\u{d4d}'),
  ('\u{d7f}', '\u{d15}', '\u{d4d}'),
  ('\u{e41}', '\u{e40}', '\u{e40}'),
  ('\u{906}', '\u{905}', '\u{93e}'),
]

// Each of these scripts has a block of 128 characters.
fn script_of(letter: Char) -> List<Char> {
  every_char().filter(c => Int(c) / 128 == Int(letter) / 128)
}

test "such a letter is the same as its two parts, whatever stands beside it" {
  for (whole, first, second) in typed_in_two {
    for parts in ["{first}{second}", "{first}\u{200d}{second}\u{200d}"] {
      expect script_of(whole).first_where(c => {
        not is_same("{c}{whole}", "{c}{parts}") or not is_same("{whole}{c}", "{parts}{c}")
      }) == none
    }
  }
}

test "such a letter is the same as no other, and no other pair that shares a part" {
  for (whole, first, second) in typed_in_two {
    script = script_of(whole)
    expect script.filter(c => is_same("{whole}", "{c}")) == [whole]
    expect script.filter(c => is_same("{whole}", "{c}{second}")) == [first]
    expect script.filter(c => is_same("{whole}", "{first}{c}")) == [second]
  }
}
