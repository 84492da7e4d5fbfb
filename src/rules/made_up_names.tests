// Makes up people, and types their names in any way. The tests know who each name is meant to be,
// so they need no rule of their own for comparing names.
import random

// The ways to type each letter. `ra` and `aa` are a consonant and a vowel sign in Hindi.
pub table Letter | forms: List<Text> {
  a              | ["a", "A", "á", "Ã", "a\u{301}"]
  n              | ["n", "N", "ñ", "N\u{303}"]
  d              | ["д", "Д"]
  wang           | ["王"]
  ra             | ["र"]
  aa             | ["ा"]
  alpha          | ["ɑ", "Ɑ", "ɑ\u{1dc4}"]
  kim            | ["김", "\u{1100}\u{1175}\u{11b7}"]
  da             | ["ダ", "タ\u{3099}", "ﾀﾞ"]
  khanda_ta      | ["\u{9ce}", "\u{9a4}\u{9cd}", "\u{9a4}\u{9cd}\u{200d}"]
  chillu_n       | ["\u{d7b}", "\u{d28}\u{d4d}", "\u{d28}\u{d4d}\u{200d}"]
  sara_ae        | ["\u{e41}", "\u{e40}\u{e40}", "\u{e40}\u{200b}\u{e40}"]
  long_a         | ["\u{906}", "\u{905}\u{93e}", "\u{905}\u{200d}\u{93e}"]
}

const spaces: Str = " \t\u{a0}\u{2003}\u{3000}\u{200b}\u{200c}\u{2060}\u{feff}፡\u{200d}"
const hyphens: Str = "-\u{ad}‐‑–—―－﹣゠֊־᐀᠆⸗"
const apostrophes: Str = "'’‘ʼʻ＇`´‛ʹʽʾʿꞋꞌ՚׳"
const full_stops: Str = ".．․﹒。｡։۔।።܁܂᙮᠃᠉⳹⳾⸼꓿꘎꛳\u{16af5}\u{16e98}\u{1bc9f}\u{1da88}"
pub const controls: Str = "\u{1}\r\u{1a}\u{1f}\u{7f}\u{92}\u{9f}\u{2800}\u{fff9}\u{fffa}\u{fffb}"

// Types the letters in any of their forms, with anything that doesn't count around them.
pub fn typed(letters: [Letter], seed: Int) -> Text {
  var rng = random.new(seed), name = ""
  for at in 0..=letters.size {
    for _ in 0..rng.below(3) {
      marks = [spaces, hyphens, apostrophes, full_stops, controls][rng.below(5)].char_list()
      name.push_char(marks[rng.below(marks.size)])
    }

    if letters.get(at) is some(letter) { name.add(letter.forms[rng.below(letter.forms.size)]) }
  }

  name
}

// Few enough that they meet often. One's name is part of the others'.
pub table Person | letters: List<Letter> {
  ana            | [:a, :n, :a]
  anna           | [:a, :n, :n, :a]
  na             | [:n, :a]
  kim            | [:kim, :alpha, :da]
}
