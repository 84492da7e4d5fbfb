// Makes up people, and has schools type their names in any way. The tests know who each name is
// meant to be, so they need no rule of their own for comparing names.
import json
import keys
import random
import sql { Sql }
import text_search
import unicode
import server/db
import server/scenarios { Reply }
import server/test_db
import ./older_data
import ./rules/names
import ./scene { admin, all_enrolled, correct, details, expect_refused }

// The ways to type each letter. `ra` and `aa` are a consonant and a vowel sign in Hindi.
table Letter | forms: List<Text> {
  a          | ["a", "A", "á", "Ã", "a\u{301}"]
  n          | ["n", "N", "ñ", "N\u{303}"]
  d          | ["д", "Д"]
  wang       | ["王"]
  ra         | ["र"]
  aa         | ["ा"]
  alpha      | ["ɑ", "Ɑ", "ɑ\u{1dc4}"]
  kim        | ["김", "\u{1100}\u{1175}\u{11b7}"]
  da         | ["ダ", "タ\u{3099}", "ﾀﾞ"]
  khanda_ta  | ["\u{9ce}", "\u{9a4}\u{9cd}", "\u{9a4}\u{9cd}\u{200d}"]
  chillu_n   | ["\u{d7b}", "\u{d28}\u{d4d}", "\u{d28}\u{d4d}\u{200d}"]
  sara_ae    | ["\u{e41}", "\u{e40}\u{e40}", "\u{e40}\u{200b}\u{e40}"]
  long_a     | ["\u{906}", "\u{905}\u{93e}", "\u{905}\u{200d}\u{93e}"]
}

const spaces: Str = " \t\u{a0}\u{2003}\u{3000}\u{200b}\u{200c}\u{2060}\u{feff}፡\u{200d}"
const hyphens: Str = "-\u{ad}‐‑–—―－﹣゠֊־᐀᠆⸗"
const apostrophes: Str = "'’‘ʼʻ＇`´‛ʹʽʾʿꞋꞌ՚׳"
const full_stops: Str = ".．․﹒。｡։۔।።܁܂᙮᠃᠉⳹⳾⸼꓿꘎꛳\u{16af5}\u{16e98}\u{1bc9f}\u{1da88}"
const controls: Str = "\u{1}\r\u{1a}\u{1f}\u{7f}\u{92}\u{9f}\u{2800}\u{fff9}\u{fffa}\u{fffb}"

// Types the letters in any of their forms, with anything that doesn't count around them.
fn typed(letters: [Letter], seed: Int) -> Text {
  var rng = random.new(seed), name = ""
  for at in 0..=letters.size {
    for _ in 0..rng.below(3) {
      marks = [spaces, hyphens, apostrophes, full_stops, controls][rng.below(5)].char_list()
      name.push_char(marks[rng.below(marks.size)])
    }

    if letters.get(at) is some(letter) { name.add(letter.forms[rng.below(letter.forms.size)]) }
  }

  name
}

test "two names are the same just when their letters are" (
  first: List<Letter>,
  second: List<Letter>,
  seeds: (Int, Int),
) {
  key = names.key(typed(first, seeds.0))
  for other in [first, second, first.reversed(), first + second] {
    expect (names.key(typed(other, seeds.1)) == key) == (other == first)
  }
}

// ## Every character, going by Unicode's own tables

fn every_char() -> List<Char> {
  List.filled_by(0x20000, code => code).filter_map(code => Char.of(u32(code)))
}

// Whether a name is the same with either text in it.
fn is_same(first: Str, second: Str) -> Bool { names.key("b{first}d") == names.key("b{second}d") }

test "no letter's case counts" {
  // Ancient Greek's iota subscript is ignored as an accent, but its capital is a whole letter.
  chars = every_char().map(c => "{c}").filter(c => not unicode.nfd(c).contains("\u{345}"))
  expect chars.first_where(
    c => not is_same(c, unicode.upper(c)) or not is_same(c, unicode.lower(c))
  ) == none
}

test "no letter's encoding counts" {
  chars = every_char().map(c => "{c}")
  expect chars.first_where(c => not is_same(c, unicode.nfd(c)) or not is_same(c, unicode.nfkc(c)))
    == none
}

test "what the first release took for one letter still is" {
  // A double prime is two apostrophes, though that release took it for a quotation mark.
  chars = every_char()
    .filter(c => c != '\u{2033}' and unicode.category(c) is not :unassigned)
    .map(c => "{c}")
  expect chars.first_where(c => not is_same(c, text_search.fold(c))) == none
  expect not is_same("й", "и") and is_same("Й", "и\u{306}")
}

test "no space, dash or invisible character counts" {
  marks = every_char().filter(c => {
    unicode.category(c) is :space_separator | :dash_punctuation or unicode.is_default_ignorable(c)
  })

  expect marks.first_where(c => not is_same("{c}", "")) == none
}

test "no control character counts, even between the parts of a letter" {
  marks =
    every_char().filter(c => c != '\0' and unicode.category(c) is :control) + controls.char_list()
  samples: List<Text> = Letter.all.flat_map(letter => letter.forms) + ["Андрей", "Coŀ", "Արևիկ"]
  for name in samples {
    parts = unicode.nfkd(name).char_list().map(c => "{c}")
    expect marks.first_where(c => not is_same("{c}{parts.join("{c}")}{c}", name)) == none
  }
}

test "each syllable of Korean, letter of Japanese and Chinese character is its own spelling" {
  letters = every_char().filter(c => c is '가'..='힣' | 'ぁ'..='ゖ' | 'ァ'..='ヺ' | '一'..='鿿')
  expect Set.of(letters.map(c => names.key("{c}"))).size == letters.size
}

// ## Letters that Unicode's tables don't take apart

const typed_in_two: List<(Char, Char, Char)> = [
  ('\u{9ce}', '\u{9a4}', '\u{9cd}'),
  ('\u{d7a}', '\u{d23}', '\u{d4d}'),
  ('\u{d7b}', '\u{d28}', '\u{d4d}'),
  ('\u{d7c}', '\u{d30}', '\u{d4d}'),
  ('\u{d7d}', '\u{d32}', '\u{d4d}'),
  ('\u{d7e}', '\u{d33}', '\u{d4d}'),
  ('\u{d7f}', '\u{d15}', '\u{d4d}'),
  ('\u{e41}', '\u{e40}', '\u{e40}'),
  ('\u{906}', '\u{905}', '\u{93e}'),
]

// Each of these scripts has a block of 128 characters.
fn script_of(letter: Char) -> List<Char> {
  every_char().filter(c => Int(c) / 128 == Int(letter) / 128)
}

test "such a letter is the same as its two parts, whatever stands beside it" {
  for (whole, first, second) in typed_in_two {
    for parts in ["{first}{second}", "{first}\u{200d}{second}\u{200d}"] {
      expect script_of(whole).first_where(c => {
        not is_same("{c}{whole}", "{c}{parts}") or not is_same("{whole}{c}", "{parts}{c}")
      }) == none
    }
  }
}

test "such a letter is the same as no other, and no other pair that shares a part" {
  for (whole, first, second) in typed_in_two {
    script = script_of(whole)
    expect script.filter(c => is_same("{whole}", "{c}")) == [whole]
    expect script.filter(c => is_same("{whole}", "{c}{second}")) == [first]
    expect script.filter(c => is_same("{whole}", "{first}{c}")) == [second]
  }
}

// ## Keys that were saved earlier

// This tries every character up to U+FFFF.
test "a key that the first release saved becomes the one that's made today"
    with scenarios, Keys, KeyChecks = scene.fake_keys() {
  var chars = List<Text>()
  for code in 1..=0xffff {
    if Char.of(u32(code)) is some(c) { chars.push("{c}") }
  }

  saved = chars.chunks(200).map(chunk => chunk.join(""))

  older_data.with_first_release_names(saved.map(name => (1, name)), () => {
    rows = test_db.rows("select name, name_key from enrollment order by id")
    for i, name in saved { expect rows[i] == [some(name), some(names.key(name))] }
  })
}

test "every saved key is made again at startup, and no enrollment moves"
    with scenarios, Keys, KeyChecks = scene.fake_keys() {
  inserts: List<Sql> = [
    "insert into site (name) values ('North')",
    "insert into learner (created_at) select now() from generate_series(1, 2001)",
    """
      insert into enrollment (site_id, learner_id, name, name_key, born_on)
      select 1, id, 'MBⱭ', 'mbⱭ', '1990-05-17' from learner order by id
      """,
  ]
  older_data.with_rows(:before_keys_were_remade, inserts, () => {
    expect admin().get("/enrollments?name={"mbɑ".percent_encode()}").int_at("items.0.id") == 1
    expect test_db.rows("select id from enrollment where name_key = 'mbɑ' and learner_id = id").size
      == 2001
  })
}

test "a copy of the first release that's still serving can't save its kind of key"
    with scenarios, Keys, KeyChecks = scene.fake_keys() {
  older_data.with_first_release_names([(1, "Ana Lima")], () => {
    with db.Pool = db.new_pool(), db.Db = test_db.of_scene() {
      expect db.execute("update enrollment set name_key = 'analima'") succeeds
      expect db.execute("update enrollment set name_key = 'ana lima'") fails _
    }
  })
}

// ## The server, against a plain list

// Few enough that they meet often. One's name is part of the others'.
table Person | letters: List<Letter> {
  ana        | [:a, :n, :a]
  anna       | [:a, :n, :n, :a]
  na         | [:n, :a]
  kim        | [:kim, :alpha, :da]
}

type Site = Int where 1 <= it <= 3
data Typing { person: Person, site: Site, seed: Int }
type Typings = List<Typing> where it.size <= 6

fn Typing.name(self) -> Text { typed(@person.letters, @seed) }

type Step = enroll(Typing) | enroll_namesake(Typing) | correct_first(Typing)
type Steps = List<Step> where it.size <= 8

// An enrollment, as it should be.
data Entry { person: Person, site: Int, name: Text, learner_id: Int }

fn enroll(edit entries: List<Entry>, typing: Typing, is_namesake: Bool) {
  body = details(typing.name()).put("is_namesake", is_namesake).finish()
  reply = admin().post("/sites/{typing.site}/enrollments", body)
  known = entries.filter(entry => entry.person == typing.person and not is_namesake)
  if known.any(entry => entry.site == typing.site) {
    expect_refused(reply, 409, "already_enrolled")
  } else if Set.of(known.map(entry => entry.learner_id)).size > 1 {
    expect_refused(reply, 409, "several_matches")
  } else {
    learner_id = reply.int_at("learner_id")
    expect entries.all(entry => entry.learner_id != learner_id) == known.is_empty()
    expect known.all(entry => entry.learner_id == learner_id)
    entries.push(Entry {
      person: typing.person,
      site: typing.site,
      name: typing.name(),
      learner_id,
    })
  }
}

fn expect_listed(reply: Reply, entries: [Entry]) {
  expect reply.int_at("items.size") == entries.size
  for i, entry in entries {
    expect reply.text_at("items.{i}.name") == entry.name
    expect reply.int_at("items.{i}.learner_id") == entry.learner_id
  }
}

fn Person.has_part(self, part: [Letter]) -> Bool {
  any at in 0..@letters.size { @letters[at..].first_items(part.size) == part }
}

test "a name is matched and found however it's typed, whenever it was saved" (
  saved: Typings,
  steps: Steps,
  seed: Int,
) with scenarios, Keys, KeyChecks = scene.fake_keys() {
  var entries = List<Entry>()
  for i, typing in saved {
    entries.push(Entry {
      person: typing.person,
      site: typing.site,
      name: typing.name(),
      learner_id: i + 1,
    })
  }

  older_data.with_first_release_names(entries.map(entry => (entry.site, entry.name)), () => {
    for step in steps {
      match step {
        :enroll(typing) => enroll(edit entries, typing, false)
        :enroll_namesake(typing) => enroll(edit entries, typing, true)
        :correct_first(typing) => if not entries.is_empty() {
          expect correct(1, typing.name()).status() == 200
          entries[0].person = typing.person
          entries[0].name = typing.name()
        }
      }
    }

    expect_listed(admin().get("/enrollments"), entries)
    for person in Person.all {
      found = admin().get("/enrollments?name={typed(person.letters, seed).percent_encode()}")
      expect_listed(found, entries.filter(entry => entry.person.has_part(person.letters)))
    }
  })
}

// Schools enroll people as namesakes, and a coordinator joins and corrects some. Whatever
// came before, a correction mustn't leave a person as two learners without saying so.
test "a correction lists just the other learners who have that person's name and birth" (seed: Int)
    with scenarios, Keys, KeyChecks = scene.fake_keys() {
  older_data.with_first_release_names([], () => {
    var rng = random.new(seed), people = Map<Int, (Person, Text)>()
    for _ in 0..12 {
      (person, born_on) = (Person.all[rng.below(2)], "1990-05-1{rng.below(2)}")
      name = typed(person.letters, rng.below(1000))
      if people.size < 3 or rng.below(3) == 0 {
        path = "/sites/{1 + rng.below(3)}/enrollments"
        body = details(name, born_on).put("is_namesake", true).finish()
        id = admin().post(path, body).int_at("id")
        people[id] = (person, born_on)
        continue
      }

      if rng.below(3) == 0 {
        target = all_enrolled()[rng.below(people.size)].learner_id
        expect scene.join(1 + rng.below(people.size), target).status() == 200
      }

      before = all_enrolled()
      named = before[rng.below(before.size)]
      reply = correct(named.id, name, born_on)
      people[named.id] = (person, born_on)
      others = before.filter(
        other => people[other.id] == people[named.id] and other.learner_id != named.learner_id
      )
      expect json.decode<List<Int>>(reply.json_at("matching_learner_ids"))
        == Set.of(others.map(other => other.learner_id)).keys().sorted()
      expect all_enrolled() == before
    }
  })
}
