// How the server compares names when it enrolls, searches and upgrades. rules/names.tests tries the
// rule by itself.
import keys
import sql { Sql }
import server/db
import server/scenarios { Reply, TestClient }
import server/test_db
import ./older_data
import ./rules/made_up_names { Letter, Person, typed }
import ./rules/names
import ./scene { admin, correct, details, expect_refused, figures, read_report, with_server }

with scenarios
with Keys, KeyChecks = scene.fake_keys()

fn search(client: TestClient, part: Str) -> List<Text> {
  found = client.get("/enrollments?name={part.percent_encode()}")
  List.filled_by(found.int_at("items.size"), i => found.text_at("items.{i}.name"))
}

// ## Enrolling and searching

test "spaces, hyphens, apostrophes and full stops don't make a second learner" {
  with_server(() => {
    (north, south) = (scene.add_school("North"), scene.add_school("South"))
    pairs = [
      ("Xiao Ming Li", "XIAOMING LI"),
      ("Ana Lima-Souza", "Ana Lima Souza"),
      ("Awa N’Diaye", "Awa Ndiaye"),
      ("Luis Paz Jr.", "Luis Paz Jr"),
      ("王 小明", "王小明"),
    ]
    for (first, second) in pairs {
      expect north.enroll(first).learner_id == south.enroll(second).learner_id
    }
  })
}

test "a name is one learner in capitals, and however a keyboard encodes it" {
  with_server(() => {
    (north, south) = (scene.add_school("North"), scene.add_school("South"))
    pairs = [
      ("Mbɑ Ngɑ", "MBⱭ NGⱭ"),                                // Fe'fe', from Cameroon
      ("Ba\u{1dc4}da", "Bada"),                              // a mark for a rising tone
      ("김수", "\u{1100}\u{1175}\u{11b7}\u{1109}\u{116e}"),  // Korean, as a Mac may store it
      ("রি\u{9df}া", "রি\u{9af}\u{9bc}া"),                   // Bengali's য় as one key or two
      ("க\u{bcb}பி", "க\u{bc7}\u{bbe}பி"),                   // and Tamil's vowel in கோ
      ("ヤマダ", "ﾔﾏﾀﾞ"),                                    // half-width Japanese
      ("علي", "\u{fecb}\u{fee0}\u{fef2}"),                   // Arabic, copied from a PDF
      ("ශ්\u{200d}රී", "ශ්රී"),                                  // Sinhala, with a joiner
      ("Lima\u{2e17}Souza Jr\u{1803}", "Lima Souza Jr"),     // a rare hyphen and full stop
    ]
    apart = pairs.filter(
      ((first, second)) => north.enroll(first).learner_id != south.enroll(second).learner_id
    )
    expect apart == []
  })
}

test "an invisible control character doesn't make a second learner" {
  with_server(() => {
    (north, south) = (scene.add_school("North"), scene.add_school("South"))
    _ = north.send_register("2025-09-08", [north.enroll("Ana Lima").id], 120)
    _ = south.send_register("2025-09-15", [south.enroll("Ana Lima\u{1a}").id], 120)
    expect figures(read_report(2025), ["learners", "transfers", "exits"]) == [1, 1, 1]
    expect search(admin(), "Li\u{1f}ma") == ["Ana Lima", "Ana Lima\u{1a}"]

    for name in ["Ana Lima\u{7f}", "Ana\u{2800}Lima", "Ana Lima\u{fff9}"] {
      expect_refused(north.send_enrollment(name), 409, "already_enrolled")
    }

    expect north.enroll("Awa N’Diaye").learner_id == south.enroll("Awa N\u{92}Diaye").learner_id
  })
}

test "и and a breve are й with a control character between them, and и with a zero-width space" {
  with_server(() => {
    schools = scene.add_schools(3)
    with_breve = schools[0].enroll("Андрей").learner_id
    expect schools[1].enroll("Андреи\u{1a}\u{306}").learner_id == with_breve

    without_breve = schools[1].enroll("Андреи").learner_id
    expect without_breve != with_breve
    expect schools[2].enroll("Андреи\u{200b}\u{306}").learner_id == without_breve
  })
}

test "a letter that some keyboards type in two parts doesn't make a second learner" {
  with_server(() => {
    (north, south) = (scene.add_school("North"), scene.add_school("South"))
    for (first, second) in [
      ("উ\u{9ce}পল দাস", "উ\u{9a4}\u{9cd}\u{200d}পল দাস"),
      ("രാമ\u{d7b}", "രാമ\u{d28}\u{d4d}\u{200d}"),
      ("\u{e41}ดง", "\u{e40}\u{e40}ดง"),
      ("\u{906}शा", "\u{905}\u{93e}शा"),
    ] {
      expect north.enroll(first).learner_id == south.enroll(second).learner_id
      for name in [first, second] { expect search(admin(), name) == [first, second] }
    }

    expect north.enroll("Қайрат").learner_id != south.enroll("Кайрат").learner_id
  })
}

test "spelling, the order of names and the date of birth tell learners apart" {
  with_server(() => {
    (north, south) = (scene.add_school("North"), scene.add_school("South"))
    for (first, second) in [("Ana Lima", "Lima Ana"), ("Bo Chen", "Bo Cheng"), ("राम", "रमा")] {
      expect north.enroll(first).learner_id != south.enroll(second).learner_id
    }

    id = north.enroll("Ana De La Cruz").learner_id
    expect south.send_enrollment("Ana Delacruz", "1990-05-18").int_at("learner_id") != id
  })
}

test "a site that has a name refuses it with other spacing, unless it's a namesake's" {
  with_server(() => {
    north = scene.add_school("North")
    id = north.enroll("Ana De La Cruz").learner_id
    expect_refused(north.send_enrollment("Ana DeLa Cruz"), 409, "already_enrolled")

    namesake = north.send_namesake("Ana DeLa Cruz")
    expect namesake.status() == 201 and namesake.int_at("learner_id") != id
  })
}

test "a search finds a name however it's spaced, and shows it as it was typed" {
  with_server(() => {
    (north, south) = (scene.add_school("North"), scene.add_school("South"))
    _ = (north.enroll("Ana De La Cruz"), south.enroll("Ana Delacruz"))
    for part in ["delacruz", "de la cruz"] {
      expect search(admin(), part) == ["Ana De La Cruz", "Ana Delacruz"]
      expect search(north.teacher, part) == ["Ana De La Cruz"]
    }
  })
}

test "a search finds the first letter of a conjunct, and not half of a vowel" {
  with_server(() => {
    north = scene.add_school("North")
    for name in ["রত্না", "നന്ദു", "แดง", "आशा"] { _ = north.enroll(name) }
    expect search(admin(), "রত") == ["রত্না"] and search(admin(), "നന") == ["നന്ദു"]
    expect search(admin(), "เดง") == [] and search(admin(), "अ") == []
  })
}

test "a learner's name with nothing left to compare is refused, and changes nothing" {
  with_server(() => {
    north = scene.add_school("North")
    ana = north.enroll("Ana Lima")
    before = admin().get("/enrollments").body
    for name in ["- .", "-", "’", "\u{301}", "\u{200b}", "\u{7f}", "\u{1f}", "\u{2800}\u{fffb}"] {
      expect north.send_enrollment(name).status() == 400
      expect north.send_namesake(name).status() == 400
      expect correct(ana.id, name, "1980-01-01").status() == 400
      expect admin().get("/enrollments?name={name.percent_encode()}").status() == 400
    }

    expect admin().get("/enrollments").body == before
    expect search(admin(), "") == ["Ana Lima"]
    expect north.teacher.post("/sites/{north.id}/classes", scene.named("- .")).status() == 201
  })
}

// ## Names that an older build saved

test "names that the first release saved are matched, and its learners stay apart" {
  saved: List<(Int, Text)> = [(1, "Ana De La Cruz"), (2, "Ana Delacruz"), (1, "Xiao Ming Li")]
  older_data.with_first_release_names(saved, () => {
    expect scene.learner_ids() == [1, 2, 3]

    east = scene.add_school("East")
    expect_refused(east.send_enrollment("Ana de la Cruz"), 409, "several_matches")
    expect east.send_enrollment("Xiaoming Li").int_at("learner_id") == 3
  })
}

test "names that were saved with control characters or one encoding are matched, and stay apart" {
  saved: List<(Int, Text, Text)> = [
    (1, "Ana Lima\u{1a}", "analima\u{1a}"),
    (1, "രാമ\u{d7b}", "രാമ\u{d7b}"),
    (1, "Bo Vo", "bovo"),
    (1, "\u{7f}", "\u{7f}"),
    (2, "Bo Vo\u{7f}", "bovo\u{7f}"),
  ]
  older_data.with_names(:before_more_names_alike, saved, () => {
    expect search(admin(), "") == saved.map(((_, name, _)) => name)
    expect scene.learner_ids() == [1, 2, 3, 4, 5]

    south = older_data.open_school(2)
    expect south.enroll("Ana Lima").learner_id == 1
    expect south.enroll("രാമ\u{d28}\u{d4d}\u{200d}").learner_id == 2
    expect_refused(older_data.open_school(3).send_enrollment("Bo Vo"), 409, "several_matches")
    expect correct(4, "Li Na").status() == 200
  })
}

test "such a name that the first release saved is still listed, and can be corrected" {
  older_data.with_first_release_names([(1, "- .")], () => {
    expect admin().get("/enrollments").text_at("items.0.name") == "- ."
    expect correct(1, "Bo Chen").status() == 200
    expect search(admin(), "bochen") == ["Bo Chen"]
  })
}

// This tries every character up to U+FFFF.
test "a key that the first release saved becomes the one that's made today" {
  var chars = List<Text>()
  for code in 1..=0xffff {
    if Char.of(u32(code)) is some(c) { chars.push("{c}") }
  }

  saved = chars.chunks(200).map(chunk => chunk.join(""))

  older_data.with_first_release_names(saved.map(name => (1, name)), () => {
    rows = test_db.rows("select name, name_key from enrollment order by id")
    for i, name in saved { expect rows[i] == [some(name), some(names.key(name))] }
  })
}

test "every saved key is made again at startup, and no enrollment moves" {
  inserts: List<Sql> = [
    "insert into site (name) values ('North')",
    "insert into learner (created_at) select now() from generate_series(1, 2001)",
    """
      insert into enrollment (site_id, learner_id, name, name_key, born_on)
      select 1, id, 'MBⱭ', 'mbⱭ', '1990-05-17' from learner order by id
      """,
  ]
  older_data.with_rows(:before_keys_were_remade, inserts, () => {
    expect admin().get("/enrollments?name={"mbɑ".percent_encode()}").int_at("items.0.id") == 1
    expect test_db.rows("select id from enrollment where name_key = 'mbɑ' and learner_id = id").size
      == 2001
  })
}

test "a copy of the first release that's still serving can't save its kind of key" {
  older_data.with_first_release_names([(1, "Ana Lima")], () => {
    with db.Pool = db.new_pool(), db.Db = test_db.of_scene() {
      expect db.execute("update enrollment set name_key = 'analima'") succeeds
      expect db.execute("update enrollment set name_key = 'ana lima'") fails _
    }
  })
}

// ## The server, against a plain list

type Site = Int where 1 <= it <= 3
data Typing { person: Person, site: Site, seed: Int }
type Typings = List<Typing> where it.size <= 6

fn Typing.name(self) -> Text { typed(@person.letters, @seed) }

type Step = enroll(Typing) | enroll_namesake(Typing) | correct_first(Typing)
type Steps = List<Step> where it.size <= 8

// An enrollment, as it should be.
data Entry { person: Person, site: Int, name: Text, learner_id: Int }

fn enroll(edit entries: List<Entry>, typing: Typing, is_namesake: Bool) {
  body = details(typing.name()).put("is_namesake", is_namesake).finish()
  reply = admin().post("/sites/{typing.site}/enrollments", body)
  known = entries.filter(entry => entry.person == typing.person and not is_namesake)
  if known.any(entry => entry.site == typing.site) {
    expect_refused(reply, 409, "already_enrolled")
  } else if Set.of(known.map(entry => entry.learner_id)).size > 1 {
    expect_refused(reply, 409, "several_matches")
  } else {
    learner_id = reply.int_at("learner_id")
    expect entries.all(entry => entry.learner_id != learner_id) == known.is_empty()
    expect known.all(entry => entry.learner_id == learner_id)
    entries.push(Entry {
      person: typing.person,
      site: typing.site,
      name: typing.name(),
      learner_id,
    })
  }
}

fn expect_listed(reply: Reply, entries: [Entry]) {
  expect reply.int_at("items.size") == entries.size
  for i, entry in entries {
    expect reply.text_at("items.{i}.name") == entry.name
    expect reply.int_at("items.{i}.learner_id") == entry.learner_id
  }
}

fn Person.has_part(self, part: [Letter]) -> Bool {
  any at in 0..@letters.size { @letters[at..].first_items(part.size) == part }
}

test "a name is matched and found however it's typed, whenever it was saved" (
  saved: Typings,
  steps: Steps,
  seed: Int,
) {
  var entries = List<Entry>()
  for i, typing in saved {
    entries.push(Entry {
      person: typing.person,
      site: typing.site,
      name: typing.name(),
      learner_id: i + 1,
    })
  }

  older_data.with_first_release_names(entries.map(entry => (entry.site, entry.name)), () => {
    for step in steps {
      match step {
        :enroll(typing) => enroll(edit entries, typing, false)
        :enroll_namesake(typing) => enroll(edit entries, typing, true)
        :correct_first(typing) => if not entries.is_empty() {
          expect correct(1, typing.name()).status() == 200
          entries[0].person = typing.person
          entries[0].name = typing.name()
        }
      }
    }

    expect_listed(admin().get("/enrollments"), entries)
    for person in Person.all {
      found = admin().get("/enrollments?name={typed(person.letters, seed).percent_encode()}")
      expect_listed(found, entries.filter(entry => entry.person.has_part(person.letters)))
    }
  })
}
