import keys
import tasks
import server/scenarios { Reply, TestClient }
import ./older_data
import ./scene { School, admin, correct, expect_refused, figures, read_report, with_server }

with scenarios
with Keys, KeyChecks = scene.fake_keys()

test "the same name and date of birth at another site is the same learner" {
  with_server(() => {
    (north, south) = (scene.add_school("North"), scene.add_school("South"))
    id = north.send_enrollment("José Núñez").int_at("learner_id")
    expect south.send_enrollment(" jose  NUNEZ").int_at("learner_id") == id
    expect south.send_enrollment("José Núñez", "1990-05-18").int_at("learner_id") != id
    expect south.send_enrollment("José Núñez Paz").int_at("learner_id") != id
    expect north.send_enrollment("Jose Nunez").text_at("code") == "already_enrolled"
  })
}

test "spaces, hyphens, apostrophes and full stops don't make a second learner" {
  with_server(() => {
    (north, south) = (scene.add_school("North"), scene.add_school("South"))
    pairs = [
      ("Xiao Ming Li", "XIAOMING LI"),
      ("Ana Lima-Souza", "Ana Lima Souza"),
      ("Awa N’Diaye", "Awa Ndiaye"),
      ("Luis Paz Jr.", "Luis Paz Jr"),
      ("王 小明", "王小明"),
    ]
    for (first, second) in pairs {
      expect north.enroll(first).learner_id == south.enroll(second).learner_id
    }
  })
}

test "a name is one learner in capitals, and however a keyboard encodes it" {
  with_server(() => {
    (north, south) = (scene.add_school("North"), scene.add_school("South"))
    pairs = [
      ("Mbɑ Ngɑ", "MBⱭ NGⱭ"),                                // Fe'fe', from Cameroon
      ("Ba\u{1dc4}da", "Bada"),                              // a mark for a rising tone
      ("김수", "\u{1100}\u{1175}\u{11b7}\u{1109}\u{116e}"),  // Korean, as a Mac may store it
      ("রি\u{9df}া", "রি\u{9af}\u{9bc}া"),                   // Bengali's য় as one key or two
      ("க\u{bcb}பி", "க\u{bc7}\u{bbe}பி"),                   // and Tamil's vowel in கோ
      ("ヤマダ", "ﾔﾏﾀﾞ"),                                    // half-width Japanese
      ("علي", "\u{fecb}\u{fee0}\u{fef2}"),                   // Arabic, copied from a PDF
      ("ශ්\u{200d}රී", "ශ්රී"),                                  // Sinhala, with a joiner
      ("Lima\u{2e17}Souza Jr\u{1803}", "Lima Souza Jr"),     // a rare hyphen and full stop
    ]
    apart = pairs.filter(
      ((first, second)) => north.enroll(first).learner_id != south.enroll(second).learner_id
    )
    expect apart == []
  })
}

test "an invisible control character doesn't make a second learner" {
  with_server(() => {
    (north, south) = (scene.add_school("North"), scene.add_school("South"))
    _ = north.send_register("2025-09-08", [north.enroll("Ana Lima").id], 120)
    _ = south.send_register("2025-09-15", [south.enroll("Ana Lima\u{1a}").id], 120)
    expect figures(read_report(2025), ["learners", "transfers", "exits"]) == [1, 1, 1]
    expect search(admin(), "Li\u{1f}ma") == ["Ana Lima", "Ana Lima\u{1a}"]

    for name in ["Ana Lima\u{7f}", "Ana\u{2800}Lima", "Ana Lima\u{fff9}"] {
      expect_refused(north.send_enrollment(name), 409, "already_enrolled")
    }

    expect north.enroll("Awa N’Diaye").learner_id == south.enroll("Awa N\u{92}Diaye").learner_id
  })
}

test "и and a breve are й with a control character between them, and и with a zero-width space" {
  with_server(() => {
    schools = scene.add_schools(3)
    with_breve = schools[0].enroll("Андрей").learner_id
    expect schools[1].enroll("Андреи\u{1a}\u{306}").learner_id == with_breve

    without_breve = schools[1].enroll("Андреи").learner_id
    expect without_breve != with_breve
    expect schools[2].enroll("Андреи\u{200b}\u{306}").learner_id == without_breve
  })
}

test "a letter that some keyboards type in two parts doesn't make a second learner" {
  with_server(() => {
    (north, south) = (scene.add_school("North"), scene.add_school("South"))
    for (first, second) in [
      ("উ\u{9ce}পল দাস", "উ\u{9a4}\u{9cd}\u{200d}পল দাস"),
      ("രാമ\u{d7b}", "രാമ\u{d28}\u{d4d}\u{200d}"),
      ("\u{e41}ดง", "\u{e40}\u{e40}ดง"),
      ("\u{906}शा", "\u{905}\u{93e}शा"),
    ] {
      expect north.enroll(first).learner_id == south.enroll(second).learner_id
      for name in [first, second] { expect search(admin(), name) == [first, second] }
    }

    expect north.enroll("Қайрат").learner_id != south.enroll("Кайрат").learner_id
  })
}

test "names that were saved with control characters or one encoding are matched, and stay apart" {
  saved: List<(Int, Text, Text)> = [
    (1, "Ana Lima\u{1a}", "analima\u{1a}"),
    (1, "രാമ\u{d7b}", "രാമ\u{d7b}"),
    (1, "Bo Vo", "bovo"),
    (1, "\u{7f}", "\u{7f}"),
    (2, "Bo Vo\u{7f}", "bovo\u{7f}"),
  ]
  older_data.with_names(:before_more_names_alike, saved, () => {
    expect search(admin(), "") == saved.map(((_, name, _)) => name)
    expect scene.learner_ids() == [1, 2, 3, 4, 5]

    south = older_data.open_school(2)
    expect south.enroll("Ana Lima").learner_id == 1
    expect south.enroll("രാമ\u{d28}\u{d4d}\u{200d}").learner_id == 2
    expect_refused(older_data.open_school(3).send_enrollment("Bo Vo"), 409, "several_matches")
    expect correct(4, "Li Na").status() == 200
  })
}

test "spelling, the order of names and the date of birth tell learners apart" {
  with_server(() => {
    (north, south) = (scene.add_school("North"), scene.add_school("South"))
    for (first, second) in [("Ana Lima", "Lima Ana"), ("Bo Chen", "Bo Cheng"), ("राम", "रमा")] {
      expect north.enroll(first).learner_id != south.enroll(second).learner_id
    }

    id = north.enroll("Ana De La Cruz").learner_id
    expect south.send_enrollment("Ana Delacruz", "1990-05-18").int_at("learner_id") != id
  })
}

test "a site that has a name refuses it with other spacing, unless it's a namesake's" {
  with_server(() => {
    north = scene.add_school("North")
    id = north.enroll("Ana De La Cruz").learner_id
    expect_refused(north.send_enrollment("Ana DeLa Cruz"), 409, "already_enrolled")

    namesake = north.send_namesake("Ana DeLa Cruz")
    expect namesake.status() == 201 and namesake.int_at("learner_id") != id
  })
}

test "namesakes are kept apart, and the service doesn't guess between them" {
  with_server(() => {
    (north, south) = (scene.add_school("North"), scene.add_school("South"))
    id = north.send_enrollment("Amina Ali").int_at("learner_id")
    expect north.send_namesake("Amina Ali").int_at("learner_id") != id
    expect south.send_enrollment("Amina Ali").text_at("code") == "several_matches"
    expect south.send_namesake("Amina Ali").status() == 201
  })
}

test "names that the first release saved are matched, and its learners stay apart" {
  saved: List<(Int, Text)> = [(1, "Ana De La Cruz"), (2, "Ana Delacruz"), (1, "Xiao Ming Li")]
  older_data.with_first_release_names(saved, () => {
    expect scene.learner_ids() == [1, 2, 3]

    east = scene.add_school("East")
    expect_refused(east.send_enrollment("Ana de la Cruz"), 409, "several_matches")
    expect east.send_enrollment("Xiaoming Li").int_at("learner_id") == 3
  })
}

test "when several sites enroll one person at once, there's one learner" {
  with_server(() => {
    schools = ["North", "South", "East"].map(name => scene.add_school(name))
    ids = tasks.map_index(3, i => schools[i].send_enrollment("Ana Lima").int_at("learner_id"))
    expect ids[0] == ids[1] and ids[1] == ids[2]
  })
}

test "a teacher finds only their own site's enrollments" {
  with_server(() => {
    (north, south) = (scene.add_school("North"), scene.add_school("South"))
    for name in ["Ana Lima", "Bo Chen"] { _ = north.send_enrollment(name) }
    _ = south.send_enrollment("Ana Limón", "1980-01-01")

    expect north.teacher.get("/enrollments").int_at("items.size") == 2
    expect north.teacher.get("/enrollments?site_id={south.id}").int_at("items.size") == 0
    expect admin().get("/enrollments?name=LIM").int_at("items.size") == 2
    expect admin().get("/enrollments?born_on=1980-01-01").text_at("items.0.name") == "Ana Limón"
    expect admin().get("/enrollments?learner_id=2").text_at("items.0.name") == "Bo Chen"
    expect School { ..north, id: south.id }.send_enrollment("Cy Diaz").status() == 404
  })
}

fn search(client: TestClient, part: Str) -> List<Text> {
  found = client.get("/enrollments?name={part.percent_encode()}")
  List.filled_by(found.int_at("items.size"), i => found.text_at("items.{i}.name"))
}

test "a search finds a name however it's spaced, and shows it as it was typed" {
  with_server(() => {
    (north, south) = (scene.add_school("North"), scene.add_school("South"))
    _ = (north.enroll("Ana De La Cruz"), south.enroll("Ana Delacruz"))
    for part in ["delacruz", "de la cruz"] {
      expect search(admin(), part) == ["Ana De La Cruz", "Ana Delacruz"]
      expect search(north.teacher, part) == ["Ana De La Cruz"]
    }
  })
}

test "a search finds the first letter of a conjunct, and not half of a vowel" {
  with_server(() => {
    north = scene.add_school("North")
    for name in ["রত্না", "നന്ദു", "แดง", "आशा"] { _ = north.enroll(name) }
    expect search(admin(), "রত") == ["রত্না"] and search(admin(), "നന") == ["നന്ദു"]
    expect search(admin(), "เดง") == [] and search(admin(), "अ") == []
  })
}

test "an impossible name or date of birth is refused" {
  with_server(() => {
    north = scene.add_school("North")
    for born_on in ["2027-03-02", "0000-01-01", "1990-02-30"] {
      expect north.send_enrollment("Ana Lima", born_on).status() == 400
    }

    for name in ["", "Ana\0"] { expect north.send_enrollment(name).status() == 400 }
    expect admin().get("/enrollments?name=Ana%00").status() == 400
  })
}

test "a learner's name with nothing left to compare is refused, and changes nothing" {
  with_server(() => {
    north = scene.add_school("North")
    ana = north.enroll("Ana Lima")
    before = admin().get("/enrollments").body
    for name in ["- .", "-", "’", "\u{301}", "\u{200b}", "\u{7f}", "\u{1f}", "\u{2800}\u{fffb}"] {
      expect north.send_enrollment(name).status() == 400
      expect north.send_namesake(name).status() == 400
      expect correct(ana.id, name, "1980-01-01").status() == 400
      expect admin().get("/enrollments?name={name.percent_encode()}").status() == 400
    }

    expect admin().get("/enrollments").body == before
    expect search(admin(), "") == ["Ana Lima"]
    expect north.teacher.post("/sites/{north.id}/classes", scene.named("- .")).status() == 201
  })
}

test "such a name that the first release saved is still listed, and can be corrected" {
  older_data.with_first_release_names([(1, "- .")], () => {
    expect admin().get("/enrollments").text_at("items.0.name") == "- ."
    expect correct(1, "Bo Chen").status() == 200
    expect search(admin(), "bochen") == ["Bo Chen"]
  })
}
