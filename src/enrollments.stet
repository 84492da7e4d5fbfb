// An enrollment is one site's record of a person. Enrollments that share a `learner_id` are the
// same person, and that's how records are joined across sites.
import error
import json { Json }
import sql { Row }
import text_search
import time { Date }
import unicode
import server/db { Page, Tx }
import server/http { Created }
import server/row
import server/row_ids { Id }
import server/verbs { Verbs }
import ./access { Bearer, Educator, Enrollments }
import ./calendar { RecentDate }
import ./fields { Name, Paging }
import ./sites

pub fn add_routes(edit router: http.Router<Bearer>) {
  router.read("GET /enrollments", list_enrollments)
  router.change("POST /sites/:site_id/enrollments", enroll)
}

pub data Enrollment is Json, Row {
  id: Id<Enrollments>,
  site_id: Int,
  learner_id: Int,
  name: Text,
  born_on: Date,
}

// Fails with 404 unless the enrollment is at one of the caller's sites.
pub fn find(educator: Educator, edit tx: Tx, id: Int) -> Enrollment {
  error.found(tx.find<Enrollment>(access.enrollments(educator), id))
}

// The learner's enrollments at the caller's sites.
pub fn of_learner(educator: Educator, edit tx: Tx, learner_id: Int) -> List<Enrollment> {
  tx.all<Enrollment>(
    "select * from {access.enrollments(educator)} where learner_id = {learner_id} order by id"
  )
}

// `day` is that of one of the enrollment's classes or tests.
pub fn Enrollment.refuse_before_birth(self, day: Date) {
  claim fails == (day < @born_on)

  if day < @born_on {
    fail error.bad_request(
      "Enrollment {@id.value} can't have a class or a test before its date of birth.",
      code: "before_birth",
    )
  }
}

// `fold` has already turned the commonest variants, such as a curly apostrophe, into plain ones.
const apostrophes: Str = "'`\u{201b}\u{2b9}\u{2bd}\u{2be}\u{2bf}\u{a78b}\u{a78c}\u{55a}\u{5f3}"

const full_stops: Str = ".。։۔।።܁܂᙮᠃᠉⳹⳾⸼꓿꘎꛳\u{16af5}\u{16e98}\u{1bc9f}\u{1da88}"
const ethiopic_space: Str = "\u{1361}"
const ignored_marks: List<Char> = "{apostrophes}{full_stops}{ethiopic_space}".char_list()

fn is_ignored(c: Char) -> Bool {
  c.is_space()
    or unicode.is_default_ignorable(c)
    or unicode.category(c) is :dash_punctuation
    or ignored_marks.has(c)
    or is_rare_accent(c)
}

fn is_rare_accent(c: Char) -> Bool {
  c is '\u{1ab0}'..='\u{1aff}' | '\u{1dc0}'..='\u{1dff}' | '\u{fe20}'..='\u{fe2f}'
}

// This includes Braille's blank and the marks around an annotation. It leaves out U+0000, so that
// a search for that is refused, as a name is.
fn is_control(c: Char) -> Bool {
  c is '\u{1}'..='\u{1f}' | '\u{7f}'..='\u{9f}' | '\u{2800}' | '\u{fff9}'..='\u{fffb}'
}

fn without(text: Str, is_dropped: fn(Char) -> Bool) -> Text {
  var kept = ""
  for c in text.chars {
    if not is_dropped(c) { kept.push_char(c) }
  }

  kept
}

// Keyboards type these letters whole or in two parts, and Unicode's normal forms keep the two
// apart. They're replaced in this order.
const encodings: List<(Text, Text)> = [
  // In Bengali and Malayalam the parts also begin a conjunct, where a search must still find them.
  ("\u{9ce}", "\u{9a4}\u{9cd}"),
  ("\u{d7a}", "\u{d23}\u{d4d}"),
  ("\u{d7b}", "\u{d28}\u{d4d}"),
  ("\u{d7c}", "\u{d30}\u{d4d}"),
  ("\u{d7d}", "\u{d32}\u{d4d}"),
  ("\u{d7e}", "\u{d33}\u{d4d}"),
  ("\u{d7f}", "\u{d15}\u{d4d}"),
  // Thai's is taken apart first, so that a run of its parts always pairs up from the left.
  ("\u{e41}", "\u{e40}\u{e40}"),
  ("\u{e40}\u{e40}", "\u{e41}"),
  // Devanagari
  ("\u{905}\u{93e}", "\u{906}"),
]

// Two schools seldom type a name alike, so case, accents, spaces, hyphens, apostrophes and full
// stops don't count, and nor does how a letter is encoded.
pub fn name_key(name: Str) -> Text {
  // `fold` drops accents, but only knows the case of the common letters. A control character would
  // hide from it that a breve is part of й.
  folded = unicode.fold_full(text_search.fold(unicode.nfkd(without(name, is_control))))
  var key = without(folded, is_ignored)
  for (typed, kept) in encodings { key = key.replace(typed, kept) }

  // The dot of Catalan's ŀ is an accent, and Armenian's և has two spellings in capitals.
  unicode.nfc(key).replace("l·", "l").replace("եւ", "եվ")
}

data SavedKey is Row { id: Int, name: Text, name_key: Text }

// Keys are stored, and `name_key` may have changed since, if only by an upgrade of Stet. So the
// server runs this before it serves.
pub fn remake_keys() {
  var after = 0
  loop {
    after = db.transaction(tx => remake_batch(edit tx, after)) else return
  }
}

// Returns the last id that it looked at, or none if there were no more.
fn remake_batch(edit tx: Tx, after: Int) -> Int? {
  rows = access.enrollments_to_rekey()
  batch = tx.all<SavedKey>(
    "select id, name, name_key from {rows} where id > {after} order by id limit 1000"
  )
  for saved in batch {
    key = name_key(saved.name)
    if key != saved.name_key {
      tx.execute("update {rows} set name_key = {key} where id = {saved.id}")
    }
  }

  batch.last()?.id
}

// An empty key would match every other such name, and a search for it would find everyone.
pub type LearnerName = Name
  where not name_key(it).is_empty(),
    "must have more than spaces, hyphens, apostrophes and full stops"

data Filter is http.Query {
  site_id: Int? = none,
  learner_id: Int? = none,
  name: LearnerName? = none,
  born_on: RecentDate? = none,
}

fn list_enrollments(educator: Educator, filter: Filter, paging: Paging) -> Page<Enrollment> {
  var rows = access.enrollments(educator)
  if filter.site_id is some(id) { rows = rows.where("site_id = {id}") }
  if filter.learner_id is some(id) { rows = rows.where("learner_id = {id}") }
  if filter.name is some(part) { rows = rows.where("strpos(name_key, {name_key(part)}) > 0") }
  if filter.born_on is some(date) { rows = rows.where("born_on = {date}") }
  db.page<Enrollment>(rows, "id", paging.page())
}

// `is_namesake` says that this isn't the person who already has this name and date of birth.
data NewEnrollment is Json { name: LearnerName, born_on: RecentDate, is_namesake: Bool = false }

fn enroll(
  educator: Educator,
  edit tx: Tx,
  site_id: Int,
  new: NewEnrollment,
) -> Created<Enrollment> {
  sites.check_reach(educator, edit tx, site_id)
  calendar.refuse_future(new.born_on)

  key = name_key(new.name)
  known = if new.is_namesake {
    none
  } else {
    recognize(educator, edit tx, site_id, key, new.born_on)
  }

  learner_id = known else add_learner(edit tx)
  Created(row.required(tx.execute_one<Enrollment>("""
    insert into {access.enrollments_to_add(educator)} (site_id, learner_id, name, name_key, born_on)
    values ({site_id}, {learner_id}, {new.name}, {key}, {new.born_on})
    returning *
    """)))
}

// Returns the learner whom another site knows by this name and date of birth.
fn recognize(educator: Educator, edit tx: Tx, site_id: Int, key: Str, born_on: Date) -> Int? {
  matches = access.citywide_matches(educator, edit tx, key, born_on)
  first = try matches.first()
  if matches.any(found => found.site_id == site_id) {
    fail error.conflict(
      "This site has a learner with that name and date of birth. If this is someone else, send is_namesake.",
      code: "already_enrolled",
    )
  }

  if matches.any(found => found.learner_id != first.learner_id) {
    fail error.conflict(
      "Several learners have that name and date of birth. Send is_namesake, and ask a coordinator to join the records.",
      code: "several_matches",
    )
  }

  first.learner_id
}

pub fn add_learner(edit tx: Tx) -> Int {
  row.required(tx.execute_one<Int>("""
    insert into {access.learners()} (created_at) values (now()) returning id
    """))
}
