// Steps for tests that start the server on a database that an older build left.
import sql { Sql }
import text_search
import unicode
import server/db { Schema }
import server/test_db
import ./database
import ./main
import ./scene { School }

// Each build has run this many of database.stet's steps, and the comment names the first that it
// hasn't. Steps are only added at the end, so the counts never change.
pub table Build           | steps: Size {
  first_release           | 11  // refuse_marks_in_name_key
  before_keys_were_remade | 15  // remake_name_keys_at_startup
  before_birth_checks     | 16  // new_class_follows_birth
  before_filers           | 33  // say_who_filed
  before_more_names_alike | 34  // compare_more_names_alike
}

// `inserts` add the rows that the build saved. The server runs the later steps as it starts.
pub fn with_rows(build: Build, inserts: [Sql], play: fn()) {
  test_db.run(main.main, database.Migrations.steps[..build.steps], inserts: inserts, play)
}

// The database has sites 1 to 3 with a class each, and a learner of their own for each site, name
// and key in `saved`.
pub fn with_names(build: Build, saved: [(Int, Text, Text)], play: fn()) {
  var inserts: List<Sql> = [
    "insert into site (name) values ('North'), ('South'), ('West')",
    "insert into class (site_id, name) select id, 'Evening' from site order by id",
  ]
  for (site_id, name, key) in saved {
    inserts.push("""
      with added as (insert into learner (created_at) values (now()) returning id)
      insert into enrollment (site_id, learner_id, name, name_key, born_on)
      select {site_id}, id, {name}, {key}, '1990-05-17' from added
      """)
  }

  with_rows(build, inserts, play)
}

// The first release's keys kept a name's spaces and punctuation.
pub fn with_first_release_names(saved: [(Int, Text)], play: fn()) {
  with_keys =
    saved.map(((site_id, name)) => (site_id, name, unicode.words(text_search.fold(name)).join(" ")))
  with_names(:first_release, with_keys, play)
}

// Gives a teacher to a site that was saved with a class.
pub fn open_school(id: Int) -> School {
  (teacher_id, teacher) = scene.add_teacher("Teacher {id}", [id])
  class_id = teacher.get("/sites/{id}/classes").int_at("items.0.id")
  School { id, teacher_id, teacher, class_id }
}
