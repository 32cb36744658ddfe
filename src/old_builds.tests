// Starts the server on a database that an earlier build left.
import sql { Sql }
import server/db { Schema }
import server/test_db
import ./database { Migrations }
import ./main
import ./scenes { Amount }

// Each is the last build before a change, with how many of the migrations it had run.
pub table OldBuild       | migrations: Int {
  before_ignoring_spaces | 25  // It compared names only by case and outer spaces.
  before_cups_for_a_show | 34
  before_ignoring_styles | 37  // It told a curly apostrophe from a straight one.
}

// Each of `rows` is a transaction.
pub fn with_old_rows(build: OldBuild, rows: [Sql], scene: fn()) {
  test_db.run(main.main, Migrations.steps[..build.migrations], inserts: rows, scene)
}

// A points cup, as any of them stored it.
pub fn old_cup(name: Str, class_ids: [Int], min_sections: Int = 1, purse: Amount = 0) -> Sql {
  """
    with added as (
      insert into cup (name, name_key, first_points, second_points, third_points, ties_on,
        min_classes, min_sections, novices_only, purse)
      values ({name}, lower({name}), 3, 2, 1, 'counted_results', 1, {min_sections}, false, {purse})
      returning id)
    insert into cup_class select id, unnest({class_ids}::int8[]) from added
    """
}
