// The tables, and the rules that the database keeps whichever route writes to them.
import server/db
import server/db_rules
import server/idempotency_sql

pub type Migrations {}

// At startup the server runs any of these that it hasn't run before. To change a table, add a step
// at the end, and never edit one that has run.
pub Migrations is db.Schema {
  steps = [
    db.app_id("40641036a929377c"),
    idempotency_sql.create_table,
    db.step(
      "create_account",
      """
        create table account (
          id bigserial primary key,
          name text not null,
          name_key text not null,
          role text not null check (role in ('judge', 'member', 'secretary')),
          born bigint,
          token_hash bytea unique,
          unique (role, name_key));
        insert into account (name, name_key, role) values ('Secretary', 'secretary', 'secretary')
        """,
    ),
    db.step(
      "create_class",
      """
        create table class (
          id bigserial primary key,
          name text not null,
          name_key text not null unique,
          section text not null,
          section_key text not null)
        """,
    ),
    db.step(
      "create_show",
      """
        create table show (
          id bigserial primary key,
          name text not null,
          held_on date not null,
          year bigint not null generated always as (extract(year from held_on)) stored,
          stage text not null default 'entries'
            check (stage in ('entries', 'judging', 'published')));
        create index on show (year);
        create table show_class (
          show_id bigint not null references show on delete cascade,
          class_id bigint not null references class,
          first_prize numeric(9, 2) not null,
          second_prize numeric(9, 2) not null,
          third_prize numeric(9, 2) not null,
          primary key (show_id, class_id))
        """,
    ),
    db.step(
      "create_exhibit",
      """
        alter table show_class add last_number bigint not null default 0;
        create table exhibit (
          show_id bigint not null,
          class_id bigint not null,
          number bigint not null,
          member_id bigint not null references account,
          primary key (show_id, class_id, number),
          foreign key (show_id, class_id) references show_class);
        create index on exhibit (member_id, show_id, class_id)
        """,
    ),
    db.step(
      "create_placed",
      """
        alter table show_class add is_judged boolean not null default false;
        create table placed (
          show_id bigint not null,
          class_id bigint not null,
          place text not null check (place in ('first', 'second', 'third')),
          number bigint not null,
          primary key (show_id, class_id, place),
          unique (show_id, class_id, number),
          foreign key (show_id, class_id, number) references exhibit)
        """,
    ),
    db.step(
      "create_cup",
      """
        create table cup (
          id bigserial primary key,
          name text not null,
          name_key text not null unique,
          first_points bigint not null,
          second_points bigint not null,
          third_points bigint not null,
          best_results bigint,
          ties_on text not null,
          min_classes bigint not null,
          min_sections bigint not null,
          novices_only boolean not null,
          max_age bigint,
          purse numeric(9, 2) not null);
        create table cup_class (
          cup_id bigint not null references cup on delete cascade,
          class_id bigint not null references class,
          primary key (cup_id, class_id))
        """,
    ),
    db.step(
      "create_winner",
      """
        create table winner (
          id bigserial primary key,
          year bigint not null,
          cup text not null,
          member_id bigint not null references account,
          unique (member_id, year, cup));
        create index on winner (year, id)
        """,
    ),
    db.step(
      "create_awards",
      """
        create table awarded_year (year bigint primary key);
        create table awarded_cup (
          year bigint not null references awarded_year on delete cascade,
          cup_id bigint not null,
          trophy text not null,
          cup_table text not null,
          primary key (year, cup_id));
        alter table winner
          add awarded_year bigint references awarded_year on delete cascade
            check (awarded_year = year),
          add is_novice_cup boolean not null default false,
          drop constraint winner_member_id_year_cup_key;
        create index on winner (member_id, year);
        create unique index on winner (member_id, year, cup) where awarded_year is null
        """,
    ),
    db_rules.always(
      "novice_cups_go_to_novices",
      "winner",
      """
        not is_novice_cup or not exists (
          select 1 from winner earlier
          where earlier.member_id = winner.member_id and earlier.year < winner.year)
        """,
      message: "That member was awarded a novice cup in a later year. Reopen that year first.",
    ),
    db_rules.always(
      "awarded_shows_stay_published",
      "show",
      "stage = 'published' or not exists (select 1 from awarded_year where year = show.year)",
    ),
    db_rules.always(
      "years_are_awarded_in_order",
      "show",
      """
        exists (select 1 from awarded_year where year = show.year)
          or not exists (select 1 from awarded_year where year > show.year)
        """,
    ),

    // What an award saved is never edited, and goes only when its year is reopened.
    db_rules.on_update("awarded_cups_are_final", "awarded_cup", "false"),
    db_rules.on_delete(
      "awarded_cups_go_with_their_year",
      "awarded_cup",
      "not exists (select 1 from awarded_year where year = old.year)",
    ),
    db_rules.on_update(
      "awarded_wins_are_final",
      "winner",
      "old.awarded_year is null and new.awarded_year is null",
    ),
    db_rules.on_delete(
      "awarded_wins_go_with_their_year",
      "winner",
      "not exists (select 1 from awarded_year where year = old.awarded_year)",
    ),

    // An award doesn't save the prizes from classes, so these keep an awarded year's as they were.
    db_rules.on_insert(
      "places_are_given_at_judging",
      "placed",
      "exists (select 1 from show where id = new.show_id and stage = 'judging')",
    ),
    db_rules.on_update("places_are_not_edited", "placed", "false"),
    db_rules.on_delete(
      "places_are_taken_back_at_judging",
      "placed",
      "exists (select 1 from show where id = old.show_id and stage = 'judging')",
    ),
    db_rules.on_update("exhibits_keep_their_owners", "exhibit", "new.member_id = old.member_id"),
    db_rules.on_update(
      "published_prizes_are_final",
      "show_class",
      """
        (new.first_prize, new.second_prize, new.third_prize)
            = (old.first_prize, old.second_prize, old.third_prize)
          or exists (select 1 from show where id = old.show_id and stage <> 'published')
        """,
    ),
    db_rules.on_update("shows_keep_their_year", "show", "new.year = old.year"),

    // An account has one token, and the first secretary's is ADMIN_TOKEN.
    db.step("clear_admin_token_hash", "update account set token_hash = null where id = 1"),
    db_rules.always("admin_has_no_stored_token", "account", "id <> 1 or token_hash is null"),

    // Stored names can come to match when their keys are refreshed, so rules about new names take
    // the place of the unique keys. An older build would store keys of the old kind.
    db.step(
      "let_account_names_match",
      """
        alter table account drop constraint account_role_name_key_key;
        create index on account (role, name_key)
        """,
    ).block_rollback(),
    db_rules.on_insert(
      "account_is_added_with_a_free_name",
      "account",
      "(select count(*) from account where role = new.role and name_key = new.name_key) = 1",
    ),
    db_rules.on_update(
      "account_is_renamed_to_a_free_name",
      "account",
      """
        new.name = old.name
          or (select count(*) from account where role = new.role and name_key = new.name_key) = 1
        """,
    ),
    db.step(
      "let_class_names_match",
      "alter table class drop constraint class_name_key_key; create index on class (name_key)",
    ),
    db_rules.on_insert(
      "class_is_added_with_a_free_name",
      "class",
      "(select count(*) from class where name_key = new.name_key) = 1",
    ),
    db_rules.on_update(
      "class_is_renamed_to_a_free_name",
      "class",
      """
        new.name = old.name
          or (select count(*) from class where name_key = new.name_key) = 1
        """,
    ),
    db.step(
      "let_cup_names_match",
      "alter table cup drop constraint cup_name_key_key; create index on cup (name_key)",
    ),
    db_rules.on_insert(
      "cup_is_added_with_a_free_name",
      "cup",
      "(select count(*) from cup where name_key = new.name_key) = 1",
    ),
    db_rules.on_update(
      "cup_is_renamed_to_a_free_name",
      "cup",
      """
        new.name = old.name
          or (select count(*) from cup where name_key = new.name_key) = 1
        """,
    ),

    // An older build would count every show toward a cup that's for one.
    db.step("add_cup_show", "alter table cup add show text").block_rollback(),

    // It would also award a best-exhibit cup on points.
    db.step(
      "add_cup_awarded_for",
      """
        alter table cup add awarded_for text not null default 'points'
          check (awarded_for = 'points' or (awarded_for = 'best_exhibit' and show is not null))
        """,
    ).block_rollback(),

    // A list has a row of its own, since an empty one differs from none. The key to `placed` waits
    // for the commit, since judging a class again deletes its placings and then adds the new ones.
    db.step(
      "create_choice",
      """
        create table choice_list (
          show_id bigint not null references show on delete cascade,
          cup_id bigint not null references cup on delete cascade,
          primary key (show_id, cup_id));
        create index on choice_list (cup_id);
        create table choice (
          show_id bigint not null,
          cup_id bigint not null,
          rank bigint not null,
          class_id bigint not null,
          number bigint not null,
          primary key (show_id, cup_id, rank),
          unique (show_id, class_id, number, cup_id),
          foreign key (show_id, cup_id) references choice_list on delete cascade,
          foreign key (show_id, class_id, number) references placed (show_id, class_id, number)
            deferrable initially deferred)
        """,
    ),
  ]
}
