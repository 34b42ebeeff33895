// The tables.
import server/db
import server/idempotency_sql
import server/owned

pub type Migrations {}

// At startup the server runs any of these that it hasn't run before. To change a table, add a step
// at the end, and never edit one that has run.
pub Migrations is db.Schema {
  steps = [
    db.app_id("62e569b05adde9b7"),
    idempotency_sql.create_table,
    db.step(
      "create_account",
      """
        create table account (
          id bigserial primary key,
          name text not null,
          role text not null,
          token_hash bytea unique);
        insert into account (name, role) values ('admin', 'staff')
        """,
    ),
    owned.create_memberships_table,
    db.step("create_game", "create table game (id text primary key, title text not null)"),
    db.step(
      "create_ability",
      """
        create table ability (
          game_id text not null references game on delete cascade,
          name text not null,
          description text not null,
          primary key (game_id, name))
        """,
    ),
    db.step(
      "create_build",
      """
        create table build (
          game_id text not null references game on delete cascade,
          name text not null,
          created_at timestamptz not null default now(),
          primary key (game_id, name));
        create table scene (
          game_id text not null,
          build text not null,
          name text not null,
          position int not null,
          chapter text not null,
          required boolean not null,
          next text[] not null,
          primary key (game_id, build, name),
          unique (game_id, build, position),
          foreign key (game_id, build) references build on delete cascade)
        """,
    ),
    db.step(
      "create_playtest",
      """
        create table playtest (
          game_id text not null,
          build text not null,
          scene text not null,
          demands jsonb not null,
          tester text not null,
          tested_at timestamptz not null default now(),
          primary key (game_id, build, scene),
          foreign key (game_id, build, scene) references scene on delete cascade)
        """,
    ),
    db.step(
      "create_build_option",
      """
        create table build_option (
          game_id text not null,
          build text not null,
          name text not null,
          replaces text[] not null,
          introduces jsonb not null,
          excludes text[] not null,
          only_in text[],
          primary key (game_id, build, name),
          foreign key (game_id, build) references build on delete cascade)
        """,
    ),
    db.step(
      "create_profile",
      """
        create table profile (
          game_id text not null references game on delete cascade,
          name text not null,
          abilities jsonb not null,
          primary key (game_id, name))
        """,
    ),
    db.step(
      "create_carried",
      """
        create table carried (
          game_id text not null,
          build text not null,
          scene text not null,
          recorded_in text not null,
          demands jsonb not null,
          primary key (game_id, build, scene),
          foreign key (game_id, build, scene) references scene on delete cascade)
        """,
    ),
  ]
}
