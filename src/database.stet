// The tables.
import clock
import server/db
import server/idempotency_sql

pub type Migrations {}

// At startup the server runs any of these that it hasn't run before. To change a table, add a step
// at the end, and never edit one that has run.
pub Migrations is db.Schema {
  plain = []
  steps = [
    db.app_id("09ed27a21b82cda2"),
    idempotency_sql.create_table,
    db.step(
      "create_center",
      """
        create table center (
          id bigserial primary key,
          name text not null,
          time_zone text not null,
          planning_months bigint not null check (planning_months between 1 and 72))
        """,
    ),
    db.step(
      "create_account",
      """
        create table account (
          id bigserial primary key,
          center_id bigint not null references center,
          name text not null,
          role text not null check (role in ('parent', 'director')),
          token_hash bytea not null unique,
          unique (center_id, id))
        """,
    ),
    db.step(
      "create_room",
      """
        create table room (
          id bigserial primary key,
          center_id bigint not null references center,
          name text not null,
          min_age_months bigint not null check (min_age_months >= 0),
          max_age_months bigint not null check (max_age_months > min_age_months),
          capacity bigint not null check (capacity >= 0),
          unique (center_id, id))
        """,
    ),
    db.step(
      "create_child",
      """
        create table child (
          id bigserial primary key,
          center_id bigint not null references center,
          name text not null,
          born_on date not null,
          weekdays text[] not null,
          room_id bigint not null,
          last_day date,
          unique (center_id, id),
          foreign key (center_id, room_id) references room (center_id, id))
        """,
    ),
    // A child keeps their request's id on enrolling, so no other child may have it.
    db.step(
      "create_request",
      """
        create table request (
          id bigint primary key default nextval('child_id_seq'),
          center_id bigint not null references center,
          family_id bigint not null,
          name text not null,
          born_on date not null,
          weekdays text[] not null,
          wanted_from date not null,
          status text not null,
          foreign key (center_id, family_id) references account (center_id, id));
        create index request_by_family on request (center_id, family_id, id)
        """,
    ),
    db.step(
      "add_offers",
      """
        create sequence offer_number;
        alter table request
          add starts_on date,
          add offer_number bigint,
          add constraint offer_has_date check ((status = 'waiting') = (starts_on is null)),
          add constraint offer_has_number check ((status = 'waiting') = (offer_number is null));
        create table planned_step (
          center_id bigint not null references center,
          child_id bigint not null,
          day date not null,
          room_id bigint not null,
          primary key (center_id, child_id, day),
          foreign key (center_id, room_id) references room (center_id, id) on delete cascade)
        """,
    ),
    // Ids that a parent sees are now random, so lists need another way to keep their order. The
    // rows that are already there get the same time, and so stay in the order of their ids.
    db.step(
      "add_request_added_at",
      "alter table request add added_at timestamptz not null default now()",
    ),
    db.step(
      "add_child_added_at",
      "alter table child add added_at timestamptz not null default now()",
    ),
    db.step(
      "add_account_added_at",
      "alter table account add added_at timestamptz not null default now()",
    ),
    db.step(
      "index_request_by_time",
      "create index concurrently if not exists request_by_time on request (center_id, added_at, id)",
    ),
    // An agreement's number gives its place in the order, and means nothing once it has ended.
    db.step(
      "add_agreed_moves",
      """
        create sequence agreement_number;
        alter table child
          add agreed_on date,
          add agreed_room_id bigint,
          add agreement_number bigint,
          add constraint agreement_has_room check ((agreed_on is null) = (agreed_room_id is null)),
          add constraint agreement_has_number check (agreed_on is null or agreement_number is not null),
          add constraint agreement_is_a_move check (agreed_room_id <> room_id),
          add foreign key (center_id, agreed_room_id) references room (center_id, id)
        """,
    ),
  ]
}

// Returns an id for a row that a parent can see, where a counter would tell them how many rows
// other families have. It has 15 digits, which JavaScript reads exactly and no counter will reach.
// If it's ever taken, the primary key fails the request.
pub fn private_id() -> Int { 100_000_000_000_000 + clock.random_id(900_000_000_000_000) }
