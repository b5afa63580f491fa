// The tables. The tests check every statement in the program against them.
import server/db
import server/db_rules
import server/idempotency_sql

pub type Migrations {}

// At startup the server runs any of these that it hasn't run before. To change a table, add a step
// at the end, and never edit one that has run.
pub Migrations is db.Schema {
  steps = [
    // Another app has another id, so neither starts on the other's database. Only change it if you
    // copy this project to begin a new app.
    db.app_id("48b3ce1891c377e0"),
    idempotency_sql.create_table,
    db.step(
      "create_account",
      """
        create table account (
          id bigserial primary key,
          name text not null,
          role text not null,
          token_hash bytea unique);
        insert into account (name, role) values ('admin', 'staff')
        """,
    ),
    db.step(
      "create_item",
      """
        create table item (
          id bigserial primary key,
          kind text not null,
          label text not null,
          ends jsonb not null,
          resolution text not null,
          needs_power boolean not null)
        """,
    ),
    db.step(
      "create_school_order",
      """
        create table school_order (
          id bigserial primary key,
          school text not null,
          desks_wanted bigint not null check (desks_wanted > 0),
          min_resolution text not null,
          outlets_per_desk bigint check (outlets_per_desk >= 0))
        """,
    ),
    db.step(
      "create_piece",
      // An item's id is the key, so no route or race can put it on two desks.
      """
        create table piece (
          item_id bigint primary key references item,
          order_id bigint not null references school_order on delete cascade,
          desk bigint not null check (desk > 0),
          position bigint not null,
          way_in bigint,
          way_out bigint,
          unique (order_id, desk, position))
        """,
    ),
    db_rules.always(
      "desks_were_ordered",
      "school_order",
      "not exists (select 1 from piece where order_id = school_order.id and desk > school_order.desks_wanted)",
    ),
    db_rules.on_update(
      "item_on_a_desk_is_fixed",
      "item",
      "not exists (select 1 from piece where item_id = new.id)",
    ),
    db.step("add_shipped_at", "alter table school_order add column shipped_at timestamptz"),
    db_rules.on_update("shipped_order_is_fixed", "school_order", "old.shipped_at is null"),
    db_rules.on_delete("shipped_order_is_kept", "school_order", "old.shipped_at is null"),
    db_rules.on_delete(
      "shipped_item_stays_gone",
      "piece",
      "not exists (select 1 from school_order where id = old.order_id and shipped_at is not null)",
    ),
    db_rules.on_update("piece_never_moves", "piece", "false"),
    db_rules.on_update(
      "order_keeps_its_needs",
      "school_order",
      // Its desks were only checked against these when they were planned.
      "new.min_resolution = old.min_resolution and new.outlets_per_desk is not distinct from old.outlets_per_desk",
    ),
    db_rules.on_insert(
      "shipped_order_gains_nothing",
      "piece",
      "not exists (select 1 from school_order where id = new.order_id and shipped_at is not null)",
    ),
    // An older build would put broken items on desks, so it must not start.
    db.step("add_is_broken", "alter table item add column is_broken boolean not null default false")
      .block_rollback(),
    db_rules.always(
      "no_piece_is_broken",
      "piece",
      "not exists (select 1 from item where id = piece.item_id and is_broken)",
    ),
    db.step(
      "create_desk_pass",
      // A pass hangs on its desk's first piece, so it goes whenever the desk is taken apart.
      """
        create table desk_pass (
          order_id bigint not null,
          desk bigint not null,
          position bigint not null default 0 check (position = 0),
          item_ids bigint[] not null,
          passed_by bigint not null references account,
          passed_at timestamptz not null,
          primary key (order_id, desk),
          foreign key (order_id, desk, position) references piece (order_id, desk, position)
            on delete cascade)
        """,
    ),
    db_rules.always(
      "pass_is_for_exactly_its_desk",
      "desk_pass",
      """
        item_ids = (select array_agg(item_id order by item_id) from piece
          where order_id = desk_pass.order_id and desk = desk_pass.desk)
        """,
    ),
    db_rules.on_update("pass_never_changes", "desk_pass", "false"),
    // This is a rule about the update, since orders that are already shipped have no passes.
    db_rules.on_update(
      "only_passed_desks_ship",
      "school_order",
      """
        new.shipped_at is null or not exists (select 1 from piece where order_id = new.id
          and not exists (select 1 from desk_pass where order_id = new.id and desk = piece.desk))
        """,
    ),
    // Desks keep their numbers when an order is made smaller, so they have to be counted.
    db_rules.always(
      "no_more_desks_than_wanted",
      "school_order",
      "desks_wanted >= (select count(distinct desk) from piece where order_id = school_order.id)",
    ),
    db_rules.drop("desks_were_ordered"),
    // A plan or a repair checks its own desks, so this only has to look when the order changes.
    db_rules.on_update(
      "order_keeps_enough_outlets",
      "school_order",
      """
        not exists (select 1 from piece join item on item.id = piece.item_id
          where piece.order_id = new.id and item.needs_power
          group by piece.desk having count(*) > new.outlets_per_desk)
        """,
    ),
    db_rules.drop("order_keeps_its_needs"),
    // Some desks are short of their orders already, so only a side that's raised counts.
    db_rules.on_update(
      "order_asks_no_more_than_desks_show",
      "school_order",
      """
        not exists (select 1 from piece join item on item.id = piece.item_id
          where piece.order_id = new.id and (
            split_part(new.min_resolution, 'x', 1)::int > greatest(
              split_part(old.min_resolution, 'x', 1)::int, split_part(item.resolution, 'x', 1)::int)
            or split_part(new.min_resolution, 'x', 2)::int > greatest(
              split_part(old.min_resolution, 'x', 2)::int, split_part(item.resolution, 'x', 2)::int)))
        """,
    ),
  ]
}
