// The tables.
import server/db
import server/db_rules
import server/idempotency_sql

pub type Migrations {}

// At startup the server runs any of these that it hasn't run before. To change a table, add a step
// at the end, and never edit one that has run.
pub Migrations is db.Schema {
  steps = [
    // Another app has another id, so neither starts on the other's database. Only change it if you
    // copy this project to begin a new app.
    db.app_id("87f086a18943f28f"),
    idempotency_sql.create_table,
    db.step(
      "create_account",
      """
        create table account (
          id bigserial primary key,
          name text not null,
          role text not null,
          token_hash bytea unique);
        insert into account (name, role) values ('admin', 'staff')
        """,
    ),
    db.step(
      "create_sail",
      """
        create table sail (
          id bigserial primary key,
          name text not null,
          price_cents bigint not null check (price_cents >= 0),
          cloth_gsm integer not null check (cloth_gsm > 0),
          luff_mm integer not null,
          leech_mm integer not null,
          foot_mm integer not null,
          head text not null,  -- This and the next four are its fittings.
          tack text not null,
          clew text not null,
          luff text not null,
          foot text not null,
          reinforced_areas jsonb not null,
          constraint sail_is_triangle check (
            2 * greatest(luff_mm, leech_mm, foot_mm) < luff_mm + leech_mm + foot_mm))
        """,
    ),
    db.step(
      "create_boat",
      """
        create table boat (
          id bigserial primary key,
          owner_id bigint not null references account,
          name text not null,
          luff_mm integer not null,
          leech_mm integer not null,
          foot_mm integer not null,
          min_fill_percent integer not null check (min_fill_percent between 1 and 100),
          min_cloth_gsm integer not null,
          max_cloth_gsm integer not null check (max_cloth_gsm >= min_cloth_gsm),
          head text,  -- This and the next four are the fittings that it needs.
          tack text,
          clew text,
          luff text,
          foot text,
          constraint space_is_triangle check (
            2 * greatest(luff_mm, leech_mm, foot_mm) < luff_mm + leech_mm + foot_mm));
        create index boat_by_owner on boat (owner_id, id)
        """,
    ),
    db.step(
      "create_price_list",
      """
        create table price_list (
          is_only_row boolean primary key default true check (is_only_row),
          cut_cents bigint not null,
          cut_cents_per_metre bigint not null,
          ring_cents bigint not null,
          webbing_loop_cents bigint not null,
          headboard_cents bigint not null,
          plain_cents_per_metre bigint not null,
          bolt_rope_cents_per_metre bigint not null,
          slides_cents_per_metre bigint not null,
          hanks_cents_per_metre bigint not null,
          furling_tape_cents_per_metre bigint not null);
        insert into price_list
          values (true, 6000, 1500, 3500, 2500, 9000, 600, 1800, 1400, 1200, 2200)
        """,
    ),
    // An older build would offer sails that are held, so it mustn't start.
    db.step(
      "create_sail_order",
      """
        create table sail_order (
          id bigserial primary key,
          status text not null
            check (status in ('placed', 'in_work', 'ready', 'collected', 'cancelled')),
          customer_id bigint not null references account,
          customer_name text not null,
          boat_name text not null,
          sail_id bigint not null,  -- This isn't a foreign key, since an order outlives its sail.
          sail jsonb not null,
          offer jsonb not null);
        create unique index sail_is_promised_once on sail_order (sail_id) where status <> 'cancelled';
        create index sail_order_by_customer on sail_order (customer_id, id);
        create index sail_order_by_status on sail_order (status, id)
        """,
    ).block_rollback(),
    db_rules.on_update(
      "held_sail_is_not_corrected",
      "sail",
      """
        not exists (
          select 1 from sail_order where sail_id = old.id and status in ('placed', 'in_work', 'ready'))
        """,
    ),
    db_rules.on_delete(
      "held_sail_is_not_removed",
      "sail",
      """
        not exists (
          select 1 from sail_order where sail_id = old.id and status in ('placed', 'in_work', 'ready'))
        """,
    ),
    db_rules.on_update(
      "order_changes_only_in_status",
      "sail_order",
      """
        (new.id, new.customer_id, new.customer_name, new.boat_name, new.sail_id, new.sail, new.offer)
        = (old.id, old.customer_id, old.customer_name, old.boat_name, old.sail_id, old.sail, old.offer)
        """,
    ),
    db_rules.on_delete("order_is_never_removed", "sail_order", "false"),
    // An older build would ignore these types, so it mustn't start.
    db.step("add_sail_type", "alter table sail add column sail_type text").block_rollback(),
    db.step("add_boat_sail_type", "alter table boat add column sail_type text").block_rollback(),
  ]
}
