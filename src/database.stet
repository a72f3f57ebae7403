// The tables, and the rules that the database itself enforces.
//
// The steps are a history, so three of them add a rule that a later step drops. Each of those is
// marked NO LONGER IN FORCE, and every other rule here holds today.
//
//     Dropped                     Replaced by
//     commitment_has_its_dates    commitment_is_dated_from_its_sowing
//     planting_has_room           planting_has_or_inherits_room
//     plot_is_in_its_square       plot_lies_in_its_square
import server/db
import server/db_rules
import server/idempotency_sql
import ./place

pub type Migrations {}

// At startup the server runs any of these that it hasn't run before. To change a table, add a step
// at the end, and never edit one that has run. If you drop a rule, mark its step, and list it
// above.
pub Migrations is db.Schema {
  steps = [
    db.app_id("d2400d31820a4098"),
    idempotency_sql.create_table,
    db.step(
      "create_account",
      """
        create table account (
          id bigserial primary key,
          name text not null,
          role text not null,
          token_hash bytea unique);
        insert into account (name, role) values ('librarian', 'librarian')
        """,
    ),
    db.step(
      "create_catalog",
      """
        create table species (
          id bigserial primary key,
          name text not null unique,
          name_key text not null unique);
        create table variety (
          id bigserial primary key,
          species_id bigint not null references species,
          name text not null,
          stock_harvested_on date not null,
          min_plants integer not null,
          area_per_plant_m2 numeric(9, 2) not null,
          days_to_first_flower integer not null,
          days_to_last_flower integer not null,
          days_to_maturity integer not null,
          isolation_m integer not null,
          unique (species_id, name));
        create index variety_by_age on variety (stock_harvested_on, id)
        """,
    ),
    db.step(
      "create_plot",
      """
        create table plot (
          id bigserial primary key,
          gardener_id bigint not null references account,
          name text not null,
          address text,
          latitude float8 not null,
          longitude float8 not null,
          -- The center of the plot's square, from place.stet.
          x bigint not null,
          y bigint not null,
          z bigint not null,
          area_m2 numeric(9, 2) not null,
          opens_on text not null,
          closes_on text not null,
          unique (gardener_id, id))
        """,
    ),
    db.step(
      "create_planting",
      """
        create table planting (
          id bigserial primary key,
          gardener_id bigint not null,
          plot_id bigint not null,
          species_id bigint not null references species,
          variety_id bigint references variety,
          area_m2 numeric(9, 2) not null,
          sow_on date not null,
          clear_on date not null,
          flowers_from date not null,
          flowers_until date not null,
          foreign key (gardener_id, plot_id) references plot (gardener_id, id) on delete cascade,
          check (sow_on <= flowers_from and flowers_from <= flowers_until),
          check (flowers_until <= clear_on));
        create index planting_by_gardener on planting (gardener_id, id);
        create index planting_by_plot on planting (plot_id, clear_on);
        create index planting_by_species on planting (species_id, flowers_until)
        """,
    ),
    db.step(
      "create_commitment",
      """
        create table commitment (
          id bigserial primary key,
          gardener_id bigint not null,
          plot_id bigint not null,
          species_id bigint not null references species,
          variety_id bigint not null references variety,
          plants integer not null,
          area_m2 numeric(9, 2) not null,
          isolation_m integer not null,
          sow_on date not null,
          flowers_from date not null,
          flowers_until date not null,
          ripe_on date not null,
          foreign key (gardener_id, plot_id) references plot (gardener_id, id) on delete cascade,
          check (sow_on <= flowers_from and flowers_from <= flowers_until),
          check (flowers_until <= ripe_on));
        create index commitment_by_gardener on commitment (gardener_id, id);
        create index commitment_by_plot on commitment (plot_id, ripe_on);
        create index commitment_by_species on commitment (species_id, flowers_until);
        create index commitment_by_variety on commitment (variety_id, ripe_on)
        """,
    ),
    db.step(
      "create_warning",
      """
        create table warning (
          id bigserial primary key,
          commitment_id bigint not null references commitment on delete cascade,
          planting_id bigint references planting on delete set null,
          variety_id bigint not null references variety,
          at_risk_from date not null,
          at_risk_until date not null,
          check (at_risk_from <= at_risk_until));
        create index warning_by_commitment on warning (commitment_id);
        create index warning_by_planting on warning (planting_id)
        """,
    ),

    // renewal.stet decides what's approved. These rules stop a commit if it was given the wrong
    // rows to decide from, or if something else adds a commitment. 170 is `place.margin`.
    db_rules.on_insert(
      "relatives_are_kept_apart",
      "commitment",
      """
        not exists (
          select 1 from commitment other
          join plot there on there.id = other.plot_id
          join plot here on here.id = new.plot_id
          where other.species_id = new.species_id and other.variety_id <> new.variety_id
            and other.flowers_from <= new.flowers_until and other.flowers_until >= new.flowers_from
            and (here.x - there.x) ^ 2 + (here.y - there.y) ^ 2 + (here.z - there.z) ^ 2
              <= (greatest(other.isolation_m, new.isolation_m) + 170) ^ 2)
        """,
    ),
    db_rules.on_insert(
      "commitment_meets_its_needs",
      "commitment",
      """
        exists (
          select 1 from variety join plot on plot.id = new.plot_id
          where variety.id = new.variety_id and variety.species_id = new.species_id
            and variety.isolation_m = new.isolation_m and variety.min_plants <= new.plants
            and new.area_m2 = new.plants * variety.area_per_plant_m2 and new.area_m2 <= plot.area_m2)
        """,
    ),
    db_rules.on_update("commitment_never_changes", "commitment", "false"),

    // NO LONGER IN FORCE: see commitment_is_dated_from_its_sowing.
    db_rules.on_insert(
      "commitment_has_its_dates",
      "commitment",
      """
        exists (
          select 1 from variety
          where variety.id = new.variety_id
            and new.flowers_from = new.sow_on + variety.days_to_first_flower
            and new.flowers_until = new.sow_on + variety.days_to_last_flower
            and new.ripe_on = new.sow_on + variety.days_to_maturity)
        and new.sow_on - (now() at time zone 'UTC')::date between -1 and 366
        """,
    ),

    // Every day from sowing to ripe seed is in the plot's season, which may run over the new year.
    db_rules.on_insert(
      "commitment_is_in_season",
      "commitment",
      """
        not exists (
          select 1 from plot, (
            select to_char((new.sow_on + days)::timestamp, 'MM-DD') as month_day
            from generate_series(0, new.ripe_on - new.sow_on) days) growing
          where plot.id = new.plot_id and case
            when plot.opens_on <= plot.closes_on
              then growing.month_day not between plot.opens_on and plot.closes_on
            else growing.month_day > plot.closes_on and growing.month_day < plot.opens_on end)
        """,
    ),

    // This takes the crops that share a day with the new one, and keeps a running total of their
    // areas as each is sown and cleared.
    db_rules.on_insert(
      "commitment_has_room",
      "commitment",
      """
        (select area_m2 from plot where plot.id = new.plot_id) >= all (
          select sum(step.change) over (order by step.on_day)
          from (
            select sow_on, clear_on, area_m2 from planting
            where plot_id = new.plot_id and clear_on >= new.sow_on and sow_on <= new.ripe_on
            union all
            select sow_on, ripe_on, area_m2 from commitment
            where plot_id = new.plot_id and ripe_on >= new.sow_on and sow_on <= new.ripe_on
          ) crop,
          lateral (values (crop.sow_on, crop.area_m2), (crop.clear_on + 1, -crop.area_m2))
            step (on_day, change))
        """,
    ),

    // NO LONGER IN FORCE: see planting_has_or_inherits_room.
    db_rules.on_insert(
      "planting_has_room",
      "planting",
      """
        (select area_m2 from plot where plot.id = new.plot_id) >= all (
          select sum(step.change) over (order by step.on_day)
          from (
            select sow_on, clear_on, area_m2 from planting
            where plot_id = new.plot_id and clear_on >= new.sow_on and sow_on <= new.clear_on
            union all
            select sow_on, ripe_on, area_m2 from commitment
            where plot_id = new.plot_id and ripe_on >= new.sow_on and sow_on <= new.clear_on
          ) crop,
          lateral (values (crop.sow_on, crop.area_m2), (crop.clear_on + 1, -crop.area_m2))
            step (on_day, change))
        """,
    ),

    // The rules on threats, below, rely on this.
    db_rules.on_update("planting_never_changes", "planting", "false"),

    // Every threat has its warning. That's so when a crop is added, and it stays so, since no crop
    // changes and a warning is left alone while its threat lasts.
    //
    // These are plain triggers. As db_rules they'd make each planting wait its turn behind all
    // other writes, which cut the writes a second to a third. So when writes overlap, they rely on
    // those being serializable, as the server's are. They raise db_rules' code, so the log names
    // them.
    db.step(
      "create_threat",
      """
        create view threat as
          select commitment.id as commitment_id, planting.id as planting_id, commitment.variety_id,
            greatest(commitment.flowers_from, planting.flowers_from) as at_risk_from,
            least(commitment.flowers_until, planting.flowers_until) as at_risk_until
          from commitment
          join planting on planting.species_id = commitment.species_id
          join plot here on here.id = commitment.plot_id
          join plot there on there.id = planting.plot_id
          where planting.variety_id is distinct from commitment.variety_id
            and planting.flowers_from <= commitment.flowers_until
            and planting.flowers_until >= commitment.flowers_from
            and (here.x - there.x) ^ 2 + (here.y - there.y) ^ 2 + (here.z - there.z) ^ 2
              <= (commitment.isolation_m + 170) ^ 2
        """,
    ),
    db.step(
      "commitment_is_not_threatened",
      """
        create function check_new_commitment() returns trigger language plpgsql as $$ begin
          if exists (select 1 from threat where commitment_id = new.id) then
            raise 'a planting threatens it' using errcode = '23R01', constraint = tg_name;
          end if;
          return null;
        end $$;
        create constraint trigger commitment_is_not_threatened after insert on commitment
          initially deferred for each row execute function check_new_commitment()
        """,
    ),
    db.step(
      "create_unwarned_threat",
      """
        create view unwarned_threat as
          select * from threat where not exists (
            select 1 from warning
            where warning.planting_id = threat.planting_id
              and warning.commitment_id = threat.commitment_id
              and warning.variety_id = threat.variety_id
              and warning.at_risk_from = threat.at_risk_from
              and warning.at_risk_until = threat.at_risk_until)
        """,
    ),
    db.step(
      "planting_has_its_warnings",
      """
        create function check_new_planting() returns trigger language plpgsql as $$ begin
          if exists (select 1 from unwarned_threat where planting_id = new.id) then
            raise 'it lacks a warning' using errcode = '23R01', constraint = tg_name;
          end if;
          return null;
        end $$;
        create constraint trigger planting_has_its_warnings after insert on planting
          initially deferred for each row execute function check_new_planting()
        """,
    ),
    db.step(
      "warning_lasts_as_long_as_its_threat",
      """
        create function check_old_warning() returns trigger language plpgsql as $$ begin
          if exists (
            select 1 from unwarned_threat
            where planting_id = old.planting_id and commitment_id = old.commitment_id
          ) then
            raise 'its threat is still there' using errcode = '23R01', constraint = tg_name;
          end if;
          return null;
        end $$;
        create constraint trigger warning_lasts_as_long_as_its_threat
          after update or delete on warning
          initially deferred for each row execute function check_old_warning()
        """,
    ),

    // NO LONGER IN FORCE: see plot_lies_in_its_square.
    db_rules.on_insert(
      "plot_is_in_its_square",
      "plot",
      """
        (select (new.x - earth.radius * cosd(new.latitude) * cosd(new.longitude)) ^ 2
            + (new.y - earth.radius * cosd(new.latitude) * sind(new.longitude)) ^ 2
            + (new.z - earth.radius * 0.99330562 * sind(new.latitude)) ^ 2
          from (select 6378137 / sqrt(1 - 0.00669438 * sind(new.latitude) ^ 2) as radius) earth)
        <= 85 ^ 2
        """,
    ),

    // What was approved relies on its plot, and on its variety's needs.
    db_rules.on_update("plot_never_changes", "plot", "false"),
    db_rules.on_update(
      "variety_keeps_its_needs_while_in_use",
      "variety",
      """
        new.species_id = old.species_id and (
          (new.min_plants, new.area_per_plant_m2, new.isolation_m,
            new.days_to_first_flower, new.days_to_last_flower, new.days_to_maturity)
          = (old.min_plants, old.area_per_plant_m2, old.isolation_m,
            old.days_to_first_flower, old.days_to_last_flower, old.days_to_maturity)
          or not exists (
            select 1 from commitment
            where commitment.variety_id = new.id
              and commitment.ripe_on > (now() at time zone 'UTC')::date))
        """,
    ),

    // The first librarian's token is a setting, and a stored one would outlast a change to that.
    db.step(
      "first_librarian_has_no_stored_token",
      """
        update account set token_hash = null where id = 1;
        alter table account add constraint first_librarian_has_no_stored_token
          check (id <> 1 or token_hash is null)
        """,
    ),

    // The planting that a withdrawn commitment leaves behind takes over just that commitment's
    // room. So it needs none of its own, even in a plot that was overfilled before there was a
    // rule.
    db.step(
      "planting_matches_its_commitment",
      """
        alter table planting add column withdrawn_commitment_id bigint;
        create function check_leftover() returns trigger language plpgsql as $$ begin
          if not exists (
            select 1 from commitment
            where id = new.withdrawn_commitment_id
              and (plot_id, area_m2, sow_on, ripe_on)
                = (new.plot_id, new.area_m2, new.sow_on, new.clear_on)
          ) then
            raise 'it has other room' using errcode = '23R01', constraint = tg_name;
          end if;
          return null;
        end $$;
        create trigger planting_matches_its_commitment after insert on planting
          for each row when (new.withdrawn_commitment_id is not null)
          execute function check_leftover()
        """,
    ),

    // Such a planting's commitment has to go, and can leave only one. Any other planting has to fit
    // beside the crops that share a day with it, by a running total of their areas as each is sown
    // and cleared.
    db_rules.on_insert(
      "planting_has_or_inherits_room",
      "planting",
      """
        case when new.withdrawn_commitment_id is not null
          then not exists (select 1 from commitment where id = new.withdrawn_commitment_id)
            and not exists (
              select 1 from planting
              where plot_id = new.plot_id and id <> new.id
                and withdrawn_commitment_id = new.withdrawn_commitment_id)
        else (select area_m2 from plot where plot.id = new.plot_id) >= all (
          select sum(step.change) over (order by step.on_day)
          from (
            select sow_on, clear_on, area_m2 from planting
            where plot_id = new.plot_id and clear_on >= new.sow_on and sow_on <= new.clear_on
            union all
            select sow_on, ripe_on, area_m2 from commitment
            where plot_id = new.plot_id and ripe_on >= new.sow_on and sow_on <= new.clear_on
          ) crop,
          lateral (values (crop.sow_on, crop.area_m2), (crop.clear_on + 1, -crop.area_m2))
            step (on_day, change))
        end
        """,
    ),
    db_rules.drop("planting_has_room"),

    // The rules on distance judge a plot by its square, so this works out where it really is. 85 is
    // `place.blur`. It rounds to a tenth of a millimeter, since Postgres can't square a very small
    // float.
    db_rules.on_insert(
      "plot_lies_in_its_square",
      "plot",
      """
        (select (new.x - earth.radius * cosd(spot.north) * cosd(spot.east)) ^ 2
            + (new.y - earth.radius * cosd(spot.north) * sind(spot.east)) ^ 2
            + (new.z - earth.radius * 0.99330562 * sind(spot.north)) ^ 2
          from (
            select round(new.latitude::numeric, 9)::float8 as north,
              round(new.longitude::numeric, 9)::float8 as east) spot,
          lateral (select 6378137 / sqrt(1 - 0.00669438 * sind(spot.north) ^ 2) as radius) earth)
        <= 85 ^ 2
        """,
    ),
    db_rules.drop("plot_is_in_its_square"),
    db.step(
      "create_harvest",
      """
        create table harvest (
          id bigserial primary key,
          commitment_id bigint unique references commitment on delete set null,
          gardener_id bigint not null references account,
          variety_id bigint not null references variety,
          plants integer not null check (plants >= 0),
          ripe_on date not null,
          at_risk boolean not null,
          status text not null check (status in ('pending', 'accepted', 'rejected')));
        create index harvest_by_gardener on harvest (gardener_id, id);
        create index harvest_by_status on harvest (status, id);
        create index harvest_by_variety on harvest (variety_id, status, ripe_on)
        """,
    ),

    // harvests.stet decides what's reported and accepted. These stop a commit that would let a
    // harvest date the stock wrongly. The ripe day may be a day out, since midnight can fall
    // between a server's look at its clock and the database's.
    db_rules.on_insert(
      "harvest_matches_its_commitment",
      "harvest",
      """
        new.status = 'pending' and new.ripe_on <= (now() at time zone 'UTC')::date + 1
        and exists (
          select 1 from commitment
          where commitment.id = new.commitment_id and commitment.gardener_id = new.gardener_id
            and commitment.variety_id = new.variety_id and commitment.ripe_on = new.ripe_on
            and commitment.plants >= new.plants)
        """,
    ),
    db_rules.on_update(
      "harvest_keeps_its_record",
      "harvest",
      """
        (new.gardener_id, new.variety_id, new.ripe_on) = (old.gardener_id, old.variety_id, old.ripe_on)
        and (new.at_risk or not old.at_risk)
        and (new.plants = old.plants or (old.status = 'pending' and new.status = 'pending'))
        and case when new.commitment_id is null then new.status <> 'pending'
          else new.commitment_id is not distinct from old.commitment_id end
        """,
    ),
    db_rules.on_update(
      "accepted_harvest_has_enough_plants",
      "harvest",
      """
        new.status <> 'accepted' or old.status = 'accepted'
        or new.plants >= (select min_plants from variety where variety.id = new.variety_id)
        """,
    ),

    // These are plain triggers, like the others that read warnings.
    db.step(
      "harvest_shows_its_warnings",
      """
        create function check_warned_harvest() returns trigger language plpgsql as $$ begin
          if exists (
            select 1 from harvest
            where commitment_id = new.commitment_id and (status = 'accepted' or not at_risk)
          ) and exists (select 1 from warning where commitment_id = new.commitment_id) then
            raise 'a harvest hides a warning' using errcode = '23R01', constraint = tg_name;
          end if;
          return null;
        end $$;
        create constraint trigger harvest_shows_its_warnings after insert on harvest
          initially deferred for each row execute function check_warned_harvest()
        """,
    ),
    db.step(
      "warning_reopens_its_harvest",
      """
        create constraint trigger warning_reopens_its_harvest after insert on warning
          initially deferred for each row execute function check_warned_harvest()
        """,
    ),

    // A commitment has its variety's days, counted from a sowing in the last 60 days or the coming
    // 365, and isn't over. Each limit may be a day out, since midnight can fall between a server's
    // look at its clock and the database's.
    db_rules.on_insert(
      "commitment_is_dated_from_its_sowing",
      "commitment",
      """
        exists (
          select 1 from variety
          where variety.id = new.variety_id
            and new.flowers_from = new.sow_on + variety.days_to_first_flower
            and new.flowers_until = new.sow_on + variety.days_to_last_flower
            and new.ripe_on = new.sow_on + variety.days_to_maturity)
        and new.sow_on - (now() at time zone 'UTC')::date between -61 and 366
        and new.ripe_on >= (now() at time zone 'UTC')::date - 1
        """,
    ),
    db_rules.drop("commitment_has_its_dates"),

    // past_pollen.stet says what these two tables are for.
    db.step(
      "create_past_risk",
      """
        create table past_risk (
          id bigserial primary key,
          gardener_id bigint not null references account,
          plot_id bigint references plot on delete set null,
          variety_id bigint not null references variety,
          at_risk_from date not null,
          at_risk_until date not null,
          check (at_risk_from <= at_risk_until));
        create index past_risk_by_gardener on past_risk (gardener_id, variety_id, at_risk_until);
        create index past_risk_by_plot on past_risk (plot_id)
        """,
    ),
    db.step(
      "create_removed_crop",
      """
        create table removed_crop (
          id bigserial primary key,
          species_id bigint not null references species,
          variety_id bigint references variety,
          flowers_from date not null,
          flowers_until date not null,
          -- The center of its plot's square.
          x bigint not null,
          y bigint not null,
          z bigint not null,
          -- Null if it was a planting.
          isolation_m integer,
          check (flowers_from <= flowers_until));
        create index removed_crop_by_species on removed_crop (species_id, flowers_until)
        """,
    ),

    // This is a plain trigger, like the one for plantings, so that removals needn't take turns.
    db.step(
      "commitment_is_clear_of_removed_crops",
      """
        create function check_removed_crops() returns trigger language plpgsql as $$ begin
          if exists (
            select 1 from removed_crop gone join plot here on here.id = new.plot_id
            where gone.species_id = new.species_id and gone.variety_id is distinct from new.variety_id
              and gone.flowers_from <= new.flowers_until and gone.flowers_until >= new.flowers_from
              and (here.x - gone.x) ^ 2 + (here.y - gone.y) ^ 2 + (here.z - gone.z) ^ 2
                <= (greatest(gone.isolation_m, new.isolation_m) + 170) ^ 2
          ) then
            raise 'a relative flowered beside it' using errcode = '23R01', constraint = tg_name;
          end if;
          return null;
        end $$;
        create constraint trigger commitment_is_clear_of_removed_crops after insert on commitment
          initially deferred for each row execute function check_removed_crops()
        """,
    ),
  ]
}

// A step that has run can't follow a constant. To change these, add steps that replace the rules
// and the view that have them.
claim place.margin == 170 and place.blur == 85
