// The tables. `stet test` checks every statement in the program against them.
import server/db
import server/db_rules
import server/idempotency_sql

pub type Migrations {}

// At startup the server runs any of these that it hasn't run before. To change a table, add a step
// at the end, and never edit one that has run.
//
// So this is a history, and a rule is changed by adding another and dropping the first. Each of the
// seven that are no longer in force is marked "Dropped", with the rule that took over from it. All
// of the others are in force.
pub Migrations is db.Schema {
  steps = [
    // Another app has another id, so neither starts on the other's database. Only change it if you
    // copy this project to begin a new app.
    db.app_id("36d39e1f3595c3c4"),
    idempotency_sql.create_table,
    db.step(
      "create_account",
      """
        create table account (
          id bigserial primary key,
          name text not null,
          role text not null,
          token_hash bytea unique);
        insert into account (name, role) values ('admin', 'manager')
        """,
    ),
    db.step(
      "create_material",
      """
        create table material (
          id bigserial primary key,
          name text not null unique,
          kind text not null,
          moisture_percent numeric(5, 2) not null,
          carbon_percent numeric(5, 2) not null,
          nitrogen_percent numeric(5, 2) not null);
        insert into material (name, kind, moisture_percent, carbon_percent, nitrogen_percent) values
          ('food scraps', 'food', 75, 48, 3),
          ('wood chips', 'woody', 30, 50, 0.5),
          ('leaves', 'woody', 35, 48, 0.9),
          ('coarse leftovers', 'coarse', 40, 45, 1)
        """,
    ),
    db.step(
      "create_yard",
      """
        create table yard (
          id bigint primary key check (id = 1),
          min_moisture_percent numeric(5, 2) not null,
          max_moisture_percent numeric(5, 2) not null,
          min_carbon_ratio bigint not null,
          max_carbon_ratio bigint not null,
          max_row_kg bigint not null,
          capacity_kg bigint not null);
        insert into yard values (1, 50, 60, 25, 35, 50000, 1000000)
        """,
    ),
    db.step(
      "create_lot",
      """
        create table lot (
          id bigserial primary key,
          material_id bigint not null references material,
          kind text not null,
          supplier text,
          arrived_kg bigint not null,
          kg bigint not null check (kg >= 0),
          mixed_kg bigint not null default 0,
          rejected_kg bigint not null check (rejected_kg >= 0),
          moisture_percent numeric(5, 2) not null,
          carbon_percent numeric(5, 2) not null,
          nitrogen_percent numeric(5, 2) not null,
          arrived_at timestamptz not null default now(),
          constraint lot_adds_up check (arrived_kg = kg + mixed_kg + rejected_kg));
        create index lot_on_hand on lot (id) where kg > 0
        """,
    ),
    // A day is kept as its number, counting from 1970-01-01. An ingredient names the row that has
    // it now, so a merge moves it. The journal has the row that it was first mixed into.
    // `stamp_corrected_ingredients` later lets one that was corrected away weigh nothing.
    db.step(
      "create_windrow",
      """
        create table windrow (
          id bigserial primary key,
          started_on bigint not null,
          hot_days bigint not null,
          next_hot_on bigint not null,
          turns bigint not null,
          next_turn_on bigint not null,
          mixed_kg bigint not null,
          kg bigint not null check (kg >= 0),
          lost_kg bigint not null check (lost_kg >= 0),
          rejected_kg bigint not null check (rejected_kg >= 0),
          coarse_kg bigint not null check (coarse_kg >= 0),
          sold_kg bigint not null check (sold_kg >= 0),
          screened_on bigint check (screened_on is not null or sold_kg = 0),
          merged_into bigint references windrow,
          constraint row_adds_up
            check (mixed_kg = kg + lost_kg + rejected_kg + coarse_kg + sold_kg));
        create index row_on_hand on windrow (id) where kg > 0;
        create table ingredient (
          id bigserial primary key,
          row_id bigint not null references windrow,
          lot_id bigint not null references lot,
          kg bigint not null check (kg > 0));
        create index ingredient_by_row on ingredient (row_id, id);
        create index ingredient_by_lot on ingredient (lot_id)
        """,
    ),
    // `allow_void_leftovers` later narrows this `unique` to the lots that aren't void.
    db.step(
      "add_leftovers",
      """
        alter table lot add from_row_id bigint unique references windrow;
        create unique index one_coarse_material on material (kind) where kind = 'coarse'
        """,
    ),
    // With the two tables' own sums, these make the whole yard's books balance.
    db_rules.always(
      "mixed_from_lot",
      "lot",
      "mixed_kg = (select coalesce(sum(kg), 0) from ingredient where lot_id = lot.id)",
    ),
    db_rules.always(
      "mixed_into_row",
      "windrow",
      "mixed_kg = (select coalesce(sum(kg), 0) from ingredient where row_id = windrow.id)",
    ),
    db_rules.always(
      "leftovers_are_stocked",
      "windrow",
      "coarse_kg = (select coalesce(sum(arrived_kg), 0) from lot where from_row_id = windrow.id)",
    ),
    db.step(
      "create_entry",
      """
        create table entry (
          id bigserial primary key,
          at timestamptz not null default now(),
          account_id bigint not null references account,
          action text not null,
          lot_id bigint references lot,
          row_id bigint references windrow,
          from_row_id bigint references windrow,
          kg bigint,
          celsius numeric(4, 1),
          note text);
        create index entry_by_lot on entry (lot_id, id);
        create index entry_by_row on entry (row_id, id);
        create index entry_by_merged_row on entry (from_row_id, id)
        """,
    ),
    db_rules.on_update("entry_is_final", "entry", "false"),
    db_rules.on_delete("entry_is_kept", "entry", "false"),
    // The rules below find an entry by its lot or its row, so it has to have the right ones.
    db.step(
      "complete_entries",
      """
        alter table entry add constraint entry_is_complete check (
          case
            when action = 'received' then lot_id is not null and row_id is null
            when action = 'rejected' then num_nonnulls(lot_id, row_id) = 1
            when action in ('mixed', 'stocked') then lot_id is not null and row_id is not null
            when action = 'sold' then lot_id is null and row_id is not null and note is not null
            else lot_id is null and row_id is not null
          end
          and (from_row_id is not null) = (action = 'merged')
          and (kg is null) = (action in ('probed', 'turned'))
          and kg >= 0)
        """,
    ),
    // Dropped, and replaced by `lot_matches_journal`.
    db_rules.always(
      "lot_is_in_journal",
      "lot",
      """
        (select
            lot.arrived_kg = coalesce(sum(kg) filter (where action in ('received', 'stocked')), 0)
            and lot.mixed_kg = coalesce(sum(kg) filter (where action = 'mixed'), 0)
            and lot.rejected_kg = coalesce(sum(kg) filter (where action = 'rejected'), 0)
          from entry where lot_id = lot.id)
        """,
    ),
    // Dropped, and replaced by `sales_match_journal`.
    db_rules.always(
      "sales_are_in_journal",
      "windrow",
      """
        sold_kg = (
          select coalesce(sum(kg), 0) from entry where row_id = windrow.id and action = 'sold')
        """,
    ),
    // Dropped, and replaced by `weight_matches_journal`.
    db_rules.always(
      "weight_is_in_journal",
      "windrow",
      """
        merged_into is not null or kg = (
          select coalesce(sum(case
              when action in ('weighed', 'screened', 'mixed', 'merged') then kg
              when action in ('sold', 'rejected') and note is not null then -kg
            end), 0)
          from entry where row_id = windrow.id and id >= (
            select coalesce(max(id), 0) from entry
            where row_id = windrow.id and action in ('weighed', 'screened')))
        """,
    ),
    // Dropped, and replaced by `rejections_match_journal`.
    db_rules.always(
      "rejections_are_in_journal",
      "windrow",
      """
        merged_into is not null or (
          select case when bool_or(action = 'merged')
            then windrow.rejected_kg >= coalesce(sum(kg) filter (where action = 'rejected'), 0)
            else windrow.rejected_kg = coalesce(sum(kg) filter (where action = 'rejected'), 0) end
          from entry where row_id = windrow.id)
        """,
    ),
    // Dropped, and replaced by `merge_matches_journal`.
    db_rules.always(
      "merge_is_in_journal",
      "windrow",
      """
        merged_into is not distinct from (select row_id from entry where from_row_id = windrow.id)
        and (merged_into is null or mixed_kg = 0)
        """,
    ),
    // These numbers are also in compost/progress.stet. Curing starts the day before the later of
    // the two next days.
    db.step(
      "check_progress",
      """
        alter table windrow
          add constraint counts_fit_the_days check (
            hot_days between 0 and 15 and next_hot_on > started_on + hot_days
            and turns between 0 and 5 and next_turn_on > started_on + turns),
          add constraint screened_when_ready check (
            screened_on is null or (hot_days = 15 and turns = 5
              and screened_on >= greatest(next_hot_on, next_turn_on) - 1 + 30))
        """,
    ),
    // Dropped, and replaced by `mixing_restarts_clock_or_corrects`.
    db_rules.on_insert(
      "mixing_restarts_clock",
      "ingredient",
      """
        exists (
          select 1 from windrow where id = new.row_id and hot_days = 0 and turns = 0
            and started_on >= floor(extract(epoch from now() - interval '1 hour') / 86400))
        """,
    ),
    // Without this, more could get into a row by an update, which wouldn't restart its clock.
    db_rules.on_update(
      "ingredient_is_final",
      "ingredient",
      "new.lot_id = old.lot_id and new.kg = old.kg",
    ),
    // A merge is held to both of its parts: by this rule to the one that goes, and by
    // `progress_is_earned_or_corrected` to the one that stays. The lower `next_hot_on - hot_days`
    // is, the sooner a row can be ready.
    db_rules.on_update(
      "merge_is_least_mature",
      "ingredient",
      """
        exists (
          select 1 from windrow part, windrow whole
          where part.id = old.row_id and whole.id = new.row_id and whole.screened_on is null
            and whole.started_on >= part.started_on
            and whole.hot_days <= part.hot_days and whole.turns <= part.turns
            and whole.next_hot_on - whole.hot_days >= part.next_hot_on - part.hot_days
            and whole.next_turn_on - whole.turns >= part.next_turn_on - part.turns)
        """,
    ),
    // Dropped, and replaced by `progress_is_earned_or_corrected`.
    db_rules.on_update(
      "progress_is_earned",
      "windrow",
      """
        (new.hot_days = 0 and new.turns = 0
          and new.started_on >= floor(extract(epoch from now() - interval '1 hour') / 86400))
        or (new.started_on >= old.started_on
          and new.next_hot_on - new.hot_days >= old.next_hot_on - old.hot_days
          and new.next_turn_on - new.turns >= old.next_turn_on - old.turns
          and greatest(new.hot_days - old.hot_days, new.turns - old.turns)
            <= case when new.mixed_kg = old.mixed_kg then 1 else 0 end)
        """,
    ),
    // The day that a job counted for is the server's, which near midnight may not be that of `at`.
    // Older entries have none.
    db.step("add_entry_day", "alter table entry add day bigint"),
    // A correction takes its id from the journal's, and is listed with its entries. A job goes by
    // the id of its first entry. `instead` is the JSON that was sent, and a void has none.
    //
    // A correction reverses each entry that counted for its job, by a copy with a sign of -1, and
    // adds those that count instead. A copy has the `entry_id` of what it reverses, and a new one
    // has the job's. It does the same for a later merge whose part it gives another weight. An
    // older build would go by the entries that have been reversed.
    db.step(
      "create_correction",
      """
        create table correction (
          id bigint primary key default nextval('entry_id_seq'),
          at timestamptz not null default now(),
          account_id bigint not null references account,
          job_id bigint not null references entry,
          reason text not null,
          instead text,
          unique (id, at));
        create index correction_by_job on correction (job_id, id);
        create table amendment (
          id bigserial primary key,
          correction_id bigint not null references correction,
          job_id bigint not null,
          entry_id bigint not null,
          sign bigint not null check (sign in (-1, 1)),
          day bigint not null,
          action text not null,
          lot_id bigint references lot,
          row_id bigint references windrow,
          from_row_id bigint references windrow,
          kg bigint check (kg >= 0),
          celsius numeric(4, 1),
          note text);
        create index amendment_by_entry on amendment (entry_id, correction_id);
        create index amendment_by_lot on amendment (lot_id);
        create index amendment_by_row on amendment (row_id);
        create index amendment_by_merged_row on amendment (from_row_id)
        """,
    ).block_rollback(),
    db_rules.on_update("correction_is_final", "correction", "false"),
    db_rules.on_delete("correction_is_kept", "correction", "false"),
    db_rules.on_update("amendment_is_final", "amendment", "false"),
    db_rules.on_delete("amendment_is_kept", "amendment", "false"),
    // `now()` is when the transaction began, so only its own correction has that time.
    db_rules.on_insert(
      "amended_by_a_correction",
      "amendment",
      "exists (select 1 from correction where id = new.correction_id and at = now())",
    ),
    // The next five hold the books to the journal as it's corrected, which is its entries and its
    // amendments together. First, a lot has received, mixed and rejected what the journal says.
    db_rules.always(
      "lot_matches_journal",
      "lot",
      """
        (select
            lot.arrived_kg = coalesce(sum(e.kg) filter (where e.action in ('received', 'stocked')), 0)
            and lot.mixed_kg = coalesce(sum(e.kg) filter (where e.action = 'mixed'), 0)
            and lot.rejected_kg = coalesce(sum(e.kg) filter (where e.action = 'rejected'), 0)
          from (
            select action, kg from entry where lot_id = lot.id
            union all select action, sign * kg from amendment where lot_id = lot.id) e)
        """,
    ),
    // A row has sold what its sales add up to.
    db_rules.always(
      "sales_match_journal",
      "windrow",
      """
        sold_kg = (
          select coalesce(sum(e.kg), 0) from (
            select action, kg from entry where row_id = windrow.id
            union all select action, sign * kg from amendment where row_id = windrow.id) e
          where e.action = 'sold')
        """,
    ),
    // A row holds what it last weighed, with what has come and gone since. A weighing that has been
    // reversed doesn't count. A rejection with no note is a screening's trash (`journal.discard`),
    // and is already out of that weight.
    db_rules.always(
      "weight_matches_journal",
      "windrow",
      """
        merged_into is not null or kg = (
          select coalesce(sum(case
              when e.action in ('weighed', 'screened', 'mixed', 'merged') then e.kg
              when e.action in ('sold', 'rejected') and e.note is not null then -e.kg
            end), 0)
          from (
            select id, action, kg, note from entry where row_id = windrow.id
            union all select entry_id, action, sign * kg, note from amendment
              where row_id = windrow.id) e
          where e.id >= (
            select coalesce(max(weighing.id), 0) from (
              select id from entry where row_id = windrow.id and action in ('weighed', 'screened')
              union all select entry_id from amendment
                where row_id = windrow.id and action in ('weighed', 'screened') and sign = 1
              except all select entry_id from amendment
                where row_id = windrow.id and action in ('weighed', 'screened') and sign = -1
            ) weighing))
        """,
    ),
    // A row has rejected what the journal says, or at least that if it has taken in another, since
    // it then has its parts' rejections too. Following those back would take a recursive query, for
    // which every write at the yard would have to wait its turn.
    db_rules.always(
      "rejections_match_journal",
      "windrow",
      """
        merged_into is not null or (
          select case when sum(e.sign) filter (where e.action = 'merged') > 0
            then windrow.rejected_kg >= coalesce(sum(e.kg) filter (where e.action = 'rejected'), 0)
            else windrow.rejected_kg = coalesce(sum(e.kg) filter (where e.action = 'rejected'), 0) end
          from (
            select action, kg, 1::bigint as sign from entry where row_id = windrow.id
            union all select action, sign * kg, sign from amendment where row_id = windrow.id) e)
        """,
    ),
    // A row has gone into another just if a merge that still counts says so, and its own account is
    // then empty.
    db_rules.always(
      "merge_matches_journal",
      "windrow",
      """
        merged_into is not distinct from (
          select row_id from entry where from_row_id = windrow.id
          union all select row_id from amendment where from_row_id = windrow.id and sign = 1
          except all select row_id from amendment where from_row_id = windrow.id and sign = -1)
        and (merged_into is null or mixed_kg = 0)
        """,
    ),
    db_rules.drop("lot_is_in_journal"),
    db_rules.drop("sales_are_in_journal"),
    db_rules.drop("weight_is_in_journal"),
    db_rules.drop("rejections_are_in_journal"),
    db_rules.drop("merge_is_in_journal"),
    // A row is stamped with the last correction that changed it. If that has the time of this
    // transaction, then this is that correction, which may move the row's progress either way.
    db.step(
      "stamp_corrected_rows",
      """
        alter table windrow add correction_id bigint, add corrected_at timestamptz,
          add foreign key (correction_id, corrected_at) references correction (id, at) match full
        """,
    ),
    // Outside such a correction, a row's date never comes sooner unless it starts again today. A
    // count goes up by one at a time, and not in a merge.
    db_rules.on_update(
      "progress_is_earned_or_corrected",
      "windrow",
      """
        new.corrected_at is not distinct from now()
        or (new.hot_days = 0 and new.turns = 0
          and new.started_on >= floor(extract(epoch from now() - interval '1 hour') / 86400))
        or (new.started_on >= old.started_on
          and new.next_hot_on - new.hot_days >= old.next_hot_on - old.hot_days
          and new.next_turn_on - new.turns >= old.next_turn_on - old.turns
          and greatest(new.hot_days - old.hot_days, new.turns - old.turns)
            <= case when new.mixed_kg = old.mixed_kg then 1 else 0 end)
        """,
    ),
    db_rules.drop("progress_is_earned"),
    // A load's supplier, material and analysis are only kept in its lot, so a correction has to
    // keep those that it replaces.
    db.step("add_correction_was", "alter table correction add was text"),
    // A void screening leaves its lot empty, and the row can then be screened again.
    db_rules.on_insert(
      "leftovers_are_not_empty",
      "lot",
      "new.from_row_id is null or new.arrived_kg > 0",
    ),
    db_rules.on_update(
      "leftovers_keep_their_row",
      "lot",
      "new.from_row_id is not distinct from old.from_row_id",
    ),
    db.step(
      "allow_void_leftovers",
      """
        create index lot_by_row on lot (from_row_id) where from_row_id is not null;
        alter table lot drop constraint lot_from_row_id_key;
        create unique index lot_from_row_id_key on lot (from_row_id) where arrived_kg > 0
        """,
    ),
    // A correction deletes each ingredient that it changes, and adds it again with a stamp like a
    // row's. Those of a corrected mix name one of its entries, and are listed where its first one
    // was, each in its place. One that it no longer has weighs nothing, and keeps its id in case
    // it's brought back.
    db.step(
      "stamp_corrected_ingredients",
      """
        alter table ingredient add correction_id bigint, add corrected_at timestamptz,
          add foreign key (correction_id, corrected_at) references correction (id, at) match full,
          add entry_id bigint, add first_id bigint, add place bigint not null default 0,
          drop constraint ingredient_kg_check,
          add constraint ingredient_kg_check check (kg > 0 or (kg = 0 and correction_id is not null));
        create index ingredient_in_order on ingredient (row_id, coalesce(first_id, id), place);
        drop index ingredient_by_row
        """,
    ),
    // A row that gets an ingredient starts again today, unless this transaction's correction adds
    // it. The hour, here and in `progress_is_earned_or_corrected`, allows for a server whose clock
    // is behind the database's at midnight.
    db_rules.on_insert(
      "mixing_restarts_clock_or_corrects",
      "ingredient",
      """
        case when new.correction_id is not null then new.corrected_at = now() else exists (
          select 1 from windrow where id = new.row_id and hot_days = 0 and turns = 0
            and started_on >= floor(extract(epoch from now() - interval '1 hour') / 86400)) end
        """,
    ),
    db_rules.drop("mixing_restarts_clock"),
    // A reading has a `taken_on` if one was sent, and `day` is still when it was first entered. An
    // older build's corrections would count it for that day.
    db.step(
      "add_taken_on",
      """
        alter table entry add taken_on date, add constraint entry_is_in_time check (
          taken_on is null or (action = 'probed' and day is not null
            and day - (taken_on - date '1970-01-01') between 0 and 7));
        alter table amendment add taken_on date, add constraint amendment_is_in_time check (
          taken_on is null or (action = 'probed'
            and day - (taken_on - date '1970-01-01') between 0 and 7))
        """,
    ).block_rollback(),
    // Any reading for the day of a merge used to be of the whole row, and rows may have been sold
    // on that. The default marks what older builds record. Their corrections would put every
    // reading under that rule.
    db.step(
      "add_old_merge_rule",
      "alter table entry add has_old_merge_rule boolean not null default true",
    ).block_rollback(),
  ]
}
