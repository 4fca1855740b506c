// The tables, and the accounts that the server library keeps in them.
import server/db
import server/db_rules
import server/idempotency_sql
import server/jobs_sql
import server/members
import server/members_sql
import server/session_sql

// Nobody signs up, so each name is an address that the operator or the office manager gave.
pub const accounts = members_sql.Accounts { options: members.Options { names: :confirmed_emails } }

pub type Migrations {}

// At startup the server runs any of these that it hasn't run before. To change a table, add a step
// at the end, and never edit one that has run.
pub Migrations is db.Schema {
  steps = [
    db.app_id("ae57c1bfc1360fbe"),
    idempotency_sql.create_table,
    members_sql.create_table,
    session_sql.create_table,
    db.step(
      "create_school",
      "create table school (id bigserial primary key, name text not null unique)",
    ),
    jobs_sql.create_calls_table,
    members_sql.create_reset_table,
    db.step(
      "create_technician",
      """
        create table technician (
          id text primary key references st_member,
          school_id bigint not null references school)
        """,
    ),
    db.step(
      "create_tags",
      """
        create table tag_counter (
          is_only_row boolean primary key default true check (is_only_row),
          next_serial bigint not null);
        insert into tag_counter (next_serial) values (1000000);

        create table batch (
          id bigserial primary key,
          school_id bigint not null references school,
          ordered_by text not null references st_member,
          count integer not null check (count > 0),
          first_tag text not null,
          last_tag text not null,
          issued_at timestamptz not null default now());
        create index batch_by_school on batch (school_id, id);
        create index batch_by_member on batch (ordered_by, issued_at);

        create table tag (number text primary key, batch_id bigint not null references batch);
        create index tag_by_batch on tag (batch_id)
        """,
    ),

    // With the tag's primary key, these keep any number from being issued twice.
    db_rules.on_update("counter_only_rises", "tag_counter", "new.next_serial >= old.next_serial"),
    db_rules.on_update("tag_never_changes", "tag", "false"),
    db_rules.on_delete("tag_is_never_deleted", "tag", "false"),
    db.step(
      "create_asset",
      """
        create table asset (
          number text primary key references tag,
          description text not null,
          serial_number text,
          location text)
        """,
    ),

    // The database has its own Damm check, so that it covers every writer. It's written out digit
    // by digit, since a loop takes several times as long.
    db.step(
      "create_is_tag",
      """
        create function damm_step(interim integer, number text, place integer) returns integer immutable
          return get_byte(
            '0317598642'
            '7092154863'
            '4206871359'
            '1750983426'
            '6123045978'
            '3674209581'
            '5869720134'
            '8945362017'
            '9438617205'
            '2581436790',
            interim * 10 + number::integer / place % 10) - ascii('0');

        create function is_tag(n text) returns boolean immutable
          return case when length(n) = 8 and n ~ '^[1-9][0-9]*$' then
            damm_step(damm_step(damm_step(damm_step(damm_step(damm_step(damm_step(damm_step(0,
              n, 10000000), n, 1000000), n, 100000), n, 10000), n, 1000), n, 100), n, 10), n, 1) = 0
          else false end
        """,
    ).ignorable(),
    db.step(
      "add_tag_passes_check",
      "alter table tag add constraint tag_passes_check check (is_tag(number)) not valid",
    ).ignorable(),
    db.step("validate_tag_passes_check", "alter table tag validate constraint tag_passes_check")
      .ignorable(),

    // A tag's first school is its batch's. The foreign key alone would let one statement delete a
    // batch and put it back under another school.
    db_rules.on_update("batch_never_changes", "batch", "false").ignorable(),
    db_rules.on_delete("batch_is_never_deleted", "batch", "false").ignorable(),

    // A serial number has only one tag, so these three leave a batch with exactly the tags from its
    // first to its last. They only look at inserts, since neither table's rows can change. A rule
    // from db_rules would do some work for each tag, and nearly double a large order's time.
    db.step(
      "add_batch_has_no_gaps",
      """
        alter table batch add constraint batch_has_no_gaps
          check (count = left(last_tag, 7)::integer - left(first_tag, 7)::integer + 1)
        """,
    ).ignorable(),
    db.step(
      "add_batch_matches_its_tags",
      """
        create function check_batch_against_tags() returns trigger language plpgsql as $$
        begin
          if (
            select count(*) = new.count and min(number) = new.first_tag and max(number) = new.last_tag
            from tag where batch_id = new.id
          ) is not true then
            raise check_violation using constraint = tg_name, message = 'the rows break ' || tg_name;
          end if;
          return null;
        end $$;

        create constraint trigger batch_matches_its_tags after insert on batch initially deferred
          for each row execute function check_batch_against_tags()
        """,
    ).ignorable(),
    db.step(
      "add_tag_is_inside_its_batch",
      """
        create function check_tags_against_batch() returns trigger language plpgsql as $$
        begin
          if exists (
            select from (select batch_id, min(number), max(number) from added group by batch_id) span
            where (select min >= first_tag and max <= last_tag from batch where id = batch_id) is not true
          ) then
            raise check_violation using constraint = tg_name, message = 'the rows break ' || tg_name;
          end if;
          return null;
        end $$;

        create trigger tag_is_inside_its_batch after insert on tag referencing new table as added
          for each statement execute function check_tags_against_batch()
        """,
    ).ignorable(),

    // The counter only rises, so a tag that's below it once stays below it.
    db.step(
      "add_batch_is_below_counter",
      """
        create function check_batch_against_counter() returns trigger language plpgsql as $$
        begin
          if (select left(new.last_tag, 7)::integer < next_serial from tag_counter) is not true then
            raise check_violation using constraint = tg_name, message = 'the rows break ' || tg_name;
          end if;
          return null;
        end $$;

        create constraint trigger batch_is_below_counter after insert on batch initially deferred
          for each row execute function check_batch_against_counter()
        """,
    ).ignorable(),
    db_rules.on_delete("counter_is_never_deleted", "tag_counter", "false").ignorable(),

    // `own_school_by_index`, in access.stet, says what this is for.
    db.step(
      "create_by_index",
      """
        create function by_index(id bigint) returns bigint stable cost 4000 language plpgsql
          as 'begin return id; end'
        """,
    ).ignorable(),

    // Only a tag that has an asset can be sent, so the asset's row says which school holds it.
    // Until there is one, that's the batch's school. An older build would still go by the batch.
    db.step(
      "add_asset_school",
      """
        alter table asset add column school_id bigint;
        update asset set school_id = batch.school_id
          from tag join batch on batch.id = tag.batch_id where tag.number = asset.number;
        alter table asset alter column school_id set not null,
          add foreign key (school_id) references school;
        create index asset_by_school on asset (school_id, number)
        """,
    ).block_rollback(),

    // From db_rules, this would do some work for each tag that's issued.
    db.step(
      "add_asset_starts_where_ordered",
      """
        create function check_asset_against_batch() returns trigger language plpgsql as $$
        begin
          if (
            select school_id = new.school_id from batch
            where id = (select batch_id from tag where number = new.number)
          ) is not true then
            raise check_violation using constraint = tg_name, message = 'the rows break ' || tg_name;
          end if;
          return null;
        end $$;

        create trigger asset_starts_where_ordered after insert on asset
          for each row execute function check_asset_against_batch()
        """,
    ),
    db_rules.on_delete("asset_is_never_deleted", "asset", "false"),

    // An asset names the pending transfer that it's in, so it can't be in two.
    db.step(
      "create_transfer",
      """
        create table transfer (
          id bigserial primary key,
          from_school_id bigint not null references school,
          to_school_id bigint not null references school check (to_school_id <> from_school_id),
          tags text[] not null,
          status text not null default 'pending' check (status in ('pending', 'accepted', 'canceled')),
          sent_at timestamptz not null default now(),
          closed_at timestamptz check ((closed_at is null) = (status = 'pending')));
        create index transfer_by_sender on transfer (from_school_id, id);
        create index transfer_by_receiver on transfer (to_school_id, id);

        alter table asset add column pending_transfer_id bigint references transfer
        """,
    ),

    // With the next two steps, these let an asset change school only as its transfer is accepted.
    db_rules.on_update(
      "transfer_closes_once",
      "transfer",
      """
        old.status = 'pending' and new.id = old.id and new.tags = old.tags
          and new.from_school_id = old.from_school_id and new.to_school_id = old.to_school_id
          and new.sent_at = old.sent_at
        """,
    ),
    db_rules.on_delete("transfer_is_never_deleted", "transfer", "false"),

    // An asset can join a pending transfer that its holder sent it in, or leave a closed one for
    // the school that the outcome gives. Recording it doesn't run this.
    db.step(
      "add_asset_follows_transfer",
      """
        create function check_asset_against_transfer() returns trigger language plpgsql as $$
        begin
          if (new.number = old.number and case when old.pending_transfer_id is null then (
            select status = 'pending' and new.number = any(tags)
              and old.school_id = from_school_id and new.school_id = from_school_id
            from transfer where id = new.pending_transfer_id
          ) else (
            select new.pending_transfer_id is null and new.school_id =
              case status when 'accepted' then to_school_id when 'canceled' then from_school_id end
            from transfer where id = old.pending_transfer_id
          ) end) is not true then
            raise check_violation using constraint = tg_name, message = 'the rows break ' || tg_name;
          end if;
          return null;
        end $$;

        create trigger asset_follows_transfer after update on asset for each row
          when ((new.number, new.school_id, new.pending_transfer_id)
            is distinct from (old.number, old.school_id, old.pending_transfer_id))
          execute function check_asset_against_transfer();

        create trigger asset_starts_in_no_transfer after insert on asset for each row
          when (new.pending_transfer_id is not null)
          execute function check_asset_against_transfer()
        """,
    ),

    // By the commit, all of a new transfer's assets have joined it, and all of a closed one's have
    // left.
    db.step(
      "add_transfer_is_whole",
      """
        create function check_transfer_against_assets() returns trigger language plpgsql as $$
        begin
          if (tg_op = 'INSERT' and new.status <> 'pending') or (
            select count(*) from asset
            where number = any((select new.tags)::text[]) and pending_transfer_id = new.id
          ) <> (case when new.status = 'pending' then cardinality(new.tags) else 0 end) then
            raise check_violation using constraint = tg_name, message = 'the rows break ' || tg_name;
          end if;
          return null;
        end $$;

        create constraint trigger transfer_is_whole after insert or update on transfer
          initially deferred for each row execute function check_transfer_against_assets()
        """,
    ),

    // A removed asset leaves a row with no description, so that its tag keeps its school. An older
    // build would list that tag, and let it be sent. A later step, `asset_is_kept_in_transfer`,
    // refuses a removal while the tag is in a pending transfer.
    db.step("allow_removed_asset", "alter table asset alter column description drop not null")
      .block_rollback(),
    db.step(
      "add_removed_asset_is_blank",
      """
        alter table asset add constraint removed_asset_is_blank
          check (description is not null or (serial_number is null and location is null)) not valid
        """,
    ).ignorable(),
    db.step(
      "validate_removed_asset_is_blank",
      "alter table asset validate constraint removed_asset_is_blank",
    ).ignorable(),

    // A school's list would otherwise go through all the assets that it has ever removed.
    db.step(
      "index_recorded_asset_by_school",
      """
        create index concurrently if not exists recorded_asset_by_school on asset (school_id, number)
          where description is not null
        """,
    ),

    // Until someone has a password, they're mailed a code only while this is true. The older rows
    // don't say whether a person was invited again after being disabled, so that counts as not. An
    // older build would mail them anyway.
    db.step(
      "add_technician_has_invitation",
      """
        alter table technician add column has_invitation boolean not null default true;
        update technician set has_invitation = false
          where id in (select id from st_member where sign_outs > 0)
        """,
    ).block_rollback(),

    // What a school accepts is what was sent. That covers the updates that join and leave a
    // transfer.
    db_rules.on_update(
      "asset_is_kept_in_transfer",
      "asset",
      """
        (old.pending_transfer_id is null and new.pending_transfer_id is null)
          or (new.description is not distinct from old.description
            and new.serial_number is not distinct from old.serial_number)
        """,
    ),

    // Any invitation in a backup may have been withdrawn since. The library ends the codes that
    // were mailed, but not the mails that are waiting.
    db.clear_in_copies("update technician set has_invitation = false"),
  ]
}
