// The tables, and the rules that the database itself keeps, whichever route writes to it.
import server/db
import server/db_rules
import server/idempotency_sql

pub type Migrations {}

// At startup the server runs any of these that it hasn't run before. To change a table, add a step
// at the end, and never edit one that has run.
pub Migrations is db.Schema {
  steps = [
    // Another app has another id, so neither starts on the other's database.
    db.app_id("d76f636ce92347d6"),
    idempotency_sql.create_table,
    db.step(
      "create_account",
      """
        create table account (
          id bigserial primary key,
          name text not null,
          role text not null check (role in ('enumerator', 'supervisor', 'analyst', 'office')));
        insert into account (name, role) values ('Census office', 'office')
        """,
    ),
    db.step(
      "add_tokens",
      """
        alter table account
          add token_hash bytea unique,
          add is_dismissed boolean not null default false,
          add constraint dismissed_has_no_token check (not is_dismissed or token_hash is null)
        """,
    ),
    db.step(
      "create_district_and_address",
      """
        create table district (id bigserial primary key, name text not null unique);
        create table address (
          id bigserial primary key,
          district_id bigint not null references district,
          line text not null,
          line_key text not null constraint listed_once unique);
        create index address_by_district on address (district_id, id)
        """,
    ),
    db.step(
      "create_assignment",
      """
        alter table address add enumerator_id bigint references account;
        create index address_by_enumerator on address (enumerator_id, id);
        create table assignment (
          id bigserial primary key,
          address_id bigint not null references address,
          enumerator_id bigint not null references account,
          supervisor_id bigint not null references account,
          made_at timestamptz not null default now());
        create index assignment_by_address on assignment (address_id, id)
        """,
    ),
    db.step(
      "create_visit",
      """
        create table visit (
          id bigserial primary key,
          address_id bigint not null references address,
          enumerator_id bigint not null references account,
          outcome text not null,
          made_at timestamptz not null default now());
        create index visit_by_address on visit (address_id, id)
        """,
    ),
    db_rules.on_insert(
      "visit_by_enumerator",
      "visit",
      "new.enumerator_id = (select enumerator_id from address where id = new.address_id)",
    ),
    db_rules.on_update(
      "visited_home_stays",
      "address",
      """
        new.enumerator_id is not distinct from old.enumerator_id
        or not exists (select 1 from visit where address_id = new.id)
        or (select is_dismissed from account where id = old.enumerator_id)
        """,
    ),
    // An address points to the one return that counts, so no sum can take in two.
    db.step(
      "create_return",
      """
        create table household_return (
          address_id bigint not null references address,
          revision bigint not null check (revision >= 1),
          enumerator_id bigint not null references account,
          headcount bigint not null,
          made_at timestamptz not null default now(),
          primary key (address_id, revision));
        create table occupant (
          address_id bigint not null,
          revision bigint not null,
          position bigint not null,
          name text not null,
          age bigint not null check (age between 0 and 130),
          sex text not null check (sex in ('female', 'male')),
          primary key (address_id, revision, position),
          foreign key (address_id, revision) references household_return);
        alter table address
          add revision bigint,
          add foreign key (id, revision) references household_return
        """,
    ),
    db_rules.on_insert(
      "return_by_enumerator",
      "household_return",
      "new.enumerator_id = (select enumerator_id from address where id = new.address_id)",
    ),
    db_rules.always(
      "headcount_matches",
      "household_return",
      """
        headcount = (
          select count(*) from occupant
          where address_id = household_return.address_id and revision = household_return.revision)
        """,
    ),
    db_rules.always(
      "latest_return_counts",
      "address",
      """
        revision is not distinct from
          (select max(revision) from household_return where address_id = address.id)
        """,
    ),
    db_rules.on_update("return_is_final", "household_return", "false"),
    db_rules.on_update("occupant_is_final", "occupant", "false"),
    db.step(
      "add_striking_off",
      """
        alter table address
          add is_struck_off boolean not null default false,
          drop constraint listed_once;
        create unique index listed_once on address (line_key) where not is_struck_off
        """,
    ),
    db.step(
      "index_workloads",
      "create index address_by_workload on address (district_id, enumerator_id)",
    ),
    db.step(
      "create_tally",
      """
        alter table district add is_closed boolean not null default false;
        create table tally (
          district_id bigint not null references district,
          age_group text not null,
          sex text not null,
          people bigint not null check (people > 0),
          primary key (district_id, age_group, sex))
        """,
    ),
    db_rules.on_update("closing_is_final", "district", "not old.is_closed"),
    db_rules.on_update("tally_is_final", "tally", "false"),
    db_rules.on_update(
      "closed_address_is_final",
      "address",
      "not (select is_closed from district where id = new.district_id)",
    ),
    db_rules.on_update(
      "tally_matches_headcounts",
      "district",
      """
        not new.is_closed
        or (select coalesce(sum(people), 0) from tally where district_id = new.id) = (
          select coalesce(sum(household_return.headcount), 0)
          from address join household_return
            on household_return.address_id = address.id
            and household_return.revision = address.revision
          where address.district_id = new.id and not address.is_struck_off)
        """,
    ),
    db.step(
      "create_threshold",
      """
        create table threshold (
          id bigserial primary key,
          value bigint not null check (value between 1 and 100),
          set_by bigint not null references account,
          set_at timestamptz not null default now())
        """,
    ),
    // Tables are numbered with no gaps, and each was checked against all of those before it. A null
    // count is hidden. The alternatives are as secret as the tallies.
    db.step(
      "create_publication",
      """
        create table publication (
          id bigint primary key,
          district_ids bigint[] not null,
          dimensions text[] not null,
          threshold bigint not null,
          analyst_id bigint not null references account,
          made_at timestamptz not null default now());
        create table publication_row (
          publication_id bigint not null references publication,
          position bigint not null,
          district_ids bigint[] not null,
          counts bigint[] not null,
          primary key (publication_id, position));
        create table alternative (
          district_id bigint not null references district,
          age_group text not null,
          sex text not null,
          shifts text not null,
          primary key (district_id, age_group, sex))
        """,
    ),
    db_rules.on_update("publication_is_final", "publication", "false"),
    db_rules.on_update("published_row_is_final", "publication_row", "false"),
    db_rules.on_delete("published_row_is_kept", "publication_row", "false"),
    // The key stays null in the rows of earlier builds, since two of those may be the same home,
    // and a closed district's can't be updated. address_keys.stet says what each key is for.
    db.step("add_address_key", "alter table address add address_key text"),
    db.step(
      "index_address_keys",
      """
        create unique index concurrently if not exists home_listed_once
          on address (address_key) where not is_struck_off
        """,
    ),
    // Only earlier builds use this index, and the statistics in the next step.
    db.step(
      "index_addresses_without_keys",
      """
        create index concurrently if not exists address_without_key
          on address (normalize(replace(line_key, ' ', ''))) where address_key is null
        """,
    ),
    // Without these, Postgres would scan the table and not use that index.
    db.step(
      "analyze_addresses_without_keys",
      """
        create statistics unspaced_line_key on (normalize(replace(line_key, ' ', ''))) from address;
        analyze address
        """,
    ),
    // The record of the count is only added to. Earlier builds keep these rules too.
    db_rules.on_delete("district_is_kept", "district", "false").ignorable(),
    db_rules.on_delete("address_is_kept", "address", "false").ignorable(),
    db_rules.on_delete("assignment_is_kept", "assignment", "false").ignorable(),
    db_rules.on_delete("visit_is_kept", "visit", "false").ignorable(),
    db_rules.on_delete("return_is_kept", "household_return", "false").ignorable(),
    db_rules.on_delete("occupant_is_kept", "occupant", "false").ignorable(),
    db_rules.on_delete("tally_is_kept", "tally", "false").ignorable(),
    db_rules.on_update("assignment_is_final", "assignment", "false").ignorable(),
    db_rules.on_update("visit_is_final", "visit", "false").ignorable(),
    db_rules.on_update("striking_off_is_final", "address", "not old.is_struck_off").ignorable(),
    // If an address left a closed district, its household could be counted again in the next.
    db_rules.on_update(
      "address_stays_as_listed",
      "address",
      """
        new.district_id = old.district_id and new.line = old.line and new.line_key = old.line_key
        and new.address_key is not distinct from old.address_key
        """,
    ).ignorable(),
    // These are triggers and not rules. A rule is checked at the commit, when even a district's own
    // tallies would find it closed, and it would have all of a district's writers take turns. The
    // lock holds up a closing, and a handler has already locked that district (locks.stet).
    db.step(
      "create_closed_district_check",
      """
        create function refuse_if_closed() returns trigger language plpgsql as $$
        begin
          if (select is_closed from district where id = new.district_id for share) then
            raise check_violation using
              constraint = tg_name, message = 'the transaction would break the rule ' || tg_name;
          end if;
          return null;
        end $$
        """,
    ).ignorable(),
    db.step(
      "no_address_after_closing",
      """
        create trigger no_address_after_closing after insert on address
          for each row execute function refuse_if_closed()
        """,
    ).ignorable(),
    db.step(
      "no_tally_after_closing",
      """
        create trigger no_tally_after_closing after insert on tally
          for each row execute function refuse_if_closed()
        """,
    ).ignorable(),
    // So a tally can only be added by the transaction that closes its district.
    db_rules.on_insert(
      "no_tally_before_closing",
      "tally",
      "(select is_closed from district where id = new.district_id)",
    ).ignorable(),
    // This works out the age groups for itself, so it also checks census.stet's.
    db_rules.on_update(
      "tallies_match_occupants",
      "district",
      """
        not new.is_closed
        or (
          select array_agg(array[age_group, sex, people::text] order by age_group, sex)
          from tally where district_id = new.id
        ) is not distinct from (
          select array_agg(
            array[counted.age_group, counted.sex, counted.people::text]
            order by counted.age_group, counted.sex)
          from (
            select cohort.sex, cohort.people,
              case when cohort.youngest = 80 then 'from_80'
                else 'from_' || cohort.youngest || '_to_' || cohort.youngest + 9 end as age_group
            from (
              select least(occupant.age / 10 * 10, 80) as youngest, occupant.sex, count(*) as people
              from address join occupant
                on occupant.address_id = address.id and occupant.revision = address.revision
              where address.district_id = new.id and not address.is_struck_off
              group by 1, 2) cohort) counted)
        """,
    ).ignorable(),
    // The linked districts that a table holds to its threshold, though it doesn't show them. An
    // earlier build would give their counts away, so it can't start. One that's still serving can't
    // publish, since the column has no default.
    db.step(
      "add_covered_districts",
      """
        alter table publication add covered_ids bigint[] not null default '\{}';
        alter table publication alter covered_ids drop default
        """,
    ).block_rollback(),
    // This drops the default ignorable characters, and the other shapes of apostrophes, hyphens and
    // ASCII. It's now only a step of rough_key and may_be_old_key.
    db.step(
      "create_without_lookalikes",
      """
        create function without_lookalikes(key text) returns text immutable parallel safe
        return regexp_replace(
          key,
          '[\\u00ad\\u034f\\u061c\\u115f\\u1160\\u17b4\\u17b5\\u180b-\\u180f\\u200b-\\u200f'
            || '\\u202a-\\u202e\\u2060-\\u206f\\u3164\\ufe00-\\ufe0f\\ufeff\\uffa0\\ufff0-\\ufff8'
            || '\\U0001bca0-\\U0001bca3\\U0001d173-\\U0001d17a\\U000e0000-\\U000e0fff'
            || '\\u2018\\u2019\\u02bc\\u2010-\\u2015\\u2212\\uff01-\\uff5e]',
          '', 'g')
        """,
    ),
    // This is now only a step of rougher_key. It's the same for a home's keys whatever their
    // spacing and lookalikes, but not for those that differ by a dotless i or a Greek accent. An
    // invisible character can keep accents from being joined or put in order, so this also drops
    // those that Postgres can't mend: iota, which one accent folds to, and any that are newer than
    // its Unicode 13. It's cut short to fit in an index.
    db.step(
      "create_rough_key",
      """
        create function rough_key(key text) returns text immutable parallel safe
        return left(
          normalize(
            regexp_replace(
              without_lookalikes(normalize(key, nfkd)),
              '[- ,.''\\u03b9\\u0307\\u0897-\\u089f\\u08ca-\\u08d2\\u0c3c\\u1715\\u1ac1-\\u1aeb'
                || '\\u1dfa\\U000105c0-\\U000105f3\\U00010d69-\\U00010d6d\\U00010efa-\\U00010eff'
                || '\\U00010f82-\\U00010f85\\U00011070\\U00011380-\\U000113d0\\U00011f41\\U00011f42'
                || '\\U0001611e-\\U0001612f\\U00016d63-\\U00016d6a\\U0001e08f\\U0001e2ae'
                || '\\U0001e4ec-\\U0001e4ef\\U0001e5ee\\U0001e5ef\\U0001e6e3-\\U0001e6f5]',
              '', 'g'),
            nfkd),
          500)
        """,
    ),
    // Only earlier builds use this index, and the statistics in the next step.
    db.step(
      "index_addresses_with_old_keys",
      """
        create index concurrently if not exists address_with_old_key
          on address (rough_key(line_key))
          where (address_key is null or address_key <> without_lookalikes(address_key))
        """,
    ),
    db.step(
      "analyze_addresses_with_old_keys",
      """
        create statistics rough_line_key on (rough_key(line_key)) from address;
        analyze address
        """,
    ),
    // The queue for working out a table. It's the turn of the lowest id that hasn't lapsed.
    db.step(
      "create_queue_place",
      "create table queue_place (id bigserial primary key, lapses_at timestamptz not null)",
    ),
    // A district's region isn't in its own row, since that can't be updated once it's closed.
    db.step(
      "create_region",
      """
        create table region (id bigserial primary key, name text not null unique);
        create table region_member (
          district_id bigint primary key references district,
          region_id bigint not null references region);
        create index member_by_region on region_member (region_id, district_id)
        """,
    ),
    db_rules.on_update("member_is_final", "region_member", "false").ignorable(),
    db_rules.on_delete("member_is_kept", "region_member", "false").ignorable(),
    // Both are null unless the table is by region.
    db.step(
      "add_row_levels",
      "alter table publication_row add level text, add region_id bigint references region",
    ),
    // The safeguarded regions whose promises still last. They're as secret as the tallies.
    db.step(
      "create_promise",
      """
        create table promise (
          region_id bigint primary key references region,
          threshold bigint not null)
        """,
    ),
    // A build from before regions would break their promises, so it can only publish until there's
    // one.
    db.step(
      "add_knows_regions",
      "alter table publication add knows_regions boolean not null default false",
    ),
    db_rules.on_insert(
      "publisher_knows_regions",
      "publication",
      "new.knows_regions or not exists (select 1 from region)",
    ),
    // The regions that could have a promise, for all that anyone can tell without the tallies.
    db.step(
      "create_pin",
      "create table pin (region_id bigint primary key references region, threshold bigint not null)",
    ),
    // A build from before moves would make promises without their pins.
    db.step(
      "add_knows_pins",
      "alter table publication add knows_pins boolean not null default false",
    ),
    db_rules.on_insert(
      "table_pins_its_regions",
      "publication",
      "new.knows_pins or not exists (select 1 from region)",
    ),
    // This mustn't read the promises. Nothing else says when a region was made or closed, so it
    // takes that to be before the region's first table.
    db.step(
      "pin_published_regions",
      """
        insert into pin
        select firsts.region_id, earliest.threshold
        from (
          select region_id, min(publication.id) as id
          from publication, unnest(district_ids) shown (id), region_member
          where district_id = shown.id group by region_id) firsts
        join publication earliest using (id)
        where earliest.knows_regions
          and not exists (
            select 1 from publication later
            where later.id > earliest.id and later.threshold > earliest.threshold)
          and not exists (
            select 1 from region_member join district on district.id = district_id
            where region_id = firsts.region_id and not is_closed)
        """,
    ),
    // These take the place of `member_is_final`, so that a district can move.
    db_rules.on_update(
      "member_keeps_its_district",
      "region_member",
      "new.district_id = old.district_id",
    ),
    db_rules.on_update(
      "region_keeps_a_district",
      "region_member",
      "exists (select 1 from region_member where region_id = old.region_id)",
    ),
    db_rules.on_update(
      "no_move_if_pinned",
      "region_member",
      "not exists (select 1 from pin where region_id in (old.region_id, new.region_id))",
    ),
    db_rules.on_insert(
      "no_joining_if_pinned",
      "region_member",
      "not exists (select 1 from pin where region_id = new.region_id)",
    ),
    db_rules.drop("member_is_final"),
    // A stored key that this passes over is the same as today's. Besides the lookalikes, it finds a
    // dotless i, a dot above, and a tonos or a dialytika, whether or not that's joined to its
    // letter.
    db.step(
      "create_may_be_old_key",
      """
        create function may_be_old_key(key text) returns boolean immutable parallel safe
        return (key is null or key <> without_lookalikes(key)
          or key ~ '[\\u0131\\u0301\\u0307\\u0308\\u0390\\u03ac-\\u03b0\\u03ca-\\u03d4\\u1f00-\\u1fff]')
        """,
    ),
    // Every key that any build makes for one home has the same rougher key, and so may another
    // home's. This leaves the dots above to rough_key, which drops them all.
    db.step(
      "create_rougher_key",
      """
        create function rougher_key(key text) returns text immutable parallel safe
        return rough_key(translate(normalize(key, nfkd), U&'\\0131\\0301\\0308', 'i'))
        """,
    ),
    // Today's build finds the rows with old keys by this index alone.
    db.step(
      "index_addresses_by_rougher_key",
      """
        create index concurrently if not exists address_by_rougher_key
          on address (rougher_key(line_key)) where may_be_old_key(address_key)
        """,
    ),
    db.step(
      "analyze_addresses_by_rougher_key",
      """
        create statistics rougher_line_key on (rougher_key(line_key)) from address;
        analyze address
        """,
    ),
    // A table holds this lock from its last look at the regions until it commits. So any change to
    // them, even by an earlier build, is either seen by the table or comes after it and its pins.
    db.step(
      "create_boundary_lock",
      """
        create function boundary_lock() returns integer stable
        return hashtext(current_schema() || '.region_member');
        create function share_boundary_lock() returns trigger language plpgsql as $$
        begin
          perform pg_advisory_xact_lock_shared(boundary_lock());
          return null;
        end $$;
        create trigger member_waits_for_table before insert or update on region_member
          for each statement execute function share_boundary_lock()
        """,
    ).ignorable(),
  ]
}
