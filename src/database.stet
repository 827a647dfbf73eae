// The tables, and the rules that the database keeps whichever route or program writes to it.
//
// The steps below are a history, in which a later one may undo an earlier. These are the rules in
// force today, besides the tables' own keys and checks. When you add or end one, change this list,
// and mark the step that no longer holds as DROPPED or REPLACED.
//
// Sheets and cuts
//   sheet_has_its_whole_piece         A sheet has a whole piece, of its own size.
//   cut_adds_up                       The sides and the blade come to the dimension that was cut.
//   child_is_a_side_of_its_cut        A piece lies where its parent's cut put it.
//   every_side_is_saved               With the index one_piece_to_a_side, each is saved just once.
// What's final
//   cut_is_final, piece_never_moves, defect_never_moves, discarded_piece_stays_so
//   cut_is_kept, piece_is_kept, defect_is_kept, panel_is_kept, remake_is_kept
// A piece's status
//   cut_up_piece_has_cut              It's cut up exactly when it has a cut.
//   fitted_piece_has_panel            It's fitted exactly when it's a panel's piece.
//   reserved_piece_has_remake         It's reserved exactly when an open remake has it.
//   only_shelved_piece_is_reserved    It's reserved only from the shelf.
//   reserved_wood_is_sound            No defect is in its place, or in it if there's no plan.
//   only_sound_piece_is_fitted        With piece_begins_unfitted, no defect goes into a cabinet.
// Remakes
//   remake_is_called_for              The piece to replace is condemned, or the wrong wood.
//   remake_is_of_its_panels_piece     While it's open, that piece is the one that the panel has.
//   suits_its_panel                   If it's open or done, it matches the panel's first piece.
//                                     The step suits_its_panels_first_piece has today's check.
//   wood_suits_open_remakes           That's checked again when either sheet's wood changes.
//   remake_begins_open, only_open_remake_changes, remake_stays_as_asked
//                                     It ends once, and keeps its panel, old piece and options.
//   done_remake_is_fitted             It's done only as the panel gets its new piece.
//   panel_changes_by_its_last_remake  A panel gets another piece in no other way.
// Accounts
//   admin_has_no_stored_token         The admin's one token is ADMIN_TOKEN.
import server/db
import server/db_rules
import server/idempotency_sql

pub type Migrations {}

// At startup the server runs any of these that it hasn't run before. To change a table, add a step
// at the end, and never edit one that has run.
pub Migrations is db.Schema {
  steps = [
    // Another app has another id, so neither starts on the other's database. Only change it if you
    // copy this project to begin a new app.
    db.app_id("b86e8d06b3f87dba"),
    idempotency_sql.create_table,
    db.step(
      "create_account",
      """
        create table account (
          id bigserial primary key,
          name text not null,
          role text not null,
          token_hash bytea unique);
        insert into account (name, role) values ('admin', 'manager')
        """,
    ),
    db.step(
      "create_sheet",
      """
        create table sheet (
          id bigserial primary key,
          label text not null unique,
          finish text not null,
          thickness numeric(9, 3) not null check (thickness > 0),
          grain text not null check (grain in ('along_length', 'along_width')),
          length numeric(9, 3) not null check (length > 0),
          width numeric(9, 3) not null check (width > 0))
        """,
    ),
    db.step(
      "create_piece",
      """
        create table piece (
          id bigserial primary key,
          sheet_id bigint not null references sheet,
          parent_id bigint check (parent_id < id),
          status text not null
            check (status in ('shelved', 'reserved', 'fitted', 'cut_up', 'discarded')),
          x numeric(9, 3) not null check (x >= 0),
          y numeric(9, 3) not null check (y >= 0),
          length numeric(9, 3) not null check (length > 0),
          width numeric(9, 3) not null check (width > 0),
          unique (sheet_id, id),
          foreign key (sheet_id, parent_id) references piece (sheet_id, id));
        create unique index one_whole_piece on piece (sheet_id) where parent_id is null;
        create index piece_by_parent on piece (parent_id);
        create index piece_by_status on piece (status, id)
        """,
    ),
    db.step(
      "create_cut",
      """
        create table cut (
          piece_id bigint primary key references piece,
          dimension text not null check (dimension in ('length', 'width')),
          first numeric(9, 3) not null check (first >= 0),
          kerf numeric(9, 3) not null check (kerf > 0),
          second numeric(9, 3) not null check (second >= 0),
          cut_by bigint not null references account,
          cut_at timestamptz not null default now())
        """,
    ),
    db_rules.on_insert(
      "cut_adds_up",
      "cut",
      """
        new.first + new.kerf + new.second = (
          select case new.dimension when 'length' then length else width end
          from piece where id = new.piece_id)
        """,
    ),
    db_rules.on_update("cut_is_final", "cut", "false"),
    db_rules.on_insert(
      "child_is_a_side_of_its_cut",
      "piece",
      """
        new.parent_id is null or exists (
          select 1 from piece p join cut c on c.piece_id = p.id
          where p.id = new.parent_id and case c.dimension
            when 'length' then (new.y, new.width) = (p.y, p.width)
              and (new.x, new.length) in ((p.x, c.first), (p.x + c.first + c.kerf, c.second))
            else (new.x, new.length) = (p.x, p.length)
              and (new.y, new.width) in ((p.y, c.first), (p.y + c.first + c.kerf, c.second))
            end)
        """,
    ),
    db_rules.on_update(
      "piece_never_moves",
      "piece",
      """
        (new.sheet_id, new.x, new.y, new.length, new.width)
            = (old.sheet_id, old.x, old.y, old.length, old.width)
          and new.parent_id is not distinct from old.parent_id
        """,
    ),
    db_rules.always(
      "cut_up_piece_has_cut",
      "piece",
      "(status = 'cut_up') = exists (select 1 from cut where piece_id = piece.id)",
    ),
    db.step(
      "create_cabinet",
      """
        create table cabinet (id bigserial primary key, name text not null unique);
        create table panel (
          id bigserial primary key,
          cabinet_id bigint not null references cabinet,
          name text not null,
          piece_id bigint not null unique references piece,
          unique (cabinet_id, name))
        """,
    ),
    db_rules.always(
      "fitted_piece_has_panel",
      "piece",
      "(status = 'fitted') = exists (select 1 from panel where piece_id = piece.id)",
    ),
    db.step(
      "create_defect",
      """
        create table defect (
          id bigserial primary key,
          sheet_id bigint not null references sheet,
          x numeric(9, 3) not null check (x >= 0),
          y numeric(9, 3) not null check (y >= 0),
          length numeric(9, 3) not null check (length > 0),
          width numeric(9, 3) not null check (width > 0),
          note text not null,
          marked_by bigint not null references account,
          marked_at timestamptz not null default now());
        create index defect_by_sheet on defect (sheet_id, id)
        """,
    ),
    db.step(
      "create_remake",
      """
        create table remake (
          id bigserial primary key,
          panel_id bigint not null references panel,
          status text not null check (status in ('open', 'done', 'canceled', 'spoiled')),
          old_piece_id bigint not null references piece,
          new_piece_id bigint not null references piece);
        create unique index one_remake_at_a_time on remake (panel_id) where status = 'open';
        create unique index reserved_once on remake (new_piece_id) where status = 'open';
        create index remake_by_piece on remake (new_piece_id);
        create index remake_by_status on remake (status, id)
        """,
    ),
    db_rules.always(
      "reserved_piece_has_remake",
      "piece",
      """
        (status = 'reserved')
          = exists (select 1 from remake where new_piece_id = piece.id and remake.status = 'open')
        """,
    ),
    db_rules.on_update(
      "only_shelved_piece_is_reserved",
      "piece",
      "new.status <> 'reserved' or old.status in ('shelved', 'reserved')",
    ),
    db.step(
      "spoil_remake",
      """
        alter table remake
          add spoiled_by bigint references defect,
          add check ((status = 'spoiled') = (spoiled_by is not null));
        create index remake_by_defect on remake (spoiled_by)
        """,
    ),

    // DROPPED below, for reserved_wood_is_sound.
    db_rules.always(
      "reserved_piece_is_sound",
      "piece",
      """
        status <> 'reserved' or not exists (
          select 1 from defect d
          where d.sheet_id = piece.sheet_id
            and d.x < piece.x + piece.length and piece.x < d.x + d.length
            and d.y < piece.y + piece.width and piece.y < d.y + d.width)
        """,
    ),

    // No wood appears or vanishes. Each child is a side of its cut, so if they have different
    // corners and there are as many as it has sides, then each side is saved exactly once.
    db.step(
      "one_piece_to_a_side",
      "create unique index concurrently if not exists one_piece_to_a_side on piece (parent_id, x, y)",
    ),
    db_rules.always(
      "every_side_is_saved",
      "cut",
      """
        (first > 0)::int + (second > 0)::int
          = (select count(*) from piece where parent_id = cut.piece_id)
        """,
    ),
    db_rules.always(
      "sheet_has_its_whole_piece",
      "sheet",
      """
        exists (
          select 1 from piece p
          where p.sheet_id = sheet.id and p.parent_id is null
            and (p.x, p.y, p.length, p.width) = (0, 0, sheet.length, sheet.width))
        """,
    ),
    db_rules.on_delete("cut_is_kept", "cut", "false"),
    db_rules.on_delete("piece_is_kept", "piece", "false"),

    // A piece that's been thrown away doesn't come back into use.
    db_rules.on_update(
      "discarded_piece_stays_so",
      "piece",
      "old.status <> 'discarded' or new.status = 'discarded'",
    ),

    // DROPPED below, for wood_suits_open_remakes.
    db_rules.on_update(
      "sheet_keeps_its_wood",
      "sheet",
      "(new.finish, new.thickness, new.grain) = (old.finish, old.thickness, old.grain)",
    ),

    // A piece that's condemned stays so.
    db_rules.on_update(
      "defect_never_moves",
      "defect",
      """
        (new.sheet_id, new.x, new.y, new.length, new.width)
          = (old.sheet_id, old.x, old.y, old.length, old.width)
        """,
    ),
    db_rules.on_delete("defect_is_kept", "defect", "false"),

    // The view `blank` is still in use. The function is REPLACED by suits_its_panels_first_piece,
    // and the trigger by any_remake_can_be_given_up.
    db.step(
      "suits_its_panel",
      """
        create view blank as
          select piece.*, finish, thickness,
            case grain when 'along_length' then piece.length else piece.width end as along_grain,
            case grain when 'along_length' then piece.width else piece.length end as across_grain
          from piece join sheet on sheet.id = piece.sheet_id;

        create function suits_its_panel() returns trigger language plpgsql as $$
        begin
          perform from blank offcut, blank bad
          where offcut.id = new.new_piece_id and bad.id = new.old_piece_id
            and offcut.parent_id is not null
            and (offcut.finish, offcut.thickness) = (bad.finish, bad.thickness)
            and offcut.along_grain >= bad.along_grain and offcut.across_grain >= bad.across_grain
            and (new.status <> 'done'
              or (offcut.along_grain, offcut.across_grain) = (bad.along_grain, bad.across_grain));
          if not found then raise sqlstate '23R01' using constraint = tg_name; end if;
          return null;
        end $$;

        create constraint trigger suits_its_panel after insert or update on remake
          initially deferred for each row execute function suits_its_panel()
        """,
    ),

    // Nothing gets around suits_its_panel. A remake sets out to replace the piece that its panel
    // has, and finishing one is the only way to give the panel another.
    db_rules.always(
      "remake_is_of_its_panels_piece",
      "remake",
      "status <> 'open' or old_piece_id = (select piece_id from panel where id = remake.panel_id)",
    ),
    db_rules.on_insert("remake_begins_open", "remake", "new.status = 'open'"),
    db_rules.on_update(
      "only_open_remake_changes",
      "remake",
      """
        old.status = 'open' and (new.panel_id, new.old_piece_id) = (old.panel_id, old.old_piece_id)
        """,
    ),
    db_rules.on_update(
      "done_remake_is_fitted",
      "remake",
      """
        new.status <> 'done'
          or new.new_piece_id = (select piece_id from panel where id = new.panel_id)
        """,
    ),

    // DROPPED below, for panel_changes_by_its_last_remake.
    db_rules.on_update(
      "panel_changes_by_a_remake",
      "panel",
      """
        new.piece_id = old.piece_id or exists (
          select 1 from remake r
          where r.panel_id = new.id and r.status = 'done'
            and r.old_piece_id = old.piece_id and r.new_piece_id = new.piece_id)
        """,
    ),

    // A panel that was deleted could be added again with another piece.
    db_rules.on_delete("panel_is_kept", "panel", "false"),

    // A piece is only ever fitted by an update, which only_sound_piece_is_fitted checks.
    db_rules.on_insert("piece_begins_unfitted", "piece", "new.status <> 'fitted'"),

    // DROPPED below, for only_sound_piece_is_fitted and remake_is_called_for.
    db_rules.on_update(
      "sound_in_and_condemned_out",
      "piece",
      """
        (old.status = 'fitted') = (new.status = 'fitted') or (old.status = 'fitted') = exists (
          select 1 from defect d
          where d.sheet_id = new.sheet_id
            and d.x < new.x + new.length and new.x < d.x + d.length
            and d.y < new.y + new.width and new.y < d.y + d.width)
        """,
    ),

    // The admin's one token is ADMIN_TOKEN. A stored one would go on working when that's changed.
    db.step("end_admins_stored_token", "update account set token_hash = null where id = 1")
      .ignorable(),
    db_rules.always("admin_has_no_stored_token", "account", "id <> 1 or token_hash is null")
      .ignorable(),

    // A planned remake has its blade's width, and its place on its piece's sheet. Any other has
    // nulls there.
    db.step(
      "plan_remake",
      """
        alter table remake
          add kerf numeric(9, 3) check (kerf > 0),
          add sheet_id bigint,
          add x numeric(9, 3),
          add y numeric(9, 3),
          add length numeric(9, 3),
          add width numeric(9, 3),
          add open_sheet boolean not null default false,
          add constraint place_is_on_its_sheet
            foreign key (sheet_id, new_piece_id) references piece (sheet_id, id),
          add constraint plan_is_whole
            check (num_nulls(kerf, sheet_id, x, y, length, width) in (0, 6)),
          add constraint only_a_plan_opens_a_sheet check (kerf is not null or not open_sheet)
        """,
    ),
    db_rules.on_update(
      "remake_stays_as_asked",
      "remake",
      "new.kerf is not distinct from old.kerf and new.open_sheet = old.open_sheet",
    ),

    // What has to be sound is the place, or all of the piece if there's no plan. Each table is tied
    // to the piece by sheet_id, or all of the shop's cuts would take turns, and not just one
    // sheet's.
    db_rules.always(
      "reserved_wood_is_sound",
      "piece",
      """
        status <> 'reserved' or not exists (
          select 1 from defect d
          where d.sheet_id = piece.sheet_id
            and d.x < piece.x + piece.length and piece.x < d.x + d.length
            and d.y < piece.y + piece.width and piece.y < d.y + d.width
            and not exists (
              select 1 from remake r
              where r.sheet_id = piece.sheet_id and r.new_piece_id = piece.id and r.status = 'open'
                and (r.x + r.length <= d.x or d.x + d.length <= r.x
                  or r.y + r.width <= d.y or d.y + d.width <= r.y)))
        """,
    ),
    db_rules.drop("reserved_piece_is_sound"),

    // REPLACED by suits_its_panels_first_piece.
    db.step(
      "plan_suits_its_panel",
      """
        create or replace function suits_its_panel() returns trigger language plpgsql as $$
        begin
          perform from blank offcut join sheet on sheet.id = offcut.sheet_id, blank bad
          where offcut.id = new.new_piece_id and bad.id = new.old_piece_id
            and (offcut.parent_id is not null or new.open_sheet)
            and (offcut.finish, offcut.thickness) = (bad.finish, bad.thickness)
            and offcut.along_grain >= bad.along_grain and offcut.across_grain >= bad.across_grain
            and (new.status <> 'done'
              or (offcut.along_grain, offcut.across_grain) = (bad.along_grain, bad.across_grain))
            and (new.kerf is null
              or offcut.x <= new.x and new.x + new.length <= offcut.x + offcut.length
                and offcut.y <= new.y and new.y + new.width <= offcut.y + offcut.width
                and case sheet.grain
                  when 'along_length'
                    then (new.length, new.width) = (bad.along_grain, bad.across_grain)
                  else (new.width, new.length) = (bad.along_grain, bad.across_grain)
                  end);
          if not found then raise sqlstate '23R01' using constraint = tg_name; end if;
          return null;
        end $$
        """,
    ),

    // A sheet's wood may be corrected, so long as each open remake that it bears on still suits its
    // panel. Writing those remakes, unchanged, has suits_its_panel check them at the commit. To see
    // one that's being started at the same moment, the writer has to be serializable, as we are.
    // The trigger is still in force, but its function is REPLACED by suits_its_panels_first_piece.
    db.step(
      "wood_suits_open_remakes",
      """
        create function check_open_remakes() returns trigger language plpgsql as $$
        begin
          update remake set status = status
          where status = 'open' and exists (
            select 1 from piece
            where piece.id in (old_piece_id, new_piece_id) and piece.sheet_id = new.id);
          return null;
        end $$;

        create trigger wood_suits_open_remakes after update on sheet for each row
          when ((new.finish, new.thickness, new.grain) <> (old.finish, old.thickness, old.grain))
          execute function check_open_remakes()
        """,
    ).ignorable(),
    db_rules.drop("sheet_keeps_its_wood").ignorable(),

    // A panel's wood and size are those of its first piece, which its oldest remake set out to
    // replace. So that remake has to be quick to find, and is never deleted.
    db.step(
      "remake_by_panel",
      "create index concurrently if not exists remake_by_panel on remake (panel_id, id)",
    ),
    db_rules.on_delete("remake_is_kept", "remake", "false"),

    // These are today's suits_its_panel and check_open_remakes. A replacement has the finish and
    // thickness of the panel's first piece, covers it with their grains in line, and is its very
    // size once it's fitted. It's a whole sheet only if that was asked for. A place lies within its
    // piece, and has the first piece's size and grain.
    //
    // A rule from db_rules that spanned two sheets would make all of the shop's cuts take turns.
    // This one needn't, since a piece never moves, and wood_suits_open_remakes runs it again when a
    // sheet is corrected. It fails with db_rules' code, which is a 500 and not a 400.
    db.step(
      "suits_its_panels_first_piece",
      """
        create view first_blank as
          select panel.id as panel_id, blank.*
          from panel join blank on blank.id = (
            select old_piece_id from remake where panel_id = panel.id order by remake.id limit 1);

        create or replace function suits_its_panel() returns trigger language plpgsql as $$
        begin
          perform from blank offcut join sheet on sheet.id = offcut.sheet_id, first_blank wanted
          where offcut.id = new.new_piece_id and wanted.panel_id = new.panel_id
            and (offcut.parent_id is not null or new.open_sheet)
            and (offcut.finish, offcut.thickness) = (wanted.finish, wanted.thickness)
            and offcut.along_grain >= wanted.along_grain
            and offcut.across_grain >= wanted.across_grain
            and (new.status <> 'done'
              or (offcut.along_grain, offcut.across_grain)
                = (wanted.along_grain, wanted.across_grain))
            and (new.kerf is null
              or offcut.x <= new.x and new.x + new.length <= offcut.x + offcut.length
                and offcut.y <= new.y and new.y + new.width <= offcut.y + offcut.width
                and case sheet.grain
                  when 'along_length'
                    then (new.length, new.width) = (wanted.along_grain, wanted.across_grain)
                  else (new.width, new.length) = (wanted.along_grain, wanted.across_grain)
                  end);
          if not found then raise sqlstate '23R01' using constraint = tg_name; end if;
          return null;
        end $$;

        create or replace function check_open_remakes() returns trigger language plpgsql as $$
        begin
          with on_sheet as (select id from piece where sheet_id = new.id)
          update remake set status = status
          where status = 'open' and (new_piece_id in (select id from on_sheet) or (
            select old_piece_id from remake oldest
            where oldest.panel_id = remake.panel_id order by oldest.id limit 1
          ) in (select id from on_sheet));
          return null;
        end $$
        """,
    ),

    // A sound piece may come out of a cabinet if it's the wrong wood. That's judged when its remake
    // begins, since a correction may put it right meanwhile.
    db.step(
      "remake_is_called_for",
      """
        create function remake_is_called_for() returns trigger language plpgsql as $$
        begin
          perform from blank fitted, first_blank wanted
          where fitted.id = new.old_piece_id and wanted.panel_id = new.panel_id
            and ((fitted.finish, fitted.thickness, fitted.along_grain, fitted.across_grain)
                <> (wanted.finish, wanted.thickness, wanted.along_grain, wanted.across_grain)
              or exists (
                select 1 from defect d
                where d.sheet_id = fitted.sheet_id
                  and d.x < fitted.x + fitted.length and fitted.x < d.x + d.length
                  and d.y < fitted.y + fitted.width and fitted.y < d.y + d.width));
          if not found then raise sqlstate '23R01' using constraint = tg_name; end if;
          return null;
        end $$;

        create constraint trigger remake_is_called_for after insert on remake
          initially deferred for each row execute function remake_is_called_for()
        """,
    ),
    db_rules.on_update(
      "only_sound_piece_is_fitted",
      "piece",
      """
        new.status <> 'fitted' or old.status = 'fitted' or not exists (
          select 1 from defect d
          where d.sheet_id = new.sheet_id
            and d.x < new.x + new.length and new.x < d.x + d.length
            and d.y < new.y + new.width and new.y < d.y + d.width)
        """,
    ),
    db_rules.drop("sound_in_and_condemned_out"),

    // A sound piece that came out may be fitted again, so an earlier remake mustn't serve for a
    // second swap.
    db_rules.on_update(
      "panel_changes_by_its_last_remake",
      "panel",
      """
        new.piece_id = old.piece_id or exists (
          select 1 from remake r
          where r.panel_id = new.id and r.status = 'done'
            and r.old_piece_id = old.piece_id and r.new_piece_id = new.piece_id
            and not exists (
              select 1 from remake later
              where later.panel_id = new.id and later.status = 'done' and later.id > r.id))
        """,
    ),
    db_rules.drop("panel_changes_by_a_remake"),

    // A remake that's given up fits nothing, so it may end whatever its wood has become. This is
    // today's trigger for suits_its_panel.
    db.step(
      "any_remake_can_be_given_up",
      """
        drop trigger suits_its_panel on remake;
        create constraint trigger suits_its_panel after insert or update on remake
          initially deferred for each row when (new.status in ('open', 'done'))
          execute function suits_its_panel()
        """,
    ),
  ]
}
