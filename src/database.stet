// The tables, and the rules that the database keeps whichever route or program writes to it.
import server/db
import server/idempotency_sql

pub type Migrations {}

// At startup the server runs any of these that it hasn't run before. To change a table, add a step
// at the end, and never edit one that has run.
pub Migrations is db.Schema {
  steps = [
    // Another app has another id, so neither starts on the other's database. Only change it if you
    // copy this project to begin a new app.
    db.app_id("b86e8d06b3f87dba"),
    idempotency_sql.create_table,
    db.step(
      "create_account",
      """
        create table account (
          id bigserial primary key,
          name text not null,
          role text not null,
          token_hash bytea unique);
        insert into account (name, role) values ('admin', 'manager')
        """,
    ),
    db.step(
      "create_sheet",
      """
        create table sheet (
          id bigserial primary key,
          label text not null unique,
          finish text not null,
          thickness numeric(9, 3) not null check (thickness > 0),
          grain text not null check (grain in ('along_length', 'along_width')),
          length numeric(9, 3) not null check (length > 0),
          width numeric(9, 3) not null check (width > 0))
        """,
    ),
    db.step(
      "create_piece",
      """
        create table piece (
          id bigserial primary key,
          sheet_id bigint not null references sheet,
          parent_id bigint check (parent_id < id),
          status text not null
            check (status in ('shelved', 'reserved', 'fitted', 'cut_up', 'discarded')),
          x numeric(9, 3) not null check (x >= 0),
          y numeric(9, 3) not null check (y >= 0),
          length numeric(9, 3) not null check (length > 0),
          width numeric(9, 3) not null check (width > 0),
          unique (sheet_id, id),
          foreign key (sheet_id, parent_id) references piece (sheet_id, id));
        create unique index one_whole_piece on piece (sheet_id) where parent_id is null;
        create index piece_by_parent on piece (parent_id);
        create index piece_by_status on piece (status, id)
        """,
    ),
  ]
}
