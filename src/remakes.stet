// Remaking a panel from an offcut, which is reserved for as long as the remake is open.
// A planned remake also has a place in its piece, and only that has to be sound.
import error
import format { Flat }
import json { Json }
import sql { Row }
import server/db { Page, Tx }
import server/http { Created, Reply }
import server/row
import server/row_ids { Id }
import server/verbs { Verbs }
import ./access { Bearer, Defects, Panels, Pieces, Remakes, Sheets, Worker }
import ./api { NoBody, Optional, Paging }
import ./cabinets { Panel }
import ./cuts { Children }
import ./geometry { Cut, Extent, Rect }
import ./piece { Patches, Piece }
import ./pieces { Inspected }
import ./placement { Choice }
import ./plan { Plan, PlanColumns }
import ./replacement
import ./sizing { Target }
import ./suitability
import ./wood { Wood }

pub fn add_routes(edit router: http.Router<Bearer>) {
  // Starting one looks at every shelved piece of the panel's wood.
  router.with(http.Options { cpu: 5s }, group => {
    group.change("POST /panels/:id/remakes", start_remake)
    group.change("POST /panels/:id/planned-remakes", start_planned_remake)
  })

  router.query("GET /remakes", list_remakes)
  router.query("GET /remakes/:id", show_remake)
  router.change("POST /remakes/:id/cut", cut_for_remake)
  router.change("POST /remakes/:id/finish", finish_remake)
  router.change("POST /remakes/:id/cancel", cancel_remake)
}

// A remake is spoiled when a defect is marked in its place, or in its piece if it has no plan.
pub type Status = open | done | canceled | spoiled
pub Status is Json
pub Status is Row

pub data Remake is Row {
  id: Id<Remakes>,
  panel_id: Id<Panels>,
  status: Status,
  old_piece_id: Id<Pieces>,
  new_piece_id: Id<Pieces>,
  spoiled_by: Id<Defects>?,
  plan_columns: PlanColumns = PlanColumns {},
}

pub Remake is Json { skip plan_columns }  // Only a Job shows the plan.
pub Remake is row_ids.Searchable { skip plan_columns }

// A remake has a plan if it was asked for with one, and only for as long as it's open.
fn Remake.plan(self) -> Plan? {
  if @status == :open { @plan_columns.plan() } else { none }
}

fn get(edit tx: Tx, id: Id<Remakes>) -> Remake {
  tx.find<Remake>(access.remakes(), id) else fail error.not_found("There's no such remake.")
}

fn get_open(edit tx: Tx, id: Id<Remakes>) -> Remake {
  remake = get(edit tx, id)
  if remake.status != :open {
    fail error.conflict("That remake is {remake.status}.", code: "remake_closed")
  }

  remake
}

data WithFirstPieceId is Row { remake: Remake, first_piece_id: Id<Pieces> }

// A panel only gets another piece by a remake. So its first piece, which says what wood and size it
// should be, is the one that its oldest remake set out to replace.
fn with_first_piece_id() -> sql.Rows<WithFirstPieceId> {
  """
    select remake.*, (
      select old_piece_id from {access.remakes()} as oldest
      where oldest.panel_id = remake.panel_id order by oldest.id limit 1
    ) as first_piece_id
    from {access.remakes()}
    """
}

// If the panel has had no remake, that's the piece that it has now.
fn first_piece_of(edit tx: Tx, id: Id<Panels>) -> Piece {
  row.required(tx.one<Piece>("""
    select * from {pieces.rows()} as piece
    where piece.id = coalesce(
      (select first_piece_id from {with_first_piece_id()} as remake where panel_id = {id} limit 1),
      (select piece_id from {access.panels()} where panel.id = {id}))
    """))
}

// A remake, with its new piece and its panel's first piece, which the new one has to match.
data Work { remake: Remake, new_piece: Piece, first_piece: Piece }

fn work_on(edit tx: Tx, remake: Remake) -> Work {
  first_piece = first_piece_of(edit tx, remake.panel_id)
  Work { remake, new_piece: pieces.get(edit tx, remake.new_piece_id), first_piece }
}

// An open remake that can be cut or finished. No request leaves one with the wrong wood, but a
// change in the database itself can, and so could an earlier release.
fn get_workable(edit tx: Tx, id: Id<Remakes>) -> Work {
  remake = get_open(edit tx, id)
  work = work_on(edit tx, remake)
  if not suitability.still_suits(work.new_piece, remake.plan()?.place, work.first_piece) {
    fail error.conflict(
      "The reserved piece is the wrong wood for the panel. Cancel the remake, with a \"cut\" if the piece has been sawn.",
      code: "wrong_wood",
    )
  }

  work
}

// All that an operator needs: which piece to fetch, and the size to saw it down to. While a planned
// remake is open, it also says where and how.
data Job { remake: Flat<Remake>, piece: Inspected, cut_to: Target, place: Rect?, cuts: List<Cut>? }
Job is Json { writes_null = true }

fn job(edit tx: Tx, remake: Remake) -> Job {
  Work { new_piece, first_piece, .. } = work_on(edit tx, remake)
  Job {
    remake: Flat(remake),
    piece: pieces.inspect(edit tx, new_piece),
    cut_to: sizing.target(new_piece, first_piece),
    place: remake.plan()?.place,
    cuts: remake.plan().map(plan => plan.cuts(new_piece.rect)),
  }
}

data Need { old_piece_id: Id<Pieces>, first_piece: Piece }

// What to replace, and what to match, if the panel needs a remake and doesn't have one.
fn need_of(edit tx: Tx, id: Id<Panels>) -> Need {
  panel = cabinets.get_panel(edit tx, id)
  if tx.one<Int>("select id from {access.remakes()} where panel_id = {id} and status = 'open'")
      is not none {
    fail error.conflict("That panel is already being remade.", code: "already_remaking")
  }

  fitted = pieces.get(edit tx, panel.piece_id)
  first_piece = first_piece_of(edit tx, id)
  if suitability.is_like(fitted, first_piece) and not pieces.inspect(edit tx, fitted).is_condemned {
    fail error.conflict("No defect has been marked in that panel.", code: "panel_is_sound")
  }

  Need { old_piece_id: fitted.id, first_piece }
}

data NewPlan is Json { kerf: Extent, open_sheet: Bool = false }

// The wood that a remake is to hold, with a place only if it's planned. The two kinds of remake
// differ in how this is chosen, by the next two functions. They're then reserved and saved alike.
data Reservation { piece: Piece, place: Rect? = none }

fn choose_from_shelf(
  shelf: [Piece],
  asked: NewPlan?,
  first_piece: Piece,
  patches: Patches,
) -> Reservation? {
  new = asked else return Reservation { piece: try replacement.pick(shelf, first_piece, patches) }
  Choice { piece, place } = try placement.choose(shelf, first_piece, patches, new.open_sheet)
  Reservation { piece, place }
}

fn choose_from_sides(
  sides: [Piece],
  plan: Plan?,
  first_piece: Piece,
  patches: Patches,
) -> Reservation? {
  old_place = plan?.place
    else return Reservation { piece: try replacement.pick(sides, first_piece, patches) }
  Choice { piece, place } = try placement.choose_side(sides, old_place, first_piece, patches)
  Reservation { piece, place }
}

fn start_remake(_: Worker, edit tx: Tx, id: Id<Panels>, _body: NoBody) -> Created<Job> {
  start(edit tx, id, none)
}

fn start_planned_remake(_: Worker, edit tx: Tx, id: Id<Panels>, new: NewPlan) -> Created<Job> {
  start(edit tx, id, new)
}

fn start(edit tx: Tx, id: Id<Panels>, asked: NewPlan?) -> Created<Job> {
  Need { old_piece_id, first_piece } = need_of(edit tx, id)
  shelf = shelved_like(edit tx, first_piece)
  patches = pieces.patches_for(edit tx, shelf)
  Reservation { piece, place } = choose_from_shelf(shelf, asked, first_piece, patches)
    else fail error.conflict("No offcut on the shelf will do.", code: "no_offcut")

  pieces.set_status(edit tx, piece.id, :reserved)
  sheet_id = place.map(_ => piece.sheet_id)  // That column says which sheet the place is on.
  remake = row.required(tx.execute_one<Remake>("""
    insert into {access.remakes()} (panel_id, status, old_piece_id, new_piece_id, kerf, open_sheet,
      sheet_id, x, y, length, width)
    values ({id}, 'open', {old_piece_id}, {piece.id}, {asked?.kerf}, {asked?.open_sheet else false},
      {sheet_id}, {place?.x}, {place?.y}, {place?.length}, {place?.width})
    returning *
    """))
  Created(job(edit tx, remake))
}

// This only saves reading pieces that `replacement.pick` and `placement.choose` would pass over.
fn shelved_like(edit tx: Tx, first_piece: Piece) -> List<Piece> {
  tx.all<Piece>("""
    select * from {pieces.rows()} as piece
    where status = 'shelved' and finish = {first_piece.wood.finish}
      and thickness = {first_piece.wood.thickness}
    """)
}

data Progress is Json { job: Flat<Job>, leftover: Inspected? }

// The reservation passes to one side, and the other goes on the shelf.
fn cut_for_remake(by: Worker, edit tx: Tx, id: Id<Remakes>, cut: Cut) -> Created<Progress> {
  Work { remake, new_piece, first_piece } = get_workable(edit tx, id)
  (first, second) = cuts.cut_up(edit tx, by, new_piece, cut)

  sides = [first, second].filter_map(side => side)
  patches = pieces.patches_for(edit tx, sides)
  Reservation { piece, place } = choose_from_sides(sides, remake.plan(), first_piece, patches)
    else fail error.conflict(
      "Neither side would be large enough for the panel. To record this cut, send it as \"cut\" to POST /remakes/{id.value}/cancel.",
      code: "too_small",
    )

  pieces.set_status(edit tx, piece.id, :reserved)

  // The database checks each update by itself, so the piece and the place have to move in one.
  moved = row.required(tx.execute_one<Remake>("""
    update {access.remakes()} set new_piece_id = {piece.id}, x = {place?.x}, y = {place?.y}
    where id = {id} returning *
    """))

  other = sides.first_where(side => side.id != piece.id)
  Created(Progress { job: Flat(job(edit tx, moved)), leftover: cuts.inspect_side(edit tx, other) })
}

// Fits the new piece. The old one goes on the shelf, where its sound parts can be sawn off.
fn finish_remake(_: Worker, edit tx: Tx, id: Id<Remakes>, _body: NoBody) -> Remake {
  Work { remake, new_piece, first_piece } = get_workable(edit tx, id)
  if not sizing.is_cut_to_size(new_piece, first_piece) {
    fail error.conflict("The reserved piece hasn't been cut to size.", code: "not_cut_to_size")
  }

  panel = cabinets.get_panel(edit tx, remake.panel_id)
  tx.save(access.panels(), panel, Panel { ..copy panel, piece_id: new_piece.id })
  pieces.set_status(edit tx, new_piece.id, :fitted)
  pieces.set_status(edit tx, remake.old_piece_id, :shelved)

  done = Remake { ..remake, status: :done }
  tx.save(access.remakes(), remake, done)
  done
}

// Gives up a remake, and puts its piece back on the shelf.
fn abandon(edit tx: Tx, remake: Remake, status: Status, spoiled_by: Id<Defects>? = none) -> Remake {
  closed = Remake { ..remake, status, spoiled_by }
  tx.save(access.remakes(), remake, closed)
  pieces.set_status(edit tx, remake.new_piece_id, :shelved)
  closed
}

data Cancellation { cut: Cut? }
Cancellation is Json { null_is_none = false }

// A cancel's reply is the remake, and also the cut's two sides if it came with one.
type Canceled = whole(Remake) | sawn(Sawn)
data Sawn is Json { remake: Flat<Remake>, sides: Flat<Children> }

Canceled is Reply {
  fn respond(take self) -> http.Response {
    match take self {
      :whole(remake) => Reply.respond(remake)
      :sawn(sawn) => Reply.respond(sawn)
    }
  }
}

// If the piece has been sawn, its cut is recorded in this same transaction, so nobody sees it on
// the shelf at its old size.
fn cancel_remake(
  by: Worker,
  edit tx: Tx,
  id: Id<Remakes>,
  body: Optional<Cancellation>,
) -> Canceled {
  open = get_open(edit tx, id)
  remake = abandon(edit tx, open, :canceled)
  cut = body.fields?.cut else return :whole(remake)
  sides = cuts.cut_shelved(edit tx, by, remake.new_piece_id, cut)
  :sawn(Sawn { remake: Flat(remake), sides: Flat(sides) })
}

// Ends the remakes that were counting on the wood in a defect's patch, which has condemned these
// pieces.
pub fn spoil(edit tx: Tx, defect_id: Id<Defects>, patch: Rect, condemned: [Piece]) {
  piece_ids = condemned.map(piece => piece.id)
  for remake in tx.all<Remake>(
    "select * from {access.remakes()} where status = 'open' and new_piece_id = any({piece_ids})"
  ) {
    if remake.plan() is some(plan) and not plan.place.overlaps(patch) { continue }
    _ = abandon(edit tx, remake, :spoiled, defect_id)
  }
}

pub fn spoiled_by(edit tx: Tx, defect_id: Id<Defects>) -> List<Remake> {
  tx.all<Remake>("select * from {access.remakes()} where spoiled_by = {defect_id} order by id")
}

// The open remakes that couldn't go on as they are if a sheet were corrected to this wood. It may
// be the sheet of the panel's first piece or of the reserved piece.
pub fn in_the_way(edit tx: Tx, sheet_id: Id<Sheets>, wood: Wood) -> List<Remake> {
  // With `select *`, Postgres would plan to look up each first_piece_id twice.
  open = tx.all<Remake>("""
    with on_sheet as (select id from {access.pieces()} where sheet_id = {sheet_id})
    select id, panel_id, status, old_piece_id, new_piece_id, spoiled_by, kerf, x, y, length, width
    from {with_first_piece_id()} as remake
    where status = 'open'
      and (new_piece_id in (select id from on_sheet) or first_piece_id in (select id from on_sheet))
    order by id
    """)

  open.filter(remake => {
    Work { new_piece, first_piece, .. } = work_on(edit tx, remake)
    not suitability.allows_correction(new_piece, remake.plan()?.place, first_piece, sheet_id, wood)
  })
}

data Filter is http.Query { status: Status? = none }

fn list_remakes(_: Worker, edit tx: Tx, filter: Filter, paging: Paging) -> Page<Remake> {
  var wanted = access.remakes()
  if filter.status is some(status) { wanted = wanted.where("status = {status}") }
  tx.page<Remake>(wanted, "id", paging.page())
}

fn show_remake(_: Worker, edit tx: Tx, id: Id<Remakes>) -> Job {
  remake = get(edit tx, id)
  job(edit tx, remake)
}
