// Works a shop at random, beside a plain model that's written from the spec and shares no code with
// the server. In the model, a piece is a list of square cells, and a cut deals them out.
import json
import random { Rng }
import server/scenarios { Reply }
import ./shop { admin }

data Cell { sheet: Int, x: Int, y: Int }
data Plan { kerf: Int, place: List<Cell> }
data Job { id: Int, panel: Int, piece: Int, cut_to: Text, plan: Plan? = none }
data Panel { cabinet: Int, piece: Int, first_piece: Board }  // That's kept even once it's cut up.
data Defect { id: Int, cells: List<Cell>, spoiled_jobs: List<Int> }

// A blade takes out `kerf` lines of cells, after the `first` lines and before the `second`.
data Stroke { is_x: Bool, first: Int, kerf: Int, second: Int }

data Board {
  cells: List<Cell>,
  finish: Text,
  thickness: Text,
  has_grain_along_x: Bool,
  history: List<Text> = [],  // a line for each cut that led to it
}

pub type Model {
  rng: Rng,
  cell_size: Int,   // in thousandths of a millimeter
  has_plans: Bool,  // whether any remakes are planned
  sheets: Int = 0,
  labels: Map<Int, Text> = Map(),  // by sheet id
  cabinets: List<Int> = [],
  boards: Map<Int, Board> = Map(),  // by piece id, until it's cut up
  defects: List<Defect> = [],
  panels: Map<Int, Panel> = Map(),
  discarded: Set<Int> = Set(),
  jobs: List<Job> = [],                      // the open remakes
  closed_jobs: Map<Int, Text> = Map(),       // how each of the others ended
  pub readonly outcomes: Set<Text> = Set(),  // so that a test can tell what it has reached
}

// A cell is anything from the least that can be measured to a twelfth of the largest sheet.
pub fn Model.new(seed: Int, has_plans: Bool) -> Model {
  Model { rng: random.new(seed), cell_size: [1, 1_000, 3_175, 8_333_333][seed % 4], has_plans }
}

fn Model.mm(self, cells: Int) -> Text {
  size = cells * @cell_size
  "{size / 1_000}.{(size % 1_000).zero_pad(3)}".without_trailing_zeros()
}

fn cells_in(sheet: Int, x: Int, y: Int, length: Int, width: Int) -> List<Cell> {
  List.filled_by(length * width, i => Cell { sheet, x: x + i % length, y: y + i / length })
}

fn lines_of(cells: [Cell], is_x: Bool) -> List<Int> {
  Set.of(cells.map(cell => if is_x { cell.x } else { cell.y })).keys().sorted()
}

fn Board.lines(self, is_x: Bool) -> List<Int> { lines_of(@cells, is_x) }
fn Model.rect(self, id: Int) -> Text { @outline(@board(id).cells) }

fn Model.outline(self, cells: [Cell]) -> Text {
  (xs, ys) = (lines_of(cells, true), lines_of(cells, false))
  "{@mm(xs.size)}x{@mm(ys.size)} at {@mm(xs[0])},{@mm(ys[0])}"
}

fn Board.has_any(self, cells: [Cell]) -> Bool { @cells.any(cell => cells.has(cell)) }

fn Board.covers(self, first_piece: Board) -> Bool {
  @finish == first_piece.finish
    and @thickness == first_piece.thickness
    and @lines(@has_grain_along_x).size >= first_piece.lines(first_piece.has_grain_along_x).size
    and @lines(not @has_grain_along_x).size
      >= first_piece.lines(not first_piece.has_grain_along_x).size
}

fn Board.is_like(self, other: Board) -> Bool { @covers(other) and other.covers(self) }
fn Board.sheet(self) -> Int { @cells[0].sheet }

fn Board.grain(self) -> Str {
  if @has_grain_along_x { "along_length" } else { "along_width" }
}

fn Board.wood(self) -> Text { "{@finish} {@thickness} {@grain()}" }

fn Model.board(self, id: Int) -> Board { @boards.get(id) else panic("it hasn't been cut up") }
fn Model.panel(self, id: Int) -> Panel { @panels.get(id) else panic("panels stay") }
fn Model.piece_of(self, panel: Int) -> Int { @panel(panel).piece }
fn Model.first_piece(self, panel: Int) -> Board { @panel(panel).first_piece }

fn Model.is_flawed(self, board: Board) -> Bool {
  @defects.any(defect => board.has_any(defect.cells))
}

fn Model.is_bad(self, id: Int) -> Bool { @is_flawed(@board(id)) }

fn Model.status(self, id: Int) -> Str {
  if @discarded.has(id) { return "discarded" }
  if @panels.values().any(panel => panel.piece == id) { return "fitted" }
  if @jobs.any(job => job.piece == id) { "reserved" } else { "shelved" }
}

fn Model.is_misfitted(self, panel: Int) -> Bool {
  not @board(@piece_of(panel)).is_like(@first_piece(panel))
}

fn Model.any_piece(edit self) -> Int { @boards.keys()[@rng.below(@boards.size)] }

fn Model.add_sheet(edit self) {
  @sheets += 1
  finish = if @rng.below(5) == 0 { "oak" } else { "birch" }
  thickness = if @rng.below(5) == 0 { "12" } else { "18" }
  has_grain_along_x = @rng.below(2) == 0
  grain = if has_grain_along_x { "along_length" } else { "along_width" }
  id = shop.new_sheet("S{@sheets}", @mm(12), @mm(9), finish, thickness, grain).int_at("piece_id")
  @labels[@sheets] = "S{@sheets}"
  @boards[id] = Board {
    cells: cells_in(@sheets, 0, 0, 12, 9),
    finish,
    thickness,
    has_grain_along_x,
  }
}

fn Model.any_stroke(edit self, id: Int) -> Stroke {
  is_x = @rng.below(2) == 0
  size = @board(id).lines(is_x).size
  first = @rng.below(size)
  kerf = min([1, 1, 2, 3][@rng.below(4)], size - first)
  Stroke { is_x, first, kerf, second: size - first - kerf }
}

fn Stroke.dimension(self) -> Str {
  if @is_x { "length" } else { "width" }
}

// What would lie on each side of the blade. A side may have no cells.
fn Model.sides(self, id: Int, stroke: Stroke) -> List<Board> {
  board = @board(id)
  lines = board.lines(stroke.is_x)
  sizes = [stroke.first, stroke.kerf, stroke.second].map(cells => @mm(cells)).join(" + ")
  [lines.first_items(stroke.first), lines.last_items(stroke.second)].map(kept => Board {
    ..copy board,
    cells: board.cells.filter(cell => kept.has(if stroke.is_x { cell.x } else { cell.y })),
    history: board.history + ["{id}: {@rect(id)}, {stroke.dimension()} {sizes}"],
  })
}

fn Model.cut(edit self) {
  id = @any_piece()
  stroke = @any_stroke(id)
  reply = shop.saw(id, stroke.dimension(), @mm(stroke.first), @mm(stroke.kerf), @mm(stroke.second))
  if @status(id) != "shelved" { return @expect_refusal(reply, "409 {@status(id)}") }
  if stroke.first + stroke.second == 0 { return @expect_refusal(reply, "422 leaves_nothing") }
  @shelve_sides(reply, id, stroke)
}

fn Model.shelve_sides(edit self, reply: Reply, id: Int, stroke: Stroke) {
  sides = @sides(id, stroke)
  @boards.retain((each, _) => each != id)
  for i, name in ["first", "second"] {
    if sides[i].cells.is_empty() {
      expect reply.json_at(name) == "null"
    } else {
      @add_side(reply, name, sides[i])
    }
  }
}

fn Model.add_side(edit self, reply: Reply, path: Str, take side: Board) {
  id = reply.int_at("{path}.id")
  expect not @boards.has(id)
  @boards[id] = side
  @expect_piece(reply, path, id)
}

fn Model.expect_piece(self, reply: Reply, path: Str, id: Int) {
  expect shop.rect(reply, "{path}.rect") == @rect(id)
  expect shop.wood(reply, "{path}.wood") == @board(id).wood()
  expect reply.text_at("{path}.status") == @status(id)
  expect reply.json_at("{path}.is_condemned") == "{@is_bad(id)}"
}

fn Model.expect_refusal(edit self, reply: Reply, wanted: Str) {
  expect shop.refusal(reply) == wanted
  @outcomes.add(wanted)
}

fn Model.fit(edit self) {
  (id, cabinet) = (@any_piece(), @cabinets[@rng.below(@cabinets.size)])
  if @board(id).cells.size > 40 { return }  // Large panels would leave nothing to remake them from.
  reply = shop.new_panel(cabinet, "panel {@panels.size}", id)
  if @status(id) != "shelved" { return @expect_refusal(reply, "409 {@status(id)}") }
  if @is_bad(id) { return @expect_refusal(reply, "409 condemned") }
  @panels[reply.int_at("id")] = Panel { cabinet, piece: id, first_piece: @board(id) }
}

fn Model.discard(edit self) {
  id = @any_piece()
  reply = admin().post("/pieces/{id}/discard", "")
  if @status(id) != "shelved" { return @expect_refusal(reply, "409 {@status(id)}") }
  expect reply.status() == 204
  _ = @discarded.add(id)
}

fn ids(reply: Reply, path: Str) -> List<Int> {
  List.filled_by(reply.int_at("{path}.size"), i => reply.int_at("{path}.{i}.id"))
}

fn Model.mark(edit self) {
  // Half of the defects are aimed at a piece that somebody depends on.
  used = @panels.values().map(panel => panel.piece) + @jobs.map(job => job.piece)
  id = if not used.is_empty() and @rng.below(2) == 0 {
    used[@rng.below(used.size)]
  } else {
    @any_piece()
  }

  cells = copy @board(id).cells
  Cell { sheet, x, y } = cells[@rng.below(cells.size)]
  (length, width) = (min(1 + @rng.below(5), 12 - x), min(1 + @rng.below(4), 9 - y))
  patch = cells_in(sheet, x, y, length, width)
  report = shop.mark(sheet, @mm(x), @mm(y), @mm(length), @mm(width))

  var spoiled_jobs = List<Int>()
  for job in @jobs.filter(job => @board(job.piece).has_any(patch)) {
    if job.plan is some(plan) and not plan.place.any(cell => patch.has(cell)) {
      @outcomes.add("a defect beside the place")
    } else {
      if job.plan is not none { @outcomes.add("a defect in the place") }
      spoiled_jobs.push(job.id)
      @close(job.id, "spoiled")
    }
  }

  defect = Defect { id: report.int_at("defect.id"), cells: patch, spoiled_jobs }
  @expect_report(report, defect)
  @defects.push(defect)
  for job in @jobs.filter(job => @board(job.piece).has_any(patch)) {
    @expect_job(admin().get("/remakes/{job.id}"), job)
  }
}

fn Model.expect_report(edit self, report: Reply, defect: Defect) {
  hit = @boards.keys().filter(id => @board(id).has_any(defect.cells)).sorted()
  panels = @panels.keys().filter(panel => hit.has(@piece_of(panel)))
  cabinets = @cabinets.filter(id => panels.any(panel => @panel(panel).cabinet == id))
  offcuts = hit.filter(id => @status(id) == "shelved")

  expect ids(report, "panels") == panels
  expect ids(report, "cabinets") == cabinets
  expect report.json_at("offcut_ids") == json.encode(offcuts)
  expect ids(report, "spoiled_remakes") == defect.spoiled_jobs
  if cabinets.size > 1 { @outcomes.add("several cabinets") }
}

fn Model.remake(edit self) {
  if @panels.is_empty() { return }
  panel = @panels.keys()[@rng.below(@panels.size)]
  is_planned = @has_plans and @rng.below(4) > 0
  (kerf, open_sheet) = if is_planned { (1 + @rng.below(3), @rng.below(2) == 0) } else { (0, false) }
  reply = if is_planned { shop.plan(panel, @mm(kerf), open_sheet) } else { shop.remake(panel) }
  if @jobs.any(job => job.panel == panel) { return @expect_refusal(reply, "409 already_remaking") }
  if not @is_bad(@piece_of(panel)) and not @is_misfitted(panel) {
    return @expect_refusal(reply, "409 panel_is_sound")
  }

  if is_planned { return @plan(reply, panel, kerf, open_sheet) }

  usable = @boards.keys().filter(id => {
    @status(id) == "shelved"
      and not @board(id).history.is_empty()
      and not @is_bad(id)
      and @board(id).covers(@first_piece(panel))
  })

  piece = usable.min_by(id => (@board(id).cells.size, id))
    else return @expect_refusal(reply, "409 no_offcut")
  expect reply.int_at("piece.id") == piece
  if usable.count(id => @board(id).cells.size == @board(piece).cells.size) > 1 {
    @outcomes.add("a tie")
  }

  job = Job { id: reply.int_at("id"), panel, piece, cut_to: @cut_to(piece, panel) }
  @jobs.push(job)
  @expect_job(reply, job)
}

fn Model.plan(edit self, reply: Reply, panel: Int, kerf: Int, open_sheet: Bool) {
  shelf = @boards.keys().sorted().filter(id => {
    @status(id) == "shelved" and (open_sheet or not @board(id).history.is_empty())
  })

  (at, place) =
    @choose(shelf.map(id => @board(id)), panel) else return @expect_refusal(reply, "409 no_offcut")
  (piece, plan) = (shelf[at], Plan { kerf, place })
  job = Job { id: reply.int_at("id"), panel, piece, cut_to: @cut_to(piece, panel), plan }
  @outcomes.add("planned on a {@group(@board(job.piece))}")
  @jobs.push(job)
  @expect_job(reply, job)
}

fn Model.group(self, board: Board) -> Str {
  if board.history.is_empty() { return "whole sheet" }
  if @is_flawed(board) { "condemned offcut" } else { "sound offcut" }
}

// Which of these boards a plan takes, and the place on it. They're listed oldest first.
fn Model.choose(self, boards: [Board], panel: Int) -> (Int, List<Cell>)? {
  smallest_first = List.filled_by(boards.size, i => i).sorted_by(i => boards[i].cells.size)
  for group in ["sound offcut", "condemned offcut", "whole sheet"] {
    for i in smallest_first {
      if @group(boards[i]) == group and @room(boards[i], panel) is some(place) { return (i, place) }
    }
  }

  none
}

// Lays the panel on each cell of the board in turn, until it's all on good wood.
fn Model.room(self, board: Board, panel: Int) -> List<Cell>? {
  first_piece = @first_piece(panel)
  if not board.covers(first_piece) { return none }

  good = Set.of(board.cells).difference(Set.of(@defects.flat_map(defect => defect.cells)))
  is_turned = board.has_grain_along_x != first_piece.has_grain_along_x
  (length, width) = (first_piece.lines(not is_turned).size, first_piece.lines(is_turned).size)
  board.cells
    .sorted_by(cell => (cell.x, cell.y))
    .map(corner => cells_in(corner.sheet, corner.x, corner.y, length, width))
    .first_where(place => place.all(cell => good.has(cell)))
}

// Takes off the lines of cells on each side of the place in turn.
fn Model.planned_strokes(self, job: Job, plan: Plan) -> List<Stroke> {
  var strokes = List<Stroke>()
  for is_x in [false, true] {
    wanted = lines_of(plan.place, is_x)
    var left = @board(job.piece).lines(is_x)
    for is_near in [true, false] {
      beside = left.filter(line => not wanted.has(line) and (line < wanted[0]) == is_near)
      if beside.is_empty() { continue }

      blade = if is_near { beside.last_items(plan.kerf) } else { beside.first_items(plan.kerf) }
      first = left.count(line => line < blade[0])
      strokes.push(Stroke { is_x, first, kerf: blade.size, second: left.size - first - blade.size })
      left.retain(line => not beside.has(line))
    }
  }

  strokes
}

fn Model.expect_job(self, reply: Reply, job: Job) {
  expect reply.int_at("piece.id") == job.piece
  @expect_piece(reply, "piece", job.piece)
  expect shop.cut_to(reply) == job.cut_to  // what the operator was told at the start
  plan = job.plan else {
    expect reply.json_at("place") == "null" and reply.json_at("cuts") == "null"
    return
  }

  expect shop.rect(reply, "place") == @outline(plan.place)
  expect shop.cuts(reply) == @planned_strokes(job, plan).map(stroke => {
    "{stroke.dimension()} {@mm(stroke.first)}/{@mm(stroke.kerf)}/{@mm(stroke.second)}"
  })
}

// How many lines of a piece the panel takes, with their grains in line.
fn Model.needed(self, piece: Int, panel: Int, is_x: Bool) -> Int {
  (board, first_piece) = (@board(piece), @first_piece(panel))
  first_piece.lines(is_x == (board.has_grain_along_x == first_piece.has_grain_along_x)).size
}

fn Model.cut_to(self, piece: Int, panel: Int) -> Text {
  [true, false].map(is_x => @mm(@needed(piece, panel, is_x))).join("x")
}

fn Model.close(edit self, job_id: Int, status: Str) {
  if @jobs.any(job => job.id == job_id and not @can_finish(job)) {
    @outcomes.add("{status} with the wrong wood")
  }

  @jobs.retain(job => job.id != job_id)
  @closed_jobs[job_id] = status
  @outcomes.add(status)
}

// Mostly takes a remake one step on, and sometimes saws at random, hurries or gives up.
fn Model.work(edit self) {
  if @jobs.is_empty() { return }
  job = @jobs[@rng.below(@jobs.size)]
  match @rng.below(10) {
    0 => if @rng.below(3) > 0 {
      @cancel(job)
    } else {
      @cancel_with_cut(job, @any_stroke(job.piece))
    }
    1 => @finish(job)
    2..=3 => @cut_for(job, @any_stroke(job.piece))
    else => if @useful_stroke(job) is some(stroke) { @cut_for(job, stroke) } else { @finish(job) }
  }
}

// A cut that leaves one side, the near or the far, just as the panel needs it, or a plan's next.
fn Model.useful_stroke(edit self, job: Job) -> Stroke? {
  if job.plan is some(plan) { return @planned_strokes(job, plan).first() }

  for is_x in [true, false] {
    needed = @needed(job.piece, job.panel, is_x)
    spare = @board(job.piece).lines(is_x).size - needed
    if spare <= 0 { continue }

    kerf = min(1 + @rng.below(2), spare)
    (first, second) = if @rng.below(2) == 0 {
      (needed, spare - kerf)
    } else {
      (spare - kerf, needed)
    }

    return Stroke { is_x, first, kerf, second }
  }

  none
}

fn Model.cut_for(edit self, job: Job, stroke: Stroke) {
  reply = shop.saw_for(
    job.id,
    stroke.dimension(),
    @mm(stroke.first),
    @mm(stroke.kerf),
    @mm(stroke.second),
  )
  if not @can_finish(job) { return @refuse_cut(reply, "409 wrong_wood", job, stroke) }
  if stroke.first + stroke.second == 0 { return @expect_refusal(reply, "422 leaves_nothing") }

  sides = @sides(job.piece, stroke)
  var moved = copy job
  kept = @side_kept(edit moved, sides) else return @refuse_cut(reply, "409 too_small", job, stroke)
  moved.piece = reply.int_at("piece.id")

  @boards.retain((each, _) => each != job.piece)
  @jobs = @jobs.map(each => if each.id == job.id { copy moved } else { copy each })
  @add_side(reply, "piece", sides[kept])
  @expect_job(reply, moved)
  if sides[1 - kept].cells.is_empty() {
    expect not reply.contains("leftover")
  } else {
    @add_side(reply, "leftover", sides[1 - kept])
  }
}

// Half of the time the saw has already run, so the wood is in two whatever the server said.
fn Model.refuse_cut(edit self, reply: Reply, wanted: Str, job: Job, stroke: Stroke) {
  @expect_refusal(reply, wanted)
  if @rng.below(2) == 0 {
    @cancel_with_cut(job, stroke)
    @outcomes.add("sawn despite {wanted}")
  }
}

// Which side stays reserved. If the job needs a new place, this gives it one.
fn Model.side_kept(edit self, edit job: Job, sides: [Board]) -> Int? {
  edit plan = job.plan else {
    usable = [0, 1].filter(i => sides[i].covers(@first_piece(job.panel)))
    kept = try usable.min_by(i => (sides[i].cells.size, i))
    @outcomes.add("kept the {["near", "far"][kept]} side of {usable.size}")
    return kept
  }

  if sides.find_where(side => plan.place.all(cell => side.cells.has(cell))) is some(holder) {
    @outcomes.add("kept the place on the {["near", "far"][holder]} side")
    return holder
  }

  (kept, place) = @choose(sides, job.panel) else {
    @outcomes.add("no room for a new place")
    return none
  }

  @outcomes.add("a new place")
  plan.place = place
  kept
}

fn Model.finish(edit self, job: Job) {
  reply = shop.finish(job.id)
  if not @can_finish(job) { return @expect_refusal(reply, "409 wrong_wood") }
  if @board(job.piece).cells.size > @first_piece(job.panel).cells.size {
    return @expect_refusal(reply, "409 not_cut_to_size")
  }

  expect reply.status() == 200 and not @is_bad(job.piece)
  if job.plan is some(plan) {
    expect @rect(job.piece) == @outline(plan.place)
    @outcomes.add("done to a plan")
  }

  if @is_misfitted(job.panel) {
    @outcomes.add(
      "replaced {if @is_bad(@piece_of(job.panel)) { "flawed" } else { "sound" }} wrong wood"
    )
  }

  @panels[job.panel] = Panel { ..copy @panel(job.panel), piece: job.piece }
  expect not @is_misfitted(job.panel)
  @close(job.id, "done")
}

fn Model.cancel(edit self, job: Job) {
  expect shop.cancel(job.id).status() == 200
  @close(job.id, "canceled")
}

fn Model.cancel_with_cut(edit self, job: Job, stroke: Stroke) {
  (first, kerf, second) = (@mm(stroke.first), @mm(stroke.kerf), @mm(stroke.second))
  reply = shop.cancel_with_cut(job.id, stroke.dimension(), first, kerf, second)
  if stroke.first + stroke.second == 0 { return @expect_refusal(reply, "422 leaves_nothing") }

  expect reply.status() == 200 and shop.status_of(job.piece) == "cut_up"
  @close(job.id, "canceled")
  @shelve_sides(reply, job.piece, stroke)
}

// Somebody hasn't heard that a remake has ended, though its piece may be another's by now.
fn Model.work_too_late(edit self) {
  if @closed_jobs.is_empty() { return }
  id = @closed_jobs.keys()[@rng.below(@closed_jobs.size)]
  reply = match @rng.below(4) {
    0 => shop.finish(id)
    1 => shop.cancel(id)
    2 => shop.cancel_with_cut(id, "length", @mm(1), @mm(1), @mm(1))
    else => shop.saw_for(id, "length", @mm(1), @mm(1), @mm(1))
  }

  @expect_refusal(reply, "409 remake_closed")
}

// Changes some of what a sheet says. Mostly it's one that a remake depends on, or has been made
// from.
fn Model.correct(edit self) {
  used = @jobs.flat_map(job => @boards_of(job))
  replacements = @panels.values()
    .filter(panel => @board(panel.piece).sheet() != panel.first_piece.sheet())
    .map(panel => @board(panel.piece))
  aims = used + replacements
  target = if not aims.is_empty() and @rng.below(4) > 0 {
    aims[@rng.below(aims.size)]
  } else {
    @board(@any_piece())
  }

  var fixed = copy target
  sheet = fixed.sheet()
  var label = copy @labels.get(sheet) else panic("sheets stay")

  var fields = List<Text>()
  if @rng.below(4) == 0 {
    label = ["A", "B", "C"][@rng.below(3)]
    fields.push("\"label\": \"{label}\"")
  }

  if @rng.below(4) == 0 {
    fixed.finish = if @rng.below(5) == 0 { "oak" } else { "birch" }
    fields.push("\"finish\": \" {fixed.finish.upper_ascii()}\"")
  }

  if @rng.below(4) == 0 {
    fixed.thickness = if @rng.below(5) == 0 { "12" } else { "18" }
    fields.push("\"thickness\": {fixed.thickness}")
  }

  if @rng.below(2) == 0 {
    fixed.has_grain_along_x = not fixed.has_grain_along_x
    fields.push("\"grain\": \"{fixed.grain()}\"")
  }

  reply = shop.correct(sheet, "\{{fields.join(", ")}}")
  if @labels.any((other, taken) => other != sheet and taken == label) {
    return @expect_refusal(reply, "409 label_taken")
  }

  @set_wood(fixed)
  affected = @jobs.filter(job => @boards_of(job).any(board => board.sheet() == sheet))
  is_unsuited = affected.any(job => not @can_finish(job))
  if is_unsuited or affected.any(job => @cut_to(job.piece, job.panel) != job.cut_to) {
    if not is_unsuited { @outcomes.add("only cut_to in the way") }
    @set_wood(target)
    return @expect_refusal(reply, "409 remake_in_the_way")
  }

  expect reply.status() == 200 and reply.text_at("label") == label
  @labels[sheet] = label
  if used.has(target) and target != fixed { @outcomes.add("new wood under a remake") }
  for job in @jobs { @expect_job(admin().get("/remakes/{job.id}"), job) }
}

// The two whose sheets a job depends on.
fn Model.boards_of(self, job: Job) -> List<Board> { [@board(job.piece), @first_piece(job.panel)] }

// Changes one of those sheets in the database, whatever that does to its remakes.
fn Model.change_by_hand(edit self) {
  if @jobs.is_empty() { return }
  used = @jobs.flat_map(job => @boards_of(job))
  var changed = copy used[@rng.below(used.size)]
  match @rng.below(3) {
    0 => changed.finish = if changed.finish == "oak" { "birch" } else { "oak" }
    1 => changed.thickness = if changed.thickness == "12" { "18" } else { "12" }
    else => changed.has_grain_along_x = not changed.has_grain_along_x
  }

  shop.change_by_hand(changed.sheet(), changed.finish, changed.thickness, changed.grain())
  @set_wood(changed)
  @jobs = @jobs.map(job => Job { ..copy job, cut_to: @cut_to(job.piece, job.panel) })
  for job in @jobs { @expect_job(admin().get("/remakes/{job.id}"), job) }
}

// Gives this board's wood to all that has come from its sheet.
fn Model.set_wood(edit self, sample: Board) {
  for id in @boards.keys() { @boards[id] = @board(id).with_wood_of(sample) }
  for id in @panels.keys() {
    @panels[id] = Panel { ..copy @panel(id), first_piece: @first_piece(id).with_wood_of(sample) }
  }
}

fn Board.with_wood_of(self, sample: Board) -> Board {
  if @sheet() != sample.sheet() { return self }
  Board { ..copy sample, cells: @cells, history: @history }
}

// Whether the panel could be sawn from the job's piece, or is just what its place would make.
fn Model.can_finish(self, job: Job) -> Bool {
  (board, first_piece) = (@board(job.piece), @first_piece(job.panel))
  plan = job.plan else return board.covers(first_piece)
  Board { ..copy board, cells: plan.place }.is_like(first_piece)
}

fn Model.expect_ancestry(self, id: Int) {
  reply = admin().get("/pieces/{id}/ancestry")
  history = List.filled_by(reply.int_at("ancestors.size"), i => {
    at = "ancestors.{i}"
    sizes = ["first", "kerf", "second"]
      .map(name => reply.json_at("{at}.cut.{name}").without_trailing_zeros())
      .join(" + ")
    dimension = reply.text_at("{at}.cut.dimension")
    "{reply.int_at("{at}.id")}: {shop.rect(reply, "{at}.rect")}, {dimension} {sizes}"
  })

  expect history == @board(id).history
  expect @labels.get(@board(id).sheet()) == reply.text_at("sheet.label")
  expect shop.wood(reply, "sheet") == @board(id).wood()
  @expect_piece(reply, "piece", id)
}

pub fn Model.run(
  edit self,
  steps: Int,
  has_corrections: Bool = false,
  has_hand_changes: Bool = false,
) {
  @cabinets = ["Galaga", "Joust", "Tron"].map(name => shop.new_cabinet(name))
  for step in 0..steps {
    if step % 25 == 0 { @add_sheet() }
    if has_corrections and @rng.below(6) == 0 { @correct() }
    if has_hand_changes and @rng.below(12) == 0 { @change_by_hand() }
    match @rng.below(24) {
      0..=6 => @cut()
      7..=10 => @fit()
      11..=12 => @mark()
      13..=17 => @remake()
      18..=21 => @work()
      22 => @discard()
      else => @work_too_late()
    }
  }

  for id, panel in @panels {
    expect admin().get("/panels/{id}").int_at("piece_id") == panel.piece
  }

  for id, status in @closed_jobs {
    reply = admin().get("/remakes/{id}")
    expect reply.text_at("status") == status
    expect reply.json_at("place") == "null" and reply.json_at("cuts") == "null"
  }

  for job in @jobs { @expect_job(admin().get("/remakes/{job.id}"), job) }
  for id in @boards.keys() { @expect_ancestry(id) }
  for defect in copy @defects { @expect_report(admin().get("/defects/{defect.id}"), defect) }
}
