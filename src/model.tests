// Works a shop at random, beside a plain model that's written from the spec and shares no code with
// the server. In the model, a piece is a list of square millimeters, and a cut deals them out.
import random { Rng }
import server/scenarios { Reply }
import ./shop { admin }

data Cell { sheet: Int, x: Int, y: Int }
data Board { cells: List<Cell>, finish: Text, has_grain_along_x: Bool, is_offcut: Bool }
data Job { id: Int, panel: Int, piece: Int }

pub type Model {
  rng: Rng,
  sheets: Int = 0,
  boards: Map<Int, Board> = Map(),  // by piece id, until it's cut up
  bad_cells: Set<Cell> = Set(),
  panels: Map<Int, Int> = Map(),  // each one's piece
  jobs: List<Job> = [],
  pub readonly outcomes: Set<Text> = Set(),  // so that a test can tell what it has reached
}

pub fn Model.new(seed: Int) -> Model { Model { rng: random.new(seed) } }

fn cells_in(sheet: Int, x: Int, y: Int, length: Int, width: Int) -> List<Cell> {
  List.filled_by(length * width, i => Cell { sheet, x: x + i % length, y: y + i / length })
}

fn Board.lines(self, is_x: Bool) -> List<Int> {
  Set.of(@cells.map(cell => if is_x { cell.x } else { cell.y })).keys().sorted()
}

fn Board.place(self) -> Text {
  (xs, ys) = (@lines(true), @lines(false))
  "{xs.size}x{ys.size} at {xs[0]},{ys[0]}"
}

fn Board.covers(self, panel: Board) -> Bool {
  @finish == panel.finish
    and @lines(@has_grain_along_x).size >= panel.lines(panel.has_grain_along_x).size
    and @lines(not @has_grain_along_x).size >= panel.lines(not panel.has_grain_along_x).size
}

fn Model.board(self, id: Int) -> Board { @boards.get(id) else panic("it hasn't been cut up") }
fn Model.piece_of(self, panel: Int) -> Int { @panels.get(panel) else panic("panels stay") }
fn Model.is_bad(self, id: Int) -> Bool { @board(id).cells.any(cell => @bad_cells.has(cell)) }

fn Model.status(self, id: Int) -> Str {
  if @panels.values().has(id) { return "fitted" }
  if @jobs.any(job => job.piece == id) { "reserved" } else { "shelved" }
}

fn Model.any_piece(edit self) -> Int { @boards.keys()[@rng.below(@boards.size)] }

fn Model.add_sheet(edit self) {
  @sheets += 1
  finish = if @rng.below(4) == 0 { "oak" } else { "birch" }
  has_grain_along_x = @rng.below(2) == 0
  grain = if has_grain_along_x { "along_length" } else { "along_width" }
  id = shop.new_sheet("S{@sheets}", "12", "9", finish, grain: grain).int_at("piece_id")
  cells = cells_in(@sheets, 0, 0, 12, 9)
  @boards[id] = Board { cells, finish, has_grain_along_x, is_offcut: false }
}

// What lies on each side of a blade that takes out one line of cells.
fn Board.sides(self, is_x: Bool, line: Int) -> List<Board> {
  [-1, 1].map(side => Board {
    ..copy self,
    cells: @cells.filter(cell => (if is_x { cell.x - line } else { cell.y - line }).sign() == side),
    is_offcut: true,
  })
}

fn Model.cut(edit self) {
  (id, is_x) = (@any_piece(), @rng.below(2) == 0)
  lines = @board(id).lines(is_x)
  at = @rng.below(lines.size)
  dimension = if is_x { "length" } else { "width" }
  reply = shop.saw(id, dimension, "{at}", "1", "{lines.size - at - 1}")
  if @status(id) != "shelved" { return @expect_refusal(reply, "409 {@status(id)}") }
  if lines.size == 1 { return @expect_refusal(reply, "422 leaves_nothing") }

  for i, side in @board(id).sides(is_x, lines[at]) {
    if not side.cells.is_empty() { @boards[reply.int_at("{["first", "second"][i]}.id")] = side }
  }

  @boards.retain((each, _) => each != id)
}

fn Model.expect_refusal(edit self, reply: Reply, wanted: Str) {
  expect shop.refusal(reply) == wanted
  @outcomes.add(wanted)
}

fn Model.fit(edit self, cabinet: Int) {
  id = @any_piece()
  if @board(id).cells.size > 40 { return }  // Large panels would leave nothing to remake them from.
  reply = shop.new_panel(cabinet, "panel {@panels.size}", id)
  if @status(id) != "shelved" { return @expect_refusal(reply, "409 {@status(id)}") }
  if @is_bad(id) { return @expect_refusal(reply, "409 condemned") }
  @panels[reply.int_at("id")] = id
}

fn ids(reply: Reply, path: Str) -> List<Int> {
  List.filled_by(reply.int_at("{path}.size"), i => reply.int_at("{path}.{i}.id"))
}

fn Model.mark(edit self) {
  // Half of the defects are aimed at a piece that somebody depends on.
  used = @panels.values() + @jobs.map(job => job.piece)
  id = if not used.is_empty() and @rng.below(2) == 0 {
    used[@rng.below(used.size)]
  } else {
    @any_piece()
  }

  cells = copy @board(id).cells
  Cell { sheet, x, y } = cells[@rng.below(cells.size)]
  (length, width) = (min(1 + @rng.below(3), 12 - x), min(1 + @rng.below(3), 9 - y))
  patch = cells_in(sheet, x, y, length, width)
  hit = @boards.filter_map((each, board) => if board.cells.any(cell => patch.has(cell)) {
    each
  } else {
    none
  })

  report = shop.mark(sheet, "{x}", "{y}", "{length}", "{width}")
  expect ids(report, "panels") == @panels.keys().filter(panel => hit.has(@piece_of(panel)))
  spoiled = @jobs.filter(job => hit.has(job.piece)).map(job => job.id)
  expect ids(report, "spoiled_remakes") == spoiled
  if not spoiled.is_empty() { @outcomes.add("spoiled") }
  @jobs.retain(job => not spoiled.has(job.id))
  @bad_cells.extend(patch)
}

fn Model.remake(edit self) {
  if @panels.is_empty() { return }
  panel = @panels.keys()[@rng.below(@panels.size)]
  reply = shop.remake(panel)
  if not @is_bad(@piece_of(panel)) { return @expect_refusal(reply, "409 panel_is_sound") }
  if @jobs.any(job => job.panel == panel) { return @expect_refusal(reply, "409 already_remaking") }

  usable = @boards.keys().filter(id => {
    @status(id) == "shelved"
      and @board(id).is_offcut
      and not @is_bad(id)
      and @board(id).covers(@board(@piece_of(panel)))
  })

  piece = usable.min_by(id => (@board(id).cells.size, id))
    else return @expect_refusal(reply, "409 no_offcut")
  expect reply.int_at("piece.id") == piece
  @jobs.push(Job { id: reply.int_at("id"), panel, piece })
}

// Takes the oldest remake one step on: a cut if its piece is too large, or else the fitting.
fn Model.work(edit self) {
  job = copy (@jobs.first() else return)
  (board, panel) = (copy @board(job.piece), copy @board(@piece_of(job.panel)))
  for is_x in [true, false] {
    lines = board.lines(is_x)
    needed = panel.lines(is_x == (board.has_grain_along_x == panel.has_grain_along_x)).size
    if lines.size == needed { continue }

    dimension = if is_x { "length" } else { "width" }
    reply = shop.saw_for(job.id, dimension, "{needed}", "1", "{lines.size - needed - 1}")
    sides = board.sides(is_x, lines[needed])
    @boards.retain((each, _) => each != job.piece)
    @jobs[0].piece = reply.int_at("piece.id")
    @boards[reply.int_at("piece.id")] = sides[0]
    if not sides[1].cells.is_empty() { @boards[reply.int_at("leftover.id")] = sides[1] }
    return
  }

  expect admin().post("/remakes/{job.id}/finish", "").status() == 200
  @panels[job.panel] = job.piece
  _ = @jobs.remove(0)
  @outcomes.add("done")
}

pub fn Model.run(edit self, steps: Int) {
  cabinet = shop.new_cabinet("Galaga")
  for step in 0..steps {
    if step % 25 == 0 { @add_sheet() }
    match @rng.below(20) {
      0..=6 => @cut()
      7..=10 => @fit(cabinet)
      11..=12 => @mark()
      13..=17 => @remake()
      else => @work()
    }
  }

  for id, board in @boards {
    piece = admin().get("/pieces/{id}")
    expect shop.place(piece) == board.place()
    expect piece.text_at("status") == @status(id)
    expect piece.json_at("is_condemned") == "{@is_bad(id)}"
  }
}
