// Two people reach for one offcut at once. What they're told, and what the shop is left with, has
// to be just as if one of them had gone first.
import keys { KeyChecks }
import tasks
import server/scenarios { Reply }
import server/test_db
import ./main { with_server }
import ./shop { admin, new_bad_panel, new_offcut }

with scenarios
with Keys, KeyChecks = shop.test_keys()

type Act =
  | saw
  | fit
  | discard
  | mark
  | mark_far_end
  | remake
  | plan
  | plan_first_panel
  | saw_for_remake
  | finish
  | cancel
  | cancel_with_cut
  | correct_offcut
  | correct_panel
  | turn_offcut
  | relabel
  | relabel_another
  | add_sheet

// The offcut is piece 2, on sheet 1. It would do for either panel, and the first one's remake has
// reserved it, if that's to be acted on.
fn set_up(acts: [Act], is_planned: Bool) {
  length = if acts.has(:finish) { 600 } else { 700 }
  _ = new_offcut("A", length, if acts.has(:turn_offcut) { 700 } else { 400 })
  for name in ["Galaga", "Joust"] { _ = new_bad_panel(name) }
  if acts.any(act => act is :saw_for_remake | :finish | :cancel | :cancel_with_cut) {
    _ = if is_planned { shop.plan(1) } else { shop.remake(1) }
  }
}

fn Act.send(self) -> Text {
  reply = match self {
    :saw => shop.saw(2, "length", "97", "3", "600")
    :fit => shop.new_panel(1, "back", 2)
    :discard => admin().post("/pieces/2/discard", "")
    :mark => shop.mark(1, "90", "0", "20")     // across the line of the cut
    :mark_far_end => shop.mark(1, "690", "0")  // beside a plan's place, until that cut moves it
    :remake => shop.remake(2)
    :plan => shop.plan(2)
    :plan_first_panel => shop.plan(1)
    :saw_for_remake => shop.saw_for(1, "length", "97", "3", "600")
    :finish => shop.finish(1)
    :cancel => shop.cancel(1)
    :cancel_with_cut => shop.cancel_with_cut(1, "length", "97", "3", "600")
    :correct_offcut => shop.correct(1, `{"finish": "oak"}`)
    :correct_panel => shop.correct(3, `{"grain": "along_width"}`)  // the second panel's sheet
    :turn_offcut => shop.correct(1, `{"grain": "along_width"}`)    // It's square, so it still does.
    :relabel => shop.correct(1, `{"label": "B"}`)
    :relabel_another => shop.correct(2, `{"label": "B"}`)
    :add_sheet => shop.new_sheet("B")
  }

  if reply.status() >= 400 { return shop.refusal(reply) }
  if self is not :mark | :mark_far_end { return "{reply.status()}" }
  ["panels", "offcut_ids", "spoiled_remakes"]
    .map(list => "{reply.int_at("{list}.size")} {list}")
    .join(", ")
}

// This has no ids of new rows, since a transaction that's run again skips some.
data Outcome { replies: List<Text>, pieces: List<List<Text?>> }

fn outcome(acts: [Act], is_planned: Bool, send_both: fn() -> List<Text>) -> Outcome {
  var seen = Outcome { replies: [], pieces: [] }
  with_server(() => {
    set_up(acts, is_planned)
    seen.replies = send_both()
    seen.pieces = test_db.rows("""
      select sheet.label, piece.x, piece.length, piece.status, panel.name, remake.panel_id,
        remake.status, remake.x, sheet.finish, sheet.grain
      from piece
        join sheet on sheet.id = piece.sheet_id
        left join panel on panel.piece_id = piece.id
        left join remake on remake.new_piece_id = piece.id
      order by 1, 2, 3, 4, 5, 6, 7, 8
      """)
  })

  seen
}

const rivals: List<(Act, Act)> = [
  (:remake, :saw),
  (:remake, :fit),
  (:remake, :discard),
  (:remake, :mark),
  (:remake, :remake),
  (:mark, :saw),
  (:mark, :fit),
  (:mark, :discard),
  (:discard, :saw),
  (:discard, :fit),
  (:finish, :finish),
  (:finish, :cancel),
  (:finish, :mark),
  (:cancel, :mark),
  (:cancel, :remake),
  (:saw_for_remake, :saw_for_remake),
  (:saw_for_remake, :cancel),
  (:saw_for_remake, :mark),
]

const planned_rivals: List<(Act, Act)> = [
  (:plan, :plan),
  (:plan, :remake),
  (:plan_first_panel, :plan),
  (:plan_first_panel, :remake),
  (:plan, :saw),
  (:plan, :fit),
  (:plan, :discard),
  (:plan, :mark),
  (:cancel, :plan),
  (:finish, :mark),
  (:saw_for_remake, :saw_for_remake),
  (:saw_for_remake, :mark_far_end),
]

const correction_rivals: List<(Act, Act)> = [
  (:correct_offcut, :remake),
  (:correct_offcut, :plan),
  (:correct_panel, :remake),
  (:correct_panel, :plan),
  (:turn_offcut, :remake),
  (:correct_offcut, :cancel),
  (:correct_offcut, :finish),
  (:relabel, :relabel_another),
  (:relabel, :add_sheet),
]

const canceled_cut_rivals: List<Act> = [:remake, :plan, :mark, :saw, :saw_for_remake, :cancel]

fn race(acts: [Act], is_planned: Bool) {
  in_order = outcome(acts, is_planned, () => acts.map(act => act.send()))
  reversed = outcome(acts, is_planned, () => acts.reversed().map(act => act.send()).reversed())
  at_once = outcome(acts, is_planned, () => {
    simulate(only: [], () => tasks.map_index(2, i => acts[i].send()))
  })

  expect at_once == in_order or at_once == reversed
  expect in_order != reversed  // or they aren't rivals
}

test "two acts at once end as if one had come first" {
  set_time_limit(2m)
  (one, other) = each(rivals)
  race([one, other], is_planned: false)
}

test "two acts that ask for a planned remake, or work on one, end as if one had come first" {
  set_time_limit(2m)
  (one, other) = each(planned_rivals)
  race([one, other], is_planned: true)
}

test "a correction and a remake, or two that want one label, end as if one had come first" {
  set_time_limit(2m)
  (one, other) = each(correction_rivals)
  race([one, other], is_planned: false)
}

test "a cancel with a cut, and another act on that piece, end as if one had come first" {
  set_time_limit(2m)
  race([:cancel_with_cut, each(canceled_cut_rivals)], is_planned: false)
}

test "two corrections of one sheet at once both take effect" {
  with_server(() => {
    _ = shop.new_sheet("A")
    bodies: List<Text> = [`{"finish": "oak"}`, `{"thickness": 12}`]
    statuses =
      simulate(only: [], () => tasks.map_index(2, i => shop.correct(1, bodies[i]).status()))
    expect statuses == [200, 200]
    expect shop.wood(admin().get("/pieces/1")) == "oak 12 along_length"
  })
}
