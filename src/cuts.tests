import keys { KeyChecks }
import tasks
import server/scenarios
import ./main { with_server }
import ./shop { admin, new_sheet, rect, refusal, saw, status_of }

with scenarios
with Keys, KeyChecks = shop.test_keys()

test "a piece's rectangle follows from every cut above it" {
  with_server(() => {
    whole = new_sheet("A").int_at("piece_id")
    strips = saw(whole, "width", "400", "3.175", "816.825")
    expect rect(strips, "first.rect") == "2440x400 at 0,0"
    expect status_of(whole) == "cut_up"

    blocks = saw(strips.int_at("second.id"), "length", "600", "3", "1837")
    expect rect(blocks, "second.rect") == "1837x816.825 at 603,403.175"
    expect blocks.int_at("second.parent_id") == strips.int_at("second.id")

    trimmed = saw(blocks.int_at("second.id"), "width", "0", "0.825", "816")
    expect trimmed.json_at("first") == "null"
    expect rect(trimmed, "second.rect") == "1837x816 at 603,404"
  })
}

test "a cut that doesn't add up changes nothing" {
  with_server(() => {
    whole = new_sheet("A").int_at("piece_id")
    short = saw(whole, "length", "600", "3", "1836.999")
    expect refusal(short) == "422 does_not_add_up" and short.contains("2439.999 mm")
    expect refusal(saw(whole, "width", "600", "3", "1837")) == "422 does_not_add_up"
    expect refusal(saw(whole, "width", "0", "1220", "0")) == "422 leaves_nothing"
    expect saw(whole, "width", "610", "0", "610").status() == 400
    expect saw(whole, "width", "-3", "3", "1220").status() == 400
    expect saw(99, "width", "1", "1", "1").status() == 404
    expect status_of(whole) == "shelved" and admin().get("/pieces").int_at("items.size") == 1
  })
}

test "when two operators cut one piece at once, only one cut counts" {
  with_server(() => {
    whole = new_sheet("A").int_at("piece_id")
    replies = tasks.map_index(2, i => saw(whole, "width", "{400 + i}", "3", "{817 - i}"))
    expect replies.count(reply => reply.status() == 201) == 1
    expect replies.any(reply => reply.status() != 201 and refusal(reply) == "409 cut_up")
    expect admin().get("/pieces").int_at("items.size") == 3
  })
}

test "a retry gets the same two pieces, even if a reply was lost" {
  with_server(() => {
    path = "/pieces/{new_sheet("A").int_at("piece_id")}/cut"
    client = admin().with_header("idempotency-key", "k")
    body = `{"dimension": "width", "first": 400, "kerf": 3, "second": 817}`
    _ = simulate(only: [:lost_reply], () => client.post(path, body))
    expect client.post(path, body).status() == 201
    expect admin().get("/pieces").int_at("items.size") == 3
  })
}
