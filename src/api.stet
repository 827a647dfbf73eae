// What the routes' inputs have in common.
import json { Json }
import unicode
import server/http
import server/owned

pub type Name = Text
  where it.char_count() <= 100 and not unicode.trim(it).is_empty(),
    "must be 1 to 100 characters, and not blank"

// A list's `after` and `limit`, from the query string.
pub type Paging = owned.Wanted<100>

// A body that may be left out or empty. Any other is read as a T, as strictly as every body is.
pub data Optional<T> { fields: T? }

pub Optional<T: Json + Owned + http.Input> is http.Input {
  source = :body
  fn read(request: http.Request, name: Str) -> Optional<T> {
    sent = request.any_sent()
    Optional { fields: if sent.body().is_empty() { none } else { sent.read<T>(name) } }
  }
}

// A write that needs no body takes this, since a handler that takes none ignores what it's sent.
pub type NoBody = Optional<NoFields>
pub data NoFields is Json {}
