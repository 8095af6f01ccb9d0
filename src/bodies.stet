// What the bodies of requests have in common.
//
// A POST refuses a field that it doesn't take, so nothing that's reported is dropped unread. The
// library only sees to that if the handler takes its body, so one that needs none takes `Empty`.
import json { Json }
import server/http { Input }

// Of an account, a grain, a technique or a plan.
pub type Name = Text where 1 <= it.char_count() <= 100

// A body that may be left out. If it's sent, it's read as strictly as any other.
pub data Optional<T> { value: T? }

pub Optional<T: Input> is Input {
  source = :body
  fn read(request: http.Request, _name: Str) -> Optional<T> {
    sent = request.any_sent()
    Optional { value: if sent.body().is_empty() { none } else { some(sent.read<T>()) } }
  }
}

pub data NoFields is Json {}

// No body, or `{}`.
pub type Empty = Optional<NoFields>
