// What happens to every change before its handler runs. It's refused if it comes with anything that
// the handler wouldn't read, or with a short retry key. Then it waits for its turn, outside its
// transaction, so that a queue for one device doesn't use up the database's connections.
import error
import json { Json }
import type_parts
import server/db { Tx }
import server/http { Input }
import server/kept_replies
import server/marks
import server/repeats
import server/row_ids
import server/slots
import server/verbs { Outcome }
import ./access { Engineer }

const shortest_key = 16

// A change that hasn't begun by then gets 503.
const longest_wait = 30s

// One that has begun still has the library's usual time, so waiting can't cut its commit short.
const time_limit = longest_wait + 30s

pub type Router = http.Router<Text>
pub type Call = http.Call<Engineer>

// What a change has to wait for.
pub type Needs = no_device | device(Int) | source_and_spare(source: Int, spare: Int)

// Adds a route whose handler is one transaction, as `router.change` does. `reply` makes the
// response from the handler's, which is what's kept for a retry.
pub fn add<A: record of Input, O: row_ids.Searchable + Outcome of db.Recorded>(
  edit router: Router,
  route: Route<A>,
  handler: pure fn(Engineer, edit Tx, ..A) -> O fails error.Error allowing marks.InTx,
  needs: concurrent fn(Call) -> Needs fails error.Error = device_in_path,
  reply: concurrent fn(take http.Response) -> http.Response fails json.Error = as_it_is,
) {
  from handler, needs, reply

  use = router.use_of_keys<O>(:optional)
  kept_replies.delete_when_expired(edit router)

  // With a time limit, changes have request slots of their own, and far more of them.
  router.with(http.Options { time_limit }, group => group.writes(route.planned, call => {
    refuse_unread<A>(call)
    key = repeats.key_sent(call, use)
    refuse_short_key(call.request)
    reply(in_turn(needs(call), () => {
      verbs.change_once<Router, Engineer, A, O, error.Error>(call, key, use, (by, tx) => {
        handler(by, edit tx, ..call.inputs<A>())
      })
    }))
  }))
}

// The library ignores what a handler doesn't read, but whoever sent that meant something by it.
fn refuse_unread<A: record of Input>(call: Call) {
  if call.request.target().cut('?').1 is some(query) and not query.is_empty() {
    fail error.bad_request("a change takes no query parameters")
  }

  if not reads_body<A> and not call.sent().body().is_empty() {
    _ = call.sent().json_strict<NoFields>()
  }
}

data NoFields is Json {}

// Whether one of the handler's inputs, A, is read from the body. It's worked out from their types
// when the program is built, and doesn't look at any request.
const reads_body<A: record of Input>: Bool = {
  var found = false
  for _part<F> in A { found = found or F.source == :body }
  found
}

// A retry is compared with the first request, so whoever guesses its key can test guesses at that.
fn refuse_short_key(request: http.Request) {
  if request.header("idempotency-key") is some(key) and key.char_count() < shortest_key {
    odd_key = error.bad_request("must have at least {shortest_key} characters", code: "odd_key")
    fail error.with_field(odd_key, "idempotency-key")
  }
}

data OnDevice { id: Int }

pub fn device_in_path(call: Call) -> Needs { :device(call.inputs<OnDevice>().id) }
pub fn as_it_is(take response: http.Response) -> http.Response { response }

// The database's locks are what make changes take turns, even between servers. This only limits how
// many wait for those.
fn in_turn(needs: Needs, change: fn() -> http.Response fails error.Error) -> http.Response {
  deadline = Clock.monotonic() + longest_wait
  match needs {
    :no_device => change()
    :device(id) => in_queue("change {id}", deadline, change)

    // If a copy stood at the head of one device's queue while it waited for the other, so would all
    // of that queue. So copies have their own.
    :source_and_spare(source, spare) =>
      in_queue("copy to {spare}", deadline, () => in_queue("copy from {source}", deadline, change))
  }
}

// Runs one change at a time from each queue.
fn in_queue(
  name: Str,
  deadline: MonotonicTime,
  change: fn() -> http.Response fails error.Error,
) -> http.Response {
  slots.run_when_free(name, () => 1, deadline - Clock.monotonic(), change)
    else fail error.with_retry_after(error.unavailable("the device is busy"), 1s)
}

// A method and a path that only engineers may call. A is the handler's inputs.
//
// `router.writes` takes a route that's already planned, and the library's own `verbs.Route` keeps
// its plan private, so `add` needs this one. FromLiteral lets it be written as a string, such as
// "POST /devices/:id/copy". `plan` then runs when the program is built, so a path that doesn't
// match the handler's inputs won't compile.
pub type Route<A> { planned: read http.Planned<http.Writes, Engineer> }

pub Route<A: record of Input> is FromLiteral<()> {
  fn plan(pieces: [Str], _known: [type_parts.Nothing?]) -> http.Planned<http.Writes, Engineer>
      fails type_parts.Refused {
    http.plan<http.Writes, Text, Engineer>(pieces[0], [], http.taken_by<A>)
  }

  fn fill(plan: http.Planned<http.Writes, Engineer>, .._holes: ()) -> Route<A> {
    Route { planned: plan }
  }
}
