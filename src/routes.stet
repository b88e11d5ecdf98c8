// Every route is added by one of these verbs. They're the library's, except that each wraps its
// caller in refusals.stet's `Strict`, which refuses a query parameter that the handler doesn't
// read.
//
// W is the handler's first parameter, and `..A` stands for those that are read from the request.
import error
import serving
import server/db { Tx }
import server/http { Input, Reply }
import server/marks
import server/repeats
import server/row_ids { Searchable }
import server/verbs { Caller, Outcome, Route }
import ./refusals { Named, Strict }

// Import this by name, and a router has the methods below.
pub trait Verbs: verbs.Verbs {}
pub http.Router<C: Copy + Owned> is Verbs

pub fn Verbs.read<W: Caller<Self.Id>, A: record of Input + Named, R: Reply>(
  edit self,
  route: Route<http.Reads, Self.Id, Strict<W, A>, A, R>,
  handler: exposed fn(W, ..A) -> R fails error.Error allowing marks.InRead,
) {
  from handler

  verbs.Verbs.read(edit self, route, (by: Strict<W, A>, ..inputs) => handler(by.caller, ..inputs))
}

pub fn Verbs.query<W: Caller<Self.Id>, A: record of Input + Named, R: Reply>(
  edit self,
  route: Route<http.Reads, Self.Id, Strict<W, A>, A, R>,
  handler: readonly fn(W, edit Tx, ..A) -> R fails error.Error allowing serving.Reads,
) {
  from handler

  verbs.Verbs.query(edit self, route, (by: Strict<W, A>, edit tx: Tx, ..inputs) => {
    handler(by.caller, edit tx, ..inputs)
  })
}

pub fn Verbs.stream<W: Caller<Self.Id>, A: record of Input + Named>(
  edit self,
  route: Route<http.Reads, Self.Id, Strict<W, A>, A>,
  handler: exposed fn(W, edit http.Stream, ..A) fails error.Error allowing marks.InRead,
) {
  from handler

  verbs.Verbs.stream(edit self, route, (by: Strict<W, A>, edit out: http.Stream, ..inputs) => {
    handler(by.caller, edit out, ..inputs)
  })
}

pub fn Verbs.change<W: Caller<Self.Id>, A: record of Input + Named, R: Searchable + Outcome of db.Recorded>(
  edit self,
  route: Route<http.Writes, Self.Id, Strict<W, A>, A, R>,
  handler: pure fn(W, edit Tx, ..A) -> R fails error.Error allowing marks.InTx,
  key: repeats.Use = :optional,
) {
  from handler

  verbs.Verbs.change(edit self, route, key: key, (by: Strict<W, A>, edit tx: Tx, ..inputs) => {
    handler(by.caller, edit tx, ..inputs)
  })
}
