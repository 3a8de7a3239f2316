// What each route takes is worked out from its handler's parameters, so that requests.stet can
// refuse anything else. For that, routes are added through `Routes` and not straight to the router.
import error
import serving
import server/db { Tx }
import server/http { Input }
import server/marks
import server/owned
import server/repeats
import server/row_ids
import server/verbs { Caller, Outcome, Verbs }

// ## What a route takes

pub data Takes { query_names: List<Text> = [], has_body: Bool = false }

// `A` has a handler's parameters, after its caller and its transaction.
pub fn taken_by<A: record of Input + Named>() -> Takes {
  var takes = Takes {}
  for _part<Parameter> in A {
    if Parameter.source is :query { takes.query_names.extend(Parameter.names()) }
    if Parameter.source is :body { takes.has_body = true }
  }

  takes
}

// The names that a type has in a query, which are those of its fields.
pub trait Named reads {
  names() -> List<Text> { [] }
}

every record of Named is Named {
  fn names() -> List<Text> {
    var names = List<Text>()
    for part in Self { names.push(part.name) }
    names
  }
}

every other type is Named {}

// This is `inputs.Paging`, whose fields are private.
pub owned.Wanted<most> is Named {
  fn names() -> List<Text> { ["after", "limit"] }
}

// ## Adding routes

// main adds all of the routes to two things: a `requests.Strict`, which keeps what each one takes,
// and the router, which serves them.
pub trait Routes: Any + Kept {
  type Id: Copy + Owned
  add(edit self, route: Str, takes: Takes, serve: fn(edit http.Router<Self.Id>))
}

pub http.Router<C: Copy + Owned> is Routes {
  Id = C
  fn add(edit self, _route: Str, _takes: Takes, serve: fn(edit http.Router<C>)) { serve(edit self) }
}

// These three are the library's verbs of the same names, and their signatures follow those.

pub inline fn Routes.read<W: Caller<Self.Id>, A: record of Input + Named, R: http.Reply>(
  edit self,
  route: verbs.Route<http.Reads, Self.Id, W, A, R>,
  handler: exposed fn(W, ..A) -> R fails error.Error allowing serving.Traceless and marks.InRead,
) {
  from handler

  @add(route.text(), taken_by<A>(), router => Verbs.read(edit router, route, handler))
}

pub inline fn Routes.query<W: Caller<Self.Id>, A: record of Input + Named, R: http.Reply>(
  edit self,
  route: verbs.Route<http.Reads, Self.Id, W, A, R>,
  handler: readonly fn(W, edit Tx, ..A) -> R fails error.Error allowing serving.Reads,
) {
  from handler

  @add(route.text(), taken_by<A>(), router => Verbs.query(edit router, route, handler))
}

pub inline fn Routes.change<W: Caller<Self.Id>, A: record of Input + Named, R: row_ids.Searchable + Outcome of db.Recorded>(
  edit self,
  route: verbs.Route<http.Writes, Self.Id, W, A, R>,
  handler: pure fn(W, edit Tx, ..A) -> R fails error.Error allowing marks.InTx,
  key: repeats.Use = :optional,
) {
  from handler

  @add(route.text(), taken_by<A>(), router => Verbs.change(edit router, route, handler, key))
}
