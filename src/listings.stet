// The routes that list files and versions by prefix.
import json { Json }
import server/http { Later, Request, SignedIn }
import server/verbs { Verbs }
import ./entry { Entry }
import ./parameters
import ./state { State, database }
import ./version { Prefix }

pub fn add_routes(edit router: http.Router<Text>) {
  router.read("GET /objects", list_objects)
  router.read("GET /versions", list_versions)
}

pub type PageSize = Int where 1 <= it <= 1000

pub data PageQuery is http.Query { prefix: Prefix = "", cursor: Text = "", limit: PageSize = 100 }

// `others` are any other parameters that the route takes.
pub fn read_page_query(request: Request, sent: Later<PageQuery>, others: [Str] = []) -> PageQuery {
  parameters.refuse_unknown(request, ["prefix", "cursor", "limit"] + others)
  sent.read()
}

data Listing { entries: List<Entry>, next: Text? }
Listing is Json { writes_null = true }

fn list_objects(_: SignedIn<Text>, request: Request, sent: Later<PageQuery>) -> Listing {
  query = read_page_query(request, sent)
  database.read(request, state => page_of_objects(state, query))
}

fn list_versions(_: SignedIn<Text>, request: Request, sent: Later<PageQuery>) -> Listing {
  query = read_page_query(request, sent)
  database.read(request, state => page_of_versions(state, query))
}

fn page_of_objects(state: State, query: PageQuery) -> Listing {
  rows = state.versions.all_by(it => it.visible_name).with_prefix(query.prefix)
  page = rows.page(query.cursor, query.limit, ((name, id), version) => Entry(name, id, version))
  Listing { entries: page.items, next: page.next }
}

fn page_of_versions(state: State, query: PageQuery) -> Listing {
  rows = state.versions.all().with_prefix(query.prefix)
  page = rows.page(query.cursor, query.limit, ((name, id), version) => Entry(name, id, version))
  Listing { entries: page.items, next: page.next }
}
