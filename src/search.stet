// Searching a batch's features by status and mass.
import filters { Filter }
import json { Json }
import sql { Row }
import server/db { Tx }
import server/db_query
import server/http { Later, Request, Response, SignedIn }
import server/owned
import server/row_ids { Id }
import server/verbs { Verbs }
import ./batches { Batches }
import ./feature { Status }
import ./feature_store
import ./query_names

pub fn add_routes(edit router: http.Router<Text>) {
  router.query("GET /batches/:batch_id/features", search)
}

// `mass` is the feature's neutral mass, and `mz` is that of any one of its peaks.
data Search is http.Query {
  status: Status? = none,
  min_mass: Int? = none,
  max_mass: Int? = none,
  min_mz: Int? = none,
  max_mz: Int? = none,
}

// The fields of Search, and the two for paging.
const known_names: List<Text> = [
  "status", "min_mass", "max_mass", "min_mz", "max_mz", "after", "limit",
]

data Summary { id: Int, name: Text, status: Status, revision: Int, neutral_mass: Int? }
Summary is Row
Summary is Json { writes_null = true }

// The results are in the order of their ids, which no edit changes. So a curator who pages through
// them while others are editing never sees a feature twice.
fn search(
  _: SignedIn<Text>,
  edit tx: Tx,
  batch_id: Id<Batches>,
  request: Request,
  sent_search: Later<Search>,
  sent_paging: Later<owned.Wanted<100>>,
) -> Response {
  // An unknown name is refused ahead of a wrong value.
  message = "a search takes only {known_names.join(", ")}"
  if query_names.refusal(request, known_names, message) is some(refusal) { return refusal }

  (wanted, paging) = (sent_search.read(), sent_paging.read())
  batch = batches.find(edit tx, batch_id)
  query = db_query.build("features", wanted.to_filter(batch.id), [], name => describe_table(name))
  http.json(200, json.encode(query.page_in<Summary>(edit tx, paging.page())))
}

fn Search.to_filter(self, batch_id: Id<Batches>) -> Filter {
  var conditions = between("neutral_mass", @min_mass, @max_mass)
  conditions.push(filters.compare("batch_id", :equal, :int(batch_id.value)))
  if @status is some(status) {
    conditions.push(filters.compare("status", :equal, :text(status.name)))
  }

  // One peak has to meet both bounds.
  mz_bounds = between("mz", @min_mz, @max_mz)
  if not mz_bounds.is_empty() {
    conditions.push(:exists(filters.Name { text: "peaks" }, :all_of(mz_bounds)))
  }

  :all_of(conditions)
}

fn between(field: Str, low: Int?, high: Int?) -> List<Filter> {
  var bounds = List<Filter>()
  if low is some(bound) { bounds.push(filters.compare(field, :at_least, :int(bound))) }
  if high is some(bound) { bounds.push(filters.compare(field, :at_most, :int(bound))) }
  bounds
}

fn describe_table(name: Str) -> db_query.Table {
  from constants

  match name {
    "features" => db_query.table(
      feature_store.feature_rows(),
      fields: [
        db_query.column("id", :int),
        db_query.column("batch_id", :int),
        db_query.column("name", :text),
        db_query.column("status", :text),
        db_query.column("revision", :int),
        db_query.column("neutral_mass", :int),
      ],
      rule: filters.everything(),
      relations: [db_query.relation("peaks", "id", "peaks", "feature_id")],
    )
    "peaks" => db_query.table(
      feature_store.peak_rows(),
      fields: [
        db_query.column("feature_id", :int),
        db_query.column("number", :int),
        db_query.column("mz", :int),
      ],
      rule: filters.everything(),
      key: ["feature_id", "number"],
    )
    else => panic("a search names only these tables")
  }
}
