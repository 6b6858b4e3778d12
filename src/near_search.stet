// Compares each new chart with the earlier ones, in the background, and saves the near matches.
import cores
import error
import json { Json }
import tasks
import server/http
import server/jobs
import server/saved_state { Tx }
import ./analysis { Analysis }
import ./overlay { Overlay, is_near_match }
import ./state { NearMatch, State, database, family_pair }

// A job stops at either of these and leaves the rest to a new one, so that members take turns.
const max_charts_per_job = 200
const max_time_per_job = 1s

// The charts up to `done_through` have been compared already.
data Search { chart_id: Text, done_through: Text = "" }
Search is Json { is_saved = true }

data Searches {}

Searches is jobs.Queue {
  name = "near_match_searches"
  Value = Search
}

// Call this in the change that saves the chart, and in one that gives it room to suggest again.
pub fn schedule(state: State, edit tx: Tx, chart_id: Str, done_through: Str = "") {
  owner = state.uploader_of(chart_id) else panic("a chart is never removed")
  Searches {}.add(edit tx, owner, Search { chart_id, done_through })
}

pub fn charts_waiting() -> Int { database.jobs().count(Searches {}) }

pub fn run_in_background(edit router: http.Router<Text>) {
  // The slowest pair of charts takes a few seconds, and many times that in a development build.
  options = jobs.Options {
    max_concurrent: 2,
    max_concurrent_per_owner: 1,
    limits: tasks.Limits { cpu: :total(50s) },
  }

  router.background(() => Searches {}.run(database, :one_peer, search_some, save, options))
}

// `rest` is none once every earlier chart has been compared.
data Progress { found: List<NearMatch>, rest: Search? }

fn search_some(job: jobs.Job<Search>) -> Progress {
  Search { chart_id, done_through } = job.value
  started = Clock.monotonic()
  chart = analysis_of(chart_id)
  earlier = database.state().charts
    .all()
    .after(done_through)
    .before(chart_id)
    .limit(max_charts_per_job)
    .keys()

  var found = List<NearMatch>()
  for at, other_id in earlier {
    other = analysis_of(other_id)
    if database.state().may_suggest(chart.family_id, other.family_id) {
      near = cores.compute(() => compare(chart_id, chart, other_id, other))
        else fail error.unavailable("the comparison was interrupted")
      if near is some(suggestion) { found.push(suggestion) }
    }

    if at + 1 == max_charts_per_job or Clock.monotonic() - started > max_time_per_job {
      return Progress { found, rest: Search { chart_id, done_through: other_id } }
    }
  }

  Progress { found, rest: none }
}

fn analysis_of(chart_id: Str) -> Analysis {
  database.state().charts.read(chart_id, chart => chart.analysis)
    else panic("a chart is never removed")
}

// The search only suggests, so what it saves has no review. It stops when the chart has no room for
// more, and the decision that makes room starts it over.
fn save(edit state: State, edit tx: Tx, search: Search, progress: Progress) {
  for near in progress.found {
    if not state.has_room_to_suggest(search.chart_id) { return }
    if state.may_suggest(near.families.0, near.families.1) {
      state.near_matches.insert(tx.new_id(), NearMatch { ..near, review: none })
    }
  }

  if progress.rest is some(rest) and state.has_room_to_suggest(search.chart_id) {
    schedule(state, edit tx, rest.chart_id, rest.done_through)
  }
}

spec fn lies_over_uncut(chart: Analysis, found: Overlay, other: Analysis) -> Bool {
  Overlay { width, height, .. } = found
  chart.repeat_sizes().has((width, height))
    and other.repeat_sizes().has((width, height))
    and is_near_match(
      found,
      chart.compared_corner(width, height),
      other.compared_corner(width, height),
    )
}

spec fn lies_over(chart: Analysis, near: NearMatch, other: Analysis) -> Bool {
  if near.is_uncut {
    lies_over_uncut(chart, near.overlay, other)
  } else {
    is_near_match(near.overlay, chart.tile, other.tile)
      or is_near_match(near.overlay, chart.tile, other.compared_grid())
  }
}

// It tries both ways round, since the differences allowed depend on which chart is covered.
fn compare(a_id: Str, a: Analysis, b_id: Str, b: Analysis) -> NearMatch? {
  claim if result is some(near) {
    (near.tile_chart_id == a_id and near.target_chart_id == b_id and lies_over(a, near, b))
      or (near.tile_chart_id == b_id and near.target_chart_id == a_id and lies_over(b, near, a))
  }

  closer(suggest(b_id, b, a_id, a, is_uncut: false), suggest(a_id, a, b_id, b, is_uncut: false))
    else closer(
      suggest(b_id, b, a_id, a, is_uncut: true),
      suggest(a_id, a, b_id, b, is_uncut: true),
    )
}

// The first one wins a tie.
fn closer(take first: NearMatch?, take second: NearMatch?) -> NearMatch? {
  if is_closer(second?.overlay, than: first?.overlay) { second } else { first }
}

fn is_closer(found: Overlay?, than: Overlay?) -> Bool {
  differences = found?.differences.size else return false
  to_beat = than?.differences.size else return true
  differences < to_beat
}

fn suggest(id: Str, chart: Analysis, over_id: Str, over: Analysis, is_uncut: Bool) -> NearMatch? {
  claim if result is some(near) {
    near.tile_chart_id == id and near.target_chart_id == over_id and lies_over(chart, near, over)
  }

  found = if is_uncut { lay_uncut(chart, over) } else { lay_tile(chart, over) }
  NearMatch {
    families: family_pair(chart.family_id, over.family_id),
    tile_chart_id: id,
    target_chart_id: over_id,
    overlay: try found,
    is_uncut,
  }
}

// Whether two charts are near, and by how many stitches, doesn't depend on which came first.
pub proof fn order_is_ignored(a_id: Str, a: Analysis, b_id: Str, b: Analysis) {
  require a.family_id != b.family_id
  claim compare(a_id, a, b_id, b)?.overlay.differences.size
    == compare(a_id, b, b_id, a)?.overlay.differences.size
}

// Charts are compared as they were drawn, and not by their families' tiles, since a standard shift
// would move the edge of a cut-off repeat into the middle.
fn lay_tile(chart: Analysis, over: Analysis) -> Overlay? {
  if chart.tile.fits_in(over.tile) { return overlay.find(chart.tile, over.tile) }
  whole = over.compared_grid()
  if chart.tile.fits_in(whole) { overlay.find(chart.tile, whole) } else { none }
}

// Two copies of a motif have different tiles if either only looks cut off. This returns the closest
// of the other readings that give them repeats of one size.
fn lay_uncut(chart: Analysis, over: Analysis) -> Overlay? {
  claim if result is some(found) { lies_over_uncut(chart, found, over) }

  var best: Overlay? = none
  (sizes, other_sizes) = (chart.repeat_sizes(), over.repeat_sizes())
  for size in sizes {
    is_both_tiles = size == sizes[0] and size == other_sizes[0]
    if is_both_tiles or not other_sizes.has(size) { continue }

    (width, height) = size
    found = overlay.find(chart.compared_corner(width, height), over.compared_corner(width, height))
    if is_closer(found, than: best) { best = found }
  }

  best
}
