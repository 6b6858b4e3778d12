// Compares each new chart with the earlier ones, in the background, and saves the near matches.
import cores
import error
import json { Json }
import tasks
import server/http
import server/jobs
import server/saved_state { Tx }
import ./analysis { Analysis }
import ./comparison { compare }
import ./state { NearMatch, State, database }

// A job stops at either of these and leaves the rest to a new one, so that members take turns.
const max_charts_per_job = 200
const max_time_per_job = 1s

// The charts up to `done_through` have been compared already.
data SearchJob { chart_id: Text, done_through: Text = "" }
SearchJob is Json { is_saved = true }

data Searches {}

Searches is jobs.Queue {
  name = "near_match_searches"
  Value = SearchJob
}

// Call this in the change that saves the chart, and in one that gives it room to suggest again.
pub fn schedule(state: State, edit tx: Tx, chart_id: Str, done_through: Str = "") {
  owner = state.uploader_of(chart_id) else panic("a chart is never removed")
  Searches {}.add(edit tx, owner, SearchJob { chart_id, done_through })
}

pub fn charts_waiting() -> Int { database.jobs().count(Searches {}) }

pub fn run_in_background(edit router: http.Router<Text>) {
  // The slowest pair of charts takes a few seconds, and many times that in a development build.
  options = jobs.Options {
    max_concurrent: 2,
    max_concurrent_per_owner: 1,
    limits: tasks.Limits { cpu: :total(50s) },
  }

  router.background(() => Searches {}.run(database, :one_peer, search_some, save, options))
}

// `rest` is none once every earlier chart has been compared.
data Progress { found: List<NearMatch>, rest: SearchJob? }

fn search_some(job: jobs.Job<SearchJob>) -> Progress {
  SearchJob { chart_id, done_through } = job.value
  started = Clock.monotonic()
  chart = analysis_of(chart_id)
  earlier = database.state().charts
    .all()
    .after(done_through)
    .before(chart_id)
    .limit(max_charts_per_job)
    .keys()

  var found = List<NearMatch>()
  for at, other_id in earlier {
    other = analysis_of(other_id)
    if database.state().may_suggest(chart.family_id, other.family_id) {
      near = cores.compute(() => compare(chart_id, chart, other_id, other))
        else fail error.unavailable("the comparison was interrupted")
      if near is some(suggestion) { found.push(suggestion) }
    }

    if at + 1 == max_charts_per_job or Clock.monotonic() - started > max_time_per_job {
      return Progress { found, rest: SearchJob { chart_id, done_through: other_id } }
    }
  }

  Progress { found, rest: none }
}

fn analysis_of(chart_id: Str) -> Analysis {
  database.state().charts.read(chart_id, chart => chart.analysis)
    else panic("a chart is never removed")
}

// The search only suggests, so what it saves has no review. It stops when the chart has no room for
// more, and the decision that makes room starts it over.
fn save(edit state: State, edit tx: Tx, search: SearchJob, progress: Progress) {
  for near in progress.found {
    if not state.has_room_to_suggest(search.chart_id) { return }
    if state.may_suggest(near.families.0, near.families.1) {
      state.near_matches.insert(tx.new_id(), NearMatch { ..near, review: none })
    }
  }

  if progress.rest is some(rest) and state.has_room_to_suggest(search.chart_id) {
    schedule(state, edit tx, rest.chart_id, rest.done_through)
  }
}
