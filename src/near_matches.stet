// The routes for reviewing near matches.
import error
import json { Json }
import server/http { Request, Response, Staff }
import server/verbs { Verbs }
import ./comparison { reading_of }
import ./grid { Grid }
import ./near_search
import ./overlay { Stitch }
import ./paging { PageSize, usual_page_size }
import ./state { Chart, NearMatch, Review, State, Verdict, credit_for, database, moderator_role }
import ./views { TileView, TransformationView, tile_view, transformation_view }

pub fn add_routes(edit router: http.Router<Text>) {
  router.read("GET /near-matches", list_near_matches)
  router.write("PUT /near-matches/:id", decide)
}

data SideView is Json { chart_id: Text, family_id: Text, title: Text, tile: TileView }

// `from`'s tile, transformed and repeated, gives `to`'s, except at `differences`. Those count from
// 0 at the top left.
data NearMatchView is Json {
  id: Text,
  from: SideView,
  to: SideView,
  transformation: TransformationView,
  differences: List<Stitch>,
  verdict: Verdict,
  reviewed_by: Text?,
  reviewed_at: Moment?,
}

fn near_match_view(state: State, id: Str, near: NearMatch) -> NearMatchView {
  from = state.charts.get(near.tile_chart_id) else panic("a chart is never removed")
  to = state.charts.get(near.target_chart_id) else panic("a chart is never removed")
  (tile, target) = reading_of(near).grids(from.analysis, to.analysis)
  NearMatchView {
    id,
    from: side_view(near.tile_chart_id, from, tile),
    to: side_view(near.target_chart_id, to, target),
    transformation: transformation_view(
      near.overlay.transformation, from.analysis.drawing.symbols, to.analysis.drawing.symbols,
    ),
    differences: near.overlay.differences,
    verdict: near.verdict(),
    reviewed_by: near.review?.moderator.name,
    reviewed_at: near.review?.reviewed_at,
  }
}

fn side_view(chart_id: Str, chart: Chart, tile: Grid) -> SideView {
  SideView {
    chart_id,
    family_id: chart.analysis.family_id,
    title: chart.title,
    tile: tile_view(tile, chart.analysis.drawing.symbols),
  }
}

data Queue { items: List<NearMatchView>, next: Text?, charts_waiting: Int }
Queue is Json { writes_null = true }

data Wanted is http.Query {
  verdict: Verdict = :pending,
  from: Text = "",
  limit: PageSize = usual_page_size,
}

fn list_near_matches(_: Staff<Text>, request: Request, wanted: Wanted) -> Queue {
  charts_waiting = near_search.charts_waiting()
  database.read(request, state => {
    page = state.near_matches
      .all_with_key(it => it.verdict, wanted.verdict.name)
      .page(wanted.from, wanted.limit, (id, near) => near_match_view(state, id, near))
    Queue { items: page.items, next: page.next, charts_waiting }
  })
}

data Decision is Json { verdict: Verdict }

fn decide(caller: Staff<Text>, request: Request, id: Str, decision: Decision) -> Response {
  database.write(request, caller, (state, tx) => {
    // The route has checked this too, but the rule is about the role that the change sees.
    if tx.role < moderator_role {
      fail error.forbidden("only a moderator decides a near match")
    }

    var near = error.found(state.near_matches.get(id))
    near.review = Review {
      verdict: decision.verdict,
      moderator: credit_for(tx),
      reviewed_at: tx.now,
    }

    chart_id = near.newer_chart_id()
    was_full = not state.has_room_to_suggest(chart_id)
    state.near_matches.put(id, near)
    if was_full and state.has_room_to_suggest(chart_id) {
      near_search.schedule(state, edit tx, chart_id)
    }

    http.json_of(200, near_match_view(state, id, near))
  })
}
