// The route for laying a chart out.
import error
import json { Json }
import server/http { Anyone, Request }
import server/verbs { Verbs }
import ./grid { lines_of }
import ./layout { Count, DoesNotFit, Knit, lay_out }
import ./state { database }
import ./views { CreditView, credit_view }

pub fn add_routes(edit router: http.Router<Text>) {
  router.read("GET /charts/:id/layout", show_layout)
}

data Wanted is http.Query { stitches: Count? = none, rows: Count? = none, knit: Knit = :flat }

data LayoutView is Json {
  title: Text,
  credit: CreditView,
  width: Int,
  height: Int,
  rows: List<Text>,
}

fn show_layout(_: Anyone, request: Request, id: Str, wanted: Wanted) -> LayoutView {
  database.read(request, state => {
    chart = error.found(state.charts.get(id))
    laid = lay_out(chart.analysis, wanted.knit, wanted.stitches, wanted.rows) catch misfit {
      fail refusal(misfit)
    }

    LayoutView {
      title: chart.title,
      credit: credit_view(chart.credit),
      width: laid.width,
      height: laid.height,
      rows: lines_of(laid.rows, chart.analysis.drawing.symbols),
    }
  })
}

fn refusal(misfit: DoesNotFit) -> error.Error {
  nearest: error.Sentence = match (misfit.below, misfit.above) {
    (some(below), some(above)) => "counts are {below} and {above}"
    (some(count), none) | (none, some(count)) => "count is {count}"
    (none, none) => panic("the chart's own size fits")
  }

  error.conflict(
    "the chart doesn't fit that many {misfit.direction}. The nearest {nearest}",
    code: "does_not_fit",
  )
}
