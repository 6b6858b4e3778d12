// The routes for uploading charts and getting them back.
import error
import multipart
import server/http { Anyone, Request, Response, SignedIn }
import server/verbs { Verbs }
import ./chart_form { analyze_or_refuse, max_file_bytes, read_form }
import ./layout { Count, Knit, fits_stitches }
import ./paging { Listing, PageSize, listing, usual_page_size }
import ./resends
import ./state { Chart, database }
import ./views { ChartView, chart_view }

pub fn add_routes(edit router: http.Router<Text>) {
  router.read("GET /charts", list_charts)
  router.read("GET /charts/:id", show_chart)
  router.read("GET /charts/:id/original", download_original)

  // The form also has a title, notes and a box.
  router.with(http.Options { max_body: max_file_bytes + 65_536 }, group => {
    group.write("POST /charts", add_chart)
  })
}

data ChartQuery is http.Query {
  stitches: Count? = none,
  knit: Knit = :flat,
  from: Text = "",
  limit: PageSize = usual_page_size,
}

fn offer(id: Str, chart: Chart, query: ChartQuery) -> ChartView? {
  if query.stitches is some(count) and not fits_stitches(chart.analysis, query.knit, count) {
    return none
  }

  chart_view(id, chart)
}

fn list_charts(_: Anyone, request: Request, query: ChartQuery) -> Listing<ChartView> {
  database.read(request, state => {
    newest_first = state.charts.all().reversed()
    listing(newest_first.page(query.from, query.limit, (id, chart) => offer(id, chart, query)))
  })
}

fn show_chart(_: Anyone, request: Request, id: Str) -> ChartView {
  database.read(request, state => chart_view(id, error.found(state.charts.get(id))))
}

fn download_original(_: Anyone, request: Request, id: Str) -> Response {
  original = database.read(request, state => error.found(state.charts.get(id)).original)
  http.user_file_download("text/plain; charset=utf-8", original.file_name, original.bytes)
}

fn add_chart(caller: SignedIn<Text>, request: Request, form: multipart.Form) -> Response {
  upload = read_form(form)
  resends.save_once(caller, request, request.compute(() => analyze_or_refuse(upload)))
}
