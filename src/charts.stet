// The routes for uploading charts and getting them back.
import error
import json { Json }
import multipart
import server/http { Anyone, Created, Request, Response, SignedIn }
import server/verbs { Verbs }
import ./analysis { Analysis, BoxOutsideChart, analyze }
import ./chart_text
import ./grid { max_colors, max_side, standard_symbols }
import ./layout { Count, Knit, fits_stitches }
import ./near_search
import ./paging { Listing, PageSize, listing, usual_page_size }
import ./repeat_box { Edges, RepeatBox, Step }
import ./state { Chart, Credit, FileName, Notes, Original, Title, Upload, database }
import ./views { TileView, TransformationView, tile_view, transformation_view }

const max_file_bytes = 512 << 10

pub fn add_routes(edit router: http.Router<Text>) {
  router.read("GET /charts", list_charts)
  router.read("GET /charts/:id", show_chart)
  router.read("GET /charts/:id/original", download_original)

  // The form also has a title, notes and a box.
  router.with(http.Options { max_body: max_file_bytes + 65_536 }, group => {
    group.write("POST /charts", add_chart)
  })
}

pub data CreditView is Json { member_id: Text, name: Text }

pub fn credit_view(credit: Credit) -> CreditView {
  CreditView { member_id: credit.member_id, name: credit.name }
}

pub data ChartView {
  id: Text,
  title: Text,
  notes: Text,
  credit: CreditView,
  uploaded_at: Moment,
  file_name: Text,
  width: Int,
  height: Int,
  repeat: RepeatBox?,
  edges: Edges,
  step: Step,
  tile: TileView,
  family_id: Text,
  to_family: TransformationView,
}

pub ChartView is Json { writes_null = true }

pub fn chart_view(id: Str, chart: Chart) -> ChartView {
  Analysis { drawing, marked, tile, family_id, to_family } = chart.analysis
  ChartView {
    id,
    title: chart.title,
    notes: chart.notes,
    credit: credit_view(chart.credit),
    uploaded_at: chart.uploaded_at,
    file_name: chart.original.file_name,
    width: drawing.grid.width,
    height: drawing.grid.height,
    repeat: marked?.box,
    edges: chart.analysis.edges(),
    step: chart.analysis.step(),
    tile: tile_view(tile, drawing.symbols),
    family_id,
    to_family: transformation_view(to_family, drawing.symbols, standard_symbols),
  }
}

data Search is http.Query {
  stitches: Count? = none,
  knit: Knit = :flat,
  from: Text = "",
  limit: PageSize = usual_page_size,
}

fn offer(id: Str, chart: Chart, search: Search) -> ChartView? {
  if search.stitches is some(count) and not fits_stitches(chart.analysis, search.knit, count) {
    return none
  }

  chart_view(id, chart)
}

fn list_charts(_: Anyone, request: Request, search: Search) -> Listing<ChartView> {
  database.read(request, state => {
    newest_first = state.charts.all().reversed()
    listing(newest_first.page(search.from, search.limit, (id, chart) => offer(id, chart, search)))
  })
}

fn show_chart(_: Anyone, request: Request, id: Str) -> ChartView {
  database.read(request, state => chart_view(id, error.found(state.charts.get(id))))
}

fn download_original(_: Anyone, request: Request, id: Str) -> Response {
  original = database.read(request, state => error.found(state.charts.get(id)).original)
  http.user_file_download("text/plain; charset=utf-8", original.file_name, original.bytes)
}

fn original_in(form: multipart.Form) -> Original {
  // No file is accepted and then dropped.
  claim if succeeds {
    form.files.size == 1 and result.bytes == form.files[0].content
  }

  claim if succeeds { result.file_name == form.files[0].header.client_file_name }

  if form.files.size > 1 {
    fail error.bad_request("send only the chart as a file. Notes are text, and photos come after")
  }

  [file] = form.files else fail no_chart()
  if file.header.field_name != "chart" { fail no_chart() }
  if file.content.size > max_file_bytes { fail error.new(413, "a chart can have at most 512 KiB") }
  name = FileName.of(file.header.client_file_name)
  file_name = error.check_field("chart", name, "must have a file name of 1 to 255 bytes")
  Original { file_name, bytes: file.content }
}

fn no_chart() -> error.Error { error.bad_request("send the chart as a file named chart") }

fn box_in(form: multipart.Form) -> RepeatBox? {
  match form.fields.get_all("repeat") {
    [] | [""] => none
    [sent] => repeat_box.parse(sent) else fail bad_repeat()
    else => fail bad_repeat()
  }
}

fn bad_repeat() -> error.Error {
  error.bad_request(
    "repeat must be left,top,width,height, for a box of one or more stitches inside the chart",
    code: "bad_repeat",
  )
}

fn refusal(problem: chart_text.Problem) -> error.Error {
  reason: error.Sentence = match problem {
    :not_utf8 => "the chart isn't UTF-8 text"
    :empty => "the chart has no stitches"
    :too_large => "a chart can have at most {max_side} rows of {max_side} stitches"
    :too_many_colors => "a chart can have at most {max_colors} colors"
    :unprintable(line) => "line {line} has a tab, or another character that can't be a stitch"
    :lookalike(line, stitch) =>
      "stitch {stitch} of line {line} looks like an earlier color, but is typed differently"
    :uneven(line, stitches, expected) =>
      "line {line} is {stitches} stitches wide, but the first row is {expected}"
  }

  error.bad_request(reason, code: "bad_chart")
}

data ChartForm { title: Title, notes: Notes, original: Original, box: RepeatBox? }

spec fn has_field(form: ChartForm, name: Str, value: Str) -> Bool {
  match name {
    "title" => form.title == value
    "notes" => form.notes == value
    "repeat" => value == "" or (form.box is not none and form.box == repeat_box.parse(value))
    else => false
  }
}

fn read_form(form: multipart.Form) -> ChartForm {
  // No text field is accepted and then dropped.
  claim if succeeds {
    every field in form.fields.all { has_field(result, field.0, field.1) }
  }

  for (name, _) in form.fields.all {
    if name is not "title" | "notes" | "repeat" {
      fail error.bad_request("the text fields are title, notes and repeat", code: "unknown_field")
    }
  }

  (sent_title, sent_notes) = (form.fields.get("title") else "", form.fields.get("notes") else "")
  title = error.check_field("title", Title.of(sent_title), "must have 1 to 200 characters")
  notes = error.check_field("notes", Notes.of(sent_notes), "can have at most 10,000 characters")
  ChartForm { title, notes, original: original_in(form), box: box_in(form) }
}

fn add_chart(caller: SignedIn<Text>, request: Request, form: multipart.Form) -> Response {
  ChartForm { title, notes, original, box } = read_form(form)
  file = request.compute(() => {
    analyze(original.bytes, box) catch e {
      match e {
        chart_text.Problem(problem) => fail refusal(problem)
        BoxOutsideChart(_) => fail bad_repeat()
      }
    }
  })

  upload = Upload { title, notes, file_name: original.file_name, file }
  save_once(caller, request, upload) catch e {
    // The server library keeps nothing of a form, so under a key that one has used, it calls any
    // other done too. A chart is never removed, so it's safe to look for it after the write.
    if e.server_kind() is :response_not_kept
        and database.read(request, state => state.first_saved_as(caller.id, upload)) is none {
      fail key_reused()
    }

    fail e
  }
}

// This matches the server library's own refusal, which a photo gets.
fn key_reused() -> error.Error {
  reason: error.Sentence = "this key was already used for a different request"
  error.with_server_kind(
    error.new_with_cause(409, reason, :key_conflict, "key_reused"),
    :key_reused,
  )
}

fn save_once(caller: SignedIn<Text>, request: Request, upload: Upload) -> Response {
  database.write(request, caller, (state, tx) => {
    // The check is in the same change as the save, so two tries at once can't both be the first.
    if state.first_saved_as(tx.user_id, upload) is some(first_id) {
      tx.rollback()  // Otherwise the request's idempotency key would be saved.
      first = state.charts.get(first_id) else panic("the chart was just found")
      return http.json_of(200, chart_view(first_id, first))
    }

    id = tx.new_id()
    chart = state.add_chart(tx, id, upload)
    near_search.schedule(state, edit tx, id)
    Created(chart_view(id, chart)).respond()
  })
}
