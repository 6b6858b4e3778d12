import server/scenarios { anonymous }
import ./scenes { post_form, sign_up, upload, with_server }

with scenarios

test "a member's upload is credited to them, and a visitor can't upload" {
  with_server(() => {
    chart = post_form(sign_up("ann"), [
      :field("title", "Kannuksenpyörä"),
      :field("notes", "From my grandmother"),
      :file("chart", "pyörä.txt", "text/plain", "X.\n..\n"),
    ])
    expect chart.status() == 201 and chart.text_at("credit.name") == "ann"
    expect chart.text_at("title") == "Kannuksenpyörä" and chart.text_at("file_name") == "pyörä.txt"
    expect chart.text_at("notes") == "From my grandmother"
    expect upload(anonymous(), "X.\n..\n").status() == 401
  })
}

test "an upload needs a title and a file, each within its limit" {
  with_server(() => {
    ann = sign_up("ann")
    file: multipart.Part = :file("chart", "a.txt", "text/plain", "X.")
    (long_title, long_notes) = ("ä".repeat(201), "ä".repeat(10_001))
    expect post_form(ann, [:field("title", "a")]).status() == 400
    expect post_form(ann, [file]).text_at("field") == "title"
    expect post_form(ann, [file, :field("title", long_title)]).text_at("field") == "title"
    expect post_form(ann, [file, :field("title", "a"), :field("notes", long_notes)]).status() == 400
    expect upload(ann, "X".repeat(max_file_bytes + 1)).status() == 413
  })
}

test "a file that isn't a grid is refused, with the line that's at fault" {
  with_server(() => {
    ann = sign_up("ann")
    chart = upload(ann, "X..\n...\n")
    expect chart.int_at("width") == 3 and chart.int_at("height") == 2

    refused = upload(ann, "X..\n..\n")
    expect refused.status() == 400 and refused.text_at("error") == "bad_chart"
    expect refused.text_at("message") == "line 2 is 2 stitches wide, but the first row is 3"
  })
}
