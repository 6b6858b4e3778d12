// Reads an upload's form, and words the refusal of one that's at fault.
import error
import multipart
import ./analysis { BoxOutsideChart }
import ./chart_text
import ./grid { max_colors, max_side }
import ./repeat_box { RepeatBox }
import ./upload { AnalyzedUpload, FileName, Notes, Original, Title, Upload }

pub const max_file_bytes = 512 << 10

spec fn has_field(upload: Upload, name: Str, value: Str) -> Bool {
  match name {
    "title" => upload.title == value
    "notes" => upload.notes == value
    "repeat" => value == "" or (upload.box is not none and upload.box == repeat_box.parse(value))
    else => false
  }
}

pub fn read_form(form: multipart.Form) -> Upload {
  // No text field is accepted and then dropped.
  claim if succeeds {
    every field in form.fields.all { has_field(result, field.0, field.1) }
  }

  for (name, _) in form.fields.all {
    if name is not "title" | "notes" | "repeat" {
      fail error.bad_request("the text fields are title, notes and repeat", code: "unknown_field")
    }
  }

  (sent_title, sent_notes) = (form.fields.get("title") else "", form.fields.get("notes") else "")
  title = error.check_field("title", Title.of(sent_title), "must have 1 to 200 characters")
  notes = error.check_field("notes", Notes.of(sent_notes), "can have at most 10,000 characters")
  Upload { title, notes, original: original_in(form), box: box_in(form) }
}

fn original_in(form: multipart.Form) -> Original {
  // No file is accepted and then dropped.
  claim if succeeds {
    form.files.size == 1 and result.bytes == form.files[0].content
  }

  claim if succeeds { result.file_name == form.files[0].header.client_file_name }

  if form.files.size > 1 {
    fail error.bad_request("send only the chart as a file. Notes are text, and photos come after")
  }

  [file] = form.files else fail no_chart()
  if file.header.field_name != "chart" { fail no_chart() }
  if file.content.size > max_file_bytes { fail error.new(413, "a chart can have at most 512 KiB") }
  name = FileName.of(file.header.client_file_name)
  file_name = error.check_field("chart", name, "must have a file name of 1 to 255 bytes")
  Original { file_name, bytes: file.content }
}

fn no_chart() -> error.Error { error.bad_request("send the chart as a file named chart") }

fn box_in(form: multipart.Form) -> RepeatBox? {
  match form.fields.get_all("repeat") {
    [] | [""] => none
    [sent] => repeat_box.parse(sent) else fail bad_repeat()
    else => fail bad_repeat()
  }
}

fn bad_repeat() -> error.Error {
  error.bad_request(
    "repeat must be left,top,width,height, for a box of one or more stitches inside the chart",
    code: "bad_repeat",
  )
}

pub fn analyze_or_refuse(upload: Upload) -> AnalyzedUpload {
  upload.analyzed() catch e {
    match e {
      chart_text.Problem(problem) => fail refusal(problem)
      BoxOutsideChart(_) => fail bad_repeat()
    }
  }
}

fn refusal(problem: chart_text.Problem) -> error.Error {
  reason: error.Sentence = match problem {
    :not_utf8 => "the chart isn't UTF-8 text"
    :empty => "the chart has no stitches"
    :too_large => "a chart can have at most {max_side} rows of {max_side} stitches"
    :too_many_colors => "a chart can have at most {max_colors} colors"
    :unprintable(line) => "line {line} has a tab, or another character that can't be a stitch"
    :lookalike(line, stitch) =>
      "stitch {stitch} of line {line} looks like an earlier color, but is typed differently"
    :uneven(line, stitches, expected) =>
      "line {line} is {stitches} stitches wide, but the first row is {expected}"
  }

  error.bad_request(reason, code: "bad_chart")
}
