// Opens a journal that the last build without boxes wrote, less the zeros that padded it. Ann
// uploaded `X..X..X` and `XX..X..`, and left. The ids and answers here are the ones that it gave.
import server/scenarios { anonymous }
import ./main
import ./scenes { settled_queue, sign_up, upload_rows }

const journal: [(Str, [u8])] = embed "../test/before_boxes/"

const cut_off_id = "0664810a1472d863feeef8435cfbac08"
const cut_off_family = "45884a771e92ad976136f8bf527e4b6d"
const shifted_id = "0664810a149dd0f2312543dca752ee44"
const shifted_family = "4790726d95b402af951f6715c611ceb8"

test "charts that were saved before there were boxes are as they were" with scenarios {
  settings = ["ADMIN_NAME=aino", "ADMIN_PASSWORD=aino password"]
  paths = journal.map(((name, _)) => "data/{name}")
  files = List.filled_by(journal.size, i => (paths[i][..], journal[i].1))
  scenarios.run(main.main, settings: settings, files: files, () => {
    cut_off = anonymous().get("/charts/{cut_off_id}")
    expect cut_off.json_at("tile.rows") == `["X.."]`
      and cut_off.text_at("family_id") == cut_off_family
    shifted = anonymous().get("/charts/{shifted_id}")
    expect shifted.json_at("tile.rows") == `["XX..X.."]`
      and shifted.text_at("family_id") == shifted_family

    queue = settled_queue()
    expect queue.int_at("items.size") == 1 and queue.json_at("items.0.differences") == "[]"
    expect queue.text_at("items.0.id") == "0664810a14a1b8fd271d343c06afda39"
    expect queue.text_at("items.0.from.chart_id") == shifted_id
    expect queue.text_at("items.0.to.chart_id") == cut_off_id
    expect queue.json_at("items.0.to.tile.rows") == `["X..X..X"]`

    expect cut_off.json_at("repeat") == "null"
    expect cut_off.json_at("edges") == `{"left":0,"right":1,"top":0,"bottom":0}`
    expect cut_off.json_at("step") == `{"across":3,"down":1}`
    expect anonymous().get("/charts/{cut_off_id}/layout?stitches=10").json_at("rows")
      == `["X..X..X..X"]`
    expect upload_rows(sign_up("bea"), "oX..X..Xo", "1,0,7,1").text_at("family_id")
      == shifted_family
  })
}
