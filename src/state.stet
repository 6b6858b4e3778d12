// The stored data, and the rules that every change has to pass.
import server/saved_state { Tx }
import server/store
import ./chart_text { Drawing }
import ./grid { Grid }

const max_charts_per_member = 10_000
const max_chart_bytes_per_member = 64 << 20

pub type Title = Text where 1 <= it.char_count() <= 200 and not it.is_blank()
pub type Notes = Text where it.char_count() <= 10_000
pub type FileName = Text where 1 <= it.size <= 255

// The name is a copy, so that the credit outlasts the member's account.
pub data Credit { member_id: Text, name: Text }

// The file is kept in its chart's row, so that one change saves both or neither.
pub data Original { file_name: FileName, bytes: List<u8> }

pub data Chart {
  title: Title,
  notes: Notes,
  credit: Credit,
  uploaded_at: Moment,
  original: Original,
  drawing: Drawing,
  tile: Grid,
}

pub data ChartIndexes { member: store.Index<Text> }

pub ChartIndexes is store.Indexes<Text, Chart> {
  fn add_keys(edit self, _id: Text, chart: Chart) {
    @member.add_amount(chart.credit.member_id, chart.original.bytes.size)
  }
}

pub type State {
  pub charts: store.Table<Text, Chart, store.InMemory, ChartIndexes> = store.Table(),
}

pub State is store.Tables

pub const database = saved_state.Database<State>.new()

pub State is saved_state.Stored {
  keeps_members = true

  fn rules(before: State, after: State, edit tx: Tx) {
    // A new table won't compile until it's listed here.
    State { charts } = after

    charts_are_fixed = charts.all_old_rows(before.charts, _ => false)
    kept_charts_are_fixed = tx.keeps_rule("a chart is never changed or removed", charts_are_fixed)
    proved require kept_charts_are_fixed

    true_credit =
      charts.all_new_values(before.charts, chart => chart.credit.member_id, id => id == tx.user_id)
    kept_true_credit = tx.keeps_rule("a chart is credited to its uploader", true_credit)
    proved require kept_true_credit

    within_quota = charts.all_new_values(
      before.charts,
      chart => chart.credit.member_id,
      id => {
        charts.count_by(it => it.member, id) <= max_charts_per_member
          and charts.sum_by(it => it.member, id) <= max_chart_bytes_per_member
      },
    )
    tx.guard_rule(
      "a member's charts are within their quota",
      within_quota,
      message: "You can upload at most 10,000 charts, of 64 MiB in all.",
    )
  }
}
