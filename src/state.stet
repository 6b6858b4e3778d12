// The stored data. state_rules.stet has the rules that every change to it has to pass.
part state_rules

import server/attachments
import server/saved_state { Tx }
import server/store
import ./analysis { Analysis, is_analysis_of }
import ./grid { Grid }
import ./motif
import ./overlay { Overlay }
import ./upload { AnalyzedUpload, Notes, Original, Title, Upload }

// A higher role includes the lower ones.
pub const moderator_role = 1
pub const admin_role = 2

const max_charts_per_member = 10_000
const max_chart_bytes_per_member = 64 << 20

// A thousand charts that are all alike make half a million pairs, which would fill the store.
const max_pending_per_chart = 10

// The name is a copy, so that the credit outlasts the member's account.
pub data Credit { member_id: Text, name: Text }

// Names the member who is making this change.
pub fn credit_for(tx: Tx) -> Credit {
  member = tx.members.get(tx.user_id) else panic("only a member's change is run")
  Credit { member_id: tx.user_id, name: member.name }
}

pub data Chart {
  title: Title,
  notes: Notes,
  credit: Credit,
  uploaded_at: Moment,
  original: Original,
  analysis: Analysis,
}

fn Chart.upload(self) -> Upload {
  Upload { title: @title, notes: @notes, original: @original, box: @analysis.marked?.box }
}

// What counts toward its member's quota. A new field won't compile until it's listed here.
fn Chart.bytes_sent(self) -> Int {
  Chart { title, notes, original, credit: _, uploaded_at: _, analysis: _ } = self
  title.size + notes.size + original.file_name.size + original.bytes.size
}

pub data ChartIndexes {
  member: store.Index<Text>,
  member_and_upload: store.Index<(Text, [u8; 32])>,
  family: store.Index<Text>,
}

pub ChartIndexes is store.Indexes<Text, Chart> {
  fn add_keys(edit self, _id: Text, chart: Chart) {
    @member.add_amount(chart.credit.member_id, chart.bytes_sent())
    @member_and_upload.add((chart.credit.member_id, chart.upload().hash()))
    @family.add(chart.analysis.family_id)
  }
}

pub data Photo { file: attachments.File, media_type: Text }

// A family holds nothing of any one chart's, so it's the same whichever came first.
pub data Family { tile: Grid }

pub type Verdict = pending | variant | different

// The latest decision on a near match.
pub data Review { verdict: Verdict, moderator: Credit, reviewed_at: Moment }

// Two families are suggested at most once, by the first two of their charts that are found near.
pub data NearMatch {
  families: (Text, Text),
  tile_chart_id: Text,
  target_chart_id: Text,
  overlay: Overlay,
  review: Review? = none,
  is_by_repeats: Bool = false,  // Only comparison.stet reads this, as a `Reading`.
} where families.0 < families.1

pub NearMatch is store.Row { is_by_repeats as "is_uncut" }

pub fn NearMatch.verdict(self) -> Verdict { @review?.verdict else :pending }

// The chart whose search found it.
pub fn NearMatch.newer_chart_id(self) -> Text { max(@tile_chart_id, @target_chart_id) }

pub fn family_pair(a: Str, b: Str) -> (Text, Text) {
  if a < b { (a, b) } else { (b, a) }
}

pub data NearMatchIndexes {
  families: store.Index<(Text, Text)>,
  verdict: store.Index<Text>,
  variant_of: store.Index<Text>,
  pending_for: store.Index<Text>,
}

pub NearMatchIndexes is store.Indexes<Text, NearMatch> {
  fn add_keys(edit self, _id: Text, near: NearMatch) {
    @families.add_unique(near.families)
    @verdict.add(near.verdict().name)
    if near.verdict() is :pending { @pending_for.add(near.newer_chart_id()) }
    if near.verdict() is :variant {
      @variant_of.add(near.families.0)
      @variant_of.add(near.families.1)
    }
  }
}

pub type State {
  pub readonly charts: store.Table<Text, Chart, store.InMemory, ChartIndexes> = store.Table(),
  pub photos: store.Table<(Text, Text), Photo> = store.Table(),  // by chart and id
  pub readonly families: store.Table<Text, Family> = store.Table(),
  pub near_matches: store.Table<Text, NearMatch, store.InMemory, NearMatchIndexes> = store.Table(),
}

pub State is store.Tables

// The same stitches aren't enough. Every file has to download as it was sent, with its own member's
// name on it, so an upload may be dropped only if this chart already keeps all of it.
fn Chart.keeps(self, member_id: Str, upload: Upload) -> Bool {
  Upload { title, notes, original, box } = upload
  @credit.member_id == member_id
    and @title == title
    and @notes == notes
    and @analysis.marked?.box == box
    and @original == original
}

// Whether sending this upload would only make this chart again.
spec fn is_resend_of(chart: Chart?, member_id: Str, upload: Upload) -> Bool {
  Chart { title, notes, credit, original, analysis, uploaded_at: _ } = chart else return false
  credit.member_id == member_id
    and original == upload.original
    and (title, notes) == (upload.title, upload.notes)
    and analysis.marked?.box == upload.box
}

// If the upload is a resend, returns the id of the oldest chart that it was saved as.
pub fn State.first_saved_as(self, member_id: Str, upload: Upload) -> Text? {
  claim if result is some(first) { is_resend_of(@charts.row(first), member_id, upload) }
  claim every other: Text {
    if is_resend_of(@charts.row(other), member_id, upload) {
      result is some(first) and first <= other
    }
  }

  // Whatever counts as a resend, nobody loses a file or a credit by it.
  claim if result is some(first) {
    @charts.row(first) is some(chart)
      and chart.credit.member_id == member_id
      and chart.original.bytes == upload.original.bytes
  }

  for id in @charts.all_with_key(it => it.member_and_upload, (member_id, upload.hash())).keys() {
    if @charts.read(id, chart => chart.keeps(member_id, upload)) == true { return id }
  }

  none
}

// Other modules have no other way to save a chart. The claims are here and not in `State.rules`,
// since reading the file again would hold up every other change.
pub fn State.add_chart(edit self, tx: Tx, id: Str, upload: AnalyzedUpload) -> Chart {
  // No upload is saved twice, since once it's saved, its next try is a resend.
  proved require every other: Text {
    not is_resend_of(@charts.row(other), tx.user_id, upload.sent)
  }

  claim is_resend_of(@charts.row(id), tx.user_id, upload.sent)

  claim @charts.row(id) is some(saved) and identical(saved, result)
  claim result.original.bytes == upload.sent.original.bytes
  claim tx.members.get(tx.user_id) is some(member) and result.credit.name == member.name
  claim is_analysis_of(result.analysis, result.original.bytes)

  chart = Chart {
    title: upload.sent.title,
    notes: upload.sent.notes,
    credit: credit_for(tx),
    uploaded_at: tx.now,
    original: upload.sent.original,
    analysis: upload.analysis,
  }

  family_id = chart.analysis.family_id
  if not @families.has(family_id) {
    @families.insert(family_id, Family { tile: upload.family_tile })
  }

  @charts.insert(id, chart)
  chart
}

pub fn State.uploader_of(self, chart_id: Str) -> Text? {
  @charts.read(chart_id, chart => chart.credit.member_id)
}

fn State.family_of(self, chart_id: Str) -> Text? {
  @charts.read(chart_id, chart => chart.analysis.family_id)
}

pub fn State.may_suggest(self, family: Str, other_family: Str) -> Bool {
  family != other_family
    and @near_matches.count_by(it => it.families, family_pair(family, other_family)) == 0
}

pub fn State.has_room_to_suggest(self, chart_id: Str) -> Bool {
  @near_matches.count_by(it => it.pending_for, chart_id) < max_pending_per_chart
}

pub const database = saved_state.Database<State>.new()
