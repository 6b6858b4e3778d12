// The stored data, and the rules that every change has to pass.
import server/attachments
import server/saved_state { Tx }
import server/store
import ./analysis { Analysis, is_analysis_of }
import ./grid { Grid }
import ./motif
import ./overlay { Overlay }
import ./upload { AnalyzedUpload, Notes, Original, Title, Upload }

// A higher role includes the lower ones.
pub const moderator_role = 1
pub const admin_role = 2

const max_charts_per_member = 10_000
const max_chart_bytes_per_member = 64 << 20

// A thousand charts that are all alike make half a million pairs, which would fill the store.
const max_pending_per_chart = 10

// The name is a copy, so that the credit outlasts the member's account.
pub data Credit { member_id: Text, name: Text }

// Names the member who is making this change.
pub fn credit_for(tx: Tx) -> Credit {
  member = tx.members.get(tx.user_id) else panic("only a member's change is run")
  Credit { member_id: tx.user_id, name: member.name }
}

pub data Chart {
  title: Title,
  notes: Notes,
  credit: Credit,
  uploaded_at: Moment,
  original: Original,
  analysis: Analysis,
}

fn Chart.upload(self) -> Upload {
  Upload { title: @title, notes: @notes, original: @original, box: @analysis.marked?.box }
}

// What counts toward its member's quota. A new field won't compile until it's listed here.
fn Chart.bytes_sent(self) -> Int {
  Chart { title, notes, original, credit: _, uploaded_at: _, analysis: _ } = self
  title.size + notes.size + original.file_name.size + original.bytes.size
}

pub data ChartIndexes {
  member: store.Index<Text>,
  member_and_upload: store.Index<(Text, [u8; 32])>,
  family: store.Index<Text>,
}

pub ChartIndexes is store.Indexes<Text, Chart> {
  fn add_keys(edit self, _id: Text, chart: Chart) {
    @member.add_amount(chart.credit.member_id, chart.bytes_sent())
    @member_and_upload.add((chart.credit.member_id, chart.upload().hash()))
    @family.add(chart.analysis.family_id)
  }
}

pub data Photo { file: attachments.File, media_type: Text }

// A family holds nothing of any one chart's, so it's the same whichever came first.
pub data Family { tile: Grid }

pub type Verdict = pending | variant | different

// The latest decision on a near match.
pub data Review { verdict: Verdict, moderator: Credit, reviewed_at: Moment }

// Two families are suggested at most once, by the first two of their charts that are found near.
pub data NearMatch {
  families: (Text, Text),
  tile_chart_id: Text,
  target_chart_id: Text,
  overlay: Overlay,
  review: Review? = none,
  is_by_repeats: Bool = false,  // Only comparison.stet reads this, as a `Reading`.
} where families.0 < families.1

pub NearMatch is store.Row { is_by_repeats as "is_uncut" }

pub fn NearMatch.verdict(self) -> Verdict { @review?.verdict else :pending }

// The chart whose search found it.
pub fn NearMatch.newer_chart_id(self) -> Text { max(@tile_chart_id, @target_chart_id) }

pub fn family_pair(a: Str, b: Str) -> (Text, Text) {
  if a < b { (a, b) } else { (b, a) }
}

pub data NearMatchIndexes {
  families: store.Index<(Text, Text)>,
  verdict: store.Index<Text>,
  variant_of: store.Index<Text>,
  pending_for: store.Index<Text>,
}

pub NearMatchIndexes is store.Indexes<Text, NearMatch> {
  fn add_keys(edit self, _id: Text, near: NearMatch) {
    @families.add_unique(near.families)
    @verdict.add(near.verdict().name)
    if near.verdict() is :pending { @pending_for.add(near.newer_chart_id()) }
    if near.verdict() is :variant {
      @variant_of.add(near.families.0)
      @variant_of.add(near.families.1)
    }
  }
}

pub type State {
  pub readonly charts: store.Table<Text, Chart, store.InMemory, ChartIndexes> = store.Table(),
  pub photos: store.Table<(Text, Text), Photo> = store.Table(),  // by chart and id
  pub readonly families: store.Table<Text, Family> = store.Table(),
  pub near_matches: store.Table<Text, NearMatch, store.InMemory, NearMatchIndexes> = store.Table(),
}

pub State is store.Tables

// The same stitches aren't enough. Every file has to download as it was sent, with its own member's
// name on it, so an upload may be dropped only if this chart already keeps all of it.
fn Chart.keeps(self, member_id: Str, upload: Upload) -> Bool {
  Upload { title, notes, original, box } = upload
  @credit.member_id == member_id
    and @title == title
    and @notes == notes
    and @analysis.marked?.box == box
    and @original == original
}

// Whether sending this upload would only make this chart again.
spec fn is_resend_of(chart: Chart?, member_id: Str, upload: Upload) -> Bool {
  Chart { title, notes, credit, original, analysis, uploaded_at: _ } = chart else return false
  credit.member_id == member_id
    and original == upload.original
    and (title, notes) == (upload.title, upload.notes)
    and analysis.marked?.box == upload.box
}

// If the upload is a resend, returns the id of the oldest chart that it was saved as.
pub fn State.first_saved_as(self, member_id: Str, upload: Upload) -> Text? {
  claim if result is some(first) { is_resend_of(@charts.row(first), member_id, upload) }
  claim every other: Text {
    if is_resend_of(@charts.row(other), member_id, upload) {
      result is some(first) and first <= other
    }
  }

  // Whatever counts as a resend, nobody loses a file or a credit by it.
  claim if result is some(first) {
    @charts.row(first) is some(chart)
      and chart.credit.member_id == member_id
      and chart.original.bytes == upload.original.bytes
  }

  for id in @charts.all_with_key(it => it.member_and_upload, (member_id, upload.hash())).keys() {
    if @charts.read(id, chart => chart.keeps(member_id, upload)) == true { return id }
  }

  none
}

// Other modules have no other way to save a chart. The claims are here and not among the rules
// below, since reading the file again would hold up every other change.
pub fn State.add_chart(edit self, tx: Tx, id: Str, upload: AnalyzedUpload) -> Chart {
  // No upload is saved twice, since once it's saved, its next try is a resend.
  proved require every other: Text {
    not is_resend_of(@charts.row(other), tx.user_id, upload.sent)
  }

  claim is_resend_of(@charts.row(id), tx.user_id, upload.sent)

  claim @charts.row(id) is some(saved) and identical(saved, result)
  claim result.original.bytes == upload.sent.original.bytes
  claim tx.members.get(tx.user_id) is some(member) and result.credit.name == member.name
  claim is_analysis_of(result.analysis, result.original.bytes)

  chart = Chart {
    title: upload.sent.title,
    notes: upload.sent.notes,
    credit: credit_for(tx),
    uploaded_at: tx.now,
    original: upload.sent.original,
    analysis: upload.analysis,
  }

  family_id = chart.analysis.family_id
  if not @families.has(family_id) {
    @families.insert(family_id, Family { tile: upload.family_tile })
  }

  @charts.insert(id, chart)
  chart
}

pub fn State.uploader_of(self, chart_id: Str) -> Text? {
  @charts.read(chart_id, chart => chart.credit.member_id)
}

fn State.family_of(self, chart_id: Str) -> Text? {
  @charts.read(chart_id, chart => chart.analysis.family_id)
}

pub fn State.may_suggest(self, family: Str, other_family: Str) -> Bool {
  family != other_family
    and @near_matches.count_by(it => it.families, family_pair(family, other_family)) == 0
}

pub fn State.has_room_to_suggest(self, chart_id: Str) -> Bool {
  @near_matches.count_by(it => it.pending_for, chart_id) < max_pending_per_chart
}

pub const database = saved_state.Database<State>.new()

pub State is saved_state.Stored {
  keeps_members = true
  keeps_jobs = true
  keeps_files = true

  fn rules(before: State, after: State, edit tx: Tx) {
    // A new table won't compile until it's listed here.
    State { charts, photos, families, near_matches } = after

    charts_are_fixed = charts.all_old_rows(before.charts, _ => false)
    kept_charts_are_fixed = tx.keeps_rule("a chart is never changed or removed", charts_are_fixed)
    proved require kept_charts_are_fixed

    true_credit =
      charts.all_new_values(before.charts, chart => chart.credit.member_id, id => id == tx.user_id)
    kept_true_credit = tx.keeps_rule("a chart is credited to its uploader", true_credit)
    proved require kept_true_credit

    // The search compares a chart with those before it. One that was filed among the old charts
    // would never meet those after it.
    filed_last = charts.all_changes(before.charts, (id, _, _) => {
      before.charts.all().after(id).limit(1).keys().is_empty()
    })

    tx.guard_rule("a new chart's id sorts after every earlier one", filed_last)

    families_are_fixed = families.all_old_rows(before.families, _ => false)
    kept_families_are_fixed =
      tx.keeps_rule("a family is never changed or removed", families_are_fixed)
    proved require kept_families_are_fixed

    named_by_tile = families.all_changes(before.families, (id, _, family) => {
      family is some(added) and id == motif.family_id(added.tile)
    })

    tx.guard_rule("a family is named after its tile", named_by_tile)

    exact_match = charts.all_new_values(
      before.charts,
      chart => chart.analysis,
      analysis => {
        families.get(analysis.family_id) is some(family)
          and analysis.to_family.turns(analysis.tile, family.tile)
      },
    )
    tx.guard_rule("a chart's tile turns exactly into its family's", exact_match)

    // Removing a near match, or pointing it at other families, would decide it too.
    suggestions_are_fixed = near_matches.all_changes(before.near_matches, (_, was, now) => {
      earlier = was else return true
      now is some(later) and later == NearMatch { ..earlier, review: later.review }
    })

    kept_suggestions_are_fixed = tx.keeps_rule(
      "a near match is never removed, and only its review changes",
      suggestions_are_fixed,
    )
    proved require kept_suggestions_are_fixed

    by_moderator = near_matches.all_changes(before.near_matches, (_, was, now) => {
      was?.review == now?.review
        or (tx.role >= moderator_role and now?.review?.moderator.member_id == tx.user_id)
    })

    kept_by_moderator =
      tx.keeps_rule("only a moderator decides a near match, in their own name", by_moderator)
    proved require kept_by_moderator

    true_families = near_matches.all_new_values(
      before.near_matches,
      near => (near.families, near.tile_chart_id, near.target_chart_id),
      ((pair, tile_chart_id, target_chart_id)) => {
        after.family_of(tile_chart_id) is some(a)
          and after.family_of(target_chart_id) is some(b)
          and (pair == (a, b) or pair == (b, a))
      },
    )
    tx.guard_rule("a near match links the families of its two charts", true_families)

    // A moderator who takes back a decision may go past this, since that adds no row.
    few_pending = near_matches.all_changes(before.near_matches, (_, was, now) => {
      added = now else return true
      was is not none
        or near_matches.count_by(it => it.pending_for, added.newer_chart_id())
          <= max_pending_per_chart
    })

    tx.guard_rule("a chart adds only a few near matches that wait for a moderator", few_pending)

    own_photos = photos.all_changes(before.photos, ((chart_id, _), _, photo) => {
      after.uploader_of(chart_id) == tx.user_id or (photo is none and tx.role >= moderator_role)
    })

    tx.guard_rule(
      "a chart's photos are its uploader's, though a moderator may remove one",
      own_photos,
    )

    within_quota = charts.all_new_values(
      before.charts,
      chart => chart.credit.member_id,
      id => {
        charts.count_by(it => it.member, id) <= max_charts_per_member
          and charts.sum_by(it => it.member, id) <= max_chart_bytes_per_member
      },
    )
    tx.guard_rule(
      "a member's charts are within their quota",
      within_quota,
      message: "You can upload at most 10,000 charts, of 64 MiB in all.",
    )
  }
}
