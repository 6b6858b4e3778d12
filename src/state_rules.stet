// The rules that every change to a table has to pass.
part of state

pub State is saved_state.Stored {
  keeps_members = true
  keeps_jobs = true
  keeps_files = true

  // Every rule is checked at every change, and a change that breaks one is refused. A `keeps_rule`
  // is also proved, by the `proved require` after it, so no route or job can even try to break it.
  // A `guard_rule` is only checked, and the comment on its function says why.
  fn rules(before: State, after: State, edit tx: Tx) {
    // A new table won't compile until it's listed here.
    State { families: _, charts: _, near_matches: _, photos: _ } = after

    // Families
    kept_families =
      tx.keeps_rule("a family is never changed or removed", families_are_fixed(before, after))
    proved require kept_families
    tx.guard_rule("a family is named after its tile", families_are_named_by_tile(before, after))

    // Charts
    kept_charts =
      tx.keeps_rule("a chart is never changed or removed", charts_are_fixed(before, after))
    proved require kept_charts
    kept_credit =
      tx.keeps_rule("a chart is credited to its uploader", credit_is_true(before, after, tx))
    proved require kept_credit
    tx.guard_rule(
      "a new chart's id sorts after every earlier one",
      charts_are_filed_last(before, after),
    )
    tx.guard_rule(
      "a chart's tile turns exactly into its family's",
      tiles_match_exactly(before, after),
    )
    tx.guard_rule(
      "a member's charts are within their quota",
      charts_are_within_quota(before, after),
      message: "You can upload at most 10,000 charts, of 64 MiB in all.",
    )

    // Near matches
    kept_near_matches = tx.keeps_rule(
      "a near match is never removed, and only its review changes",
      near_matches_are_fixed(before, after),
    )
    proved require kept_near_matches
    kept_reviews = tx.keeps_rule(
      "only a moderator decides a near match, in their own name",
      reviews_are_by_moderator(before, after, tx),
    )
    proved require kept_reviews
    tx.guard_rule(
      "a near match links the families of its two charts",
      links_are_true(before, after),
    )
    tx.guard_rule(
      "a chart adds only a few near matches that wait for a moderator",
      few_are_pending(before, after),
    )

    // Photos
    tx.guard_rule(
      "a chart's photos are its uploader's, though a moderator may remove one",
      photos_are_uploaders(before, after, tx),
    )
  }
}

// Families

fn families_are_fixed(before: State, after: State) -> Bool {
  after.families.all_old_rows(before.families, _ => false)
}

// This isn't proved, since no claim ties an upload's `family_tile` to its family's id.
fn families_are_named_by_tile(before: State, after: State) -> Bool {
  after.families.all_changes(before.families, (id, _, family) => {
    family is some(added) and id == motif.family_id(added.tile)
  })
}

// Charts

fn charts_are_fixed(before: State, after: State) -> Bool {
  after.charts.all_old_rows(before.charts, _ => false)
}

fn credit_is_true(before: State, after: State, tx: Tx) -> Bool {
  after.charts.all_new_values(
    before.charts,
    chart => chart.credit.member_id,
    id => id == tx.user_id,
  )
}

// The search compares a chart with those before it. One that was filed among the old charts would
// never meet those after it. This isn't proved, since the store chooses the ids.
fn charts_are_filed_last(before: State, after: State) -> Bool {
  after.charts.all_changes(before.charts, (id, _, _) => {
    before.charts.all().after(id).limit(1).keys().is_empty()
  })
}

// This can't be proved, since two tiles could have the same hash.
fn tiles_match_exactly(before: State, after: State) -> Bool {
  after.charts.all_new_values(
    before.charts,
    chart => chart.analysis,
    analysis => {
      after.families.get(analysis.family_id) is some(family)
        and analysis.to_family.turns(analysis.tile, family.tile)
    },
  )
}

// This can't be proved, since an honest upload may break it, and nothing else refuses that upload.
fn charts_are_within_quota(before: State, after: State) -> Bool {
  after.charts.all_new_values(
    before.charts,
    chart => chart.credit.member_id,
    id => {
      after.charts.count_by(it => it.member, id) <= max_charts_per_member
        and after.charts.sum_by(it => it.member, id) <= max_chart_bytes_per_member
    },
  )
}

// Near matches

// Removing a near match, or pointing it at other families, would decide it too.
fn near_matches_are_fixed(before: State, after: State) -> Bool {
  after.near_matches.all_changes(before.near_matches, (_, was, now) => {
    earlier = was else return true
    now is some(later) and later == NearMatch { ..earlier, review: later.review }
  })
}

fn reviews_are_by_moderator(before: State, after: State, tx: Tx) -> Bool {
  after.near_matches.all_changes(before.near_matches, (_, was, now) => {
    was?.review == now?.review
      or (tx.role >= moderator_role and now?.review?.moderator.member_id == tx.user_id)
  })
}

// This isn't proved, since the search finds a near match outside the change that saves it.
fn links_are_true(before: State, after: State) -> Bool {
  after.near_matches.all_new_values(
    before.near_matches,
    near => (near.families, near.tile_chart_id, near.target_chart_id),
    ((pair, tile_chart_id, target_chart_id)) => {
      after.family_of(tile_chart_id) is some(a)
        and after.family_of(target_chart_id) is some(b)
        and (pair == (a, b) or pair == (b, a))
    },
  )
}

// A moderator who takes back a decision may go past the limit, since that adds no row. This isn't
// proved, for the same reason as `links_are_true`.
fn few_are_pending(before: State, after: State) -> Bool {
  after.near_matches.all_changes(before.near_matches, (_, was, now) => {
    added = now else return true
    was is not none
      or after.near_matches.count_by(it => it.pending_for, added.newer_chart_id())
        <= max_pending_per_chart
  })
}

// Photos

// This isn't proved, since the route tests the uploader in one callback, and saves in another.
fn photos_are_uploaders(before: State, after: State, tx: Tx) -> Bool {
  after.photos.all_changes(before.photos, ((chart_id, _), _, photo) => {
    after.uploader_of(chart_id) == tx.user_id or (photo is none and tx.role >= moderator_role)
  })
}
