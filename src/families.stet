// The routes for browsing families.
import error
import json { Json }
import server/http { Anyone, Request }
import server/verbs { Verbs }
import ./grid { Side, standard_symbols }
import ./paging { Listing, PageSize, Paging, listing, usual_page_size }
import ./state { Family, State, database }
import ./views { ChartView, TileView, chart_view, tile_view }

pub fn add_routes(edit router: http.Router<Text>) {
  router.read("GET /families", list_families)
  router.read("GET /families/:id", show_family)
  router.read("GET /families/:id/charts", list_family_charts)
  router.read("GET /families/:id/variants", list_variants)
}

type StitchCount = Int where it >= 1

// Returns how many times a tile goes around, or none if the pattern would break where it meets.
fn repeats_around(tile_width: Side, stitches: StitchCount) -> Int? {
  claim if result is some(repeats) { repeats >= 1 and repeats * tile_width == stitches }
  claim if result is none {
    every repeats in 1..=stitches { repeats * tile_width != stitches }
  }

  if stitches % tile_width == 0 { stitches / tile_width } else { none }
}

// `repeats` is only there when a stitch count was asked for.
data FamilyView is Json { id: Text, tile: TileView, chart_count: Int, repeats: Int? = none }

fn family_view(state: State, id: Str, family: Family) -> FamilyView {
  FamilyView {
    id,
    tile: tile_view(family.tile, standard_symbols),
    chart_count: state.charts.count_by(it => it.family, id),
  }
}

data FamilyQuery is http.Query {
  stitches: StitchCount? = none,
  from: Text = "",
  limit: PageSize = usual_page_size,
}

// Whether `view` shows this family, and says how many times it goes around.
spec fn is_offer(view: FamilyView, family: Family, stitches: StitchCount?) -> Bool {
  view.tile.width == family.tile.width
    and view.tile.height == family.tile.height
    and match stitches {
      some(count) => view.repeats is some(repeats) and repeats * family.tile.width == count
      none => view.repeats is none
    }
}

fn offer(state: State, id: Str, family: Family, stitches: StitchCount?) -> FamilyView? {
  claim if result is some(view) { view.id == id and is_offer(view, family, stitches) }

  // A family is left out only if it doesn't fit.
  claim if result is none {
    stitches is some(count) and every repeats in 1..=count { repeats * family.tile.width != count }
  }

  wanted = stitches else return family_view(state, id, family)
  repeats = try repeats_around(family.tile.width, wanted)
  FamilyView { ..family_view(state, id, family), repeats }
}

// A proof can't see which of the store's rows go on which page, so it's only tested that each offer
// is on just one.
fn families_page(state: State, query: FamilyQuery) -> Listing<FamilyView> {
  claim every view in result.items {
    state.families.row(view.id) is some(family) and is_offer(view, family, query.stitches)
  }

  page = state.families.all()
    .page(query.from, query.limit, (id, family) => { offer(state, id, family, query.stitches) })

  prove every view in page.items {
    any id: Text {
      state.families.row(id) is some(family)
        and identical(offer(state, id, family, query.stitches), some(view))
    }
  }

  listing(page)
}

fn list_families(_: Anyone, request: Request, query: FamilyQuery) -> Listing<FamilyView> {
  database.read(request, state => families_page(state, query))
}

fn show_family(_: Anyone, request: Request, id: Str) -> FamilyView {
  database.read(request, state => family_view(state, id, error.found(state.families.get(id))))
}

fn list_family_charts(_: Anyone, request: Request, id: Str, paging: Paging) -> Listing<ChartView> {
  database.read(request, state => {
    if not state.families.has(id) { fail error.not_found() }
    oldest_first = state.charts.all_with_key(it => it.family, id)
    listing(oldest_first.page(paging.from, paging.limit, (key, chart) => chart_view(key, chart)))
  })
}

// The families that a moderator has accepted as variants of this one.
fn list_variants(_: Anyone, request: Request, id: Str, paging: Paging) -> Listing<FamilyView> {
  database.read(request, state => {
    if not state.families.has(id) { fail error.not_found() }
    accepted = state.near_matches.all_with_key(it => it.variant_of, id)
    listing(accepted.page(paging.from, paging.limit, (_, near) => {
      other = if near.families.0 == id { near.families.1 } else { near.families.0 }
      family_view(state, other, state.families.get(other) else panic("a family is never removed"))
    }))
  })
}
