// The route that shows staff what publishing a draft would do to prices.
import error
import json { Json }
import server/http { Request }
import server/verbs { Verbs }
import ./access { Analyst }
import ./billing { sheet_at }
import ./parameters { NoQuery }
import ./sheets { Digits }
import ./state { State }
import ./turns
import ./wire { ChangeView, EditsBody }
import ./route_limits

pub fn add_routes(edit router: http.Router<Text>) {
  router.with(route_limits.whole_sheets, group => group.read("GET /drafts/:id/review", review))
}

// These count ranges, apart from the last. The hidden increases are among the increases.
data Summary is Json {
  increases: Int,
  hidden_increases: Int,
  decreases: Int,
  withdrawn: Int,
  new_destinations: Int,
  redundant_prefixes: Int,
}

data Review is Json {
  base_version: Int,
  revision: Int,
  summary: Summary,
  edits: EditsBody,
  changes: List<ChangeView>,
}

fn review(_: Analyst, request: Request, id: Str, _: NoQuery) -> Review {
  turns.read(request, state => review_of(state, id))
}

fn review_of(state: State, id: Str) -> Review {
  claim succeeds == state.drafts.has(id)
  claim if succeeds and state.drafts.row(id) is some(stored) {
    result.revision == stored.revision
      and result.base_version == stored.base_version
      and result.edits.leads(sheet_at(state, stored.base_version), stored.sheet)
      and every number: Digits {
        wire.are_the_changes(
          result.changes,
          sheet_at(state, stored.base_version),
          stored.sheet,
          number,
        )
      }
  }

  draft = error.found(state.drafts.get(id))
  base = state.sheet(draft.base_version)
  changes = wire.describe_changes(base, draft.sheet)
  Review {
    base_version: draft.base_version,
    revision: draft.revision,
    summary: Summary {
      increases: changes.count(change => change.kind is :increase),
      hidden_increases: changes.count(change => change.hidden),
      decreases: changes.count(change => change.kind is :decrease),
      withdrawn: changes.count(change => change.kind is :withdrawn),
      new_destinations: changes.count(change => change.kind is :new_destination),
      redundant_prefixes: draft.sheet.size - sheets.without_redundant(draft.sheet).size,
    },
    edits: EditsBody.between(base, draft.sheet),
    changes,
  }
}
