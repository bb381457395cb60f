// The routes by which analysts draft a sheet.
import error
import json { Json }
import server/http { Created, Reply, Request, Response }
import server/verbs { Verbs }
import ./access { Analyst }
import ./edits
import ./paging { Page, Wanted }
import ./parameters { NoQuery, Only }
import ./records
import ./sheets { Sheet }
import ./state { Draft, Title }
import ./turns
import ./wire { EditsBody, SheetBody }
import ./route_limits

const max_prefixes = 250_000

pub fn add_routes(edit router: http.Router<Text>) {
  router.read("GET /drafts", list)
  router.read("GET /drafts/:id", show)
  router.write("DELETE /drafts/:id", discard)
  router.with(route_limits.whole_sheets, group => {
    group.write("POST /drafts", create)
    group.read("GET /drafts/:id/rates", show_rates)
    group.write("PUT /drafts/:id/rates", replace_rates)
    group.write("POST /drafts/:id/edits", apply_edits)
    group.write("POST /drafts/:id/prune", prune)
  })
}

data NewDraft is Json { title: Title }

data DraftView is Json {
  id: Text,
  title: Text,
  author: Text,
  base_version: Int,
  revision: Int,
  prefixes: Int,
}

fn view(id: Str, draft: Draft) -> DraftView {
  DraftView {
    id,
    title: draft.title,
    author: draft.author,
    base_version: draft.base_version,
    revision: draft.revision,
    prefixes: draft.sheet.size,
  }
}

fn create(analyst: Analyst, request: Request, _: NoQuery, new: NewDraft) -> Response {
  records.write(request, analyst, (state, tx) => {
    id = tx.new_id()
    base_version = state.latest_version()
    draft = Draft {
      title: new.title,
      author: tx.user_id,
      base_version,
      revision: 1,
      sheet: state.sheet(base_version),
    }

    state.drafts.insert(id, draft)
    Created(view(id, draft)).respond()
  })
}

fn list(_: Analyst, request: Request, _: Only<Wanted>, wanted: Wanted) -> Page<DraftView> {
  records.read(request, state => {
    page = state.drafts.all().page(wanted.from, wanted.limit, (id, draft) => view(id, draft))
    Page { items: page.items, next: page.next }
  })
}

fn show(_: Analyst, request: Request, id: Str, _: NoQuery) -> DraftView {
  records.read(request, state => view(id, error.found(state.drafts.get(id))))
}

fn discard(analyst: Analyst, request: Request, id: Str, _: NoQuery) -> Response {
  records.write(request, analyst, (state, _) => {
    if not state.drafts.has(id) { fail error.not_found() }
    state.drafts.remove(id)
    http.empty(204)
  })
}

fn show_rates(_: Analyst, request: Request, id: Str, _: NoQuery) -> SheetBody {
  turns.read(request, state => SheetBody.of(error.found(state.drafts.get(id)).sheet))
}

// Saves what `revised` makes of the draft's sheet, as the draft's next revision.
inline fn revise(
  analyst: Analyst,
  request: Request,
  id: Str,
  revised: pure fn(Sheet) -> Sheet fails error.Error,
) -> Response {
  records.write(request, analyst, (state, _) => {
    var draft = error.found(state.drafts.get(id))
    draft.sheet = Frozen.of(revised(draft.sheet))
    if draft.sheet.size > max_prefixes {
      fail error.conflict(
        "a sheet can list at most {max_prefixes} prefixes",
        code: "too_many_prefixes",
      )
    }

    draft.revision += 1
    state.drafts.put(id, draft)
    http.json_of(200, view(id, draft))
  })
}

fn replace_rates(
  analyst: Analyst,
  request: Request,
  id: Str,
  _: NoQuery,
  body: SheetBody,
) -> Response {
  sheet = body.sheet()
  revise(analyst, request, id, _ => sheet)
}

fn apply_edits(
  analyst: Analyst,
  request: Request,
  id: Str,
  _: NoQuery,
  body: EditsBody,
) -> Response {
  wanted = body.edits()
  revise(analyst, request, id, sheet => {
    // This is most likely a typo, which would leave the intended prefix in the sheet.
    for prefix, new_rate in wanted {
      if new_rate is none and not sheet.has(prefix) {
        fail error.conflict("prefix {prefix} isn't in the draft", code: "unknown_prefix")
      }
    }

    edits.applied(sheet, wanted)
  })
}

fn prune(analyst: Analyst, request: Request, id: Str, _: NoQuery) -> Response {
  revise(analyst, request, id, sheet => sheets.without_redundant(sheet))
}
