// The routes by which a manager publishes a draft, and staff read what was published.
import error
import json { Json }
import time
import server/http { Created, Reply, Request, Response }
import server/verbs { Verbs }
import ./access { Analyst, Manager }
import ./paging { Page, Wanted }
import ./state { Approved, database, Publication }
import ./wire { SheetBody }

pub fn add_routes(edit router: http.Router<Text>) {
  router.read("GET /sheets", list)
  router.with(wire.whole_sheets, group => {
    group.write("POST /drafts/:id/publish", publish_draft)
    group.read("GET /sheets/:version", show_rates)
  })
}

data Approval is Json { revision: Int }

data PublicationView is Json {
  version: Int,
  title: Text,
  author: Text,
  published_by: Text,
  published_on: time.Date,
  prefixes: Int,
}

fn view(version: Int, publication: Publication) -> PublicationView {
  PublicationView {
    version,
    title: publication.title,
    author: publication.author,
    published_by: publication.published_by,
    published_on: time.Date.from_day_number(publication.published_on),
    prefixes: publication.sheet.size,
  }
}

fn publish_draft(manager: Manager, request: Request, id: Str, approval: Approval) -> Response {
  database.write(request, manager.caller, (state, tx) => {
    draft = error.found(state.drafts.get(id))
    if draft.revision != approval.revision {
      fail error.conflict(
        "that isn't the draft's revision, so review it again",
        code: "draft_changed",
      )
    }

    // It would silently undo whatever was published after it was begun.
    if draft.base_version != state.latest_version() {
      fail error.conflict(
        "another sheet was published after this draft was begun",
        code: "stale_draft",
      )
    }

    if draft.sheet == state.sheet(draft.base_version) {
      fail error.conflict("the draft has no edits", code: "no_edits")
    }

    today = state.date_change(tx)
    version = state.latest_version() + 1
    publication = Publication {
      title: draft.title,
      author: draft.author,
      published_by: tx.user_id,
      published_on: today,
      sheet: draft.sheet,
      approved: Approved { draft_id: id, revision: approval.revision },
    }

    state.publications.insert(version, publication)
    state.notify_all(today)
    state.drafts.remove(id)
    Created(view(version, publication)).respond()
  })
}

fn list(_: Analyst, request: Request, wanted: Wanted) -> Page<PublicationView> {
  database.read(request, state => {
    page = state.publications.all()
      .page(wanted.from, wanted.limit, (version, publication) => view(version, publication))
    Page { items: page.items, next: page.next }
  })
}

fn show_rates(_: Analyst, request: Request, version: Int) -> SheetBody {
  database.read(request, state => SheetBody.of(error.found(state.publications.get(version)).sheet))
}
