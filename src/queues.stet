// The routes that show inspectors what's waiting for them, oldest first.
import error
import format { Flat }
import json { Json }
import server/http { Request, SignedIn }
import server/private_rows { Private }
import server/store { Page }
import server/verbs { Verbs }
import ./access { Viewer }
import ./batch { Batch }
import ./batch_views { batch_view, BatchView, show_batch }
import ./queries { PageQuery }
import ./state { database, State }

pub fn add_routes(edit router: http.Router<Text>) {
  router.read("GET /queue/inspections", list_inspections)
  router.read("GET /queue/appeals", list_appeals)
  router.read("GET /queue/reworks", list_reworks)
}

// The batches come in the order of their fixing.
fn list_inspections(caller: SignedIn<Text>, request: Request, query: PageQuery) -> Queue {
  show_queue(caller, request, (state, viewer) => {
    rows = state.batches.all_by(it => it.queue)
    rows.page(query.from, query.limit, (id, stored) => row_view(state, viewer, id, stored))
  })
}

// The appeal that has waited longest comes first.
fn list_appeals(caller: SignedIn<Text>, request: Request, query: PageQuery) -> Queue {
  show_queue(caller, request, (state, viewer) => {
    rows = state.inspections.all_by(it => it.open_appeal_since)
    rows.page(query.from, query.limit, (_, stored) => {
      show_batch(state, viewer, viewer.open(stored.owner).read(stored).batch)
    })
  })
}

// The batches come in the order in which their reworks were accepted.
fn list_reworks(caller: SignedIn<Text>, request: Request, query: PageQuery) -> Queue {
  show_queue(caller, request, (state, viewer) => {
    rows = state.batches.all_by(it => it.rework_queue)
    rows.page(query.from, query.limit, (id, stored) => row_view(state, viewer, id, stored))
  })
}

// Unlike `show_batch`, this doesn't look the batch up again and copy it.
fn row_view(state: State, viewer: Viewer, id: Str, stored: Private<Batch>) -> BatchView {
  dossier = viewer.open(stored.owner)
  batch_view(state, dossier, id, dossier.read(stored))
}

// The name tells an inspector whom to visit.
data QueueEntry { batch: Flat<BatchView>, knitter_name: Text }

data Queue { batches: List<QueueEntry>, next: Text? }
Queue is Json { writes_null = true }

fn show_queue(
  caller: SignedIn<Text>,
  request: Request,
  read_page: pure fn(State, Viewer) -> Page<BatchView> fails error.Error,
) -> Queue {
  page = database.read(request, state => {
    viewer = access.viewer_for(state, caller)
    viewer.must_be_inspector()
    read_page(state, viewer)
  })

  // The accounts are read after the page was, so they include each of its knitters.
  accounts = database.members()
  var batches = List<QueueEntry>()
  for batch in take page.items {
    knitter = accounts.get(batch.knitter) else panic("accounts are never deleted")
    batches.push(QueueEntry { batch: Flat(batch), knitter_name: knitter.name })
  }

  Queue { batches, next: page.next }
}
