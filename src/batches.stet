// The routes by which a knitter declares batches, fixes them and takes garments out.
import error
import json { Json }
import random
import server/http { Created, Reply, Request, Response, SignedIn }
import server/private_rows { Private }
import server/verbs { Verbs }
import ./access { Dossier, Viewer }
import ./batch { Batch, Draw, Garments }
import ./batch_views { batch_view, BatchList, BatchView, show_batch }
import ./data_rules
import ./history
import ./ladder
import ./old_replies
import ./queries { KnitterQuery, PageQuery }
import ./sampling
import ./state { database, opened, State, TechniqueCode }

pub fn add_routes(edit router: http.Router<Text>) {
  router.read("GET /batches", list)
  router.read("GET /batches/:id", show)
  router.write("POST /batches", declare)
  router.write("PUT /batches/:id", amend)
  router.write("DELETE /batches/:id", withdraw)
  router.write("POST /batches/:id/fix", fix)
  router.write("DELETE /batches/:id/garments/:tag", take_garment_out)
}

// The newest batch comes first.
fn list(
  caller: SignedIn<Text>,
  request: Request,
  whose: KnitterQuery,
  query: PageQuery,
) -> BatchList {
  database.read(request, state => {
    dossier = access.viewer_for(state, caller).open_named(state, whose.knitter)
    rows = state.batches.all_with_key(it => it.knitter, dossier.knitter()).reversed()
    page = rows.page(
      query.from,
      query.limit,
      (id, stored) => batch_view(state, dossier, id, dossier.read(stored)),
    )
    BatchList { batches: page.items, next: page.next }
  })
}

fn show(caller: SignedIn<Text>, request: Request, id: Str) -> BatchView {
  database.read(request, state => show_batch(state, access.viewer_for(state, caller), id))
}

data Declaration is Json { technique: TechniqueCode, garments: Garments }

fn save_draft(edit state: State, dossier: Dossier, id: Str, declared: Declaration) -> BatchView {
  error.check(
    state.techniques.has(declared.technique),
    "there's no such technique",
    code: "unknown_technique",
  )
  draft = Batch { technique: declared.technique, garments: declared.garments }
  stored = Private(dossier.knitter(), draft)
  if state.batches.has_conflict(id, stored) {
    fail error.conflict("one of these tags is in another of your batches", code: "tag_in_use")
  }

  state.batches.put(id, stored)
  batch_view(state, dossier, id, draft)
}

fn declare(caller: SignedIn<Text>, request: Request, declared: Declaration) -> Response {
  database.write(request, caller, (state, tx) => {
    viewer = access.writer_for(state, tx)
    viewer.must_be_member()
    id = tx.new_id()
    if state.batches.has(id) { panic("a new id is already in use") }
    Created(save_draft(edit state, viewer.open(viewer.id), id, declared)).respond()
  })
}

fn own_draft(state: State, viewer: Viewer, id: Str) -> Dossier {
  (dossier, batch) = viewer.own_batch(state, id)
  if batch.draw is not none {
    fail error.conflict("a fixed batch can't change", code: "fixed")
  }

  dossier
}

fn amend(caller: SignedIn<Text>, request: Request, id: Str, declared: Declaration) -> Response {
  database.write(request, caller, (state, tx) => {
    dossier = own_draft(state, access.writer_for(state, tx), id)
    http.json_of(200, save_draft(edit state, dossier, id, declared))
  })
}

fn withdraw(caller: SignedIn<Text>, request: Request, id: Str) -> Response {
  database.write(request, caller, (state, tx) => {
    _ = own_draft(state, access.writer_for(state, tx), id)
    state.batches.remove(id)
    http.empty(204)
  })
}

// Fixes the batch and draws its sample in one change. Asking again never redraws it.
fn fix(caller: SignedIn<Text>, request: Request, id: Str) -> Response {
  response = database.write(request, caller, (state, tx) => {
    // It draws once, and the batch that it stores has that draw.
    claim new_draw.calls.size <= 1
    claim before Private<Batch>.new(_, saved) { last new_draw returned made and saved.draw == made }

    // The batch that it shows is fixed and stored. A draw that was shown and not stored would be
    // made again.
    claim if succeeds {
      last batch_view returned shown
        and shown.draw is some(shown_draw)
        and state.batches.row(id) is some(stored)
        and shown_draw.agrees_with(opened(stored).draw)
    }

    (dossier, batch) = access.writer_for(state, tx).own_batch(state, id)
    if batch.draw is not none {
      return http.json_of(200, batch_view(state, dossier, id, batch))
    }

    draw = new_draw(state, dossier, batch, tx.now)
    state.last_turn += 1
    fixed = Batch { ..batch, draw, turn: state.last_turn }
    state.batches.put(id, Private(dossier.knitter(), fixed))
    http.json_of(200, batch_view(state, dossier, id, fixed))
  })

  old_replies.brought_up_to_date(response)
}

fn must_be_large_enough(state: State, batch_size: Int) {
  if batch_size < state.charter.thresholds.sampling.smallest_batch {
    fail error.conflict("the members ask for a larger batch", code: "batch_too_small")
  }
}

fn new_draw(state: State, dossier: Dossier, batch: Batch, now: Moment) -> Draw {
  // A batch goes uninspected only if its knitter's history in its own technique has earned that.
  claim if succeeds and result.sample.is_empty() {
    ladder.replayed(history.on_record(state, dossier.knitter(), batch.technique)).level
      is :self_labelling
  }

  claim if succeeds {
    every tag in result.sample { batch.garments.has(tag) }
  }

  // These are what the proofs of `State.rules` need.
  claim if succeeds {
    data_rules.is_due(state, dossier.knitter(), batch.technique, batch.garments, result)
  }

  claim if succeeds {
    result.level
      == ladder.replayed(history.on_record(state, dossier.knitter(), batch.technique)).level
  }

  // The sample is drawn once, from a seed that is 64 bits which the system has only just made. So
  // nothing that the knitter knew before fixing has a part in it.
  claim before random.new(seed) {
    last Random.bytes(8) returned fresh and seed == fresh.load_le64(0)
  }

  claim before sampling.draw_sample(_, _, _, _, rng) {
    last random.new returned fresh and identical(rng, fresh)
  }

  claim sampling.draw_sample.calls.size <= 1
  claim if succeeds {
    last sampling.draw_sample returned drawn and result.sample == drawn
  }

  must_be_large_enough(state, batch.garments.size)
  in_force = state.charter.thresholds
  level = history.standing(state, dossier, batch.technique).level
  waiting = state.batches_waiting(dossier.knitter(), batch.technique)

  // Each draw has a new seed, which isn't kept, so no sample says anything about the next.
  var rng = random.new(Random.bytes(8).load_le64(0))
  sample = sampling.draw_sample(batch.garments, level, waiting, in_force.sampling, edit rng)
  Draw { at: now, level, sample, pass_mark: in_force.pass_mark }
}

// `tag` isn't a Tag, or a malformed one would get its 404 ahead of the other refusals.
fn take_garment_out(caller: SignedIn<Text>, request: Request, id: Str, tag: Str) -> Response {
  response = database.write(request, caller, (state, tx) => {
    // The garment that's stored as taken out is the one that the request names.
    claim if succeeds {
      state.batches.row(id) is some(stored)
        and opened(stored).taken_out.last() is some(latest)
        and latest == tag
    }

    (dossier, batch) = access.writer_for(state, tx).own_batch(state, id)
    draw = batch.awaited_draw()
      else fail error.conflict("this batch isn't waiting for an inspection", code: "not_waiting")
    garment = batch.garments.first_where(listed => listed == tag) else fail error.not_found()
    left = batch.garments.filter(listed => listed != garment)
    must_be_large_enough(state, left.size)

    // Otherwise a knitter could drop the sample's faulty garments. And with all of it gone, the
    // batch would be labelled uninspected.
    if draw.sample.has(garment) {
      fail error.conflict("a garment of the sample can't be taken out", code: "in_sample")
    }

    smaller = Batch { ..batch, garments: left, taken_out: batch.taken_out + [garment] }
    state.batches.put(id, Private(dossier.knitter(), smaller))
    http.json_of(200, batch_view(state, dossier, id, smaller))
  })

  old_replies.brought_up_to_date(response)
}
