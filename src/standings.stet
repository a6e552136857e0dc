// The routes that show a knitter's standing, the evidence for it and the way forward.
import error
import json { Json }
import server/http { Request, SignedIn }
import server/verbs { Verbs }
import ./access { Dossier }
import ./batch { Draw, Garments }
import ./batch_views { Tally, tally_of }
import ./data_rules
import ./history
import ./inspection { Appeal }
import ./ladder { Level, Standing, Verdict, WayForward }
import ./queries { KnitterQuery, PageQuery }
import ./state { database, State }
import ./thresholds { Thresholds }

pub fn add_routes(edit router: http.Router<Text>) {
  router.read("GET /standings", list)
  router.read("GET /standings/:technique", show)
}

pub data StandingView {
  technique: Text,
  level: Level,
  good_run: Int,
  may_self_label: Bool,
  batches_waiting: Int,
  way_forward: WayForward?,
  advice: Text,
}

pub fn standing_view(state: State, dossier: Dossier, technique: Str) -> StandingView {
  spec earned = ladder.replayed(history.on_record(state, dossier.knitter(), technique))
  claim result.level == earned.level and result.good_run == earned.good_run

  // A knitter is told that they may label exactly when a batch of theirs could go uninspected.
  claim every garments: Garments {
    if garments.size >= state.charter.thresholds.sampling.smallest_batch {
      result.may_self_label
        == could_go_uninspected(state, dossier.knitter(), technique, garments, earned.level)
    }
  }

  in_force = state.charter.thresholds
  standing = history.standing(state, dossier, technique)
  batches_waiting = state.batches_waiting(dossier.knitter(), technique)
  is_member = state.roles_of(dossier.knitter()).is_member
  obstacle = obstacle_for(is_member, in_force.sampling.check_one_in, batches_waiting)
  StandingView {
    technique,
    level: standing.level,
    good_run: standing.good_run,
    may_self_label: standing.level is :self_labelling and obstacle is none,
    batches_waiting,
    way_forward: standing.way_forward(in_force.runs),
    advice: advice(standing, obstacle, in_force),
  }
}

// Only a member can fix a batch, and `State.rules` says whether its sample may be empty.
spec fn could_go_uninspected(
  state: State,
  knitter: Str,
  technique: Str,
  garments: Garments,
  level: Level,
) -> Bool {
  pass_mark = state.charter.thresholds.pass_mark
  unchecked = Draw { at: Moment.epoch(), level, sample: [], pass_mark }
  state.roles_of(knitter).is_member
    and data_rules.is_due(state, knitter, technique, garments, unchecked)
}

// What keeps a knitter from labelling their own work, whatever their level.
type Obstacle = not_a_member | every_batch_checked | waiting_batches

table obstacle_for(is_member: Bool, check_one_in: Int, batches_waiting: Int) -> Obstacle? {
  false | _ | _ => :not_a_member
  _     | 1 | _ => :every_batch_checked
  _     | _ | 0 => none
  _     | _ | _ => :waiting_batches
}

fn advice(standing: Standing, obstacle: Obstacle?, in_force: Thresholds) -> Text {
  if obstacle == :not_a_member {
    return "Only members' work gets the label. Ask a coordinator to admit you."
  }

  way = standing.way_forward(in_force.runs) else {
    if obstacle == :every_batch_checked {
      return "You're at the top level, but the members have chosen to check every batch."
    }

    if obstacle == :waiting_batches {
      return "Have your waiting batches inspected, and you may label your own work again."
    }

    return "You may label your own work. About 1 batch in {in_force.sampling.check_one_in} is picked for a check."
  }

  run = way.good_batches_needed.with_noun("more good batch", "more good batches in a row")
  if way.next_level is :normal {
    "After {run}, you return to normal inspection."
  } else if obstacle == :every_batch_checked {
    "After {run}, you reach the top level, but the members have chosen to check every batch."
  } else if obstacle == :waiting_batches {
    "After {run}, and once your waiting batches have passed, you may label your own work."
  } else {
    "After {run}, you may label your own work."
  }
}

data StandingList { knitter: Text, standings: List<StandingView> }
StandingList is Json { writes_null = true }

fn list(caller: SignedIn<Text>, request: Request, whose: KnitterQuery) -> StandingList {
  database.read(request, state => {
    dossier = access.viewer_for(state, caller).open_named(state, whose.knitter)
    StandingList {
      knitter: dossier.knitter(),
      standings: state.techniques.all().keys().map(code => standing_view(state, dossier, code)),
    }
  })
}

data Evidence {
  batch: Text,
  inspected_at: Moment,
  verdict: Verdict,
  tally: Tally,
  appeal: Appeal?,
  standing_after: Standing,
}

data StandingReport { standing: StandingView, evidence: List<Evidence>, next: Text? }
StandingReport is Json { writes_null = true }

// The latest inspection comes first.
fn show(
  caller: SignedIn<Text>,
  request: Request,
  technique: Str,
  whose: KnitterQuery,
  query: PageQuery,
) -> StandingReport {
  database.read(request, state => {
    dossier = access.viewer_for(state, caller).open_named(state, whose.knitter)
    _ = error.found(state.techniques.get(technique))
    results = history.results(state, dossier, technique)
    rows = state.inspections.all().under((dossier.knitter(), technique)).reversed()
    page = rows.page(query.from, query.limit, ((_, _, number), stored) => {
      found = dossier.read(stored)
      Evidence {
        batch: found.batch,
        inspected_at: found.at,
        verdict: found.verdict(),
        tally: tally_of(found),
        appeal: found.appeal,
        standing_after: ladder.earned_by(results[..number]),
      }
    })

    StandingReport {
      standing: standing_view(state, dossier, technique),
      evidence: page.items,
      next: page.next,
    }
  })
}
