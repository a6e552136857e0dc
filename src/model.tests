// The server against a plain model of README.md's rules, which calls none of the server's code.
// When an appeal is won, the model just rewrites its history as if the faults had been right.
import random
import server/scenarios { Reply, kill, start }
import ./scenes {
  appeal_by, fixed_batch, inspect, new_inspector, new_member, Person, proposal_by, ruling_by,
  vote_by, with_cooperative,
}
import ./thresholds { PassMark, Runs, Sampling, Thresholds }

const techniques: List<Text> = ["lace", "cables"]

data Terms { run: Int, faults_per_100: Int }

// `faults` has an M for each major fault, and then an m for each minor one.
data Seen { technique: Text, sampled: Int, faults: Text, terms: Terms, is_appealed: Bool = false }
data Waiting { batch: Reply, technique: Text, sampled: Int, faults_per_100: Int }

// Levels go from 0 for tightened to 2 for self-labelling.
fn level_and_run(history: [Seen], technique: Str) -> (Int, Int) {
  var level = 1, run = 0
  for seen in history.filter(seen => seen.technique == technique) {
    if seen.faults.contains("M") {
      level = 0
      run = 0
    } else if seen.faults.size * 100 > seen.terms.faults_per_100 * seen.sampled {
      level = max(level - 1, 0)
      run = 0
    } else if level < 2 {
      run += 1
      if run >= seen.terms.run + level {
        level += 1
        run = 0
      }
    }
  }

  (level, run)
}

fn adopt(member: Person, terms: Terms) {
  thresholds = Thresholds {
    sampling: Sampling {
      smallest_batch: 1,
      normal_sample: 4,
      tightened_sample: 8,
      check_one_in: 2,
    },
    pass_mark: PassMark { major_faults_per_100: 0, faults_per_100: terms.faults_per_100 },
    runs: Runs { to_normal: terms.run, to_self_labelling: terms.run + 1 },
  }

  expect vote_by(member, proposal_by(member, thresholds), true).text_at("status") == "adopted"
}

fn play(seed: Int, ana: Person, ines: Person, ivo: Person) {
  var rng = random.new(seed), terms = Terms { run: 1, faults_per_100: 25 }
  var waiting = List<Waiting>(), history = List<Seen>(), inspected = List<Reply>()
  adopt(ana, terms)
  for step in 0..60 {
    match rng.below(20) {
      0..=7 => {
        technique = techniques[rng.below(2)]
        (level, _) = level_and_run(history, technique)
        batch = fixed_batch(ana, technique, "S{step}")
        if batch.text_at("status") == "self_labelled" {
          expect level == 2 and not waiting.any(other => other.technique == technique)
        } else {
          sampled = if level == 0 { 8 } else { 4 }
          expect batch.int_at("draw.sample.size") == sampled
          waiting.push(Waiting { batch, technique, sampled, faults_per_100: terms.faults_per_100 })
        }
      }
      8..=14 => if not waiting.is_empty() {
        next = waiting.remove(rng.below(waiting.size))
        faults = ["", "", "", "m", "mm", "mmm", "M", "Mm"][rng.below(8)]
        inspected.push(
          inspect(ines, next.batch, majors: faults.count("M"), minors: faults.count("m"))
        )
        judged_by = Terms { run: terms.run, faults_per_100: next.faults_per_100 }
        history.push(Seen {
          technique: next.technique,
          sampled: next.sampled,
          faults,
          terms: judged_by,
        })
      }
      15..=17 => {
        at = history.find_where(seen => not seen.is_appealed and not seen.faults.is_empty())
          else continue
        edit seen = history[at]
        seen.is_appealed = true
        expect appeal_by(ana, inspected[at]).status() == 201
        var ruling = `{"reason":"r","is_upheld":false}`
        if seen.faults.starts_with("M") and rng.below(2) == 0 {
          ruling = `{"reason":"r","is_upheld":true,"downgrade":[0]}`
          seen.faults = seen.faults.replace("M", "m")
        } else if rng.below(4) != 0 {
          ruling = `{"reason":"r","is_upheld":true,"dismiss":[0]}`
          seen.faults = copy seen.faults[1..]
        }

        expect ruling_by(ivo, inspected[at], ruling).status() == 201
      }
      18 => {
        terms = Terms { run: 1 + rng.below(3), faults_per_100: 25 * rng.below(3) }
        adopt(ana, terms)
      }
      else => {
        kill()
        start([])
      }
    }

    for technique in techniques {
      (level, run) = level_and_run(history, technique)
      shown = ana.client.get("/standings/{technique}?limit=1")
      expect shown.text_at("standing.level") == ["tightened", "normal", "self_labelling"][level]
      expect shown.int_at("standing.good_run") == run
      if level < 2 {
        expect shown.int_at("standing.way_forward.good_batches_needed")
          == max(terms.run + level - run, 1)
      }
    }
  }
}

test "standings agree with a plain model through appeals, votes and crashes" (seed: Int)
    with scenarios {
  set_time_limit(5m)
  with_cooperative(coordinator => {
    play(
      seed,
      new_member(coordinator, "ana"),
      new_inspector(coordinator, "ines"),
      new_inspector(coordinator, "ivo"),
    )
  })
}
