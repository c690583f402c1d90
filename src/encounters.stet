// Works out who met whom. Two dancers meet when they join hands, or pass or go round each other.
import ./dancers { Dancer }
import ./outcomes { Outcome }
import ./sicilian/floor { Performance }
import ./sicilian/square

// `scene` is a position in the outcome's scenes.
pub data Encounter { scene: Size, other: Dancer }

// Every meeting is listed from both sides.
fn pairs_met(performance: Performance) -> List<(Dancer, Dancer)> {
  var four = performance.four, pairs = List<(Dancer, Dancer)>()
  for step in performance.steps {
    for a in square.corners {
      for b in square.corners {
        if step.brings_together(a, b) { pairs.push_unique((four.dancers[a], four.dancers[b])) }
      }
    }

    four = four.after(step)
  }

  pairs
}

// Each dancer's encounters in the order that they happened, by the dancer's index.
pub fn by_dancer(outcome: Outcome) -> List<List<Encounter>> {
  var record = List.filled(2 * Int(outcome.couples), List<Encounter>())
  match outcome.walk {
    :sicilian(walk) => for index, scene in walk.scenes {
      for performance in scene.performances {
        for (dancer, other) in pairs_met(performance) {
          record[dancer.index()].push(Encounter { scene: index, other })
        }
      }
    }
    :mixer(walk) => for index, cue in outcome.scenes {
      scene = walk.scene(cue.time, cue.call)
      for dancer in dancers.everyone(outcome.couples) {
        for other in scene.step.met_by(scene.before.circle, dancer) {
          record[dancer.index()].push(Encounter { scene: index, other })
        }
      }
    }
  }

  record
}
