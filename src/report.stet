// The printed report: one square's walkthrough, everyone's encounters, and the verdict.
import printf
import unicode
import ./cards { Card }
import ./dancers { Dancer }
import ./encounters { Encounter }
import ./figures { Foursome }
import ./floor { Performance }
import ./hands { Hand, Side }
import ./outcomes { Outcome }
import ./square { Corner }
import ./verdict

const arrows = ["→", "↗", "↑", "↖", "←", "↙", "↓", "↘"]
const followed = Dancer { couple: 0, role: :lark }

fn mark(four: Foursome, corner: Corner) -> Text {
  "{four.dancers[corner].initials()}{arrows[four.facings[corner]]}"
}

// Where the figure leaves the square, and whom the followed dancer held in its last step.
fn square_cells(performance: Performance) -> List<Text> {
  var four = performance.four, held = List<Text>()
  for step in performance.steps {
    corner = four.dancers.find(followed) else panic("the followed dancer is in this square")
    held = Side.all.map(side => {
      other = step.grip.held_by(Hand { corner, side }) else return "-"
      four.dancers[other.corner].initials()
    })

    four = four.after(step)
  }

  ["{mark(four, 1)} {mark(four, 0)}", "{mark(four, 2)} {mark(four, 3)}"] + held
}

fn walkthrough(card: Card, outcome: Outcome) -> Text {
  var rows: List<List<Text>> = [["Beat", "Call", "Inside", "Outside", "L1's left", "L1's right"]]
  var beat = 1
  for scene in outcome.walk.scenes {
    if scene.time > 0 { break }
    call = card.calls[scene.call]
    var row: List<Text> = ["{beat}", call.words]
    match scene.performances.first_where(each => each.four.dancers.has(followed)) {
      some(performance) => row.append(square_cells(performance))
      none => row.push("waiting")
    }

    rows.push(row)
    beat += call.beats
  }

  unicode.format_table(rows, [:right])
}

// Such as "Robin 2 (balance, swing), Lark 2 (star)".
fn summary(card: Card, outcome: Outcome, met: [Encounter]) -> Text {
  var shared = Map<Dancer, List<Text>>()
  for encounter in met {
    figure = card.calls[outcome.scenes[encounter.scene].call].figure
    shared.get_or_insert(encounter.other, []).push_unique(figure.short_name())
  }

  shared.map((other, names) => "{other.name()} ({names.join(", ")})").join(", ")
}

fn record(card: Card, outcome: Outcome) -> Text {
  var text = ""
  met_by_dancer = encounters.by_dancer(outcome)
  for dancer in dancers.everyone(outcome.couples) {
    met = met_by_dancer[dancer.index()]
    others = Set.of(met.map(encounter => encounter.other)).size
    text.add("{dancer.name()} met {others.with_noun("dancer", "dancers")}\n")

    var by_time = List.filled(outcome.times_begun(), List<Encounter>())
    for encounter in met {
      by_time[outcome.scenes[encounter.scene].time].push(encounter)
    }

    for time, each in by_time {
      text.add(
        "  time {time + 1}: {if each.is_empty() { "nobody" } else { summary(card, outcome, each) }}\n"
      )
    }
  }

  text
}

pub fn report(card: Card, outcome: Outcome) -> Text {
  flags = verdict.flags(card, outcome).map(flag => "FLAGGED: {flag.message}")
  """
    {printf.replace_control_chars(card.title)}
    {outcome.outline(card)}

    Couple 1's square after each call, the first time through (→ is counterclockwise)
    {walkthrough(card, outcome)}
    Encounters
    {record(card, outcome)}
    {if outcome.is_sound() { verdict.all_clear } else { flags.join("\n") }}

    """
}
