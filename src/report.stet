// The printed report: a walkthrough that follows Lark 1, everyone's encounters, and the verdict.
import printf
import unicode
import ./cards { Card }
import ./dancers { Dancer, Side }
import ./encounters { Encounter }
import ./figures { Foursome }
import ./outcomes { Outcome }
import ./verdict
import ./mixer/mixer_steps
import ./mixer/mixers
import ./sicilian/floor { Performance }
import ./sicilian/hands { Hand }
import ./sicilian/square { Corner }
import ./sicilian/walks

const arrows = ["→", "↗", "↑", "↖", "←", "↙", "↓", "↘"]
const followed = dancers.first_lark

fn mark(four: Foursome, corner: Corner) -> Text {
  "{four.dancers[corner].initials()}{arrows[four.facings[corner]]}"
}

// Where the figure leaves the square, and whom the followed dancer held in its last step.
fn square_cells(performance: Performance) -> List<Text> {
  var four = performance.four, held = List<Text>()
  for step in performance.steps {
    corner = four.dancers.find(followed) else panic("the followed dancer is in this square")
    held = Side.all.map(side => {
      other = step.grip.held_by(Hand { corner, side }) else return "-"
      four.dancers[other.corner].initials()
    })

    four = four.after(step)
  }

  ["{mark(four, 1)} {mark(four, 0)}", "{mark(four, 2)} {mark(four, 3)}"] + held
}

fn sicilian_cells(scene: walks.Scene) -> List<Text> {
  match scene.performances.first_where(each => each.four.dancers.has(followed)) {
    some(performance) => square_cells(performance)
    none => ["waiting"]
  }
}

table mixer_arrow(facing: Side?) -> Str {
  none   => "↑"
  :left  => "←"
  :right => "→"
}

// Where the figure leaves the followed dancer before anyone moves on, and whom they held last.
fn mixer_cells(scene: mixers.Scene) -> List<Text> {
  (step, danced) = (scene.step, scene.danced)
  three = [danced.circle.beside(followed, :left), followed, danced.circle.beside(followed, :right)]
  marks = three.map(dancer => "{dancer.initials()}{mixer_arrow(danced.facings.of(dancer.role))}")
  held: List<Text> = Side.all.map(side => {
    hand = mixer_steps.Hand { dancer: followed, side }
    other = step.held_by(scene.before.circle, step.legs() - 1, hand) else return "-"
    other.dancer.initials()
  })

  [marks.join(" ")] + held
}

// `cells` has a row for each call that was danced, which says where it ends and what's held.
fn call_table(card: Card, places: [Text], cells: [List<Text>]) -> Text {
  var rows: List<List<Text>> = [["Beat", "Call"] + places + ["L1's left", "L1's right"]]
  var beat = 1
  for index, row in cells {
    call = card.calls[index]
    rows.push(["{beat}", call.words] + row)
    beat += call.beats
  }

  unicode.format_table(rows, [:right])
}

fn walkthrough(card: Card, outcome: Outcome) -> Text {
  match outcome.walk {
    :sicilian(walk) => {
      cells = walk.scenes.first_items(card.calls.size).map(scene => sicilian_cells(scene))
      """
        Couple 1's square after each call, the first time through (→ is counterclockwise)
        {call_table(card, ["Inside", "Outside"], cells)}
        """
    }
    :mixer(walk) => """
      Lark 1's part of the circle after each call, the first time through (→ is counterclockwise, ↑ is the center)
      {call_table(card, ["Circle"], walk.scenes.map(scene => mixer_cells(scene)))}
      """
  }
}

// Such as "Robin 2 (balance, swing), Lark 2 (star)".
fn summary(card: Card, outcome: Outcome, dancer: Dancer, met: [Encounter]) -> Text {
  var shared = Map<Dancer, List<Text>>()
  for encounter in met {
    figure = card.calls[outcome.scenes[encounter.scene].call].figure
    shared.get_or_insert(encounter.other, []).push_unique(figure.short_name(dancer))
  }

  shared.map((other, names) => "{other.name()} ({names.join(", ")})").join(", ")
}

fn record(card: Card, outcome: Outcome) -> Text {
  var text = ""
  met_by_dancer = encounters.by_dancer(outcome)
  for dancer in dancers.everyone(outcome.couples) {
    met = met_by_dancer[dancer.index()]
    others = Set.of(met.map(encounter => encounter.other)).size
    text.add("{dancer.name()} met {others.with_noun("dancer", "dancers")}\n")

    var by_time = List.filled(outcome.times_begun(), List<Encounter>())
    for encounter in met {
      by_time[outcome.scenes[encounter.scene].time].push(encounter)
    }

    for time, each in by_time {
      text.add(
        "  time {time + 1}: {if each.is_empty() { "nobody" } else { summary(card, outcome, dancer, each) }}\n"
      )
    }
  }

  text
}

pub fn report(card: Card, outcome: Outcome) -> Text {
  var ending = List<Text>()
  if outcome.reunion() is some(line) { ending.push(line) }
  ending.append(outcome.verdict.flags(card).map(flag => "FLAGGED: {flag.message}"))
  if outcome.verdict.is_sound() { ending.push(verdict.all_clear) }
  """
    {printf.replace_control_chars(card.title)}
    {outcome.outline(card)}

    {walkthrough(card, outcome)}
    Encounters
    {record(card, outcome)}
    {ending.join("\n")}

    """
}
