// Draws the record of encounters: a grid with a row and a column for each dancer, in which a cell
// is filled in when those two first meet.
import ./callboard { Panel }
import ./dancers { Dancer }
import ./encounters
import ./lettering { Style, faint, ink, label }
import ./outcomes { Outcome }
import ./room
import ./timeline { Span, Timeline }

const grid_size = 390.0
const grid_left = 30.0
const grid_top = 66.0

table Relation | words: Str  | color: Str {
  partner      | "partner"   | ink
  neighbor     | "neighbor"  | "#c8502a"
  same_role    | "same role" | "#e6b458"
}

fn relation(a: Dancer, b: Dancer) -> Relation {
  if a.couple == b.couple { :partner } else if a.role == b.role { :same_role } else { :neighbor }
}

// The cells to fill in at each scene. A cell is one unit wide.
fn first_meetings(outcome: Outcome) -> List<Text> {
  var cells: List<Text> = List.filled(outcome.scenes.size, "")
  record = encounters.by_dancer(outcome)
  for row, dancer in dancers.everyone(outcome.couples) {
    var met = Set<Dancer>()
    for encounter in record[row] {
      other = encounter.other
      if met.has(other) { continue }
      met.add(other)
      time = Int(outcome.scenes[encounter.scene].time) + 1
      cells[encounter.scene].add("""
        <rect x="{other.index()}" y="{row}" width=".88" height=".88" fill="{relation(dancer, other).color}"><title>{dancer.name()} meets {other.name()} in time {time}</title></rect>

        """)
    }
  }

  cells
}

fn key() -> Text {
  var svg = label(0, 14, "Who has met whom", Style { size: 16, is_bold: true })
  for index, kind in Relation.all {
    x = 176 + 80 * F64(index)
    svg.add("<rect x=\"{x}\" y=\"4\" width=\"11\" height=\"11\" fill=\"{kind.color}\"/>")
    svg.add(label(x + 15, 14, kind.words, Style { size: 12, color: faint }))
  }

  svg
    + label(
      0,
      33,
      "Larks (L) have pale heads and robins (R) dark ones. Couple 1 leaves a trail.",
      Style { size: 12, color: faint },
    )
}

pub fn panel(outcome: Outcome, times: Timeline) -> Panel {
  everyone = dancers.everyone(outcome.couples)
  cell = grid_size / F64(everyone.size)
  var names = "", stripes = ""
  for index, dancer in everyone {
    style = Style { size: min(12.0, cell * 0.8), color: room.color(dancer), is_bold: true }
    middle = (F64(index) + 0.44) * cell + style.size * 0.35
    names.add(label(-4, middle, dancer.initials(), Style { ..style, anchor: :end }))
    names.add("<g transform=\"rotate(-90)\">{label(4, middle, dancer.initials(), style)}</g>")

    // The dashes are the row's empty cells.
    stripes.add("M0 {index}.44h{everyone.size}")
  }

  var cells = ""
  for scene, filled in first_meetings(outcome) {
    from_then_on = Span { start: times.scenes[scene].start, end: times.length }
    if not filled.is_empty() {
      cells.add(times.show([from_then_on], filled, in_still: true))
    }
  }

  svg = """
    {key()}<g transform="translate({grid_left} {grid_top})">
    {names}<g transform="scale({cell.round_to(6)})">
    <path d="{stripes}" fill="none" stroke="#f1e7d3" stroke-width=".88" stroke-dasharray=".88 .12"/>
    {cells}</g></g>

    """

  Panel { svg, height: grid_top + grid_size }
}
