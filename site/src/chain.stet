// Draws a paper's parts in a row, with a link from each answer to the parts that use it. A link has
// the color of the answer that it carries, so it shows how far a slip went.
import ../../share/question { letter }
import ../../src/report { ReportPart }
import ./verdicts { label_of }

const spacing = 48
const radius = 14
const max_rise = 40

pub view Chain(parts: List<ReportPart>) {
  live width = parts.size * spacing
  live top = radius + 2 + highest_rise(parts)
  live summary =
    List.filled_by(parts.size, at => "({letter(at)}) {label_of(parts[at].verdict)}").join(", ")

  <div class="chain">
    <svg
      viewBox="0 {-@top} {@width} {@top + radius + 2}"
      width={@width}
      style.min-width="{@width * 3 / 5}px"
      role="img"
      aria-label={@summary}
    >
      for to, part in parts key to {
        for from in part.builds_on key from {
          <path class="is-{parts[from].verdict.name}" d={link(from, to)}/>
        }
        <g class="is-{part.verdict.name}">
          <circle cx={center(to)} cy="0" r={radius}/>
          <text x={center(to)} y="5">{letter(to)}</text>
        </g>
      }
    </svg>
  </div>
}

fn center(position: Int) -> Int { position * spacing + spacing / 2 }

// Neighbors are joined by a line, and any others by an arch over the parts between them.
fn link(from: Int, to: Int) -> Text {
  (start, end) = (center(from), center(to))
  if to == from + 1 { return "M {start + radius} 0 H {end - radius}" }
  "M {start} {-radius} Q {(start + end) / 2} {-radius - 2 * rise(from, to)} {end} {-radius}"
}

fn rise(from: Int, to: Int) -> Int {
  if to == from + 1 { 0 } else { min((to - from) * 8, max_rise) }
}

fn highest_rise(parts: [ReportPart]) -> Int {
  var highest = 0
  for to, part in parts {
    for from in part.builds_on { highest = max(highest, rise(from, to)) }
  }

  highest
}
