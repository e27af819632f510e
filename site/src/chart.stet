// The learning curve: a bar for how far each try got, and a line for what she wanted of it.
import ./lesson { Lesson }

const left = 16.0
const plot_width = 314.0
const floor = 106.0
const plot_height = 96.0

// A short lesson keeps its bars slim, and leaves the rest of the chart empty.
const widest_column = 52.0

pub view LearningCurve(lesson: Lesson) {
  tries = lesson.finished
  column = min(plot_width / F64(max(tries.size, 1)), widest_column)
  label_every = tries.size / 12 + 1

  <figure class="curve">
    <svg viewBox="0 0 334 122" role="img" aria-label="Your progress and her standard, try by try">
      for count in 0..=lesson.routine.size {
        y = height_of(count, lesson)
        <line x1={left} x2={left + plot_width} y1={y} y2={y}/>
        <text x="5" y={y + 3.5}>"{count}"</text>
      }
      for index, attempt in tries key index {
        top = height_of(attempt.progress(), lesson)
        x = left + column * F64(index)
        <rect
          class.rewarded={attempt.is_rewarded()}
          x={x + column * 0.15}
          y={top}
          width={column * 0.7}
          height={floor - top}
          rx="2"
        />
        if (index + 1) % label_every == 0 {
          <text x={x + column / 2.0} y="119">"{index + 1}"</text>
        }
      }
      <polyline points={standard_line(lesson, column)}/>
    </svg>
    <figcaption>
      <span class="key-bark">"Barked at"</span>
      <span class="key-silence">"Silence"</span>
      <span class="key-standard">"Her standard"</span>
    </figcaption>
  </figure>
}

fn height_of(count: Int, lesson: Lesson) -> F64 {
  floor - plot_height * F64(count) / F64(lesson.routine.size)
}

// The line is level across each try, and steps only between them.
fn standard_line(lesson: Lesson, column: F64) -> Text {
  var points = List<Text>()
  for index, attempt in lesson.finished {
    (x, y) = (left + column * F64(index), height_of(attempt.standard, lesson))
    points.push("{x.to_fixed(1)},{y.to_fixed(1)} {(x + column).to_fixed(1)},{y.to_fixed(1)}")
  }

  points.join(" ")
}
