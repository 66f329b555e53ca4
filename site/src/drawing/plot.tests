import ../rules/fixtures { days_ago, today }
import ../rules/levels { Level }

test "every reading falls inside the frame" (levels: List<Level>, span: u8, age: u8) {
  chart = Plot(days_ago(max(span, age)), today, levels.map(it => Decibels.units(it.units)), 132)
  expect left <= chart.x(days_ago(age)) <= right
  expect levels.all(level => top <= chart.y(level) <= chart.bottom())
  expect 2 <= chart.ticks().size <= most_ticks + 1
}

test "time runs to the right, and weaker light is lower" {
  chart = Plot(days_ago(10), today, [-19.5, -21.2], 122)
  expect chart.ticks() == [-19, -20, -21, -22]
  expect chart.x(days_ago(9)) == 61.0 and chart.y(-21) == 70.0
}
