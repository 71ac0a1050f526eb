// Makes a table that adds up, from whether each part is a break and its four times.
fn table_of(parts: [(Bool, [Ms; 4])]) -> Table {
  var table = Table { lesson: [0; 5], teaching: [0; 5], parts: [] }
  for (is_break, [a, b, c, d]) in parts {
    times: Row = [a + b + c + d, a, b, c, d]
    table.parts.push(Part { is_break, times })
    for column, ms in times {
      table.lesson[column] += ms
      if not is_break { table.teaching[column] += ms }
    }
  }

  table
}

fn in_seconds(parts: [(Bool, [Ms; 4])]) -> Table {
  table_of(
    parts.map(((is_break, [a, b, c, d])) => (is_break, [1000 * a, 1000 * b, 1000 * c, 1000 * d]))
  )
}

test "times that add up at their nearest seconds get those, with a half going up" {
  expect table_of([(false, [12_100, 20_000, 1100, 6800])]).rounded()
    == in_seconds([(false, [12, 20, 1, 7])])
  expect table_of([(false, [0, 0, 0, 2500])]).rounded() == in_seconds([(false, [0, 0, 0, 3])])
  expect table_of([(false, [0, 0, 0, 2499])]).rounded() == in_seconds([(false, [0, 0, 0, 2])])
}

test "if a row wouldn't add up, the time that's closest to a half gives way" {
  expect table_of([(false, [10_300, 10_400, 0, 9300])]).rounded()
    == in_seconds([(false, [10, 11, 0, 9])])
  expect table_of([(false, [700, 600, 700, 0])]).rounded() == in_seconds([(false, [1, 0, 1, 0])])
  expect table_of([(false, [500, 500, 500, 500])]).rounded() == in_seconds([(false, [1, 1, 0, 0])])
}

test "the lesson's length never gives way" {
  expect table_of([(false, [200, 160, 150, 0])]).rounded() == in_seconds([(false, [1, 0, 0, 0])])
}

test "if a column wouldn't add up, the part that's closest to a half gives way" {
  is_break = each(false, true)
  expect table_of([480, 490, 30].map(ms => (is_break, [0, 0, 0, Ms(ms)]))).rounded()
    == in_seconds([0, 1, 0].map(s => (is_break, [0, 0, 0, Ms(s)])))
}

test "the teaching gives way if the lesson's row leaves it no choice" {
  expect table_of([(false, [550, 0, 0, 0]), (true, [0, 700, 0, 0])]).rounded()
    == in_seconds([(false, [0, 0, 0, 0]), (true, [0, 1, 0, 0])])
}

// Lists the lesson's times, the teaching's, and then each part's.
fn Table.times(self) -> List<Ms> {
  ([@lesson, @teaching] + @parts.map(part => part.times)).flat_map(row => copy row[..])
}

fn is_near(rounded: Table, exact: Table) -> Bool {
  times = exact.times()
  rounded.times().size == times.size
    and every at, ms in rounded.times() { ms % 1000 == 0 and (ms - times[at]).abs() < 1000 }
}

// Tries every way to round the parts' times, and takes the one that NOTES.md prefers.
fn best_rounding(parts: [(Bool, [Ms; 4])]) -> Table? {
  exact = table_of(parts)
  times = exact.times()
  nearest = times.map(ms => (ms + 500) / 1000 * 1000)
  order = List
    .filled_by(times.size, at => at)
    .sorted_by(at => ([1, 5, 10].count(end => at >= end), (times[at] - nearest[at]).abs(), at))

  var tables = List<Table>()
  for ups in 0..1 << (4 * parts.size) {
    var seconds = copy parts
    for at, edit part in seconds {
      for column in 0..4 {
        part.1[column] = part.1[column] / 1000 + ((ups >> (4 * at + column)) & 1)
      }
    }

    table = in_seconds(seconds)
    if is_near(table, exact) { tables.push(table) }
  }

  tables.min_by(table => {
    rounded = table.times()
    order.map(at => rounded[at] != nearest[at])
  })
}

type Brief = Int where 0 <= it <= 2999
type FewParts = List<(Bool, [Brief; 4])> where it.size <= 3

// Coarse steps make ties, halves and sums that are already whole.
type Step = fine | tenths | quarters

fn in_steps(parts: [(Bool, [Brief; 4])], step: Step) -> List<(Bool, [Ms; 4])> {
  step_ms = [1, 100, 250][Int(step)]
  parts.map(((is_break, times)) => {
    var stepped: [Ms; 4] = [0; 4]
    for column, ms in times { stepped[column] = ms * step_ms % 3000 }
    (is_break, stepped)
  })
}

test "agrees with trying every rounding" (drawn: FewParts, step: Step) {
  parts = in_steps(drawn, step)
  expect table_of(parts).rounded() == best_rounding(parts)
}

test "any number of parts add up, and stay within a second" (
  drawn: List<(Bool, [Brief; 4])>,
  step: Step,
) {
  exact = table_of(in_steps(List.filled(each(1, 7), drawn).join([]), step))
  rounded = exact.rounded()
  expect is_near(rounded, exact)
  expect rounded == table_of(rounded.parts.map(part => {
    [_, a, b, c, d] = part.times
    (part.is_break, [a, b, c, d])
  }))

  expect rounded.lesson[0] == (exact.lesson[0] + 500) / 1000 * 1000
}
