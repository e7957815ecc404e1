import ./mark { marks_from, text_of }

const three = Grid { side: 3 }

// What a fact adds to some marks. Both are written with "?" for a cell that's unknown.
fn after(fact: Fact, text: Str) -> Text {
  var marks = marks_from(text.replace(" ", ""))
  for finding in fact.findings(marks) { marks[finding.cell] = Mark.of(finding.is_shaded) }
  marks.chunks(3).list().map(row => text_of(row)).join(" ")
}

test "a count fills its neighborhood once it has all its shaded cells, or all its blank ones" {
  corner = Fact.of(three, :count(0, 1))
  expect after(corner, "#?? ??? ???") == "#.? ..? ???"
  expect after(corner, "..? .?? ???") == "..? .#? ???"
  expect after(corner, "..? ??? ???") == "..? ??? ???"
}

test "a link carries either color either way, and says nothing by itself" {
  link = Fact.of(three, :link(0, 8))
  expect after(link, "#?? ??? ???") == "#?? ??? ??#"
  expect after(link, "??? ??? ??.") == ".?? ??? ??."
  expect after(link, "??? ??? ???") == "??? ??? ???"
}

test "runs and dots settle their own cells" {
  expect after(Fact.of(three, :runs(:column(1), [2])), "??? ??? ???") == "??? ?#? ???"
  expect after(Fact.of(three, :dot(2, false)), "??? ??? ???") == "??. ??? ???"
}

test "two counts that overlap can settle what neither does alone" {
  both = Fact.comparing(three, :count(0, 1), :count(1, 3)) else panic("they overlap")
  expect after(both, "??? ??? ???") == "??# ??# ???"
  expect Fact.comparing(Grid { side: 9 }, :count(0, 1), :count(3, 3)) is none
}
