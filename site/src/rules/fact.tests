const three = Grid { side: 3 }

// What a fact adds to some marks. Both are written with "?" for a cell that's unknown.
fn after(fact: Fact, text: Str) -> Text {
  var symbols = text.replace(" ", "").into_bytes()
  marks = symbols.map(symbol => if symbol == '?' { Mark.unknown } else { Mark.of(symbol == '#') })
  for finding in fact.findings(marks) {
    symbols[finding.cell] = if finding.is_shaded { '#' } else { '.' }
  }

  symbols.chunks(3).list().map(row => row.utf8_lossy()).join(" ")
}

test "a count fills its neighborhood once it has all its shaded cells, or all its blank ones" {
  corner = Fact.of(three, :count(0, 1))
  expect after(corner, "#?? ??? ???") == "#.? ..? ???"
  expect after(corner, "..? .?? ???") == "..? .#? ???"
  expect after(corner, "..? ??? ???") == "..? ??? ???"
}

test "a link carries either color either way, and says nothing by itself" {
  link = Fact.of(three, :link(0, 8))
  expect after(link, "#?? ??? ???") == "#?? ??? ??#"
  expect after(link, "??? ??? ??.") == ".?? ??? ??."
  expect after(link, "??? ??? ???") == "??? ??? ???"
}

test "runs and givens settle their own cells" {
  expect after(Fact.of(three, :runs(:column(1), [2])), "??? ??? ???") == "??? ?#? ???"
  expect after(Fact.of(three, :given(2, false)), "??? ??? ???") == "??. ??? ???"
}

test "two counts that overlap can settle what neither does alone" {
  both = Fact.comparing(three, :count(0, 1), :count(1, 3)) else panic("they overlap")
  expect after(both, "??? ??? ???") == "??# ??# ???"
  expect Fact.comparing(Grid { side: 9 }, :count(0, 1), :count(3, 3)) is none
}
