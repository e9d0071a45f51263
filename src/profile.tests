test "the profile shows the wall, the order's outline and which side she's on" {
  var work = Studio.new()
  for _ in 0..6 { work.step(:walk(:up)) }
  expect cross_section(work, :bowl).text().lines()[6].trim_end() == "  ▌   ███▌    ▐███@  ▐"
  work.step(:walk(:up))
  expect cross_section(work, :bowl).text().lines()[6].trim_end() == "  ▌   ▐███   @███▌   ▐"
}

test "the outline goes on above a wall that's too short" {
  expect cross_section(Studio.new(), :beaker).text().lines()[3].trim_end() == "     ▌            ▐"
}

test "a round pot isn't lopsided on a terminal that has no colors" {
  // The wall's radius is 12, and the outline is just inside it.
  expect cross_section(Studio.new(), :jar).text().lines()[11].trim_end() == "      ▌██      ██▐"
}
