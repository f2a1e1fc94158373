// A heat's title, and the rule that a file holds one heat.
import server/scenarios
import ./heat { Heat }
import ./heat_file { parse }
import ./helpers { complaint, heat_of }
import ./main { expect_refusal }
import ./model { Event }

const one_heat = "the title comes before the surfers, and a file holds one heat"

test "a title may come anywhere above the surfers, and nowhere else" (event: Event) {
  lines = event.lines()
  untitled = heat_of(event)
  for at in 0..=lines.size {
    file = (lines[..at] + ["heat Final"] + lines[at..]).join("\n")
    if lines[..at].any(line => line.starts_with("surfer ")) {
      expect complaint(file) == "line {at + 1}: {one_heat}"
    } else {
      expect parse(file) == Heat { ..untitled, title: "Final" }
    }
  }
}

test "a title may not be given again" (event: Event) {
  lines = event.lines()
  file = "heat Final\n{lines.join("\n")}\n"
  expect complaint("heat Final\n{file}").starts_with("line 2: there's already a ")
  expect complaint(file + "heat Final") == "line {lines.size + 2}: {one_heat}"
}

test "a second heat below an untitled one gives no results" with scenarios {
  file = """
    judges 3
    advance 1
    penalty halve
    surfer Red
    surfer Blue
    wave Red 7 7 7
    wave Blue 6 6 6
    heat Heat 2
    surfer White
    surfer Green
    wave White 8 8 8
    """
  expect_refusal(file, "line 8: {one_heat}")
}

test "two heats in a file are refused where the second begins" (first: Event, second: Event) {
  above = [each("heat Heat 1", "# No title.")] + first.lines()

  // The second heat has other jerseys and no rules of its own, so only its title gives it away.
  below = Event { ..second, judges: first.judges }.lines()
    .filter(line => line.contains(" J"))
    .map(line => line.replace(" J", " K"))
  file = "{above.join("\n")}\n{each("heat Heat 2", "HEAT")}\n{below.join("\n")}"
  expect complaint(file) == "line {above.size + 1}: {one_heat}"
}
