import random
import ./helpers { any_platter, random_shape }
import ./packed { Table }

fn plain_answers(lines: Str, lookup: Lookup) -> Answers {
  var answers = Answers { text: [], progress: Progress { lines: 0 } }
  for line in lines.lines() {
    answers.progress.lines += 1
    parsed = scan.parse_line(line, lookup.platter) catch problem {
      answers.progress.problem = problem
      break
    }

    position = parsed else continue
    answer = if lookup.covers(position) { "covered" } else { "usable" }
    answers.text.extend("{position.track} {position.sector} {answer}\n")
  }

  answers
}

test "the answers are those of parsing each line by itself" (seed: u32) {
  var rng = random.new(seed)
  platter = any_platter(edit rng)
  lookup = Lookup(Table {
    platter,
    shapes: List.filled_by(rng.below(20), _ => random_shape(edit rng, platter)),
  })

  oddities = ["0", "0", "7", "1234567", " ", "\t", "\r", "\n", "#", " # 1 2", "/", ":", "-", "é"]
  for _ in 0..20 {
    var lines = ""
    for _ in 0..rng.below(12) {
      for part in ["{rng.below(platter.tracks)}", " ", "{rng.below(platter.sectors)}", "\n"] {
        if rng.chance(0.06) { lines.add(oddities[rng.below(oddities.size)]) }
        lines.add(part)
      }
    }

    expect to_lines(lines, lookup) == plain_answers(lines, lookup)
  }
}
