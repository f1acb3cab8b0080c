// How the command reads a request, and shows it back.
import random
import server/scenarios { run_command }
import ../draws { draw }
import ../helpers { every_roll }
import ../main { expect_csv, printout_of, verdict, with_tool }

test "shows the original dice, with those that are alike on one line" with scenarios {
  with_tool(() => {
    expect run_command("d4 -1,1,0 d4").stdout
      .starts_with("Original: totals 1 to 9, in 48 rolls\n  d3    -1 0 1\n  2d4   1 2 3 4\n")
  })
}

test "the first face may be 000" with scenarios {
  expect_csv("2x000,100,200,300", ["1,d4,0,100,100,200", "1,d4,0,200,200,400"])
}

test "the options choose the blanks, the number of dice and the limits" with scenarios {
  with_tool(() => {
    for (arguments, sets) in [
      ("2d6", "1 new set"),
      ("2d6 --max 8", "1 new set"),
      ("2d6 --min 0", "4 new sets"),
      ("2x0..5", "1 new set"),
      ("2d6 --shapes d4,d9", "3 new sets"),
      ("2d6 --shapes 1d6 --shapes 1d6", "1 new set"),
      ("2d6 --shapes d36 --count 1", "1 new set"),
      ("2d8 --limit 3", "3 new sets"),
    ] {
      expect verdict(arguments)
        == (0, "Found {sets}, with exactly the original chance of every total.")
    }
  })
}

test "--keep may be repeated, and a name given twice counts once" with scenarios {
  with_tool(() => {
    printed = run_command("2d6 --min 0 --within 100 --keep ones,doubles --keep ones")
    expect printed.stdout.contains(" up, keeping doubles and ones within 100.0 points:\n")
    expect printed == run_command("2d6 --min 0 --within 100.0 --keep doubles,ones")
    expect run_command("2d6 --keep ones --within 0") == run_command("2d6 --keep ones")
  })
}

test "a drawn request is shown as it was meant" (seed: Int) with scenarios {
  drawn = draw(seed)
  request = drawn.request
  totals = every_roll(request.original).map(roll => roll.sum()).sorted()
  dice = request.count.with_noun("die", "dice")
  shapes = request.blanks.keys().sorted().map(faces => {
    if request.blanks[faces] >= request.count {
      "d{faces}"
    } else {
      "{request.blanks[faces]}d{faces}"
    }
  })

  upper = request.max.map(top => "to {top}") else "up"
  with_tool(() => {
    printout = printout_of(drawn.arguments)
    expect printout.original == request.original
    expect printout.heading
      == "Original: totals {totals[0]} to {totals[totals.size - 1]}, in {totals.size} rolls"
    expect printout.request
      == "New sets of {dice} from {shapes.join(", ")}, numbered from {request.min} {upper}:"
  })
}

test "a die may follow --shapes if it's the first, or if another option comes between"
    with scenarios {
  expect_csv("d6 --shapes d6 --min 1 d6", ["1,d6,1,2,2,3,3,4", "1,d6,1,3,4,5,6,8"])
  expect_csv("--shapes d4,d9 2d6", [
    "1,d4,1,2,4,5", "1,d9,1,2,3,3,4,5,5,6,7",
    "2,d4,1,2,2,3", "2,d9,1,3,3,5,5,5,7,7,9",
    "3,d4,1,4,4,7", "3,d9,1,2,2,3,3,3,4,4,5",
  ])
}

test "the order of the arguments doesn't matter, unless a later die could be meant as a shape" (
  seed: Int,
) with scenarios {
  set_time_limit(120s)
  var rng = random.new(seed)
  dice: List<Text> = rng.sample(["d2", "2d2", "0..2", "-1,0,1"], Size(rng.between(1, 3)))
  shapes: List<Text> = rng.sample(["--shapes d2,d6", "--shapes=d3"], Size(rng.between(1, 2)))
  others: List<Text> = ["--csv", "--distinct", "--min -1", "--limit=3", "--count 9 --count 3"]
  options = shapes + others.filter(_ => rng.chance(0.4))
  var parts = dice + options
  rng.shuffle(edit parts)

  first_die = parts.find_where(part => dice.has(part)) else panic("there's a die")
  var strays = List<Text>()
  for at in first_die + 1..parts.size {
    if dice.has(parts[at]) and shapes.has(parts[at - 1]) { strays.push(parts[at]) }
  }

  with_tool(() => {
    outcome = run_command(parts.join(" "))
    if strays.first() is some(stray) {
      expect outcome.exit_code == 2 and outcome.stdout == ""
      expect outcome.stderr.contains("\"{stray}\"") and outcome.stderr.contains("commas")
    } else {
      expect outcome.exit_code != 2 and outcome == run_command((dice + options).join(" "))
    }
  })
}
