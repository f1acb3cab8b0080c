// The chances of doubles and the like that are printed under each set.
import server/scenarios { run_command }
import ../draws { draw }
import ../effects { Effect }
import ../helpers { count_rolls }
import ../main { printout_of, with_tool }

test "three dice also show how often all are alike" with scenarios {
  with_tool(() => {
    expect run_command("3d6").stdout.contains("all alike       1/54 (1.9%), down from 1/36 (2.8%)")
  })
}

// The text is "never", "always", or a fraction and a percentage, such as "1/9 (11.1%)".
fn check_chance(text: Str, ways: Int, rolls: Int) {
  if ways == 0 or ways == rolls {
    expect text == if ways == 0 { "never" } else { "always" }
    return
  }

  common = ways.gcd(rolls)
  percent = text.strip_prefix("{ways / common}/{rolls / common} (")?.strip_suffix("%)")?.to_float()
  expect percent is some(shown) and (shown - 100.0 * F64(ways) / F64(rolls)).abs() < 0.050001
}

test "the side effects under a set agree with listing every roll" (seed: Int) with scenarios {
  set_time_limit(120s)
  drawn = draw(seed)
  original = drawn.request.original
  most_dice = max(Int(original.size), drawn.request.count)
  var shown: List<(Text, Effect)> = [("at least one 1", :a_one)]
  if most_dice >= 3 { shown.insert(0, ("all alike", :all_alike)) }
  if most_dice >= 2 { shown.insert(0, ("doubles", :doubles)) }
  with_tool(() => {
    for set in printout_of(drawn.arguments).sets {
      expect set.effects.size == shown.size
      for at, (title, effect) in shown {
        (ways, rolls) = count_rolls(effect, set.dice)
        (ways_before, rolls_before) = count_rolls(effect, original)
        line = set.effects[at].trim().strip_prefix(title) else panic("the line names its effect")
        (now, some(change)) = line.trim().cut_text(", ") else panic("the line says what changed")
        check_chance(now, ways, rolls)
        if change == "as before" {
          expect ways * rolls_before == ways_before * rolls
        } else {
          (direction, some(before)) = change.cut_text(" from ") else panic("it says from what")
          check_chance(before, ways_before, rolls_before)
          rise = ways * rolls_before - ways_before * rolls
          expect rise != 0 and direction == if rise > 0 { "up" } else { "down" }
        }
      }
    }
  })
}
