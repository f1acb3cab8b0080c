// The command: reads a member's request, and prints the report.
import cli
import io
import system
import ./dice { Die, TooLarge, roll_count }
import ./factoring { factor_totals }
import ./notation
import ./report

// Finds new face numbers for dice that roll exactly the same totals.
data Options {
  dice: List<Text>,  // the original dice, such as d6, 2d6, 0..9, 1,2,2,3 or 4x-1,0,1
} where dice.size > 0, "name the original dice, as in: redice 2d6"

Options is cli.Cli { dice as "DICE" }

type BadRequest { message: Text }

fn read_original(words: [Text]) -> List<Die> {
  var original = List<Die>()
  for word in words {
    (quantity, die) = notation.parse_dice(word) catch mistake {
      fail BadRequest { message: "can't read \"{word}\": {mistake.advice}" }
    }

    for _ in 0..quantity {
      original.push(die)
      _ = roll_count(original)  // Too many dice are refused before they can fill memory.
    }
  }

  original.sorted()
}

fn run(options: Options) -> u8 {
  original = read_original(options.dice)
  Console.print(report.describe_original(original))
  Console.print(report.describe_factoring(original, factor_totals(original)))
  0
}

fn main() -> u8 {
  options = cli.read<Options>("redice") catch e { return cli.report(e) }
  run(options) catch e {
    match e {
      BadRequest(bad) => io.report(2, "redice: {system.unquoted_line(bad.message)}")
      TooLarge(_) => io.report(2, "redice: these dice need counts too large for 64 bits")
    }
  }
}
