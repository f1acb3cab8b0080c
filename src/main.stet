// The command: reads a member's request, and prints the report.
import cli
import io
import system
import unix { Stderr }
import ./dice { Die, TooLarge, lowest, roll_count }
import ./effects { Effect }
import ./factoring { factor_totals }
import ./notation { Label }
import ./report
import ./request { DiceCount, Request }
import ./search { find_obstacle, find_offers }
import ./tolerance { Tenths }

// Finds new face numbers for dice that roll exactly the same totals.
data Options {
  dice: List<Text>,  // the original dice, such as d6, 2d6, 0..9, 1,2,2,3 or 4x-1,0,1
  shapes: List<Text>,  // your blanks, such as d4,d6,1d12 (default: the original shapes)
  count: DiceCount?,  // how many dice a new set has (default: as many as the original)
  min: Label?,  // the lowest number allowed on a face (default: 1, or the original's if lower)
  max: Label?,  // the highest number allowed on a face
  keep: List<Text>,  // show only sets that keep these chances: any of doubles,alike,ones
  within: Text?,  // let each kept chance differ by up to P percentage points (default: 0)
  distinct: Bool,  // leave out sets that only repeat another, or the original, on other blanks
  limit: Limit = 20,  // print at most this many sets
  csv: Bool,  // print only a line for each die, to import: its set's number, its shape, its faces
} where dice.size > 0, "name the original dice, as in: redice 2d6"

// The search looks for one more than this, to learn whether the list was cut short.
type Limit = Int where 1 <= it < Int.max_value(), "has to be at least 1, and below 2^63 - 1"

Options is cli.Cli {
  dice as "DICE", shapes as "--shapes SHAPES", keep as "--keep NAMES", within as "--within P"
}

type BadRequest { message: Text }

// The options that take no value.
const flags: List<Text> = ["--csv", "--distinct"]

// In `2d6 --shapes d12 d6`, the d6 is likely meant as a shape. Options has lost the order of the
// arguments, so this looks at them again, once they're known to parse.
fn refuse_stray_die(arguments: [Text]) {
  var at = 0, has_dice = false, follows_shapes = false
  while arguments.get(at) is some(word) and word != "--" {
    if word.starts_with("--") {
      (name, value) = word.cut('=')
      follows_shapes = has_dice and name == "--shapes"
      at += if value is none and not flags.has(name) { 2 } else { 1 }
    } else if follows_shapes {
      fail BadRequest {
        message: "\"{word}\" comes straight after --shapes, but shapes are joined by commas, as in "
          + "d4,d6. If it's an original die, put it before --shapes",
      }
    } else {
      has_dice = true
      at += 1
    }
  }
}

// Returns the dice in order, so the first has the lowest label.
fn read_original(words: [Text]) -> List<Die> {
  var original = List<Die>()
  for word in words {
    (quantity, die) = notation.parse_dice(word) catch mistake {
      fail BadRequest { message: "can't read \"{word}\": {mistake.advice}" }
    }

    for _ in 0..quantity {
      original.push(die)
      _ = roll_count(original)  // Too many dice are refused before they can fill memory.
    }
  }

  original.sorted()
}

// A shape with no quantity stands for as many blanks as a set can use.
fn read_blanks(lists: [Text], count: DiceCount) -> Map<Int, Int> {
  var blanks = Map<Int, Int>()
  for list in lists {
    for word in list.split(',') {
      (quantity, faces) = notation.parse_shape(word.trim()) catch mistake {
        fail BadRequest { message: "can't read the shape \"{word}\": {mistake.advice}" }
      }

      blanks.get_or_insert(faces, 0) += quantity else count
    }
  }

  blanks
}

// Returns each named effect once, in their usual order.
fn read_keep(lists: [Text]) -> List<Effect> {
  var named = List<Effect>()
  for list in lists {
    for word in list.split(',') {
      effect = Effect.all.first_where(known => known.word == word.trim())
        else fail BadRequest { message: "can't --keep \"{word}\": name doubles, alike or ones" }
      named.push(effect)
    }
  }

  Effect.all.filter(effect => named.has(effect))
}

fn read_within(options: Options) -> Tenths {
  text = options.within else return 0
  if options.keep.is_empty() {
    fail BadRequest { message: "--within needs --keep, to say which chances it's for" }
  }

  notation.parse_points(text)
    else fail BadRequest { message: "--within has to be from 0 to 100, with at most one decimal" }
}

fn read_request(options: Options) -> Request {
  original = read_original(options.dice)
  count = options.count else DiceCount(original.size)
  blanks = if options.shapes.is_empty() {
    Map.of(original, die => (Int(die.size), Int(count)))
  } else {
    read_blanks(options.shapes, count)
  }

  floor = options.min else min(1, lowest(original[0]))
  if options.max is some(top) and top < floor {
    fail BadRequest { message: "--max is below --min, which is {floor}" }
  }

  Request {
    original,
    blanks,
    count,
    min: floor,
    max: options.max,
    keep: read_keep(options.keep),
    within: read_within(options),
    distinct: options.distinct,
  }
}

// Writes the line at once, since the search that follows may take a while.
fn print(line: Str) { io.with_stdout(add => add("{line}\n")) }

// With --csv, what a member has to be told goes to standard error, where it stays out of the file.
// io.print_error would hide a write that failed.
fn warn(text: Str) {
  if not text.is_empty() and Stderr.write(text) is :failed(reason) {
    fail io.Error { path: "standard error", reason }
  }
}

fn run(options: Options, arguments: [Text]) -> u8 {
  // The offers are judged by the request that was read, and the search is asked for enough of them
  // to tell whether the limit leaves any out.
  claim before report.describe_offers(offers, limit) {
    limit == options.limit
      and last read_request(read) returned request
      and identical(read, options)
      and identical(offers.request, request)
      and last find_offers(_, _, wanted) returned found
      and wanted > limit
      and identical(found, offers)
      and not offers.sets.is_empty()
  }

  // With --csv, standard output is the file for those same offers.
  claim if options.csv and succeeds and result == 0 {
    last read_request(read) returned request
      and identical(read, options)
      and last find_offers(_, _, wanted) returned found
      and identical(found.request, request)
      and wanted > options.limit
      and not found.sets.is_empty()
      and io.printed() == report.file_for(found.sets.keys().first_items(options.limit))
  }

  // It stays empty if there's no set, or the request is refused.
  claim if options.csv and (fails BadRequest or fails TooLarge or (succeeds and result != 0)) {
    io.printed() == []
  }

  // The member is told that there's no set only if the search found none for that request, even
  // with copies allowed.
  claim before report.explain_no_sets(explained, _) {
    last read_request(read) returned request
      and identical(read, options)
      and identical(explained, request)
      and last find_offers(_, _, _) returned found
      and identical(found.request, request.with_copies())
      and found.sets.is_empty()
  }

  // The --within that the member is told is the search's, and comes only if no set passed.
  claim before report.explain_nearest(needed) {
    last read_request(read) returned request
      and identical(read, options)
      and last find_offers(_, _, _) returned found
      and identical(found.request, request)
      and found.sets.is_empty()
      and found.nearest == needed
  }

  // "Only copies" is said only if leaving out --distinct does show a set.
  claim before report.explain_only_copies() {
    last read_request(read) returned request
      and identical(read, options)
      and request.distinct
      and last find_offers(_, _, _) returned found
      and identical(found.request, request.with_copies())
      and not found.sets.is_empty()
  }

  // Exit code 0 comes with a list of sets, and 1 with the news that there's none.
  claim if succeeds {
    (result == 0 and not options.csv and report.describe_offers returned _)
      or (result == 0 and options.csv and report.offers_as_csv returned _)
      or (result == 1 and report.explain_no_sets returned _)
      or (result == 1 and report.explain_nearest returned _)
      or (result == 1 and report.explain_only_copies returned _)
  }

  // Console.print would hide a write that failed.
  claim never uses Console except [io.with_stdout]

  refuse_stray_die(arguments)
  request = read_request(options)
  factoring = factor_totals(request.original)
  if not options.csv {
    print(report.describe_original(request.original))
    print(report.describe_factoring(request.original, factoring))
    print(report.describe_request(request))
  }

  offers = find_offers(request, factoring, wanted: options.limit + 1)
  if offers.sets.is_empty() {
    ending = if offers.nearest is some(needed) {
      report.explain_nearest(needed)
    } else if request.distinct
        and not find_offers(request.with_copies(), factoring, wanted: 1).sets.is_empty() {
      report.explain_only_copies()
    } else {
      report.explain_no_sets(request, find_obstacle(request, factoring))
    }

    if options.csv { warn("{report.describe_unsplit(factoring)}{ending}\n") } else { print(ending) }
    return 1
  }

  if options.csv {
    csv = report.offers_as_csv(offers, options.limit)
    io.with_stdout(add => add(csv))
    warn(report.describe_unsplit(factoring) + report.describe_stop(offers, options.limit))
  } else {
    print(report.describe_offers(offers, options.limit))
  }

  0
}

fn main() -> u8 {
  options = cli.read<Options>("redice") catch e { return cli.report(e) }
  run(options, Env.args().map(argument => "{argument}")) catch e {
    match e {
      BadRequest(bad) => io.report(2, "redice: {system.unquoted_line(bad.message)}")
      TooLarge(_) => io.report(
        2,
        "redice: these dice need counts too large for 64 bits. Try fewer or smaller dice",
      )
      io.Error(lost) => io.report(101, "redice: output was lost: {lost}")
    }
  }
}
