// The command: answers a member's request with the usual report, or with CSV.
import cli
import io
import system
import unix { Stderr }
import ./arguments { BadRequest, Limit, Options, read_request, refuse_stray_die }
import ./csv
import ./dice { TooLarge }
import ./factoring { Factoring, factor_totals }
import ./report
import ./request { Request }
import ./search { find_obstacle, find_offers }
import ./tolerance { Tenths }

fn main() -> u8 {
  options = cli.read<Options>("redice") catch e { return cli.report(e) }
  run(options, Env.args().map(argument => "{argument}")) catch e {
    match e {
      BadRequest(bad) => io.report(2, "redice: {system.unquoted_line(bad.message)}")
      TooLarge(_) => io.report(
        2,
        "redice: these dice need counts too large for 64 bits. Try fewer or smaller dice",
      )
      io.Error(lost) => io.report(101, "redice: output was lost: {lost}")
    }
  }
}

// Returns the exit code.
fn run(options: Options, arguments: [Text]) -> u8 {
  // The offers are judged by the request that was read, and the search is asked for enough of them
  // to tell whether the limit leaves any out.
  claim before report.describe_offers(offers, limit) {
    limit == options.limit
      and last read_request(read) returned request
      and identical(read, options)
      and identical(offers.request, request)
      and last find_offers(_, _, wanted) returned found
      and wanted > limit
      and identical(found, offers)
      and not offers.sets.is_empty()
  }

  // With --csv, standard output is the file for those same offers.
  claim if options.csv and succeeds and result == 0 {
    last read_request(read) returned request
      and identical(read, options)
      and last find_offers(_, _, wanted) returned found
      and identical(found.request, request)
      and wanted > options.limit
      and not found.sets.is_empty()
      and io.printed() == csv.file_for(found.sets.keys().first_items(options.limit))
  }

  // It stays empty if there's no set, or the request is refused.
  claim if options.csv and (fails BadRequest or fails TooLarge or (succeeds and result != 0)) {
    io.printed() == []
  }

  // The member is told that there's no set only if the search found none for that request, even
  // with copies allowed.
  claim before report.explain_no_sets(explained, _) {
    last read_request(read) returned request
      and identical(read, options)
      and identical(explained, request)
      and last find_offers(_, _, _) returned found
      and identical(found.request, request.with_copies())
      and found.sets.is_empty()
  }

  // The --within that the member is told is the search's, and comes only if no set passed.
  claim before report.explain_nearest(needed) {
    last read_request(read) returned request
      and identical(read, options)
      and last find_offers(_, _, _) returned found
      and identical(found.request, request)
      and found.sets.is_empty()
      and found.nearest == needed
  }

  // "Only copies" is said only if leaving out --distinct does show a set.
  claim before report.explain_only_copies() {
    last read_request(read) returned request
      and identical(read, options)
      and request.distinct
      and last find_offers(_, _, _) returned found
      and identical(found.request, request.with_copies())
      and not found.sets.is_empty()
  }

  // Exit code 0 comes with a list of sets, and 1 with the news that there's none.
  claim if succeeds {
    (result == 0 and not options.csv and report.describe_offers returned _)
      or (result == 0 and options.csv and csv.offers_as_csv returned _)
      or (result == 1 and report.explain_no_sets returned _)
      or (result == 1 and report.explain_nearest returned _)
      or (result == 1 and report.explain_only_copies returned _)
  }

  // Console.print would hide a write that failed.
  claim never uses Console except [io.with_stdout]

  refuse_stray_die(arguments)
  request = read_request(options)
  factoring = factor_totals(request.original)
  if options.csv {
    answer_with_csv(request, factoring, options.limit)
  } else {
    answer_with_report(request, factoring, options.limit)
  }
}

fn answer_with_report(request: Request, factoring: Factoring, limit: Limit) -> u8 {
  print(report.describe_original(request.original))
  print(report.describe_factoring(factoring))
  print(report.describe_request(request))
  offers = find_offers(request, factoring, wanted: limit + 1)
  if offers.sets.is_empty() {
    print(explain_empty_list(request, factoring, offers.nearest))
    return 1
  }

  print(report.describe_offers(offers, limit))
  0
}

// What a member has to be told goes to standard error, where it stays out of the file.
fn answer_with_csv(request: Request, factoring: Factoring, limit: Limit) -> u8 {
  offers = find_offers(request, factoring, wanted: limit + 1)
  if offers.sets.is_empty() {
    explanation = explain_empty_list(request, factoring, offers.nearest)
    warn("{report.describe_unsplit(factoring)}{explanation}\n")
    return 1
  }

  file = csv.offers_as_csv(offers, limit)
  io.with_stdout(add => add(file))
  warn(report.describe_unsplit(factoring) + report.describe_stop(offers, limit))
  0
}

// With --distinct, this may search again, to see whether only copies were left out.
fn explain_empty_list(request: Request, factoring: Factoring, nearest: Tenths?) -> Text {
  if nearest is some(needed) { return report.explain_nearest(needed) }
  if request.distinct
      and not find_offers(request.with_copies(), factoring, wanted: 1).sets.is_empty() {
    return report.explain_only_copies()
  }

  report.explain_no_sets(request, find_obstacle(request, factoring))
}

// Writes the line at once, since the search that follows may take a while.
fn print(line: Str) { io.with_stdout(add => add("{line}\n")) }

// Writes to standard error. io.print_error would hide a write that failed.
fn warn(text: Str) {
  if not text.is_empty() and Stderr.write(text) is :failed(reason) {
    fail io.Error { path: "standard error", reason }
  }
}
