import server/scenarios { run_command }
import ./main { with_tool }

// A line of the help looks like "  --max N   the highest number", or "  --csv   print only".
test "flags lists just the options that take no value" with scenarios {
  with_tool(() => {
    usages = run_command("--help").stdout.lines().map(line => Text(line.trim().cut_text("  ").0))
    expect usages.filter(usage => usage.starts_with("--") and not usage.has(' ')).sorted()
      == flags.sorted()
  })
}
