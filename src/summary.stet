// Lays out the findings for a person to read.
import printf
import ./absences { Absence }
import ./failures { Verdict }
import ./findings { Findings, Flaky, Place }
import ./github
import ./records { Route }

const max_examples = 3
const missing_heading = "Missing results, which don't count as passes"
const incomplete_notice = "Some downloads failed, so these findings are incomplete."

// Anyone who opens a pull request can name a test, so a name mustn't be able to forge a line.
pub fn text(found: Findings, top: Size) -> Text {
  lay_out(found, top).map(line => "{printf.replace_control_chars(line)}\n").join("")
}

// Shows the first `top` items of each section, and says how many more there are.
fn lay_out(found: Findings, top: Size) -> List<Text> {
  // However few items are shown, it says how many results are missing, and if a download failed.
  claim if found.gaps.size > 0 { result.has(heading_line(missing_heading, found.gaps.size)) }
  claim every gap in found.gaps {
    if gap.problem == :unavailable { result.has(incomplete_notice) }
  }

  // A mistyped pattern never looks like good news.
  claim every pattern in found.unused_patterns { result.has(unused_line(pattern)) }

  var page = Page { top }
  page.add(
    "Read {found.run_count.with_noun("run", "runs")}, with test reports from "
      + "{found.jobs_with_reports.with_noun("job", "jobs")}."
  )
  if found.cut_from is some(total) {
    limit = github.branch_limit.with_commas()
    page.add("The server lists only {limit} of this branch's {total.with_commas()} runs.")
  }

  if not found.is_complete() { page.add(incomplete_notice) }

  if found.jobs_with_reports == 0 {
    page.add("There are no results to judge. Does --artifact match the reports' names?")
  } else if found.flaky.is_empty() and not found.failing.any(each => each.verdict == :unclear) {
    subject = if found.has_patterns { "chosen test" } else { "test" }
    page.add("No {subject} both passed and failed on the same revision and platform.")
  }

  for rule in found.unused_rules { page.add("No artifact fits --source '{rule}'.") }
  for pattern in found.unused_patterns { page.add(unused_line(pattern)) }

  page.section("Flaky, by the rerun time that they caused", found.flaky, each => flaky_lines(each))
  for verdict in Verdict.all {
    page.section(verdict.heading, found.failing.filter(each => each.verdict == verdict), each => {
      var lines: List<Text> = [
        "{each.test}: failed in {each.urls.size.with_noun("job", "jobs")}",
        "  {label(each.place)}",
      ]
      lines + each.urls.first_items(max_examples).map(url => "    failed {url}")
    })
  }

  for absence in Absence.all {
    page.section(absence.heading, found.absent.filter(each => each.absence == absence), each => {
      [each.test, "  {label(each.place)}", "    {each.url}"]
    })
  }

  page.section("Jobs set aside", found.set_aside, each => {
    ["{each.job}: {each.reason.description}", "    {each.url}"]
  })

  page.section(missing_heading, found.gaps, gap => {
    ["{gap.subject}: {gap.problem.description()}", "    {gap.url}"]
  })

  routes = found.routes.map(((route, count)) => route_line(route, count)).sorted()
  page.section("Where the reports went", routes, line => [line])

  page.lines
}

fn unused_line(pattern: Str) -> Text { "No test fits --test '{pattern}'." }

fn route_line(route: Route, count: Int) -> Text {
  means = if route.is_by_rule { "rule" } else { "guess" }
  "{route.workflow}: {route.artifact} -> {route.job} on {route.runner}: {count} by {means}"
}

fn flaky_lines(flaky: Flaky) -> List<Text> {
  flakes = flaky.examples.size.with_noun("flake", "flakes")
  results = flaky.result_count.with_noun("result", "results")
  var lines: List<Text> = [
    "{flaky.test}: {duration(flaky.rerun_ms)} of reruns, {flakes} in {results}",
  ]
  for example in flaky.examples.first_items(max_examples) {
    lines.push("  {label(example.place)}")
    if example.failed_url == example.passed_url {
      lines.push("    failed, then passed on a retry {example.failed_url}")
    } else {
      lines.push("    failed {example.failed_url}")
      lines.push("    passed {example.passed_url}")
    }
  }

  lines
}

fn label(place: Place) -> Text {
  "{place.branch} at {place.commit.first_bytes(7)}, {place.platform.label()}"
}

fn duration(ms: Int) -> Text {
  seconds = ms / 1000
  if seconds < 60 { return "{seconds}s" }
  if seconds < 3600 { return "{seconds / 60}m {(seconds % 60).zero_pad(2)}s" }
  "{seconds / 3600}h {(seconds / 60 % 60).zero_pad(2)}m"
}

type Page { top: Size, lines: List<Text> = [] }

fn Page.add(edit self, line: Str) { @lines.push(line) }

fn heading_line(heading: Str, count: Size) -> Text { "{heading} ({count})" }

fn Page.section<T>(edit self, heading: Str, items: [T], lines_of: fn(T) -> List<Text>) {
  claim every line in old @lines { @lines.has(line) }
  claim if items.size > 0 { @lines.has(heading_line(heading, items.size)) }

  if items.is_empty() { return }
  @add("")
  @add(heading_line(heading, items.size))
  for item in items.first_items(@top) {
    for line in lines_of(item) { @add("  {line}") }
  }

  if items.size > @top { @add("  and {items.size - @top} more") }
}
