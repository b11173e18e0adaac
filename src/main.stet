// flaky OWNER/REPO
//
// Reads a repository's build history, and says which tests fail at random, which are broken and
// which never ran. GITHUB_TOKEN is a token that may read its actions.
import cli
import client
import io
import settings
import system
import web
import ./collect
import ./findings
import ./github
import ./rules { Rule }
import ./selection { Pattern }
import ./summary

// Finds flaky tests in a repository's GitHub Actions history. Set GITHUB_TOKEN first.
data Options {
  repository: RepositoryName,
  runs: Count = 100,  // how many of the latest finished runs to read
  workflow: Name?,    // read only this workflow's runs, such as ci.yml
  branch: Name?,      // read only this branch's runs
  // list only the tests whose whole name fits, as in 'Cart::*', where * is any text
  tests: List<cli.AnyText>,
  // names of artifacts with reports, in place of *junit*, *test?result* and *test?report*
  artifacts: List<Name>,
  // which job makes which report, as in 'junit-{os}: test ({os})'
  rules: List<cli.AnyText>,
  show_sources: Bool,          // say which job each report went to
  top: Count = 20,             // how many items to show in each section
  wait: Duration = 1m,         // give a job this long after it ends to deliver its report
  max_report_mb: Count = 256,  // the limit on an artifact, and on a run's test names
} where tests.all(test => not test.text().is_empty()), "--test can't be empty"

Options is cli.Cli {
  repository as "OWNER/REPO",
  workflow as "--workflow FILE",
  branch as "--branch NAME",
  tests as "--test PATTERN",
  artifacts as "--artifact PATTERN",
  rules as "--source RULE"
}

type RepositoryName = Text where is_repository_name(it), "must be a name such as acme/shop"
type Name = Text where not it.is_empty(), "can't be empty"
type Count = u32 where it >= 1

fn is_repository_name(text: Str) -> Bool {
  parts = text.split('/').list()
  parts.size == 2 and parts.all(part => part is not "" | "." | "..")
}

const default_globs: List<Text> = ["*junit*", "*test?result*", "*test?report*"]

table Exit   | code: u8 {
  complete   | 0
  failed     | 1
  bad_setup  | 2
  incomplete | 3
}

fn connect(full_name: RepositoryName) -> github.Repository {
  url = settings.url("GITHUB_API_URL") else "https://api.github.com"
  (owner, some(name)) = full_name.cut('/') else panic("a repository's name has a slash")
  github.Repository(url, web.bearer_from_env("GITHUB_TOKEN", url), owner, name)
}

fn parse_rule(text: Str) -> Rule {
  rules.parse(text) catch mistake {
    fail cli.invalid("flaky", system.unquoted_line("--source '{text}': {mistake.description}"))
  }
}

fn run(options: Options, rules: [Rule]) -> u8 {
  // It exits with 0 or 3 only once it has printed the findings, and with 3 if a download failed.
  claim before findings.of(past, _, _, _) {
    last collect.read_history returned read and identical(read, past)
  }

  // The tests are chosen by just the patterns that were given.
  claim before findings.of(_, _, _, patterns) {
    patterns.size == options.tests.size
      and every at, pattern in patterns { pattern.text == options.tests[at].text() }
  }

  claim if result is 0 | 3 {
    any findings.of(_, _, _, _) returned found {
      (result == 0) == found.is_complete() and any summary.text(shown, _) returned output {
        shown == found and io.printed() == output.bytes
      }
    }
  }

  repository = connect(options.repository) catch e {
    return io.report(Exit.bad_setup.code, "flaky: {e}")
  }

  listed = repository.runs(options.runs, options.workflow, options.branch) catch e {
    return io.report(Exit.failed.code, "flaky: can't list the runs: {e}")
  }

  plan = collect.Plan {
    artifact_globs: if options.artifacts.is_empty() { default_globs } else { options.artifacts },
    rules,
    max_bytes: Int(options.max_report_mb) << 20,
    grace: options.wait,
    keeps_routes: options.show_sources,
  }

  patterns = options.tests.map(test => Pattern(test.text()))
  history = collect.read_history(repository, listed.runs, plan)
  found = findings.of(history, listed.cut_from, rules, patterns)
  output = summary.text(found, options.top)
  io.with_stdout(print => print(output)) catch e {
    return io.report(Exit.failed.code, "flaky: the output is incomplete: {e}")
  }

  if found.is_complete() { Exit.complete.code } else { Exit.incomplete.code }
}

fn main() -> u8 {
  options = cli.read<Options>("flaky") catch e { return cli.report(e) }
  rules = options.rules.map(rule => parse_rule(rule.text())) catch e { return cli.report(e) }

  // The client would log each failed try, even when a retry then succeeds.
  with Http = client.new_pool(quiet: true) { run(options, rules) }
}
