import ./fixtures { job_of, run_of }
import ./rule_model { DrawnRule, Filling }

fn mistake_in(text: Str) -> Mistake? {
  _ = parse(text) catch e { return e }
  none
}

test mistake_in {
  `junit: ci: test`                => none
  `{runner}-{attempt}:{shard}{OS}` => none
  `{système}: *`                   => none
  ""                               => :no_colon
  `junit`                          => :no_colon
  `: test`                         => :empty_side
  `junit:  `                       => :empty_side
  `junit-{os: test`                => :stray_brace
  `junit-{os:x}: test`             => :stray_brace
  `junit: test}`                   => :stray_brace
  `junit-{}: test`                 => :stray_brace
  `junit-{{os}}: test`             => :stray_brace
  `junit-{py3}: test`              => :stray_brace
  `junit-{ os }: test`             => :stray_brace
  `junit: test {attempt}`          => :misplaced_word
  `junit-{runner}: test {runner}`  => :misplaced_word
}

// The job is in attempt 2, on ubuntu.
fn is_paired(rule: Str, artifact: Str, job: Str) -> Bool {
  parse(rule).pairs(artifact, job_of(job, 2, 0, 5))
}

test is_paired {
  `  junit  :  ci: test `, "junit", "ci: test"       => true
  `junit: test`, "JUnit", "test"                     => false
  `junit: test`, "junit", "tests"                    => false
  `junit?: test`, "junit1", "test"                   => false
  `junit*: *`, "junit", "ci / test"                  => true
  `junit{os}: test`, "junit", "test"                 => false
  `{a}{b}: test`, "é", "test"                        => false
  `{a}-{b}: t ({a}, {b})`, "x-y-z", "t (x-y, z)"     => true
  `{a}-{b}: t ({a}, {b})`, "x-y-z", "t (x, y-z)"     => true
  `{a}-{b}: t ({a}, {b})`, "x-y-z", "t (x, y)"       => false
  `{os}: t ({OS})`, "linux", "t (mac)"               => true
  `j-{shard}*: t ({shard})`, "j-12", "t (12)"        => true
  `j-{shard}*: t ({shard})`, "j-12", "t (1)"         => false
  `j-*{shard}: t ({shard})`, "j-12", "t (2)"         => false
  `j-{shard}: t ({shard})`, "j-01", "t (1)"          => false
  `j-{attempt}: t`, "j-2", "t"                       => true
  `j-{attempt}: t`, "j-02", "t"                      => true
  `j-{attempt}: t`, "j-1", "t"                       => false
  `j-{attempt}*: t`, "j-21", "t"                     => false
  `j-{attempt}: t`, "j-99999999999999999999992", "t" => false
  `j-{runner}: t`, "j-ubuntu", "t"                   => true
  `j-{runner}: t`, "j-windows", "t"                  => false
}

test "an artifact is covered whatever attempt or runner it names" {
  rule = parse(`j-{runner}-{attempt}: t`)
  expect rule.covers("j-any-thing-70") and not rule.covers("j--7") and not rule.covers("j-mac-x")
}

test "a long name that nearly fits doesn't take long" {
  name = "a-".repeat(128)
  rule = parse(`*a*a*a*a*a*a*a*a{b}{c}{d}{e}{f}!: *-*-*-*-*-*-*-*-*`)
  expect not rule.covers(name) and not rule.pairs(name, job_of(name, 1, 0, 5))
}

test "a rule covers and pairs just what the model does" (
  drawn: DrawnRule,
  filling: Filling,
  other: Filling?,
  is_rerun: Bool,
) {
  (artifact, name) = (filling.name(drawn.left), (other else filling).name(drawn.right))
  job = Job { ..job_of(name, 1 + Int(is_rerun), 0, 5), runner: each("-", "é1") }
  rule = parse(drawn.text())
  expect rule.covers(artifact) == drawn.covers(artifact)
  expect rule.pairs(artifact, job) == drawn.pairs(artifact, name, job.attempt, job.runner)
}

fn platform_by(texts: [Str], name: Str) -> Text {
  job = Job { ..job_of(name, 1, 0, 5), shard_at: find_shard(texts.map(text => parse(text)), name) }
  run_of(1, "a").platform_of(job).job
}

test platform_by {
  [`j: t ({shard})`], "t (12)"                        => "t (*)"
  [`j: t ({shard})`], "t (x)"                         => "t (x)"
  [`j-{shard}: t (*)`], "t (1)"                       => "t (1)"
  [`j: t ({py}, {shard})`], "t (3.12, 3)"             => "t (3.12, *)"
  [`j: é*{shard}`], "é-7"                             => "é-*"
  [`j: t ({shard}/2)`], "t (1/2)"                     => "t"
  [`j: t ({shard}, *)`], "t (18, 1/2)"                => "t (18)"
  [`j: t (*{shard}*)`], "t (1, 1)"                    => "t (1, 1)"
  [`j: t {shard} ({shard})`], "t 1 (1)"               => "t 1 (1)"
  [`j: t ({shard}, *)`, `k: *{shard})`], "t (1, 2)"   => "t (1, 2)"
  [`j: t ({shard})`, `k: *{shard})`, `l: *`], "t (1)" => "t (*)"
}

test "a right side names the jobs and finds the shards that the model does" (
  drawn: [DrawnRule; 2],
  filling: Filling,
) {
  name = filling.name(drawn[0].right)
  rules = drawn[..].map(rule => parse(rule.text()))
  expect rules.map(rule => rule.names_job(name)) == drawn[..].map(rule => rule.names_job(name))
  expect find_shard(rules, name) == rule_model.shard_in(name, drawn)
}
