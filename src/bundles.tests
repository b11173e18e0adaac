import ./fixtures { junit_of, zip_of }

fn open(archive: [u8], max_bytes: Size) -> Bundle {
  read(archive, 0, Moment.epoch(), max_bytes, max_bytes)
}

fn Bundle.names(self) -> Text {
  @files.flat_map(file => file.report.cases.map(case => case.test.name)).join(" ")
}

test "only the JUnit files are read" {
  archive = zip_of([
    ("a.xml", junit_of("a+")),
    ("coverage.xml", "<coverage/>"),
    ("log.txt", junit_of("printed+")),
    ("deep/B.XML", junit_of("b-")),
  ])
  bundle = open(archive, 1000)
  expect bundle.names() == "a b" and bundle.problems == []
}

test "what's whole is kept, and what isn't is reported" {
  cut = open(zip_of([("a.xml", junit_of("a+ b-").cut_text("<failure").0)]), 1000)
  expect cut.names() == "a" and cut.problems == [:cut_off]

  archive = zip_of([("a.xml", junit_of("a+")), ("b.xml", junit_of("b-"))])
  changed = open(archive.replace("<failure/>", "<xxxxxxx/>"), 1000)
  expect changed.names() == "a" and changed.problems == [:damaged]
  expect open(archive[..archive.size - 1], 1000) == Bundle { files: [], problems: [:damaged] }
}

test "the limit covers all of an archive's reports together" {
  report = junit_of("a+")
  archive = zip_of([("a.xml", report), ("b.xml", report)])
  expect open(archive, 2 * report.size).problems == []
  expect open(archive, 2 * report.size - 1) == Bundle { files: [], problems: [:too_large] }
}

test "a suite's long name can't get around the limit by going to each of its tests" {
  report = "<testsuite name='{"s".repeat(1000)}'>{"<testcase name='a'/>".repeat(100)}</testsuite>"
  archive = zip_of([("a.xml", report), ("b.xml", report)])
  expect open(archive, 200 * 1001).problems == []
  expect open(archive, 200 * 1001 - 1).problems == [:too_large]
}

const nameless = `<testsuite><testcase classname="Cart"><error/></testcase></testsuite>`

test "a failure that names no test neither hides, nor is hidden by, a file that can't be read" {
  archive = zip_of([("a.xml", nameless), ("b.xml", junit_of("b-"))])
  expect open(archive.replace("<failure/>", "<xxxxxxx/>"), 1000).problems
    == [:damaged, :nameless_failure("Cart")]
  expect read(archive, 0, Moment.epoch(), 1000, "Cart".size).problems
    == [:too_large, :nameless_failure("Cart")]
}

test "the class of a failure that names no test can't get around the limit on names" {
  expect read(zip_of([("a.xml", nameless)]), 0, Moment.epoch(), 1000, "Cart".size - 1)
    == Bundle { files: [], problems: [:too_large] }
}

// An archive whose directory lists its one file `count` times.
fn zip_repeating(contents: Str, count: Size) -> List<u8> {
  plain = zip_of([("a.xml", contents)])
  start = plain.le32(plain.size - 6) else panic("an archive ends with its directory's place")
  end = plain.size - 22
  directory = concat(List.filled(count, plain[Int(start)..end]))
  size = u32(directory.size).le_bytes()
  concat([plain[..Int(start)], directory, plain[end..end + 12], size, plain[end + 16..]])
}

test "an archive can't have the same bytes unpacked again and again" {
  report = junit_of("a+") + " ".repeat(1000)
  expect open(zip_repeating(report, 1), 1 << 20).names() == "a"
  expect open(zip_repeating(report, 50), 1 << 20) == Bundle { files: [], problems: [:damaged] }
}

test "no more is unpacked than an uncompressed archive holds" (padding: u8, count: u8) {
  report = junit_of("a+") + " ".repeat(padding)
  archive = zip_repeating(report, count)
  expect open(archive, 1 << 20).files.size * report.size <= archive.size
}
