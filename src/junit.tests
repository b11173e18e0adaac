const sample = """
  <?xml version="1.0" encoding="UTF-8"?>
  <testsuites>
    <testsuite name="shop">
      <properties><property name="seed" value="7"/></properties>
      <testcase classname="Cart" name="adds[é &amp; 1]" time="0.1"/>
      <testcase classname="Cart" name="pays">
        <system-out><![CDATA[<testcase name="printed"/>]]></system-out>
        <failure message="expected 1 > 2">trace</failure>
      </testcase>
      <testsuite name="inner"><testcase name="crashes"><error/></testcase></testsuite>
      <testcase name="waits"><skipped/></testcase>
      <testcase classname="Cart" name="ships"><flakyFailure><stackTrace/></flakyFailure></testcase>
      <testcase time="0.000"/>
    </testsuite>
  </testsuites>
  """

fn summary(document: Str) -> Text {
  report = parse(document) else return "not a report"
  cases = report.cases.map(case => "{case.test.label()} {case.status.name}").join(", ")
  if report.is_cut_off { "{cases}..." } else { cases }
}

test "each kind of case is read" {
  expect summary(sample).split_text(", ").list() == [
    "Cart::adds[é & 1] passed",
    "Cart::pays failed",
    "inner::crashes failed",
    "shop::waits skipped",
    "Cart::ships passed_on_retry",
  ]
}

test summary {
  `<coverage line-rate="1"/>` => "not a report"
  ""                          => "..."
  `<testsuite/>`              => ""
  `<testsuite><testcase name="a" status="run"/></testsuite>` => "a passed"
  `<testsuite><testcase name="a" status="notrun"/></testsuite>` => "a skipped"
  `<testsuite><testcase name="a" status="run" result="skipped"/></testsuite>` => "a skipped"
  `<testsuite><testcase name="a" status="FAIL"/></testsuite>` => "a failed"
  `<testsuite><testcase name="a"><failure/><flakyError/></testcase>` => "a failed..."
  `<testsuite><testcase name="a"/><testcase name="b"></testsuite>` => "a passed..."
}

fn has_timestamp(document: Str) -> Bool? { parse(document)?.has_timestamp }

test has_timestamp {
  `<testsuite timestamp="monday"/>`                          => true
  `<testsuites timestamp="monday"><testsuite/></testsuites>` => true
  `<testsuites><testsuite/><testsuite timestamp="monday"/><testsuite/></testsuites>` => true
  `<testsuite timestamp="monday"><testcase na`               => true
  `<testsuite timestamp=""/>`                                => false
  `<testsuite><testcase name="a" timestamp="monday"/><other timestamp="monday"/></testsuite>` => false
}

test "a test that was interrupted hasn't passed" {
  case = `<testcase name="a" status="run" result="interrupted"/>`
  expect summary("<testsuite>{case}</testsuite>") == "a skipped"
}

test "a word means the same in either attribute, and only a known one is a pass" (drawn: u32) {
  (word, expected) = each(
    ("completed", "passed"),
    ("PASS", "passed"),
    ("Failed", "failed"),
    ("error", "failed"),
    ("Skipped", "skipped"),
    ("suppressed", "skipped"),
    ("x{Int(drawn).to_radix(36, 0)}", "skipped"),
  )
  case = "<testcase name='a' {each("result", "status")}='{word}'/>"
  expect summary("<testsuite>{case}</testsuite>") == "a {expected}"
}

test "wherever a report is cut, it says so, and no case changes its status" {
  whole = parse(sample) else panic("the sample is a report")
  for size in 0..sample.size {
    cut = parse(sample.bytes[..size]) else panic("the start of a report is a report")
    expect cut.is_cut_off and cut.cases == whole.cases[..cut.cases.size]
  }
}

test "output that isn't UTF-8 doesn't spoil a report" {
  document = concat([`<testsuite><testcase name="a">`, [0xff, 0xc3], "</testcase></testsuite>"])
  expect parse(document)?.is_cut_off == false
}

test "a report in UTF-16 isn't taken for some other kind of XML" {
  text = `<testsuite><testcase name="a"><failure/></testcase></testsuite>`
  var document: List<u8> = [0xff, 0xfe]
  for byte in text.bytes { document.put_le16(byte) }
  expect parse(document)?.cases.map(case => case.status) == [:failed]
}

// The sample has no character that takes two units.
fn encode(text: Str, unit_size: Size, is_big_endian: Bool) -> List<u8> {
  text.char_list().flat_map(c => {
    var unit = copy u32(Int(c)).le_bytes()[..unit_size]
    if is_big_endian { unit.reverse() }
    unit
  })
}

test "in any wide encoding, a report is read in full or says that it wasn't" {
  (unit_size, mark) = (each(2, 4), each("\u{feff}", ""))
  text = "{mark}{sample.lines()[each(0, 1)..].join("\n")}"
  expected: Report? = if unit_size == 2 and mark != "" {
    parse(sample)
  } else {
    Report { cases: [], is_cut_off: true }
  }

  expect parse(encode(text, unit_size, each(false, true))) == expected
}

test "with no class, a test goes by the element around it, and a nameless failure by its suite" {
  cases = `<testcase name="a"/><testcase><error/></testcase>`
  document = "<testsuite name='Suite'><group name='Inner'>{cases}</group></testsuite>"
  expect summary(document) == "Inner::a passed" and parse(document)?.nameless_failure == "Suite"
}
