// Takes the test reports out of a downloaded artifact.
import sha256
import ./carry_over { ReportFile }
import ./junit
import ./records { Problem }
import ./zip

// With a problem, `files` has what could still be read.
pub data Bundle { files: List<ReportFile> = [], problem: Problem? = none }

// A pull request can upload a zip bomb. So `max_bytes` limits the unpacked size, and
// `max_name_bytes` the tests' names.
pub fn read(
  archive: [u8],
  job: Size,
  uploaded: Moment,
  max_bytes: Int,
  max_name_bytes: Size,
) -> Bundle {
  claim every file in result.files { file.job == job }
  claim name_bytes(result.files) <= max_name_bytes

  // A bundle has no problem only if every XML file was unpacked, and every report is there in full.
  claim if result.problem is none {
    any zip.entries(_) returned entries {
      every entry in entries { not is_xml(entry) or zip.unpack(entry: entry) returned _ }
    }
  }

  claim every junit.parse(_) returned parsed {
    if parsed is some(report) {
      (any file in result.files { file.report == report })
        and not (report.is_cut_off and result.problem is none)
    }
  }

  claim if result.problem is none { junit.parse.calls.size == zip.unpack.calls.size }

  entries = zip.entries(archive) catch _ { return Bundle { problem: :damaged } }
  documents = entries.filter(entry => is_xml(entry))
  if documents.sum(entry => Int(entry.size)) > max_bytes { return Bundle { problem: :too_large } }

  // Entries that overlap could have the same bytes unpacked any number of times.
  if documents.sum(entry => Int(entry.packed_size)) > archive.size {
    return Bundle { problem: :damaged }
  }

  var bundle = Bundle {}, room: Int = max_name_bytes
  for done, entry in documents {
    invariant room >= 0 and name_bytes(bundle.files) + room == max_name_bytes
    invariant bundle.problem is not none
      or every each in documents[..done] { zip.unpack(entry: each) returned _ }

    document = zip.unpack(archive, entry) catch _ {
      bundle.problem = :damaged
      continue
    }

    parsed = junit.parse(document, room) catch _ { return Bundle { ..bundle, problem: :too_large } }

    report = parsed else continue
    room -= names_size(report)
    if report.is_cut_off and bundle.problem is none { bundle.problem = :cut_off }
    bundle.files.push(ReportFile { job, uploaded, digest: sha256.sha256(document), report })
  }

  bundle
}

// Returns what the artifact is listed as missing for. A failure that names no test has the same
// effect as a cut, so the two are listed once.
pub fn Bundle.problems(self) -> List<Problem> {
  claim if @problem is not none { result.size > 0 }
  claim every file in @files {
    if file.report.nameless_failure is not none {
      any problem in result { problem is :nameless_failure(_) }
    }
  }

  var problems = List<Problem>()
  if @problem is some(problem) { problems.push(problem) }
  if @files.filter_map(file => file.report.nameless_failure).first() is some(group) {
    problems.retain(problem => problem != :cut_off)
    problems.push(:nameless_failure(group))
  }

  problems
}

pub fn Bundle.names_size(self) -> Int {
  claim result == name_bytes(@files)

  @files.sum(file => names_size(file.report))
}

fn names_size(report: junit.Report) -> Int {
  report.cases.sum(case => case.test.size()) + (report.nameless_failure?.size else 0)
}

pub spec fn name_bytes(files: [ReportFile]) -> Int {
  claim result >= 0

  files.sum(file => junit.name_bytes(file.report))
}

fn is_xml(entry: zip.Entry) -> Bool { entry.name.lower_ascii().ends_with(".xml") }
