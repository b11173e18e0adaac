// Takes the test reports out of a downloaded artifact.
import sha256
import ./carry_over { ReportFile }
import ./junit
import ./records { Problem }
import ./zip

// What could be read of an artifact, and all that it's listed as missing for.
pub type Bundle { pub readonly files: List<ReportFile>, pub readonly problems: List<Problem> }
  claim every file in @files {
    if file.report.is_cut_off { @problems.size > 0 }
  }

  claim every file in @files {
    if file.report.nameless_failure is not none {
      any problem in @problems { problem is :nameless_failure(_) }
    }
  }

// `unread` says why the artifact's other files aren't there, if it has any.
pub fn Bundle.new(take files: List<ReportFile> = [], unread: Problem? = none) -> Bundle {
  claim result.files == files
  claim if unread is some(problem) { result.problems.has(problem) }

  var problems = List<Problem>()
  if unread is some(problem) { problems.push(problem) }

  // A failure that names no test has the same effect as a cut, so the two are listed once.
  if files.filter_map(file => file.report.nameless_failure).first() is some(group) {
    problems.push(:nameless_failure(group))
  } else if unread is none and files.any(file => file.report.is_cut_off) {
    problems.push(:cut_off)
  }

  Bundle { files, problems }
}

// Whatever is wrong with it lies within the files that were read.
pub spec fn lacks_no_file(bundle: Bundle) -> Bool {
  every problem in bundle.problems { problem is :cut_off | :nameless_failure(_) }
}

// A pull request can upload a zip bomb. So `max_bytes` limits the unpacked size, and
// `max_name_bytes` the tests' names.
pub fn read(
  archive: [u8],
  job: Size,
  uploaded: Moment,
  max_bytes: Int,
  max_name_bytes: Size,
) -> Bundle {
  claim every file in result.files { file.job == job }
  claim name_bytes(result.files) <= max_name_bytes

  // Unless a problem says otherwise, every XML file was unpacked and parsed. No report is dropped.
  claim if lacks_no_file(result) {
    any zip.entries(_) returned entries {
      every entry in entries { not is_xml(entry) or zip.unpack(entry: entry) returned _ }
    }
  }

  claim if lacks_no_file(result) { junit.parse.calls.size == zip.unpack.calls.size }
  claim every junit.parse(_) returned parsed {
    if parsed is some(report) {
      any file in result.files { file.report == report }
    }
  }

  entries = zip.entries(archive) catch _ { return Bundle(unread: :damaged) }
  documents = entries.filter(entry => is_xml(entry))
  if documents.sum(entry => Int(entry.size)) > max_bytes { return Bundle(unread: :too_large) }

  // Entries that overlap could have the same bytes unpacked any number of times.
  if documents.sum(entry => Int(entry.packed_size)) > archive.size {
    return Bundle(unread: :damaged)
  }

  var files = List<ReportFile>(), is_damaged = false, room: Int = max_name_bytes
  for done, entry in documents {
    invariant room >= 0 and name_bytes(files) + room == max_name_bytes
    invariant is_damaged or junit.parse.calls.size == zip.unpack.calls.size
    invariant is_damaged or every each in documents[..done] { zip.unpack(entry: each) returned _ }

    document = zip.unpack(archive, entry) catch _ {
      is_damaged = true
      continue
    }

    parsed = junit.parse(document, room) catch _ { return Bundle(files, unread: :too_large) }

    report = parsed else continue
    room -= names_size(report)
    files.push(ReportFile { job, uploaded, digest: sha256.sha256(document), report })
  }

  Bundle(files, unread: if is_damaged { :damaged } else { none })
}

pub fn Bundle.names_size(self) -> Int {
  claim result == name_bytes(@files)

  @files.sum(file => names_size(file.report))
}

fn names_size(report: junit.Report) -> Int {
  report.cases.sum(case => case.test.size()) + (report.nameless_failure?.size else 0)
}

pub spec fn name_bytes(files: [ReportFile]) -> Int {
  claim result >= 0

  files.sum(file => junit.name_bytes(file.report))
}

fn is_xml(entry: zip.Entry) -> Bool { entry.name.lower_ascii().ends_with(".xml") }
