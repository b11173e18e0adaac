// Takes the test reports out of a downloaded artifact.
import sha256
import ./carry_over { ReportFile }
import ./junit
import ./records { Problem }
import ./zip

// With a problem, `files` has what could still be read.
pub data Bundle { files: List<ReportFile> = [], problem: Problem? = none }

// `max_bytes` limits the unpacked size and the tests' names, since a pull request can upload a zip
// bomb.
pub fn read(archive: [u8], job: Size, uploaded: Moment, max_bytes: Int) -> Bundle {
  claim every file in result.files { file.job == job }
  claim name_bytes(result.files) <= max(max_bytes, 0)

  // A bundle has no problem only if every XML file was unpacked, and every report is there in full.
  claim if result.problem is none {
    any zip.entries(_) returned entries {
      every entry in entries { not is_xml(entry) or zip.unpack(entry: entry) returned _ }
    }
  }

  claim every junit.parse(_) returned parsed {
    if parsed is some(report) {
      (any file in result.files { file.report == report })
        and not (report.is_cut_off and result.problem is none)
    }
  }

  claim if result.problem is none { junit.parse.calls.size == zip.unpack.calls.size }

  entries = zip.entries(archive) catch _ { return Bundle { problem: :damaged } }
  documents = entries.filter(entry => is_xml(entry))
  if documents.sum(entry => Int(entry.size)) > max_bytes { return Bundle { problem: :too_large } }

  // Entries that overlap could have the same bytes unpacked any number of times.
  if documents.sum(entry => Int(entry.packed_size)) > archive.size {
    return Bundle { problem: :damaged }
  }

  var bundle = Bundle {}, room = max_bytes
  for done, entry in documents {
    invariant room >= 0 and name_bytes(bundle.files) + room == max_bytes
    invariant bundle.problem is not none
      or every each in documents[..done] { zip.unpack(entry: each) returned _ }

    document = zip.unpack(archive, entry) catch _ {
      bundle.problem = :damaged
      continue
    }

    parsed = junit.parse(document, room) catch _ { return Bundle { ..bundle, problem: :too_large } }

    report = parsed else continue
    room -= report.cases.sum(case => case.test.size())
    if report.is_cut_off and bundle.problem is none { bundle.problem = :cut_off }
    bundle.files.push(ReportFile { job, uploaded, digest: sha256.sha256(document), report })
  }

  bundle
}

pub spec fn name_bytes(files: [ReportFile]) -> Int {
  files.sum(file => junit.name_bytes(file.report.cases))
}

fn is_xml(entry: zip.Entry) -> Bool { entry.name.lower_ascii().ends_with(".xml") }
