// Takes the test reports out of a downloaded artifact.
import sha256
import ./carry_over { ReportFile }
import ./junit
import ./records { Problem }
import ./zip

// With a problem, `files` has what could still be read.
pub data Bundle { files: List<ReportFile> = [], problem: Problem? = none }

// `max_bytes` limits the unpacked size, since a pull request can upload a zip bomb.
pub fn read(archive: [u8], job: Size, max_bytes: Int) -> Bundle {
  entries = zip.entries(archive) catch _ { return Bundle { problem: :damaged } }
  documents = entries.filter(entry => entry.name.lower_ascii().ends_with(".xml"))
  if documents.sum(entry => Int(entry.size)) > max_bytes { return Bundle { problem: :too_large } }

  var bundle = Bundle {}
  for entry in documents {
    document = zip.unpack(archive, entry) catch _ {
      bundle.problem = :damaged
      continue
    }

    report = junit.parse(document) else continue
    if report.is_cut_off and bundle.problem is none { bundle.problem = :cut_off }
    bundle.files.push(ReportFile { job, digest: sha256.sha256(document), report })
  }

  bundle
}
