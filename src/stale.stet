// Drops the reports that one run took from another, as from a workspace that wasn't cleaned. A file
// with no timestamp is left alone, since two runs may well write the same bytes.
import ./carry_over { ReportFile }
import ./records { RunRecord }

// Leaves each file that has a timestamp only in the run that uploaded it first.
pub fn drop(edit runs: List<RunRecord>) {
  // A report with a timestamp is counted in one run at most.
  claim every a in runs {
    every b in runs { are_apart(a, b) }
  }

  // A file is dropped just if another run had it first, and then its job is noted.
  claim runs.size == (old runs).size
  claim every at, record in runs { is_sifted(old runs, (old runs)[at], record) }

  first = first_uploads(runs)
  for done, edit record in runs {
    invariant every at in 0..done { is_sifted(old runs, (old runs)[at], runs[at]) }
    invariant every at in 0..done { has_only_its_own(runs[at], first) }
    invariant every at in done..runs.size { runs[at] == (old runs)[at] }

    id = record.run.id
    record.stale_jobs = record.files.filter(file => is_stale(file, id, first)).map(file => file.job)
    record.files.retain(file => not is_stale(file, id, first))
  }
}

pub spec fn are_apart(a: RunRecord, b: RunRecord) -> Bool {
  a.run.id == b.run.id or every file in a.files {
    every other in b.files { not is_same_report(file, other) }
  }
}

spec fn is_same_report(a: ReportFile, b: ReportFile) -> Bool {
  a.digest == b.digest and a.report.has_timestamp and b.report.has_timestamp
}

spec fn is_sifted(runs: [RunRecord], before: RunRecord, after: RunRecord) -> Bool {
  after == RunRecord { ..before, files: after.files, stale_jobs: after.stale_jobs }
    and (every file in after.files { before.files.has(file) })
    and every file in before.files {
      if came_from_another(runs, before.run.id, file) {
        after.stale_jobs.has(file.job) and not after.files.has(file)
      } else {
        after.files.has(file)
      }
    }
}

spec fn came_from_another(runs: [RunRecord], run: Int, file: ReportFile) -> Bool {
  any other in runs {
    other.run.id != run and any original in other.files {
      is_same_report(original, file) and is_first(runs, other.run.id, original)
    }
  }
}

spec fn is_first(runs: [RunRecord], run: Int, file: ReportFile) -> Bool {
  every other in runs {
    every later in other.files {
      if is_same_report(file, later) { (file.uploaded, run) <= (later.uploaded, other.run.id) }
    }
  }
}

data Upload { time: Moment, run: Int }

// The first upload of each file that has a timestamp, by its digest.
type FirstUploads = Map<[u8; 32], Upload>

fn is_stale(file: ReportFile, run: Int, first: FirstUploads) -> Bool {
  file.report.has_timestamp and first[file.digest].run != run
}

spec fn has_only_its_own(record: RunRecord, first: FirstUploads) -> Bool {
  every file in record.files {
    if file.report.has_timestamp { first.get(file.digest)?.run == record.run.id }
  }
}

fn first_uploads(runs: [RunRecord]) -> FirstUploads {
  claim are_among(runs, result)
  claim every record in runs { come_no_earlier(record.run.id, record.files, result) }

  var first: FirstUploads = Map()
  for done, record in runs {
    for at, file in record.files {
      invariant are_among(runs, first) and come_no_earlier(record.run.id, record.files[..at], first)
      invariant every each in runs[..done] { come_no_earlier(each.run.id, each.files, first) }

      if not file.report.has_timestamp { continue }

      upload = Upload { time: file.uploaded, run: record.run.id }
      edit earliest = first.get_or_insert(file.digest, upload)

      // Runs are numbered as they're created, so a tie goes to the older.
      if (upload.time, upload.run) < (earliest.time, earliest.run) { earliest = upload }
    }
  }

  first
}

spec fn are_among(runs: [RunRecord], first: FirstUploads) -> Bool {
  every digest, upload in first {
    any record in runs {
      record.run.id == upload.run and any file in record.files {
        file.report.has_timestamp and file.digest == digest and file.uploaded == upload.time
      }
    }
  }
}

spec fn come_no_earlier(run: Int, files: [ReportFile], first: FirstUploads) -> Bool {
  every file in files {
    if file.report.has_timestamp {
      first.get(file.digest) is some(upload) and (upload.time, upload.run) <= (file.uploaded, run)
    }
  }
}
