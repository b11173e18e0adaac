// Drops the reports that were carried over. A later job may upload an earlier one's report again,
// from a cache, a workspace that wasn't cleaned or an artifact that it downloaded.
import ./builds { Job }
import ./junit

// `job` is a position among the run's jobs, `uploaded` is its artifact's time, and `digest` is the
// SHA-256 of the file.
pub data ReportFile { job: Size, uploaded: Moment, digest: [u8; 32], report: junit.Report }

// Returns the files of one run that hold new results. Of equal files, the first job's is kept.
pub fn originals(jobs: [Job], files: [ReportFile]) -> List<ReportFile> {
  require every file in files { file.job < jobs.size }

  // A report is counted in only one attempt, and only once for a job.
  claim has_no_repeats(jobs, result)

  // No report is lost, and none is made up.
  claim every file in files {
    any kept in result { kept.digest == file.digest }
  }

  claim every kept in result { files.has(kept) }

  // It's counted for the attempt that made it, and never for one that it was carried into.
  claim every kept in result {
    every file in files {
      if file.digest == kept.digest { jobs[kept.job].attempt <= jobs[file.job].attempt }
    }
  }

  oldest_first = List.filled_by(files.size, at => at).sorted_by(at => {
    job = jobs[files[at].job]
    (job.attempt, job.started)
  })

  prove every at in 0..files.size { oldest_first.has(at) }

  var kept = List<ReportFile>(), positions = Map<[u8; 32], List<Size>>()
  for done, next in oldest_first {
    invariant has_no_repeats(jobs, kept)
    invariant every each in kept { files.has(each) }
    invariant every each in oldest_first[..done] {
      any other in kept { other.digest == files[each].digest }
    }

    invariant every each in kept {
      every later in done..oldest_first.size {
        jobs[each.job].attempt <= jobs[files[oldest_first[later]].job].attempt
      }
    }

    invariant every each in kept {
      every at in oldest_first[..done] {
        if files[at].digest == each.digest { jobs[each.job].attempt <= jobs[files[at].job].attempt }
      }
    }

    invariant every at in 0..kept.size {
      positions.get(kept[at].digest) is some(list) and list.has(at)
    }

    invariant every digest, list in positions {
      every at in list { at < kept.size and kept[at].digest == digest }
    }

    file = files[next]
    edit equal_files = positions.get_or_insert(file.digest, [])
    if equal_files.all(at => ran_side_by_side(jobs, kept[at].job, file.job)) {
      equal_files.push(kept.size)
      kept.push(file)
    }
  }

  kept
}

spec fn has_no_repeats(jobs: [Job], files: [ReportFile]) -> Bool {
  every i in 0..files.size {
    every j in 0..i {
      (a, b) = (files[i].job, files[j].job)
      if files[i].digest == files[j].digest {
        a != b and a < jobs.size and b < jobs.size and jobs[a].attempt == jobs[b].attempt
      }
    }
  }
}

// Neither of two such jobs can have the other's report, so equal files are a coincidence.
fn ran_side_by_side(jobs: [Job], first: Size, second: Size) -> Bool {
  had_finished = jobs[first].finished is some(finished) and finished <= jobs[second].started
  first != second and jobs[first].attempt == jobs[second].attempt and not had_finished
}
