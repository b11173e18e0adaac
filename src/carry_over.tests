import ./fixtures { job_of, minute }

// Each file is its job's position and a letter for its contents.
fn kept_of(files: [(Size, u8)]) -> Text {
  jobs = [
    job_of("linux", 1, 0, 5),
    job_of("windows", 1, 1, 6),
    job_of("gather", 1, 7, 8),
    job_of("windows", 2, 10, 15),
  ]
  report = junit.Report { cases: [], is_cut_off: false }
  kept = originals(jobs, files.map(((job, letter)) => {
    ReportFile { job, uploaded: minute(20), digest: [letter; 32], report }
  }))

  kept.map(file => "{jobs[file.job].url} {Char(file.digest[0])}").join(", ")
}

test kept_of {
  [(1, 'a'), (3, 'b')]           => "windows/1 a, windows/2 b"
  [(3, 'a'), (3, 'b'), (1, 'a')] => "windows/1 a, windows/2 b"
  [(0, 'a'), (3, 'a')]           => "linux/1 a"
  [(0, 'a'), (0, 'a')]           => "linux/1 a"
  [(2, 'a'), (0, 'a')]           => "linux/1 a"
  [(0, 'a'), (1, 'a')]           => "linux/1 a, windows/1 a"
}
