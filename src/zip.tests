// Python's zipfile wrote these to a pipe, so as in an artifact, each file's sizes follow its data.
const streamed: [u8] = embed "samples/streamed.zip"
const zip64: [u8] = embed "samples/zip64.zip"

fn files_in(archive: [u8]) -> List<(Text, Text)> {
  entries(archive).map(entry => (entry.name, unpack(archive, entry).utf8_lossy()))
}

test "compressed and stored files are read, with either kind of directory" {
  expect files_in(each(streamed, zip64))
    == [("reports/a.xml", "<a/>".repeat(50)), ("b.txt", "stored")]
}

test "an archive that's cut off anywhere is refused" {
  archive = each(streamed, zip64)
  for size in 0..archive.size { expect entries(archive[..size]) fails Damaged {} }
}

test "a changed byte never changes a file's contents unnoticed" {
  archive = each(streamed, zip64)
  for at in 0..archive.size {
    var damaged = copy archive
    damaged[at] ^= 0x81
    for (_, contents) in files_in(damaged) catch _ { [] } {
      expect contents == "stored" or contents == "<a/>".repeat(50)
    }
  }
}
