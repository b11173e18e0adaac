// Reads the files of a zip archive that's held in memory.
import crc
import cursor
import ./inflate

// The archive is cut off or corrupt, or is compressed in a way that isn't supported.
pub data Damaged {}

pub type Entry {
  pub readonly name: Text,
  pub readonly size: u32,  // once it's unpacked
  pub readonly packed_size: u32,
  method: u16,
  checksum: u32,
  header_offset: u32,
}

const local_header_signature = 0x0403_4b50
const directory_signature = 0x0201_4b50
const end_signature = 0x0605_4b50
const zip64_locator_signature = 0x0706_4b50
const local_header_size = 30
const end_record_size = 22
const zip64_locator_size = 20
const stored = 0
const deflated = 8

// Lists the files from the directory at the archive's end, so one that's cut off is refused.
pub fn entries(archive: [u8]) -> List<Entry> {
  var directory = cursor.new(find_directory(archive) else fail Damaged {}), found = List<Entry>()
  while not directory.is_at_end() {
    found.push(read_entry(edit directory) catch _ { fail Damaged {} })
  }

  found
}

fn find_directory(archive: [u8]) -> [u8]? {
  end = try find_end_record(archive)
  locator = end - zip64_locator_size
  if archive.le32(locator) == zip64_locator_signature {
    record = archive[try offset_in(archive, try archive.le64(locator + 8))..]
    part(archive, try record.le64(48), try record.le64(40))
  } else {
    part(archive, try archive.le32(end + 16), try archive.le32(end + 12))
  }
}

// The record ends with the length of a comment, which takes up the rest of the archive.
fn find_end_record(archive: [u8]) -> Int? {
  for comment_size in 0..=min(0xffff, archive.size - end_record_size) {
    at = archive.size - end_record_size - comment_size
    if archive.le32(at) == end_signature and archive.le16(at + 20) == u16(comment_size) {
      return at
    }
  }

  none
}

fn offset_in(archive: [u8], offset: u64) -> Int? {
  if offset <= u64(archive.size) { Int(offset) } else { none }
}

fn part(archive: [u8], offset: u64, size: u64) -> [u8]? {
  rest = archive[try offset_in(archive, offset)..]
  rest[..try offset_in(rest, size)]
}

fn read_entry(edit directory: cursor.Cursor) -> Entry {
  if directory.le32() != directory_signature { fail Damaged {} }
  _ = directory.bytes(6)  // versions and flags
  method = directory.le16()
  _ = directory.bytes(4)  // time
  checksum = directory.le32()
  packed_size = directory.le32()
  size = directory.le32()
  name_size = directory.le16()
  extra_size = directory.le16()
  comment_size = directory.le16()
  _ = directory.bytes(8)  // disk and attributes
  header_offset = directory.le32()
  name = directory.bytes(name_size).utf8_lossy()
  _ = directory.bytes(Int(extra_size) + comment_size)
  Entry { name, size, method, checksum, packed_size, header_offset }
}

// Unpacks one of the archive's entries, and fails unless its checksum is right.
pub fn unpack(archive: [u8], entry: Entry) -> List<u8> {
  packed = packed_bytes(archive, entry) else fail Damaged {}
  contents = match entry.method {
    zip.stored => copy packed
    zip.deflated => inflate.inflate(packed, entry.size) catch _ { fail Damaged {} }
    else => fail Damaged {}
  }

  if contents.size != entry.size or crc.crc32(0, contents) != entry.checksum { fail Damaged {} }
  contents
}

fn packed_bytes(archive: [u8], entry: Entry) -> [u8]? {
  header = try part(archive, entry.header_offset, local_header_size)
  if header.le32(0) != local_header_signature { return none }
  name_and_extra = u64(try header.le16(26)) + (try header.le16(28))
  part(archive, name_and_extra + local_header_size + entry.header_offset, entry.packed_size)
}
