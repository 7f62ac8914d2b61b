// The journal that a game appends to a file as it plays. It begins with a start:
//
//   5 bytes  "RTRJ", and the format's version, which is 1
//   frame    a report of the whole retained history (reports.stet)
//
// A frame is:
//
//   varint, bytes  the size of its contents, and the contents
//   4 bytes        the CRC-32C of the contents, lowest byte first
//
// The checksum isn't a report's CRC-32, since that's the same for all bytes that end with their
// own. Every start would then have the same one.

import crc
import cursor
import leb128
import ./reports { Report }

const magic = "RTRJ"
const version: u8 = 1

// Returns a journal's start. It's built around the report, since that may be too large to copy.
pub fn start(take report: List<u8>) -> List<u8> {
  var header = copy magic.bytes
  header.push(version)
  leb128.put(edit header, u64(report.size))

  checksum = crc.crc32c(0, report)
  report.replace_range(0, 0, header)
  report.put_le32(checksum)
  report
}

// What a journal's bytes hold. It borrows them, as a report does.
pub data Recovery { report: Report, ignored_bytes: Size }

pub type BadJournal = not_a_journal | unknown_version(u8) | damaged_start

BadJournal is Shown {
  fn text(self) -> Text {
    match self {
      :not_a_journal => "this isn't a journal"
      :unknown_version(found) => "the journal has version {found}, and only {version} can be read"
      :damaged_start => "the journal's start is damaged or incomplete"
    }
  }
}

pub fn Recovery.read(bytes: [u8]) -> Recovery fails BadJournal {
  if not bytes.starts_with(magic) { fail :not_a_journal }
  found = bytes.get(magic.size) else fail :damaged_start
  if found != version { fail :unknown_version(found) }

  first = read_frame(bytes[magic.size + 1..]) else fail :damaged_start
  report = Report.read(first.contents) catch _ { fail :damaged_start }
  Recovery { report, ignored_bytes: first.rest.size }
}

// A frame that has been checked, and the bytes after it.
data Frame { contents: [u8], rest: [u8] }

fn read_frame(bytes: [u8]) -> Frame? {
  var reader = cursor.new(bytes)
  contents = reader.length_prefixed() catch _ { return none }
  checksum = reader.le32() catch _ { return none }
  if checksum != crc.crc32c(0, contents) { return none }
  Frame { contents, rest: reader.rest }
}
