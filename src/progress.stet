// What's kept from one game to the next, and its bytes. `App.restore` judges what they hold.
import bytes { Bytes }
import crc
import ./record { SavedRecords }
import ./sheet { SavedSheet }

pub data Progress { work: List<Work>, level_index: Size }
pub Progress is Bytes { is_saved = true }

// All that the player has done on one level.
pub data Work { sheet: SavedSheet, records: SavedRecords? }

const checksum_size = 4

// The checksum at the end catches damage that would otherwise read as another table.
pub fn encode(progress: Progress) -> List<u8> {
  claim decode(result) == progress

  var contents = bytes.encode(progress)
  contents.put_be32(crc.crc32(0, contents))
  contents
}

pub fn decode(contents: [u8]) -> Progress? {
  end = try Size.of(contents.size - checksum_size)
  if contents.be32(end) != crc.crc32(0, contents[..end]) { return none }
  bytes.try_decode<Progress>(contents[..end])
}
