// Packs a finished game and its name into the part of a link that follows the "#".
import bytes { Bytes }
import codec
import crc
import ./bracelet { Bracelet }
import ./find_code
import ./game { Find, Game }
import ./names { Name }

const prefix = "gift="
const checksum_size = 8

pub data Gift { name: Name, game: Game }

// Links that have been given away hold this, so it has to stay readable.
data Parcel is Bytes { name: Name, seed: u32, bracelet: Bracelet, finds: List<u8> }

// This is also true of a link that was cut off inside its prefix.
pub fn is_link(fragment: Str) -> Bool {
  not fragment.is_empty() and prefix.starts_with(fragment.first_bytes(prefix.size))
}

pub fn wrap(gift: Gift) -> Text {
  require gift.game.is_finished
  claim unwrap(result) == gift

  seal(pack(gift))
}

pub fn unwrap(fragment: Str) -> Gift? {
  claim if result is some(gift) { gift.game.is_finished }

  unpack(try unseal(fragment))
}

fn pack(gift: Gift) -> Parcel {
  require gift.game.is_finished
  claim unpack(result) == gift

  finds = to_bytes(find_code.encode_all(gift.game.bracelet, gift.game.finds))
  Parcel { name: gift.name, seed: gift.game.seed, bracelet: gift.game.bracelet, finds }
}

fn unpack(parcel: Parcel) -> Gift? {
  finds = try find_code.decode_all(parcel.bracelet, try from_bytes(parcel.finds))
  Gift { name: parcel.name, game: try Game.finished_from(parcel.seed, parcel.bracelet, finds) }
}

// Each find's code takes three bytes.
fn to_bytes(codes: [Size]) -> List<u8> {
  claim result.size == codes.size * 3 and from_bytes(result) == codes

  var packed = List<u8>()
  for code in codes {
    packed.extend([u8(code / 65536), u8(code / 256 % 256), u8(code % 256)])
  }

  packed
}

fn from_bytes(packed: [u8]) -> List<Size>? {
  if packed.size % 3 != 0 { return none }
  List.filled_by(packed.size / 3, index => code_at(packed, index))
}

fn code_at(packed: [u8], index: Int) -> Size {
  Int(packed[index * 3]) * 65536 + Int(packed[index * 3 + 1]) * 256 + packed[index * 3 + 2]
}

// The checksum catches a character that's been changed. It's in hex, so that a link never ends in
// punctuation, which a chat app might leave off.
fn checksum(body: [u8]) -> Text { crc.crc32(0, body).hex(checksum_size) }

fn seal(parcel: Parcel) -> Text {
  claim unseal(result) == parcel

  body = codec.base64_with(bytes.encode(parcel), codec.base64_url_safe)
  prefix + body + checksum(body)
}

fn unseal(fragment: [u8]) -> Parcel? {
  rest = try fragment.strip_prefix(prefix)
  if rest.size < checksum_size { return none }

  body = rest[..rest.size - checksum_size]
  if not rest.ends_with(checksum(body)) { return none }
  bytes.try_decode<Parcel>(try codec.from_base64_exact(body, codec.base64_url_safe))
}
