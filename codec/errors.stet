// Why an encoded array is refused.

import ./header { latest_version }
import ./keys { Kind }

pub type Error =
  | not_this_format
  | unknown_version(u8)
  | unknown_kind(u8)
  | bad_checksum
  | malformed_chunk(Size)  // Where the chunk starts
  | wrong_kind(Kind)       // What the array holds
  | too_large(Int)         // How many bytes it would decode to

Error is Shown {
  fn text(self) -> Text {
    match self {
      :not_this_format => "this isn't an array that bins encoded"
      :unknown_version(number) =>
        "the array is in version {number} of the format, not {latest_version} or earlier"
      :unknown_kind(number) => "the array holds an unknown kind of number, {number}"
      :bad_checksum => "the array is damaged or cut short, since its checksum is wrong"
      :malformed_chunk(at) => "the chunk at byte {at} is malformed"
      :wrong_kind(kind) => "the array holds {kind.name}, which isn't the type that was asked for"
      :too_large(size) => "the array would decode to {size} bytes, which is more than max_bytes"
    }
  }
}
