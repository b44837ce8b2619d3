// Where a sequence keeps its letters.

import ./packed { Packed }
import ./short

// A sequence is short whenever it can be, so that equal texts have equal forms.
//
// A short one's last word is split to fit beside the tag, so a sequence takes 48 bytes. Its codes
// aren't an array of bytes, since that's copied in parts that overlap, and the processor stalls on
// reading those back.
pub type Form = short(u16, u32, u64, u64, u64, u64) | packed(List<u8>)

// A form as it's read.
pub type View = short(short.Codes) | packed(Packed)

pub inline fn Form.of_short(codes: short.Codes) -> Form {
  [a, b, c, d, last] = codes
  :short(u16(last >> 32), u32.wrap(last), a, b, c, d)
}

// Takes the bytes of a packed sequence of `size` letters.
pub inline fn Form.of_packed(size: Size, take bytes: List<u8>) -> Form {
  if short.narrowed(Packed { size, bytes, text: proof_only([]) }) is some(codes) {
    return Form.of_short(codes)
  }

  :packed(bytes)
}

pub inline fn Form.view(self, size: Size) -> View {
  match self {
    :short(high, low, a, b, c, d) => :short([a, b, c, d, (u64(high) << 32) | u64(low)])
    :packed(bytes) => :packed(Packed { size, bytes, text: proof_only([]) })
  }
}
