// Where a sequence keeps its letters.

must only panic explicitly

import ./bases
import ./format
import ./packed { Packed }
import ./short_form

// A sequence is short whenever it can be, so that equal texts have equal forms.
//
// A short one's last word is split to fit beside the tag, so a sequence takes 48 bytes. Its codes
// aren't an array of bytes, since that's copied in parts that overlap, and the processor stalls on
// reading those back.
pub type SequenceForm = short(u16, u32, u64, u64, u64, u64) | packed(List<u8>)

// A form as it's read.
pub type View = short(short_form.Codes) | packed(Packed)

spec fn codes_in(high: u16, low: u32, a: u64, b: u64, c: u64, d: u64) -> short_form.Codes {
  [a, b, c, d, (u64(high) << 32) | u64(low)]
}

// Says that this is the form that a text is kept in.
pub spec fn SequenceForm.holds(self, text: [u8]) -> Bool {
  opaque

  match self {
    :short(high, low, a, b, c, d) => short_form.holds(codes_in(high, low, a, b, c, d), text)
    :packed(bytes) => not short_form.fits(text) and format.is_stored(bytes, text)
  }
}

pub proof fn has_one_form(a: SequenceForm, b: SequenceForm, text: [u8]) {
  require a.holds(text), b.holds(text)

  claim a == b

  if a is :packed(first) and b is :packed(second) { format.has_one_layout(first, second, text) }
  if a is :short(high, low, w, x, y, z) and b is :short(high2, low2, w2, x2, y2, z2) {
    short_form.has_one_form(
      codes_in(high, low, w, x, y, z),
      codes_in(high2, low2, w2, x2, y2, z2),
      text,
    )
  }
}

// A form can't hold two texts of one size.
pub proof fn has_one_text(form: SequenceForm, a: [u8], b: [u8]) {
  require form.holds(a), form.holds(b), a.size == b.size

  claim a == b

  if form is :packed(bytes) { format.has_one_text(bytes, a, b) }
}

pub inline fn SequenceForm.of_short(
  codes: short_form.Codes,
  text: ProofOnly<List<u8>>,
) -> SequenceForm {
  proved require short_form.holds(codes, text)

  claim result.holds(text)

  proof short_form.has_one_form(codes, codes, text)
  [a, b, c, d, last] = codes
  :short(u16(last >> 32), u32.wrap(last), a, b, c, d)
}

// Takes the bytes of a packed sequence of `size` letters.
pub inline fn SequenceForm.of_packed(
  size: Size,
  take bytes: List<u8>,
  text: ProofOnly<List<u8>>,
) -> SequenceForm {
  proved require size == text.size, format.is_stored(bytes, text)

  claim result.holds(text)

  if short_form.narrowed(Packed { size, bytes, text }) is some(codes) {
    return SequenceForm.of_short(codes, text)
  }

  :packed(bytes)
}

pub inline fn SequenceForm.view(self, size: Size, text: ProofOnly<List<u8>>) -> View {
  proved require size == text.size, @holds(text)

  claim match result {
    :short(codes) => short_form.holds(codes, text)
    :packed(source) => source.is_valid() and source.text == text
  }

  match self {
    :short(high, low, a, b, c, d) => :short([a, b, c, d, (u64(high) << 32) | u64(low)])
    :packed(bytes) => :packed(Packed { size, bytes, text })
  }
}
