// What a certificate certifies, and how to tell that two uploads are of the same one.
import codec
import json { Json }
import sha256
import time { Date }
import unicode

pub type Kilograms = Decimal(2)

// The weight of a certificate or an order.
pub type Weight = Kilograms where 0 < it <= 10_000_000

pub data Terms { kilograms: Weight, valid_from: Date, valid_until: Date }
  where valid_from <= valid_until

pub Terms is Json

// Whether the certificate can support an order of this date.
pub fn Terms.covers(self, date: Date) -> Bool {
  claim result == not (date < @valid_from or date > @valid_until)

  @valid_from <= date <= @valid_until
}

// An issuer's name or a certificate's number, as someone typed it.
pub type Label = Text
  where it.size <= 200 and not essence(it).is_empty(),
    "needs a letter or a digit, and at most 200 bytes"

// `issuer` and `number` are spelled as in the first upload. `allocated` is the total of every
// order's share of it.
pub data Certificate { issuer: Label, number: Label, terms: Terms, allocated: Kilograms = 0 }

// Every spelling of an issuer and a number gives the same id, so a repeat can't make a second row.
// A saved certificate keeps its id if this changes, and is then found through its uploads.
pub fn id_for(issuer: Str, number: Str) -> Text {
  codec.hex(sha256.sha256("{essence(issuer)}/{without_leading_zeros(essence(number))}")[..16])
}

// A number as `id_for` compares it, less its letters, or none if it has no digits.
pub fn digits_of(number: Str) -> Text? {
  var digits = ""
  for char in without_leading_zeros(essence(number)).chars {
    if char.is_digit() { digits.push_char(char) }
  }

  if digits.is_empty() { none } else { digits }
}

// Keeps only the letters and digits, without their case, accents or width. A digit of any script,
// such as Bengali, becomes the ASCII one.
fn essence(typed: Str) -> Text {
  // Folding alone would keep the Turkish "ı" apart from its capital, "I".
  caseless = unicode.fold_full(unicode.upper(unicode.nfkd(typed)))

  var kept = ""
  for char in caseless.chars {
    if unicode.digit_value(char) is some(digit) {
      kept.add_int(digit)
    } else if unicode.is_letter(char) and not unicode.is_default_ignorable(char) {
      kept.push_char(char)
    }
  }

  kept
}

// Drops the zeros that begin each run of digits, but keeps one of a run that's all zeros.
fn without_leading_zeros(number: Str) -> Text {
  var kept = "", ends_in_lone_zero = false
  for char in number.chars {
    if ends_in_lone_zero and char.is_digit() { _ = kept.pop() }
    starts_run = kept.bytes.last() is not some('0'..='9')
    ends_in_lone_zero = starts_run and char == '0'
    kept.push_char(char)
  }

  kept
}
