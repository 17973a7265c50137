// What a coordinator notes about a senior.
import ./food { Diet }

pub type SeniorName = Text
  where not it.is_blank() and it.char_count() <= 80, "Enter a name of up to 80 characters."

pub type Phone = Text
  where digits_of(it).size >= 5 and it.char_count() <= 30, "Enter a phone number."

pub type Note = Text where it.char_count() <= 300, "Keep the note to 300 characters."

// `tips` is for whoever phones, as in "Let it ring a long time."
pub data Profile { name: SeniorName, phone: Phone, tips: Note = "", diet: Diet }

pub fn digits_of(phone: Str) -> Text { phone.bytes.filter(byte => byte.is_digit()).utf8_lossy() }
