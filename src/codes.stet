// Trouble codes and vehicle identification numbers, as claims and scan exports write them.

// Powertrain, chassis, body and network.
fn is_system_letter(byte: u8) -> Bool { byte is 'P' | 'C' | 'B' | 'U' }

fn is_capital_hex_digit(byte: u8) -> Bool { byte is '0'..='9' | 'A'..='F' }

fn is_code(text: Str) -> Bool {
  text.size == 5 and is_system_letter(text[0]) and text.bytes[1..].all(is_capital_hex_digit)
}

// Its digits are always capitals, so that two spellings of one code are equal.
pub type Code = Text where is_code(it)

// Returns none unless the text is one of the letters and then exactly four hexadecimal digits.
pub fn parse(text: Str) -> Code? {
  claim (result is not none) == is_well_formed(text)
  claim if result is some(code) { code == text.upper_ascii() }

  if text.size != 5 or not is_system_letter(text[0]) { return none }
  Code.of(text.upper_ascii())
}

pub spec fn is_well_formed(text: Str) -> Bool {
  text.size == 5
    and text[0] is 'P' | 'C' | 'B' | 'U'
    and every at in 1..5 { text[at] is '0'..='9' | 'A'..='F' | 'a'..='f' }
}

// A VIN never has I, O or Q, which look like digits.
fn is_vin(text: Str) -> Bool {
  text.size == 17
    and text.bytes.all(byte => byte is '0'..='9' | 'A'..='H' | 'J'..='N' | 'P' | 'R'..='Z')
}

pub type Vin = Text where is_vin(it), "must be 17 digits and capital letters, with no I, O or Q"
