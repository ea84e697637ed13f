// What's saved about a designer or a shop.
import unicode
import server/private_rows { Private }
import ../share/processes { Process }

pub type Side = designer | shop

// A form shows the message that follows each `where`.
pub type Company = Text
  where not it.is_blank() and it.char_count() <= 60, "Enter a name of up to 60 characters."

// Two names count as the same if they have the same key, which is their letters and digits in one
// case. Unicode has a few letters that draw nothing, and those are left out too.
pub fn name_key(company: Str) -> Text {
  var key = ""
  for char in unicode.name_key(company).chars {
    if unicode.is_default_ignorable(char) { continue }
    if unicode.is_letter(char) or unicode.is_digit(char) { key.push_char(char) }
  }

  key
}

pub type Address = Text
  where not it.is_blank() and it.char_count() <= 300, "Enter an address of up to 300 characters."

pub type Phone = Text where it.char_count() <= 40, "Keep the number to 40 characters."

pub data Contact { address: Address, phone: Phone }

pub data Profile {
  side: Side,
  company: Company,
  processes: List<Process>,
  contact: Private<Contact>,
}
