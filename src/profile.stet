// What's saved about a designer or a shop.
import server/private_rows { Private }
import ../share/processes { Process }

pub type Side = designer | shop

// A form shows the message that follows each `where`.
pub type Company = Text
  where not it.is_blank() and it.char_count() <= 60, "Enter a name of up to 60 characters."

pub type Address = Text
  where not it.is_blank() and it.char_count() <= 300, "Enter an address of up to 300 characters."

pub type Phone = Text where it.char_count() <= 40, "Keep the number to 40 characters."

pub data Contact { address: Address, phone: Phone }

pub data Profile {
  side: Side,
  company: Company,
  processes: List<Process>,
  contact: Private<Contact>,
}
