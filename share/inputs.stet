// What people type about the tender and its bill. A form shows the message after each `where`.
import ./measure { Quantity, Row, Unit }

// A quantity as the bill gives it.
pub type Billed = Quantity where it >= 0

// An item's reference is its key and part of its address, so it has only one spelling.
pub type Reference = Text
  where is_reference(it), "Use up to 12 capitals, digits, dots or dashes, such as F10.2."

fn is_reference(text: Str) -> Bool {
  1 <= text.size <= 12
    and text[0] is 'A'..='Z' | '0'..='9'
    and text.bytes.all(byte => byte is 'A'..='Z' | '0'..='9' | '.' | '-')
}

expect ["F10.2", "3", "E-20"].all(text => is_reference(text))
expect not ["", "..", "f10", "F 10", "F/10", "1234567890123"].any(text => is_reference(text))

pub type Title = Text
  where not it.is_blank() and it.char_count() <= 100, "Enter up to 100 characters."

pub type Description = Text
  where not it.is_blank() and it.char_count() <= 500, "Describe it in up to 500 characters."

pub data ItemDetails { section: Title, description: Description, unit: Unit }

pub data TenderDetails { title: Title, client: Title, queries_close: Moment }

// A row in a form. Its id stays with it as other rows come and go.
pub data Entry { key id: Int, row: Row }

pub type Note = Text where it.char_count() <= 1_000, "Keep it to 1,000 characters."

// What a bidder sends to challenge a quantity.
pub data Working { entries: List<Entry> = [], note: Note = "" }

// A bidder's own words for work that the bill leaves out.
pub data MissingItem { description: Description, unit: Unit }

// What a bidder sends to report it.
pub data Report { missing: MissingItem, working: Working }
