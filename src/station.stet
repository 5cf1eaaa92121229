// One station of an event.
import ./earth { Position }

// Only capitals are allowed, so that "ott" can't be entered as a second "OTT".
pub type Code = Text
  where is_code(it),
    "must be 1 to 32 capitals, digits, dots or dashes, and begin with a capital or a digit"

fn is_code(text: Str) -> Bool {
  text.size <= 32
    and text.get(0) is some('A'..='Z' | '0'..='9')
    and text.bytes.all(byte => byte is 'A'..='Z' | '0'..='9' | '.' | '-')
}

pub data Station { code: Code, position: Position }
