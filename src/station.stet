// One station of an event, and what analysts have made of its record.
import server/store
import ./earth { Position }
import ./locator { Reading }

// Only capitals are allowed, so that "ott" can't be entered as a second "OTT".
pub type Code = Text
  where is_code(it),
    "must be 1 to 32 capitals, digits, dots or dashes, and begin with a capital or a digit"

fn is_code(text: Str) -> Bool {
  text.size <= 32
    and text.get(0) is some('A'..='Z' | '0'..='9')
    and text.bytes.all(byte => byte is 'A'..='Z' | '0'..='9' | '.' | '-')
}

// No seismogram is older, so this catches a program that sends a blank date as the year 1.
pub type Arrival = Moment where it.seconds() >= -2_208_988_800, "must be in 1900 or later"

pub type Answer = arrival(Arrival) | unreadable

// One analyst's answer. `analyst` is their member id.
pub data Look { analyst: Text, answer: Answer, answered_at: Moment }

pub type Station {
  pub readonly code: Code,
  pub readonly position: Position,
  pub readonly looks: List<Look> = [],     // oldest first
  pub readonly is_reopened: Bool = false,  // A seismologist has asked for one more look.
}
  // Nobody answers twice.
  // allow(slow-guard): each look after the second takes a reopening and another account
  claim every i in 0..@looks.size {
    every j in i + 1..@looks.size { @looks[i].analyst != @looks[j].analyst }
  }
  claim if @is_reopened { not @looks.is_empty() }

pub Station is store.Row

pub fn Station.new(code: Code, position: Position) -> Station { Station { code, position } }

// The one reading that the station contributes, if it has any. Each look replaces the one before.
pub fn Station.reading(self) -> Reading? {
  claim (result is not none) == (@looks.last()?.answer is some(:arrival(_)))
  claim if result is some(given) {
    identical(given.position, @position) and @looks.last()?.answer == some(:arrival(given.arrival))
  }

  :arrival(arrival) = (try @looks.last()).answer else return none
  Reading { position: @position, arrival }
}

// Whether a look is wanted depends on the rest of the event too, and may change while it's under
// way.
pub fn Station.accepts_look(self, analyst: Str) -> Bool {
  (@looks.size < 2 or @is_reopened) and @looks.all(look => look.analyst != analyst)
}

pub fn Station.add_look(edit self, look: Look) {
  proved require @accepts_look(look.analyst)

  @looks.push(look)
  @is_reopened = false
}

pub type NoLook {}

pub fn Station.reopen(edit self) {
  if @looks.is_empty() { fail NoLook {} }
  @is_reopened = true
}
