// The conditions that a lab keeps tubes in.

import json { Json }

// The lab's name for a condition, a test, a tube or a run. Names are printed in reports.
pub type Name = Text where is_name(it), "must not be blank or have control characters"

fn is_name(text: Str) -> Bool {
  not text.is_blank() and not text.chars.any(c => c.is_unsafe_to_print())
}

// Leaving a frozen condition is a thaw, and only a chilled one is ever advised.
pub type Kind = ambient | chilled | frozen

pub Kind is Json

pub data Condition { name: Name, kind: Kind }

// Where a tube is, as far as the records say.
pub type Place = kept(Condition) | unrecorded

pub fn Place.is_frozen(self) -> Bool { self is :kept(condition) and condition.kind is :frozen }

pub fn Place.name(self) -> Str {
  match self {
    :kept(condition) => condition.name
    :unrecorded => "unrecorded"
  }
}
