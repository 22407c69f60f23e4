// The checks that a lead supplies, and which variants each is for.
import json { Json }
import ./inventory { Feature, Features }

pub type Title = Text where 1 <= it.size <= 200 and not it.is_blank(), "must have 1 to 200 bytes"
pub type Instructions = Text where it.size <= 4_000, "must have at most 4,000 bytes"
pub type Method = keyboard | screen_reader

// A check is never edited, so a result always answers the wording that its tester saw.
pub data Check {
  title: Title,
  method: Method,
  instructions: Instructions = "",
  applies_to: Features = [],
}

pub Check is Json

// A check that names no feature is for every variant. Otherwise any one of its features will do.
pub fn Check.applies(self, features: [Feature]) -> Bool {
  claim result == (@applies_to.size == 0 or any feature in features { @applies_to.has(feature) })

  @applies_to.is_empty() or @applies_to.any(feature => features.has(feature))
}

test "a check applies if it shares a feature with the variant, or names none" {
  labels = Check { title: "Labels", method: :screen_reader, applies_to: ["form", "dialog"] }
  expect labels.applies(["links", "dialog"])
  expect not labels.applies(["links"]) and not labels.applies([])
  expect Check { ..labels, applies_to: [] }.applies([])
}
