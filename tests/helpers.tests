// What the tests of settings share.
import quantity { Reason, Setting }

pub fn reason(setting: Setting, text: Str) -> Reason? {
  _ = setting.read(text) catch refusal { return refusal.reason }
  none
}

pub fn message(setting: Setting, text: Str) -> Text {
  _ = setting.read(text) catch refusal { return "{refusal}" }
  "no refusal"
}
