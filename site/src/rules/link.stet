// A draft as it travels after the # of a link. Whoever opens it stages it for themselves, so a link
// can't bring a puzzle that has no answer.
import codec
import json
import ./draft { Draft }

pub fn pack(draft: Draft) -> Text {
  claim unpack(result) == some(draft)

  codec.base64_url(json.encode(draft))
}

// A link that's cut short has lost its closing brace.
pub fn unpack(fragment: Str) -> Draft? {
  bytes = try codec.from_base64_exact(fragment, codec.base64_url_safe)
  json.try_decode<Draft>(try bytes.utf8())
}
