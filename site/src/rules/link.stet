// A plan as the end of a link. It goes after the #, which a browser never sends to a server.
import codec
import json
import ./plan { Plan }

const prefix = "plan="

pub fn to_fragment(plan: Plan) -> Text { "{prefix}{codec.base64_url(json.encode(plan))}" }

pub fn is_for_a_plan(fragment: Str) -> Bool { fragment.starts_with(prefix) }

pub fn from_fragment(fragment: Str) -> Plan? {
  bytes = try codec.from_base64_exact(try fragment.strip_prefix(prefix), codec.base64_url_safe)
  json.try_decode<Plan>(try bytes.utf8())
}
