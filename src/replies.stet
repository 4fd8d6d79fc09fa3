// Words the replies. README.md explains their fields.
import ./limits { Limit }

pub fn limits_in_force(in_force: [Limit]) -> Text {
  if in_force.is_empty() { return "OK none" }
  "OK {in_force.map(limit => "{limit.thickness}x{limit.length}").join(" ")}"
}
