// When a name is blank, and when two are the same. Space around a name doesn't show, so it doesn't
// count.
import unicode

pub fn as_shown(name: Str) -> Str { unicode.trim(name) }
pub fn is_blank(name: Str) -> Bool { as_shown(name).is_empty() }
pub fn are_same(a: Str, b: Str) -> Bool { as_shown(a) == as_shown(b) }

expect is_blank(each("", " ", "\t\u{a0}")) and not is_blank(" Ø ")
expect are_same("Hobro IK", " Hobro IK\u{a0}") and not are_same("Hobro IK", "HobroIK")
