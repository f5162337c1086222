// What the scripts in this folder use in place of `expect`.

pub fn ensure(holds: Bool, rule: Str) {
  if not holds { panic("broken: {rule}") }
}
