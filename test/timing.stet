// What the scripts that time the built package have in common.
import normalforms { TooLarge }

data WrongAnswer { name: Text, expected: Text, found: Text }

// Some forms print as thousands of terms.
const shown_bytes = 80

// Logs the answer and how long it took, and fails unless it prints as expected. A refusal's answer
// is its message.
pub fn timed<Name: Shown, Expected: Shown, Answer: Shown>(
  name: Name,
  expected: Expected,
  answer: fn() -> Answer fails TooLarge,
) {
  start = Clock.monotonic()
  found = "{answer()}" catch e { "{e}" }
  Log.line("{name}: {found.first_bytes(shown_bytes)} in {(Clock.monotonic() - start).ms()} ms")
  if found != "{expected}" {
    fail WrongAnswer {
      name: "{name}",
      expected: "{expected}".first_bytes(shown_bytes),
      found: found.first_bytes(shown_bytes),
    }
  }
}

// All of the shapes, or just the one that the script's argument names.
pub fn chosen<Shape: Copy + Shown>(shapes: [Shape]) -> List<Shape> {
  shapes.filter(shape => Env.args().all(wanted => "{wanted}" == "{shape}"))
}
