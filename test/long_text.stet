// Runs formulas that have one very long condition through the built package, and checks its memory.
// The process only knows its highest peak so far, so the calls that take least come first.
import normalforms { Formula, Limit, to_cnf, to_cnf_with_helpers }
import unix

data WrongAnswer { name: Text, found: Int }
data TooMuchMemory { name: Text, megabytes: Int, allowed: Int }

const bounded = Limit { work: 50_000_000 }

// "L or (a0 and b0) or ... or (a12 and b12)", which has L in each of its 8,192 clauses.
fn beside_pairs<T: Owned + Copy>(length: Size, tag: fn(Str) -> Formula<T>) -> Formula<T> {
  pairs = List.filled_by(13, n => Formula<T>.all_of([tag("a{n}"), tag("b{n}")]))
  :any_of([tag("x".repeat(length))] + pairs)
}

// Returns the peak, in megabytes.
fn check(name: Str, found: Int, expected: Int, allowed: Int) -> Int {
  if found != expected { fail WrongAnswer { name, found } }
  :ok(_, _, bytes) = Process.resource_usage() else panic("a process can read its own usage")
  megabytes = bytes / 1_000_000
  Log.line("{name}: {megabytes} MB at most")
  if megabytes >= allowed { fail TooMuchMemory { name, megabytes, allowed } }
  megabytes
}

fn main() {
  copied = beside_pairs(100_000, name => Formula<Text>.condition(name))
  clause_count = to_cnf(copied, bounded).clauses.size
  plain = check("a CNF of texts", clause_count, 8192, allowed: 900)
  named_count = to_cnf_with_helpers(copied, bounded).form.clauses.size
  _ = check("the same with helpers", named_count, 8192, allowed: plain + plain / 20)
}
