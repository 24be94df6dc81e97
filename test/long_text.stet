// Runs formulas that have one very long condition through the built package, and checks its memory.
// The process only knows its highest peak so far, so the calls that take least come first.
import normalforms {
  Formula, Limit, Nnf, to_cnf, to_cnf_with_helpers, to_dnf, to_dnf_with_helpers, to_nnf,
}
import unix

data WrongAnswer { name: Text, found: Int }
data TooMuchMemory { name: Text, megabytes: Int, allowed: Int }

const bounded = Limit { work: 50_000_000 }

// "L or (a0 and b0) or ... or (a12 and b12)", which has L in each of its 8,192 clauses.
fn beside_pairs<T: Owned + Copy>(length: Size, tag: fn(Str) -> Formula<T>) -> Formula<T> {
  pairs = List.filled_by(13, n => Formula<T>.all_of([tag("a{n}"), tag("b{n}")]))
  :any_of([tag("x".repeat(length))] + pairs)
}

fn literal_count<T: Owned>(nnf: Nnf<T>) -> Int {
  match nnf {
    :literal(_) => 1
    :all_of(parts) | :any_of(parts) => parts.sum(part => literal_count(part))
  }
}

// Returns the peak, in megabytes.
fn check(name: Str, found: Int, expected: Int, allowed: Int) -> Int {
  if found != expected { fail WrongAnswer { name, found } }
  :ok(_, _, bytes) = Process.resource_usage() else panic("a process can read its own usage")
  megabytes = bytes / 1_000_000
  Log.line("{name}: {megabytes} MB at most")
  if megabytes >= allowed { fail TooMuchMemory { name, megabytes, allowed } }
  megabytes
}

// This is how README.md passes a stranger's text.
type Rule = Formula<Frozen<Text>>

fn tag(name: Str) -> Rule { :condition(Frozen.of(name)) }

fn check_shared_text() {
  rule = beside_pairs(1_000_000, tag)
  opposite: Rule = :negation(rule)
  _ = check("a CNF of shared texts", to_cnf(rule, bounded).clauses.size, 8192, allowed: 100)
  _ = check(
    "with helpers",
    to_cnf_with_helpers(rule, bounded).form.clauses.size,
    8192,
    allowed: 100,
  )
  _ = check("a DNF", to_dnf(opposite, bounded).terms.size, 8192, allowed: 100)
  _ = check(
    "with helpers",
    to_dnf_with_helpers(opposite, bounded).form.terms.size,
    8192,
    allowed: 100,
  )

  var chain = tag("x".repeat(1_000_000))
  for n in 0..18 { chain = :xor(chain, tag("a{n}")) }
  _ = check("an NNF", literal_count(to_nnf(chain, bounded)), 786_430, allowed: 100)
}

fn main() {
  check_shared_text()

  copied = beside_pairs(100_000, name => Formula<Text>.condition(name))
  clause_count = to_cnf(copied, bounded).clauses.size
  plain = check("a CNF of texts", clause_count, 8192, allowed: 900)
  named_count = to_cnf_with_helpers(copied, bounded).form.clauses.size
  _ = check("the same with helpers", named_count, 8192, allowed: plain + plain / 20)
}
