// Runs filters of ranges along chains of facts through the built package. It checks the answers,
// and logs the times for MEASUREMENTS.md. To measure the memory of one shape, give its name as the
// argument.
//
// Each call has a bound on work that a few seconds use up, so a slow machine gives the same answer.
import normalforms { Fact, Facts, Limit, to_cnf, to_dnf }
import ../tests/shop { Filter, chain, numbered }
import ./timing { chosen, timed }

const recommended = Limit { work: 50_000_000 }
const a_few_seconds = Limit { work: 1_500_000_000 }

fn has(name: Str, n: Int) -> Filter { :condition("{name}{n}") }

fn lacks(name: Str, n: Int) -> Filter { :negation(has(name, n)) }

// p0 implies p1, which implies p2, and so on.
fn thresholds(count: Size) -> Facts<Text> { Facts.new(chain(numbered("p", 0, count - 1))) }

fn band(low: Int, high: Int) -> Filter { :all_of([lacks("p", low), has("p", high)]) }

fn any_band(count: Size) -> Filter { :any_of(List.filled_by(count, n => band(2 * n, 2 * n + 1))) }

// before(d) implies before(d+1), from(d+1) implies from(d), and no day is both before and from d.
fn calendar(days: Size) -> Facts<Text> {
  Facts.new(
    List.filled_by(days, d => Fact<Text>.implies("before{d}", "before{d + 1}"))
      + List.filled_by(days, d => Fact<Text>.implies("from{d + 1}", "from{d}"))
      + List.filled_by(days + 1, d => Fact<Text>.at_most_one(["before{d}", "from{d}"]))
  )
}

// Each is a room in some week, which is written in either of two ways.
fn any_booking(count: Size, days: Size) -> Filter {
  :any_of(List.filled_by(count, n => {
    day = (n / 2) % (days - 6)
    if n % 2 == 0 {
      Filter.all_of([has("room", n), has("from", day), has("before", day + 7)])
    } else {
      Filter.all_of([has("room", n), lacks("before", day), lacks("from", day + 7)])
    }
  }))
}

type Shape = few_bands | bands | overlapping_bands | bookings | most_that_fit

fn Shape.check_bands(self, count: Size, limit: Limit) {
  (filter, facts) = (any_band(count), thresholds(2 * count))
  gaps = List.filled_by(count - 1, n => "(not p{2 * n + 1} and p{2 * n + 2})").join(" or ")
  timed(
    self,
    "p0 or {gaps} or not p{2 * count - 1}",
    () => "{to_dnf(Filter.negation(filter), limit, facts)}",
  )
  timed(self, "{count + 1} clauses, {2 * count} literals", () => {
    cnf = to_cnf(filter, limit, facts)
    "{cnf.clauses.size} clauses, {cnf.literal_count()} literals"
  })
}

fn Shape.check_overlaps(self, count: Size, limit: Limit) {
  filter: Filter = :all_of(List.filled_by(2, shift => {
    Filter.any_of(List.filled_by(count, n => band(4 * n + shift, 4 * n + 2 + shift)))
  }))

  overlaps = List.filled_by(count, n => "(p{4 * n + 2} and not p{4 * n + 1})").join(" or ")
  timed(self, overlaps, () => "{to_dnf(filter, limit, thresholds(4 * count))}")
}

fn Shape.check_bookings(self, count: Size, days: Size, limit: Limit) {
  (filter, facts) = (any_booking(count, days), calendar(days))
  usual = to_dnf(filter)
  timed(self, "{count} terms, {3 * count} literals, as without facts: true", () => {
    dnf = to_dnf(filter, limit, facts)
    "{dnf.terms.size} terms, {dnf.literal_count()} literals, as without facts: {dnf == usual}"
  })
}

fn Shape.run(self) {
  match self {
    :few_bands => {
      @check_bands(3, recommended)
      @check_bands(200, recommended)
    }
    :bands => @check_bands(1000, a_few_seconds)
    :overlapping_bands => @check_overlaps(1000, a_few_seconds)
    :bookings => @check_bookings(10_000, days: 1826, a_few_seconds)
    :most_that_fit => {
      @check_bands(320, recommended)
      @check_overlaps(260, recommended)
      @check_bookings(6000, days: 365, recommended)
      any_price: Filter = :any_of(List.filled_by(1300, n => has("p", n)))
      timed(self, "p1299", () => "{to_dnf(any_price, recommended, thresholds(1300))}")
    }
  }
}

fn main() {
  for shape in chosen(Shape.all) { shape.run() }
}
