// How long the highlight stays on each row or choice.

// In milliseconds.
pub type Pace = Int where 200 <= it <= 10_000

pub const usual: Pace = 1200

// Each is about a fifth slower than the last, so that one step is never a leap.
const steps: List<Pace> = [
  200, 250, 300, 400, 500, 600, 700, 850, 1000, 1200, 1500, 1800, 2200, 2700, 3300, 4000, 5000,
  6500, 8000, 10_000,
]

// These return none at the end of the range.
pub fn slower(pace: Pace) -> Pace? {
  claim if result is some(next) { next > pace } else { pace == 10_000 }

  steps.first_where(step => step > pace)
}

pub fn faster(pace: Pace) -> Pace? {
  claim if result is some(next) { next < pace } else { pace == 200 }

  steps.last_where(step => step < pace)
}

pub fn parse(text: Str) -> Pace? { Pace.of(try text.trim().to_int()) }

test "the pace moves a step at a time, as far as the ends of its range" {
  expect slower(usual) == 1500 and faster(usual) == 1000
  expect slower(1234) == 1500 and faster(1234) == 1200
  expect slower(10_000) is none and faster(200) is none
}

test "a pace is read only if it's in range" {
  expect parse("850\n") == 850
  expect parse(each("", "0", "199", "10001", "1.2")) is none
}
