// Times the jobs of the programs in timing/, and checks their answers.

pub data WrongAnswer { job: Text }
pub data TooSlow { job: Text }

pub fn check_answer(job: Str, is_right: Bool) fails WrongAnswer {
  if not is_right { fail WrongAnswer { job } }
}

// Returns the work's answer, and how long it took.
pub fn measure<T, E>(work: fn() -> T fails E) -> (T, Duration) fails E {
  start = Clock.monotonic()
  answer = work()
  (answer, Clock.monotonic() - start)
}

// Prints how long the work took, and fails if that's over the limit.
pub fn timed<T, E>(job: Str, work: fn() -> T fails E, limit: Duration? = none) -> T
    fails E | TooSlow {
  (answer, took) = measure(work)
  Console.print("{job}: {took.ms()} ms")
  if limit is some(longest) and took > longest { fail TooSlow { job } }
  answer
}
