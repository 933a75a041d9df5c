// Times a script's cases, and checks their answers.

data WrongAnswer { title: Text }
data TooSlow { title: Text, time: Duration, limit: Duration }

// Does the work, and prints and returns how long it took. It fails if the answer isn't right, or
// the time is over the limit.
pub fn run<Answer>(
  title: Str,
  limit: Duration?,
  work: fn() -> Answer,
  is_right: fn(Answer) -> Bool,
) -> Duration {
  var time = time_once(title, work, is_right)
  most = limit else return time

  // Other scripts run beside this one, so a run that's over the limit gets a second try.
  if time > most { time = time_once(title, work, is_right) }
  check_limit(title, time, most)
  time
}

pub fn check_limit(title: Str, time: Duration, limit: Duration) {
  if time > limit { fail TooSlow { title, time, limit } }
}

fn time_once<Answer>(title: Str, work: fn() -> Answer, is_right: fn(Answer) -> Bool) -> Duration {
  start = Clock.monotonic()
  answer = work()
  time = Clock.monotonic() - start
  Console.print("{title}: {time.ms()} ms")
  if not is_right(answer) { fail WrongAnswer { title } }
  time
}
