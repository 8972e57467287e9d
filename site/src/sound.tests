import test_tabs { wait }
import ./player { await_verdict, take_wing }

type FakeSpeakers {}

FakeSpeakers is Speakers {
  fn wake(self) {}
  fn blow(self, _speed: F64) {}
  fn play(self, _landing: Landing) {}
}

with test_tabs, Speakers = FakeSpeakers {}

fn hears_wind() -> Bool {
  Speakers.blow.calls.last() is some(call) and call.args.speed > 0.0
}

fn hears_crash() -> Bool {
  Speakers.play.calls.last() is some(call) and call.args.landing.outcome == :crashed
}

test "the wind is heard until she hits the cliff, and then the crash is" {
  tab = take_wing()
  wait(1s)
  expect hears_wind() and not hears_crash()
  await_verdict(tab)
  expect hears_crash() and not hears_wind()
}

test "muting in a steady glide silences the wind" {
  tab = take_wing()
  wait(1s)
  tab.press("m")
  wait(1s)
  expect not hears_wind()
}
