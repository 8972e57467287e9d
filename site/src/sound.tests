import random
import test_tabs { wait }
import ./support/player { await_verdict, hold, reload_and_continue, take_wing }

type FakeSpeakers {}

FakeSpeakers is Speakers {
  fn wake(self) {}
  fn set_muted(self, _is_muted: Bool) {}
  fn blow(self, _speed: F64) {}
  fn play(self, _landing: Landing) {}
}

with test_tabs, Speakers = FakeSpeakers {}

fn is_muted() -> Bool { Speakers.set_muted.calls.last()?.args.is_muted else false }

fn hears_wind() -> Bool {
  Speakers.blow.calls.last() is some(call) and call.args.speed > 0.0 and not is_muted()
}

fn hears_crash() -> Bool {
  Speakers.play.calls.last() is some(call)
    and call.args.landing.outcome == :crashed
    and not is_muted()
}

test "the wind is heard until she hits the cliff, and then the crash is" {
  set_time_limit(120s)
  tab = take_wing()
  wait(1s)
  expect hears_wind() and not hears_crash()
  await_verdict(tab)
  expect hears_crash() and not hears_wind()
}

test "muting in a steady glide silences the wind" {
  tab = take_wing()
  wait(1s)
  tab.press("m")
  wait(1s)
  expect not hears_wind()
}

test "whatever the player has done, the wind is heard just if she's flying with the sound on" {
  set_time_limit(120s)
  tab = take_wing()
  var rng = random.new(each(1, 2, 3)), is_on = true
  for _ in 0..15 {
    match rng.below(4) {
      0 => hold(tab, "down", 100ms)
      1 => {
        tab.press("escape")
        expect not hears_wind()
        tab.click("Fly on")
      }
      else => {
        tab.press("m")
        is_on = not is_on
      }
    }

    expect hears_wind() == is_on
  }
}

test "a crash isn't heard, whether the sound was muted on an earlier visit or after it began" {
  set_time_limit(120s)
  tab = take_wing()
  await_verdict(tab)
  tab.press("m")
  expect not hears_crash()

  reload_and_continue(tab)
  expect not hears_wind()
  await_verdict(tab)
  expect not hears_crash()
}
