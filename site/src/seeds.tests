import json
import test_tabs
import ./rules/save { Save }
import ./support/player { take_up }
import ./support/setups { after_a_barge }

with test_tabs

test "each new season has seams of its own, with 12 bites on every white and ochre foothold" {
  set_time_limit(120s)
  tab = take_up(after_a_barge())
  var seen = Set<List<Int>>()
  for round in 0..3 {
    tab.reload()
    tab.click("New season")
    if round == 0 { tab.click("Start a new season") }
    veins = json.decode<Save>(tab.stored(:local, "season") else "").lick.veins
    expect veins.all(vein => (vein.left, vein.middle, vein.right) == (12, 12, 12))
    expect seen.add(veins.map(vein => Int(vein.seam)))
  }
}
