import test_tabs { wait }
import ./player { open_with_prints, text_of, type_keys, waiting_prints }

// The test counts this one's calls.
data Listener {}

Listener is Speaker {
  fn play(self, _note: Note) {}
}

test "turning the sound off silences it" with test_tabs, Speaker = Listener {} {
  set_time_limit(120s)
  tab = open_with_prints()
  at_first = Speaker.play.calls.size
  type_keys(tab, "t")
  expect Speaker.play.calls.size == at_first + 1
  tab.click("Sound")
  type_keys(tab, "he cat the ")
  expect text_of(tab, ".ledger dd") == "16|1 of 10|1" and waiting_prints(tab).is_empty()
  wait(3s)
  expect not waiting_prints(tab).is_empty()
  expect Speaker.play.calls.size == at_first + 1
  tab.click("Sound")
  type_keys(tab, "a")
  expect Speaker.play.calls.size == at_first + 2
}
