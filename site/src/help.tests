import test_tabs { css, wait }
import ./player { open_game, open_with_prints, screens, text_of, type_keys }

with test_tabs

test "reading the instructions leaves a half-typed word as it was" {
  tab = open_game()
  type_keys(tab, "cat")
  tab.click("How to play")
  expect tab.is_visible("Back to the page")
  type_keys(tab, "x<<")
  tab.press("escape")
  expect not tab.is_visible("Back to the page")
  type_keys(tab, " ")
  expect text_of(tab, "#lines li") == "cat"
}

test "reading the instructions isn't dawdling" {
  set_time_limit(120s)
  tab = open_with_prints()
  type_keys(tab, "a ")
  wait(10s)
  tab.click("How to play")
  wait(40s)
  expect tab.count(css("#prints-waiting li")) == 2
  tab.click("Back to the page")

  // The cat's patience has five seconds to run, and it then takes over one to crouch and leap.
  wait(6s)
  expect tab.count(css("#prints-waiting li")) == 2
  wait(1s)
  expect tab.count(css("#prints-waiting li")) == 3
}

test "behind any dialog the cat makes no print, and it then carries on from where it was" {
  set_time_limit(300s)
  (opener, closer) = each(
    ("How to play", "Back to the page"),
    ("How to play", "escape"),
    ("Matins", "Keep writing"),
    ("Matins", "escape"),
    ("Commissions", "Back to the page"),
  )

  // It's in the air on the way to its first print, or has nearly run out of patience.
  (before, prints, still_to_go) = each((1250ms, 0, 250ms), (13s, 2, 3s))
  tab = open_game()
  type_keys(tab, "a ")
  wait(before)
  tab.click(opener)
  wait(16s)
  expect tab.count(css("#prints-waiting li")) == prints
  if closer == "escape" { tab.press(closer) } else { tab.click(closer) }
  wait(still_to_go - 250ms)
  expect tab.count(css("#prints-waiting li")) == prints
  wait(1s)
  expect tab.count(css("#prints-waiting li")) == prints + 1
}

test "on a small phone, the instructions open at their beginning" {
  tab = open_game()
  tab.resize(360, 600)
  tab.click("How to play")
  expect tab.bounding_box(css("dialog h2")).y >= tab.bounding_box(css("dialog")).y
}

test "on every screen, each dialog opens with its title in view" {
  set_time_limit(180s)
  (opener, title) = each(
    ("How to play", "How to play"),
    ("Matins", "Start a fresh page?"),
    ("Commissions", "Choose a commission"),
  )
  tab = open_game()
  type_keys(tab, "so ")
  for (width, height) in screens {
    tab.resize(width, height)
    tab.click(opener)
    (heading, frame) =
      (tab.bounding_box(css("dialog *", text: title)), tab.bounding_box(css("dialog")))
    expect 0.0 <= frame.y <= heading.y and heading.y + heading.height <= F64(height)
    tab.press("escape")
  }
}

test "the welcome goes once a word is inked" {
  tab = open_game()
  expect text_of(tab, ".welcome").starts_with("The cat has stepped in the ink.")
  type_keys(tab, "so ")
  expect text_of(tab, ".welcome") == ""
}

test "the instructions explain commissions" {
  tab = open_game()
  tab.click("How to play")
  expect text_of(tab, "dialog li:last-child").starts_with("A commission has something to say.")
  expect text_of(tab, "dialog li:last-child")
    .contains("choose any word that’s still owed to change")
}
