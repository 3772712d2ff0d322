expect place("cat", 15) == Word { start: 15, text: "cat" }
expect place("cats", 15) == Word { start: 18, text: "cats" }

expect place("cat", 0).next_start() == 4
expect place("cat", 14).next_start() == 18
expect place("cat", 15).next_start() == 18

expect Word { start: 15, text: "cat" }.is_on_one_line()
expect not Word { start: 16, text: "cat" }.is_on_one_line()
