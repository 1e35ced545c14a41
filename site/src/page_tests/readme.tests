// The log that README.md gives a newcomer to try.
import test_tabs { css }
import ../showing/words { with_plain_spaces }
import ../testing/visit { open_with }

const readme: Str = embed "../../../README.md"

fn block_of(kind: Str) -> Str {
  (_, some(rest)) = readme.cut_text("```{kind}\n") else panic("README.md has no such block")
  rest.cut_text("```").0
}

test "the page says of README.md's log just what's shown there" with test_tabs {
  tab = open_with(block_of("csv"))
  expect tab.texts(css(".verdict h2")) == ["1 warm spell needs explaining"]
  expect tab.count(css(".caution")) == 0

  shown = tab.texts(css(".spell strong, .spell small, .spell li, .spell .suspicion"))
  expect shown.map(line => with_plain_spaces(line)).join("\n") == block_of("text").trim()
}
