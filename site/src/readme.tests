// README.md walks a newcomer through the Cup Final. Its steps are read from the file itself, so it
// can't drift from the page.
import test_tabs { css, open_tab, wait }

const readme: Str = embed "../../README.md"

// A step has one button, in bold, and then quotes what the page says.
data Step { button: Text, words: Text }

fn walk_through() -> List<Step> {
  (_, some(rest)) =
    readme.cut_text("## Find the stone that lost the Cup Final\n") else panic("it has that section")
  lines = rest.cut_text("\n## ").0.lines()
  buttons = lines.filter_map(line => line.cut_text("**").1?.cut_text("**").0)
  quotes = lines.filter_map(line => line.trim().strip_prefix("> "))
  expect buttons.size == quotes.size
  List.filled_by(buttons.size, i => Step { button: buttons[i], words: quotes[i] })
}

test "README.md's walk through the Cup Final runs as it's shown" with test_tabs {
  set_time_limit(120s)
  (tab, steps) = (open_tab("/"), walk_through())
  expect steps.first()?.button == "Result" and steps.any(step => step.button == "Flip it")
  tab.set_frame_rate(4)
  for step in steps {
    expect not tab.has_text(css("main"), step.words)
    tab.click(step.button)

    // This is long enough for the tape to finish winding.
    wait(2s)
    expect tab.has_text(css("main"), step.words)
  }
}
