// A browser lays out a right-to-left name together with whatever follows it, up to the next Latin
// letter, unless the name is in a <bdi>.
import test_tabs { css }
import ./rules/application { Application }
import ./rules/listing { company, id_of, listing }
import ./navigation { Step }
import ./steps { open_form }

with test_tabs

// Each name is one letter.
const names = "אבעدرك"

fn has_name_that_runs_on(line: Str) -> Bool {
  var is_after_name = false
  for letter in line.chars {
    is_name = names.contains("{letter}")
    if is_after_name and (is_name or letter.is_digit()) { return true }
    if is_name or letter is 'a'..='z' | 'A'..='Z' { is_after_name = is_name }
  }

  false
}

expect ["א, 5%", "א → ב", "א owns 5%"].map(has_name_that_runs_on) == [true, true, false]

test "no line of any step lets a right-to-left name move a figure or another name" {
  var listed = listing([
    "A Ltd, 60, Shop Ltd", "د, 33 1/3, Shop Ltd", "B Ltd, 90, A Ltd", "د, 2/3, B Ltd",
    "ر, 1 / 4, B Ltd", "A Ltd, 20, B Ltd",
  ])
  for (was, name) in [("Shop Ltd", "ע"), ("A Ltd", "א"), ("B Ltd", "ב")] {
    listed.correct(id_of(listed, was), company(name))
  }

  // There's a question about two names, and a pair that has been told apart.
  for name in ["ב.", "א."] { listed.add(id_of(listed, "ע"), company(name), "1") }
  told_apart: List<(Int, Int)> = [(id_of(listed, "א"), id_of(listed, "א."))]
  listed.add(id_of(listed, "ע"), company("ك"), "2")
  listed.mark(id_of(listed, "ك"), "ב")
  listed.appoint(:senior_manager, "ر", "א")
  form = Application { structure: listed, told_apart }

  var with_manager = Application { ..form, line: "100%" }
  with_manager.structure.set_stake(listed.holdings[3].id, "45")
  var with_controller = copy with_manager
  with_controller.appoint(:other_control, "ر", "ב")

  tab = open_form(each(form, Application { ..form, line: "100%" }, with_manager, with_controller))
  var lines = List<Text>()
  for step in Step.all {
    tab.click(step.title)
    lines += tab.texts(
      css(":is(h3, h4, p, li, dt, dd, summary, small, button):not(:has(bdi, div))")
    )
  }

  expect lines.any(line => line.contains("א owns part of ב"))
  expect lines.filter(line => has_name_that_runs_on(line)) == []
}
