// A tooltip shows a figure's description, and never takes a click.
import test_tabs { BrowserTab, css, open_tab, wait }
import ./figures { Figure }

with test_tabs

const tooltip = css("[role=tooltip]")

// Moves the mouse to a point of the window, whatever is there.
fn move_to(tab: BrowserTab, x: F64, y: F64) {
  main = tab.bounding_box(css("main"))
  tab.point_at(css("main"), x - main.x, y - main.y)
}

test "after resting on a figure, one click works on whatever is below it" {
  set_time_limit(2m)
  tab = open_tab("/#8.hill.5.partners.cross.along")
  tab.resize(1366, 768)
  for i, figure in Figure.all {
    tab.hover("Call {figure.title}")
    wait(1s)
    expect tab.texts(tooltip) == [figure.description]
    below = Figure.all.get(i + 3)
    from = tab.bounding_box("Call {figure.title}")
    to = tab.bounding_box(below.map(it => "Call {it.title}") else css("summary"))
    start = from.y + from.height / 2.0
    for step in 1..=8 {
      move_to(
        tab,
        from.x + from.width / 2.0,
        start + (to.y + to.height / 2.0 - start) * F64(step) / 8.0,
      )
    }

    tab.pointer_down()
    tab.pointer_up()
    if below is some(called) {
      expect tab.address() == "/#8.hill.5.partners.cross.along.{called.name}"
      tab.click("Undo")
    } else {
      expect tab.count(css("details[open]")) == 1
      tab.click(css("summary"))
    }
  }
}

const controls = ":is(button, summary, input, select, a):not(:disabled)"

// Brings up the tooltip of each element that has one, and points at each control that it lies over.
test "the mouse reaches every control that a tooltip lies over" {
  set_time_limit(3m)
  (width, height) = each((1366, 768), (1366, 460), (360, 640))
  tab = open_tab("/")
  tab.resize(width, height)
  tab.set_frame_rate(10)
  tab.click("Call Mirror")
  var untried = "[data-tip]", covered = 0
  while tab.count(css(untried)) > 0 {
    owner = css("{untried}:nth-child(1 of {untried})")
    tip = tab.attribute(owner, "data-tip") else panic("it has one")
    show_tip(tab, owner)
    expect tab.texts(tooltip) == [tip]
    box = tab.bounding_box(tooltip)
    for control in tab.bounding_boxes(css(controls)).filter(it => it.overlaps(box)) {
      show_tip(tab, owner)
      move_to(
        tab,
        middle(max(box.x, control.x), min(box.x + box.width, control.x + control.width)),
        middle(max(box.y, control.y), min(box.y + box.height, control.y + control.height)),
      )

      expect tab.bounding_boxes(css("{controls}:hover")) == [control]
      covered += 1
    }

    untried.add(":not([data-tip=\"{tip}\"])")
  }

  expect covered > 0
}

// The first visit may scroll the page, and scrolling hides a tooltip.
fn show_tip(tab: BrowserTab, owner: Str) {
  for target in [owner, css("#calls-title"), owner] {
    tab.hover(target)
    wait(400ms)
  }
}

fn middle(low: F64, high: F64) -> F64 { (low + high) / 2.0 }
