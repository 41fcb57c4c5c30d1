// A tooltip shows a figure's description, and never takes a click.
import test_tabs { BoundingBox, BrowserTab, css, open_tab, wait }
import ./figures { Figure }

with test_tabs

const tooltip = css("[role=tooltip]")

// Moves the mouse to a point of the window, whatever is there.
fn move_to(tab: BrowserTab, x: F64, y: F64) {
  main = tab.bounding_box(css("main"))
  tab.point_at(css("main"), x - main.x, y - main.y)
}

test "after resting on a figure, one click works on whatever is below it" {
  set_time_limit(2m)
  tab = open_tab("/#8.hill.5.partners.cross.along")
  tab.resize(1366, 768)
  for i, figure in Figure.all {
    tab.hover("Call {figure.title}")
    wait(1s)
    expect tab.texts(tooltip) == [figure.description]
    below = Figure.all.get(i + 3)
    from = tab.bounding_box("Call {figure.title}")
    to = tab.bounding_box(below.map(it => "Call {it.title}") else css("summary"))
    start = from.y + from.height / 2.0
    for step in 1..=8 {
      move_to(
        tab,
        from.x + from.width / 2.0,
        start + (to.y + to.height / 2.0 - start) * F64(step) / 8.0,
      )
    }

    tab.pointer_down()
    tab.pointer_up()
    if below is some(called) {
      expect tab.address() == "/#8.hill.5.partners.cross.along.{called.name}"
      tab.click("Undo")
    } else {
      expect tab.count(css("details[open]")) == 1
      tab.click(css("summary"))
    }
  }
}
