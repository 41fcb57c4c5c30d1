// A tooltip shows a figure's description, which the mouse, the keyboard and a finger can all read.
// It never takes a click.
import test_tabs { BrowserTab, css, open_tab, wait }
import ./figures { Figure }
import ./helpers { SilentSpeaker, called, open_phone }
import ./synth { Speaker }

with test_tabs, Speaker = SilentSpeaker {}

const tooltip = css("[role=tooltip]")

// Returns the words of every tooltip on the page. A target has to match just one element, so each
// pass reads the first of those that are left.
fn all_tips(tab: BrowserTab) -> List<Text> {
  var unread = "[data-tip]", tips = List<Text>()
  while tab.count(css(unread)) > 0 {
    tip = tab.attribute(css("{unread}:nth-child(1 of {unread})"), "data-tip")
      else panic("it has one")
    tips.push(tip)
    unread.add(":not([data-tip=\"{tip}\"])")
  }

  tips
}

// The mouse

// Moves the mouse to a point of the window, whatever is there.
fn move_to(tab: BrowserTab, x: F64, y: F64) {
  main = tab.bounding_box(css("main"))
  tab.point_at(css("main"), x - main.x, y - main.y)
}

test "after resting on a figure, one click works on whatever is below it" {
  set_time_limit(2m)
  tab = open_tab("/#8.hill.5.partners.cross.along")
  tab.resize(1366, 768)
  for i, figure in Figure.all {
    tab.hover("Call {figure.title}")
    wait(1s)
    expect tab.texts(tooltip) == [figure.description]
    below = Figure.all.get(i + 3)
    from = tab.bounding_box("Call {figure.title}")
    to = tab.bounding_box(below.map(it => "Call {it.title}") else css("summary"))
    start = from.y + from.height / 2.0
    for step in 1..=8 {
      move_to(
        tab,
        from.x + from.width / 2.0,
        start + (to.y + to.height / 2.0 - start) * F64(step) / 8.0,
      )
    }

    tab.pointer_down()
    tab.pointer_up()
    if below is some(called) {
      expect tab.address() == "/#8.hill.5.partners.cross.along.{called.name}"
      tab.click("Undo")
    } else {
      expect tab.count(css("details[open]")) == 1
      tab.click(css("summary"))
    }
  }
}

const controls = ":is(button, summary, input, select, a):not(:disabled)"

// Brings up the tooltip of each element that has one, and points at each control that it lies over.
test "the mouse reaches every control that a tooltip lies over" {
  set_time_limit(3m)
  (width, height) = each((1366, 768), (1366, 460), (360, 640))
  tab = open_tab("/")
  tab.resize(width, height)
  tab.set_frame_rate(10)
  tab.click("Call Mirror")
  var covered = 0
  for tip in all_tips(tab) {
    owner = css("[data-tip=\"{tip}\"]")
    show_tip(tab, owner)
    expect tab.texts(tooltip) == [tip]
    box = tab.bounding_box(tooltip)
    for control in tab.bounding_boxes(css(controls)).filter(it => it.overlaps(box)) {
      show_tip(tab, owner)
      move_to(
        tab,
        middle(max(box.x, control.x), min(box.x + box.width, control.x + control.width)),
        middle(max(box.y, control.y), min(box.y + box.height, control.y + control.height)),
      )

      expect tab.bounding_boxes(css("{controls}:hover")) == [control]
      covered += 1
    }
  }

  expect covered > 0
}

// The first visit may scroll the page, and scrolling hides a tooltip.
fn show_tip(tab: BrowserTab, owner: Str) {
  for target in [owner, css("#calls-title"), owner] {
    tab.hover(target)
    wait(400ms)
  }
}

fn middle(low: F64, high: F64) -> F64 { (low + high) / 2.0 }

// The keyboard

test "Tab shows every tooltip on the page, however many figures are called" {
  set_time_limit(2m)
  tab = open_tab("/#8.hill.nobody" + ".cross".repeat(each(0, 1, 11, 12)))
  var shown = Set<Text>()
  for _ in 0..tab.count(css("button, input, select, summary, a, [tabindex]")) {
    tab.press("tab")
    wait(500ms)
    for tip in tab.texts(tooltip) { shown.add(tip) }
  }

  expect shown.size > 0 and shown.size == tab.count(css("[data-tip]"))
}

test "the keyboard keeps its place at the twelfth call, and can still read about the figures" {
  tab = open_tab("/#8.hill.0" + ".star".repeat(11))
  tab.press_in("Call Head to foot", "enter")
  tab.press("enter")
  tab.press("tab")
  wait(1s)
  expect tab.texts(tooltip) == ["The head runs down to the foot, and the right side steps up."]

  // The second press added nothing, so there's just one to undo.
  expect called(tab).size == 12
  tab.click("Undo")
  expect called(tab).size == 11 and tab.is_disabled("Undo")
}

// A finger

// Taps whatever offers to unfold some more words.
fn open_explanations(tab: BrowserTab) {
  for text in tab.texts(css("summary")) { tab.tap(css("summary", text: text)) }
}

test "a finger can read every tooltip's words, and that leaves the dance alone" {
  set_time_limit(2m)
  address = "/#8.hill.5" + ".along".repeat(each(0, 1, 11, 12))
  tab = open_phone(address)
  tab.set_frame_rate(10)
  tab.tap("Dance")
  wait(500ms)
  before = tab.attribute(css(".beam"), "transform")
  open_explanations(tab)
  expect tab.is_visible("Pause") and tab.attribute(css(".beam"), "transform") == before
  for tip in all_tips(tab) { expect tab.is_visible(tip) }

  expect tab.address() == address and tab.is_disabled("Undo")
  expect not tab.overflows_horizontally(css("html"))
}

test "a finger can read about Grand chain while the dance goes on, and one tap still calls it" {
  tab = open_phone("/#8.hill.5.partners.cross.along")
  tab.tap("Dance")
  open_explanations(tab)
  expect tab.is_visible("Partners set off in opposite directions, two places each.")
  expect tab.is_visible("Pause") and tab.address() == "/#8.hill.5.partners.cross.along"
  tab.tap("Call Grand chain")
  expect tab.address() == "/#8.hill.5.partners.cross.along.chain"
}
