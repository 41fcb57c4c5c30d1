// Whatever replaces the dance in a tab, one Undo brings it back, or one Redo if that was Undo.
import random
import test_tabs { BrowserTab, css, open_tab }
import ./changes { Change, make }
import ./figures { Figure }
import ./helpers { called, left_footed }

with test_tabs

table Link    | address: Str {
  first_steps | "#8.hill.5.partners.cross.along"
  bare        | ""
  star        | "#10.bells.nobody.star"
  retuned     | "#10.scale.nobody.star"
  damaged     | "#10.bells.nobody.sta"
}

// A link from another site loads the page afresh, where one that's pasted in doesn't.
type Step = change(Change) | paste(Link) | follow(Link) | back | forward | reload | undo | redo

// A session has steps of its own for links, Undo and Redo, since it keeps count of them.
const change_steps = Change.all
  .filter(change => change is not :link | :undo | :redo)
  .map(change => Step.change(change))

// Reads the dance off the page's controls, and writes it as a link.
fn shown(tab: BrowserTab) -> Text {
  choice = left_footed(tab)
  guest = tab.texts(css(".choice .who"))[1..].find(choice).map(number => "{number}") else "nobody"
  figures = called(tab).flat_map(title => Figure.all.filter(figure => figure.title == title))
  words = ["#{tab.count(css(".guest"))}", tab.value("Tune"), guest] + figures.map(it => "{it.name}")
  words.join(".")
}

// Returns the dance that the address stands for.
fn addressed(tab: BrowserTab) -> Text {
  if tab.address().cut('#').1 is some(words) { "#{words}" } else { Link.first_steps.address }
}

// `dances` ends with the one that's showing, and `undone` with the one that the latest Undo
// replaced. Between them they're all that the tab should remember.
fn check_session(first: Link, steps: [Step]) {
  tab = open_tab("/{first.address}")
  var dances: List<Text> = [shown(tab)], undone = List<Text>()
  var behind = 0, ahead = 0, loads = 0
  for step in steps {
    before = tab.address()
    match step {
      :change(change) => make(change, tab)
      :paste(link) => {
        address = "{before.cut('#').0}{link.address}"
        if address == before { continue }
        tab.visit(address)
        (behind, ahead) = (behind + 1, 0)
      }
      :follow(link) => {
        (behind, ahead, loads) = (behind + 1, 0, loads + 1)
        tab.visit("/?load={loads}{link.address}")
      }
      :back => if behind > 0 {
        tab.back()
        (behind, ahead) = (behind - 1, ahead + 1)
      }
      :forward => if ahead > 0 {
        tab.forward()
        (behind, ahead) = (behind + 1, ahead - 1)
      }
      :reload => tab.reload()
      :undo => if dances.size > 1 {
        tab.click("Undo")
        undone.push(dances.remove(dances.size - 1))
      }
      :redo => if undone.pop() is some(dance) {
        tab.click("Redo")
        dances.push(dance)
      }
    }

    if step is :reload | :undo | :redo | :paste(:damaged) | :follow(:damaged) {
      expect shown(tab) == dances.last()
    } else if shown(tab) != dances.last() {
      dances.push(shown(tab))
      undone.clear()
    }

    if step is :paste(link) | :follow(link) and link is not :damaged {
      expect shown(tab) == if link is :bare { Link.first_steps.address } else { link.address }
    }

    expect addressed(tab) == shown(tab) and tab.is_enabled("Undo") == (dances.size > 1)
    expect tab.is_enabled("Redo") == not undone.is_empty()
  }

  for dance in reverse dances[..dances.size - 1] {
    tab.click("Undo")
    expect shown(tab) == dance and addressed(tab) == dance
  }

  expect tab.is_disabled("Undo")
  for dance in dances[1..] + undone.reversed() {
    tab.click("Redo")
    expect shown(tab) == dance and addressed(tab) == dance
  }

  expect tab.is_disabled("Redo")
}

// Each session starts a Chromium, so a few long ones cost less than many short ones.
test "Undo goes back through every dance that the tab has shown, and Redo forward again" {
  set_time_limit(3m)
  first = each(Link.all)
  var steps: List<Step> = [:back, :forward, :reload, :undo]
  steps = steps + steps + change_steps
  for link in Link.all { steps.extend([:paste(link), :follow(link)]) }

  var rng = random.new(u64(Int(first))), session = steps + steps + steps
  rng.shuffle(edit session)
  check_session(first, session)
}

// A long session seldom has anything to redo, so here each kind of step comes just after an Undo.
test "a step of Undo ends what could be redone, and nothing else does" {
  set_time_limit(3m)
  var steps: List<Step> = [:reload, :back]
  for link in Link.all { steps.extend([:paste(link), :follow(link)]) }

  steps.extend(change_steps)
  before: List<Step> = [:paste(:first_steps), :change(:call), :change(:clear), :undo, :undo]
  check_session(:star, steps.flat_map(step => before + [step, :redo]))
}
