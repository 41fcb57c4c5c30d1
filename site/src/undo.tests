// Undo and Redo on the page. Whatever replaces the dance in a tab, one Undo brings it back, or one
// Redo if that was Undo. trail.tests has the tests that need no page.
import random
import test_tabs { BrowserTab, css, open_blank_tab, open_tab, wait }
import ./changes { Change, make }
import ./figures { Figure }
import ./helpers {
  SilentSpeaker, ask_for, called, detail, forecast, headline, left_footed, offer, offered,
}
import ./synth { Speaker }

with test_tabs, Speaker = SilentSpeaker {}

// What Undo and Redo bring back

// This is unlike First Steps in its guests, its tune and its figures, so none comes back by chance.
const five_figures = "/#12.bells.5.cast.star.mirror.chain.ends"

test "a dance that was cleared comes back with one Undo, even after two reloads" {
  tab = open_tab(five_figures)
  expect forecast(tab) == "Home after 12 rounds"
  tab.click("Clear")
  tab.reload()
  tab.reload()
  expect tab.is_enabled("Undo")
  tab.click("Undo")
  expect called(tab) == ["Cast off", "Star of three", "Mirror", "Grand chain", "Head to foot"]
  expect tab.texts(css(".guest:has(.party-hat) .name")) == ["Finn"]
  expect forecast(tab) == "Home after 12 rounds" and tab.is_disabled("Undo")
  expect tab.address() == five_figures
}

test "one Undo too many is taken back by Redo, even after two reloads" {
  six_figures = "{five_figures}.mirror"
  tab = open_tab(five_figures)
  tab.click("Call Mirror")
  tab.click("Clear")
  expect tab.is_disabled("Redo")
  for _ in 0..2 { tab.click("Undo") }
  expect forecast(tab) == "Home after 12 rounds" and tab.is_disabled("Undo")
  for _ in 0..2 { tab.reload() }
  tab.click("Redo")
  expect tab.address() == six_figures
  expect tab.has_text(css(".loop"), "Round 32 ends just like round 4,")
  tab.click("Redo")
  expect tab.address() == "/#12.bells.5" and tab.is_disabled("Redo")
  tab.click("Undo")
  expect tab.address() == six_figures
}

test "a left-footed guest who had to leave comes back with Undo, and not with a larger ring" {
  tab = open_tab("/#12.hill.10.cross.along")
  tab.type("Guests", "8")
  expect tab.address() == "/#8.hill.nobody.cross.along"
  tab.click("Undo")
  expect tab.count(css(".guest")) == 12 and left_footed(tab) == "Kofi"
  expect forecast(tab) == "Home after 4 rounds"
  tab.click("Redo")
  tab.type("Guests", "12")
  expect tab.address() == "/#12.hill.nobody.cross.along" and forecast(tab) == "Home after 3 rounds"
}

test "Undo brings back the order of the figures, and after a reload Redo brings back the new one" {
  tab = open_tab("/#8.hill.5.partners.cross.along")
  make(:reorder, tab)
  expect tab.address() == "/#8.hill.5.partners.along.cross"
  expect tab.has_text(css(".forecast .loop"), "Round 5 ends just like round 1,")
  tab.click("Undo")
  expect called(tab) == ["Swap partners", "Cross the circle", "Two along"]
  tab.reload()
  tab.click("Redo")
  expect called(tab) == ["Swap partners", "Two along", "Cross the circle"]
}

test "with full storage, Redo starts the dance again, takes the offers away and stamps no dare" {
  set_time_limit(2m)
  tab = open_blank_tab()
  tab.set_storage_full(true)
  tab.visit("/#8.hill.nobody.cross")
  tab.set_frame_rate(10)
  ask_for(tab, "7")
  tab.click(offer(2))
  for button in ["Undo", "Dance"] { tab.click(button) }

  ask_for(tab, "7")
  wait(2400ms)
  expect offered(tab).size == 5 and headline(tab) == "Cross the circle!"
  tab.click("Redo")
  expect tab.address() == "/#8.hill.nobody.cross.cast" and forecast(tab) == "Home after 7 rounds"
  expect headline(tab) == "The opening melody" and offered(tab).is_empty()
  expect tab.is_visible("0 of 6 dares met") and tab.count(css(".toast")) == 0
  tab.click("Undo")
  tab.reload()
  expect tab.is_disabled("Redo")
}

test "redoing a change of tune keeps the dance's place and its offers" {
  tab = open_tab("/#8.hill.5.partners.cross.along")
  tab.type("Tune", "Do re mi")
  for button in ["Undo", "Round 1"] { tab.click(button) }

  ask_for(tab, "8")
  tab.click("Redo")
  expect tab.address() == "/#8.scale.5.partners.cross.along"
  expect detail(tab).starts_with("Round 1 ") and offered(tab).size == 5
}

// What's a step, and what isn't

test "a link that's opened is one step of Undo, with or without a reload" {
  tab = open_tab("/#8.hill.5.partners.cross.along")
  tab.click("Call Mirror")
  expect forecast(tab) == "This ring never gets home"
  tab.visit("/#10.bells.nobody.star")
  expect called(tab) == ["Star of three"] and forecast(tab) == "Home after 3 rounds"
  if each(false, true) { tab.reload() }
  expect tab.is_enabled("Undo")
  tab.click("Undo")
  expect tab.address() == "/#8.hill.5.partners.cross.along.mirror"
  tab.click("Undo")
  expect tab.address() == "/#8.hill.5.partners.cross.along"
  expect forecast(tab) == "Home after 4 rounds" and tab.is_disabled("Undo")
}

test "a damaged link leaves the dance, its place and its Undo as they were" {
  tab = open_tab("/")
  tab.click("Remove Two along")
  tab.click("Round 1")
  tab.visit("/#10.bells.nobody.sta")
  expect tab.is_visible("That link doesn't hold a whole dance.")
  expect tab.address() == "/#8.hill.5.partners.cross" and detail(tab).starts_with("Round 1 ")
  if each(false, true) { tab.reload() }
  tab.click("Undo")
  expect called(tab) == ["Swap partners", "Cross the circle", "Two along"]
  expect tab.is_disabled("Undo")
}

test "a damaged link leaves what could be redone, and a call ends it" {
  tab = open_tab("/#8.hill.5.partners.cross.along")
  tab.click(css(".choice", showing: "Dev"))
  tab.click("Undo")
  tab.visit("/#10.bells.nobody.sta")
  expect tab.is_visible("That link doesn't hold a whole dance.")
  tab.click("Redo")
  expect left_footed(tab) == "Dev"
  expect forecast(tab) == "Home after 8 rounds"
  tab.click("Undo")
  tab.click("Call Head to foot")
  expect tab.is_disabled("Redo")
  tab.reload()
  expect tab.is_disabled("Redo")
}

test "moving a figure past another that's just like it is no step" {
  tab = open_tab("/#8.hill.nobody.star.star")
  for button in ["Call Mirror", "Undo"] { tab.click(button) }

  tab.press_in(css(".calls > li:first-child [aria-label^='Move ']"), "space")
  for key in ["right", "space"] { tab.press(key) }
  expect tab.is_focused(css(".calls > li:last-child [aria-label^='Move ']"))
  expect tab.is_disabled("Undo") and tab.is_enabled("Redo")
}

test "asking for offers leaves what could be redone, and taking one ends it" {
  tab = open_tab("/#8.hill.nobody.cross")
  for button in ["Call Mirror", "Undo"] { tab.click(button) }

  ask_for(tab, " 007 ")
  expect tab.is_enabled("Redo") and offered(tab)[0] == "Add Cast off as figure 1 7 rounds"
  tab.click(offer(1))
  expect tab.address() == "/#8.hill.nobody.cast.cross" and tab.is_disabled("Redo")
  expect tab.is_visible("0 of 6 dares met")
}

// Returns the tempo, whether Mute is on, whether Cleo is followed, and the number of rounds wanted.
fn settings(tab: BrowserTab) -> (Text, Bool, Bool, Text) {
  (
    tab.value("Tempo"),
    tab.attribute("Mute", "aria-pressed") == "true",
    tab.attribute("Follow Cleo", "aria-pressed") == "true",
    tab.value("Rounds wanted"),
  )
}

test "the tempo, Mute, following and the rounds wanted are no steps, and a reload sets them back" {
  tab = open_tab("/#8.hill.5.partners.cross.along")
  for button in ["Call Mirror", "Undo"] { tab.click(button) }

  tab.type("Tempo", "480")
  for button in ["Mute", "Follow Cleo"] { tab.click(button) }

  tab.type("Rounds wanted", "12")
  expect tab.is_disabled("Undo")
  tab.click("Redo")
  expect tab.address() == "/#8.hill.5.partners.cross.along.mirror"
  expect settings(tab) == ("480", true, true, "12")
  tab.reload()
  expect shown(tab) == "#8.hill.5.partners.cross.along.mirror" and tab.is_enabled("Undo")
  expect settings(tab) == ("240", false, false, "8")
}

// Which steps last through a reload

test "each tab keeps its own steps" {
  tab = open_tab("/#8.hill.5.partners.cross.along")
  make(:left_feet, tab)
  expect forecast(tab) == "Home after 8 rounds"
  second = open_tab("/#10.bells.nobody.star")
  expect second.is_disabled("Undo")
  second.click("Call Mirror")
  before = second.screen()
  tab.reload()
  tab.click("Undo")
  expect left_footed(tab) == "Finn"
  expect forecast(tab) == "Home after 4 rounds" and tab.is_disabled("Undo")
  expect second.screen() == before
}

test "each tab has its own Redo" {
  tab = open_tab("/#8.hill.0.star")
  for button in ["Call Mirror", "Undo"] { tab.click(button) }

  second = open_tab("/#8.hill.0.star")
  expect second.is_disabled("Redo")
  second.click("Clear")
  tab.reload()
  tab.click("Redo")
  expect tab.address() == "/#8.hill.0.star.mirror" and second.address() == "/#8.hill.0"
}

test "the latest fifty steps last through a reload, and earlier ones until then" {
  set_time_limit(2m)
  (reloads, steps) = each((true, 50), (false, 55))
  tab = open_tab("/#8.hill.0")
  links = List.filled_by(56, i => "/#{8 + i / 8 % 5 * 2}.hill.{i % 8}")
  for address in links[1..] { tab.visit(address) }

  if reloads { tab.reload() }
  for step in 1..=steps {
    tab.click("Undo")
    expect tab.address() == links[55 - step]
  }

  expect tab.is_disabled("Undo")
}

test "Undo works in a browser that won't save" {
  tab = open_blank_tab()
  tab.set_storage_full(true)
  tab.visit("/#8.hill.5.partners.cross.along")
  tab.click("Clear")
  tab.visit("/#10.bells.nobody.star")
  tab.click("Undo")
  expect called(tab).is_empty()
  tab.click("Undo")
  expect called(tab) == ["Swap partners", "Cross the circle", "Two along"]
}

test "once a save has failed, a reload doesn't offer steps that skip a dance" {
  tab = open_tab("/#8.hill.0.star")
  tab.click("Call Mirror")
  tab.set_storage_full(true)
  tab.click("Call Cast off")
  tab.click("Call Cast off")
  tab.reload()
  expect tab.address() == "/#8.hill.0.star.mirror.cast.cast" and tab.is_disabled("Undo")
}

test "saved steps that can't be read are dropped, and the page opens as usual" {
  tab = open_blank_tab()
  tab.store(:session, "undo", each("", "null", `{"links":["8.hill.0.st`, `{"links":["9.hill.0"]}`))
  tab.visit("/#10.bells.nobody.star")
  expect forecast(tab) == "Home after 3 rounds" and tab.is_disabled("Undo")
  expect tab.count(css(".toast")) == 0
  tab.click("Clear")
  tab.reload()
  tab.click("Undo")
  expect called(tab) == ["Star of three"]
}

test "a reload while the address lags behind a burst of Undos leaves what could be redone" {
  tab = open_tab("/#8.hill.2")
  saved = `{"links":["8.hill.0"],"undone":["8.hill.1","8.hill.2","8.hill.3"]}`
  tab.store(:session, "undo", saved, is_heard: false)
  tab.reload()
  expect tab.address() == "/#8.hill.2" and tab.is_enabled("Redo")
  for guest in 1..=3 {
    tab.click("Redo")
    expect tab.address() == "/#8.hill.{guest}"
  }

  // A link ends them, even in a page that was reloaded.
  tab.click("Undo")
  tab.visit("/#8.hill.7")
  expect tab.is_disabled("Redo")
}

// Whole sessions, compared with plain lists of dances

table Link    | address: Str {
  first_steps | "#8.hill.5.partners.cross.along"
  bare        | ""
  star        | "#10.bells.nobody.star"
  retuned     | "#10.scale.nobody.star"
  damaged     | "#10.bells.nobody.sta"
}

// A link from another site loads the page afresh, where one that's pasted in doesn't.
type Step = change(Change) | paste(Link) | follow(Link) | back | forward | reload | undo | redo

// A session has steps of its own for links, Undo and Redo, since it keeps count of them.
const change_steps = Change.all
  .filter(change => change is not :link | :undo | :redo)
  .map(change => Step.change(change))

// Reads the dance off the page's controls, and writes it as a link.
fn shown(tab: BrowserTab) -> Text {
  choice = left_footed(tab)
  guest = tab.texts(css(".choice .who"))[1..].find(choice).map(number => "{number}") else "nobody"
  figures = called(tab).flat_map(title => Figure.all.filter(figure => figure.title == title))
  words = ["#{tab.count(css(".guest"))}", tab.value("Tune"), guest] + figures.map(it => "{it.name}")
  words.join(".")
}

// Returns the dance that the address stands for.
fn addressed(tab: BrowserTab) -> Text {
  if tab.address().cut('#').1 is some(words) { "#{words}" } else { Link.first_steps.address }
}

// `dances` ends with the one that's showing, and `undone` with the one that the latest Undo
// replaced. Between them they're all that the tab should remember.
fn check_session(first: Link, steps: [Step]) {
  tab = open_tab("/{first.address}")
  var dances: List<Text> = [shown(tab)], undone = List<Text>()
  var behind = 0, ahead = 0, loads = 0
  for step in steps {
    before = tab.address()
    match step {
      :change(change) => make(change, tab)
      :paste(link) => {
        address = "{before.cut('#').0}{link.address}"
        if address == before { continue }
        tab.visit(address)
        (behind, ahead) = (behind + 1, 0)
      }
      :follow(link) => {
        (behind, ahead, loads) = (behind + 1, 0, loads + 1)
        tab.visit("/?load={loads}{link.address}")
      }
      :back => if behind > 0 {
        tab.back()
        (behind, ahead) = (behind - 1, ahead + 1)
      }
      :forward => if ahead > 0 {
        tab.forward()
        (behind, ahead) = (behind + 1, ahead - 1)
      }
      :reload => tab.reload()
      :undo => if dances.size > 1 {
        tab.click("Undo")
        undone.push(dances.remove(dances.size - 1))
      }
      :redo => if undone.pop() is some(dance) {
        tab.click("Redo")
        dances.push(dance)
      }
    }

    if step is :reload | :undo | :redo | :paste(:damaged) | :follow(:damaged) {
      expect shown(tab) == dances.last()
    } else if shown(tab) != dances.last() {
      dances.push(shown(tab))
      undone.clear()
    }

    if step is :paste(link) | :follow(link) and link is not :damaged {
      expect shown(tab) == if link is :bare { Link.first_steps.address } else { link.address }
    }

    expect addressed(tab) == shown(tab) and tab.is_enabled("Undo") == (dances.size > 1)
    expect tab.is_enabled("Redo") == not undone.is_empty()
  }

  for dance in reverse dances[..dances.size - 1] {
    tab.click("Undo")
    expect shown(tab) == dance and addressed(tab) == dance
  }

  expect tab.is_disabled("Undo")
  for dance in dances[1..] + undone.reversed() {
    tab.click("Redo")
    expect shown(tab) == dance and addressed(tab) == dance
  }

  expect tab.is_disabled("Redo")
}

// Each session starts a Chromium, so a few long ones cost less than many short ones.
test "Undo goes back through every dance that the tab has shown, and Redo forward again" {
  set_time_limit(5m)
  first = each(Link.all)
  var steps: List<Step> = [:back, :forward, :reload, :undo]
  steps = steps + steps + change_steps
  for link in Link.all { steps.extend([:paste(link), :follow(link)]) }

  var rng = random.new(u64(Int(first))), session = steps + steps + steps
  rng.shuffle(edit session)
  check_session(first, session)
}

// A long session seldom has anything to redo, so here each kind of step comes just after an Undo.
test "a step of Undo ends what could be redone, and nothing else does" {
  set_time_limit(5m)
  var steps: List<Step> = [:reload, :back]
  for link in Link.all { steps.extend([:paste(link), :follow(link)]) }

  steps.extend(change_steps)
  before: List<Step> = [:paste(:first_steps), :change(:call), :change(:clear), :undo, :undo]
  check_session(:star, steps.flat_map(step => before + [step, :redo]))
}
