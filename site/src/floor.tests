import test_tabs { css, open_tab }

with test_tabs

test "eight guests stand clockwise from the head, each wearing a note" {
  tab = open_tab("/")
  expect tab.texts(css(".guest .name")).join(" ") == "Ada Bo Cleo Dev Elsa Finn Gus Hana"
  expect tab.texts(css(".guest .note")).join(" ") == "C4 E4 G4 B4 C5 A4 F4 D4"
  expect tab.attribute(css(".guest", showing: "Ada"), "transform") == "translate(0.0 -220.0)"
  expect tab.attribute(css(".guest", showing: "Cleo"), "transform") == "translate(220.0 0.0)"
  expect tab.texts(css(".guest:has(.party-hat) .name")) == ["Finn"]
}

test "a guest's rug is at their home, in their color" {
  tab = open_tab("/")
  rug = tab.attribute(css(".rug[transform^='translate(220.0 0.0)']"), "style") else ""
  expect rug.contains("--hue: 102")
  expect tab.attribute(css(".figurine", showing: "G4"), "style") == rug
}
