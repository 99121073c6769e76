import test_tabs { BrowserTab, css }
import ../scenes { open_after }

with test_tabs

// The strengths that have a bar on a mat's chart.
fn bars(tab: BrowserTab, mat: Str, kind: Str) -> List<Int> {
  var found = List<Int>()
  for value in 0..60 {
    if tab.count(css("#mat-{mat} .possible{kind}[x='{value * 5}']")) == 1 { found.push(value) }
  }

  found
}

test "the chart narrows to just the strengths that still fit" {
  tab = open_after([])

  // The weakest is 7 + 1 + 1. The strongest is r7 r6 g5 g4 g2 g1, at 25 + 1 + 4 × 3.
  expect tab.texts(css("#mat-star .range b")) == ["9–38"]
  tab.click("Open Star")

  // The red 7 and the blue 2 make 11 alone or with most 1s, and 14 with the blue 1.
  expect tab.texts(css("#mat-star .gauge p")) == ["Could be 11–14", "5 possible fillings"]
  expect bars(tab, "star", "") == [11, 14]
  expect bars(tab, "star", ".stronger") == [14] and bars(tab, "star", ".beaten").is_empty()
  expect tab.texts(css(".marker text")) == ["yours 23", "yours 25", "yours 11"]
}

test "a nest that's open all the way has one strength" {
  tab = open_after([:open(:sun), :pass])
  expect tab.texts(css("#mat-sun .gauge p")) == ["Strength 16"]
  expect bars(tab, "sun", ".beaten") == [16]
}

test "the tally crosses off your dolls and those on show, but not those that are hidden" {
  tab = open_after([:open(:moon), :pass])
  expect tab.texts(css(".unseen.paint-red")) == ["6", "4", "3", "1"]
  expect tab.texts(css(".unseen.paint-green")) == ["5", "4", "2", "1"]
  expect tab.texts(css(".tally p"))
    == ["Of these 18 dolls, 6 are in your rival's nests. The rest stayed in the box."]
}
