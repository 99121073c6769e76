// Presses the page's buttons, and reads back what it shows.
import test_tabs { BrowserTab, css, wait }

// Clicks each of these, too slowly for a double click.
pub fn press(tab: BrowserTab, labels: [Str]) {
  for label in labels {
    tab.click(label)
    wait(600ms)
  }
}

// The names of the dolls that are drawn inside whatever the selector matches.
pub fn dolls_in(tab: BrowserTab, selector: Str) -> Text {
  count = tab.count(css("{selector} svg[role=img]"))
  var names = List<Text>()
  for at in 1..=count {
    names.push(tab.name_of(css("{selector} > :nth-child({at}) svg[role=img]")))
  }

  names.join(", ")
}

pub fn prompt(tab: BrowserTab) -> Text { tab.texts(css(".prompt [role=status]")).join("") }

// The rival's beads, and then yours.
pub fn purses(tab: BrowserTab) -> List<Text> { tab.texts(css(".purse b")) }

// The strengths that stand by the nests.
pub fn strengths(tab: BrowserTab) -> List<Text> { tab.texts(css(":is(.owner, .own-strength) b")) }

pub fn is_shared(tab: BrowserTab) -> Bool {
  tab.count(css(".pair")) == 3 and tab.count(css(".gauge, .tally, .secret")) == 0
}

pub fn is_at_curtain(tab: BrowserTab, name: Str) -> Bool {
  tab.is_visible("Pass the device to {name}") and tab.count(css(".doll, .cloth, .tally")) == 0
}

// Enters two names on the first screen, and returns their score, or the reason for refusing the
// names.
pub fn enter_names(tab: BrowserTab, first: Str, second: Str) -> Text {
  tab.click("Play a friend")
  tab.type("First player", first)
  tab.type("Second player", second)
  tab.texts(css("dialog [role=status]")).join("")
}
