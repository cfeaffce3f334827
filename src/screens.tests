// Helpers that press things on a page, or read what it shows.
import test_tabs { BrowserTab, css, role }
import server/scenarios { TestClient }
import ./account { address_of }

// No name of a spot or a cleanup takes more room than this one.
pub const widest_name: Text = "W".repeat(80)

pub fn sign_in_by_form(tab: BrowserTab, name: Str, password: Str) {
  tab.type("Email", address_of(name))
  tab.type("Password", password)
  tab.click("Sign in")
}

// Picks an item from the menu of the row that has this name or address.
pub fn choose(tab: BrowserTab, row: Str, item: Str) {
  tab.click("Manage {row}")
  tab.click(item)
}

// The texts in one column of the table, counting from 1.
pub fn column(tab: BrowserTab, number: Int) -> List<Text> {
  tab.texts(css("tbody tr > :nth-child({number})"))
}

// The large figures at the top of a screen, and any hint below each.
pub fn stats(tab: BrowserTab) -> List<Text> { tab.texts(css(".stats dd")) }

pub fn is_year_questioned(tab: BrowserTab) -> Bool {
  tab.attribute("Day", "aria-invalid") == "true"
    and tab.has_text(css(".field-pair > :last-child"), "Check the year.")
}

// ## The Cleanups screen

pub fn committed_tab(viewer: TestClient) -> BrowserTab {
  viewer.open_tab("/cleanups?stage=committed")
}

pub fn done_tab(viewer: TestClient) -> BrowserTab { viewer.open_tab("/cleanups?stage=done") }

// Adds a spot to the cleanup whose form is open.
pub fn pick_spot(tab: BrowserTab, name: Str) {
  tab.type("Trouble spots that it removes", name)
  tab.click(role(:option, name))
}

pub fn names(tab: BrowserTab) -> List<Text> { tab.texts(css(".cleanup-name")) }
pub fn badges(tab: BrowserTab) -> List<Text> { tab.texts(css(".targets .badge")) }
pub fn costs(tab: BrowserTab) -> List<Text> { tab.texts(css("tbody tr > :nth-last-child(4)")) }
pub fn savings(tab: BrowserTab) -> List<Text> { tab.texts(css("tbody tr > :nth-last-child(3)")) }
pub fn paybacks(tab: BrowserTab) -> List<Text> { tab.texts(css(".payback > *")) }

// The cost, savings and payback of all the cleanups at a stage.
pub fn totals(tab: BrowserTab) -> List<Text> { tab.texts(css(".stats dt + dd")) }

pub fn plan_figures(tab: BrowserTab) -> List<Text> { tab.texts(css(".plan dd")) }
