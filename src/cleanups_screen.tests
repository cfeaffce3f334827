import test_tabs { BrowserTab, css }
import server/scenarios
import ./board { sample_team }
import ./main { play }

with scenarios, test_tabs

pub fn names(tab: BrowserTab) -> List<Text> { tab.texts(css(".cleanup-name")) }
fn costs(tab: BrowserTab) -> List<Text> { tab.texts(css("tbody tr > :nth-last-child(4)")) }
pub fn savings(tab: BrowserTab) -> List<Text> { tab.texts(css("tbody tr > :nth-last-child(3)")) }
pub fn paybacks(tab: BrowserTab) -> List<Text> { tab.texts(css(".payback > *")) }

test "cleanups are ranked by payback, and one with no savings is last and has no date" {
  play(() => {
    tab = sample_team().lead.open_tab("/cleanups")
    expect names(tab) == ["1. Cache", "2. Overhaul", "3. Deflake", "4. Rewrite"]
    expect tab.texts(css(".targets .badge")) == ["Build", "Build", "Tests", "Tests", "Docs"]
    expect costs(tab) == ["5h", "12h", "6h", "30m"] and savings(tab) == ["2h", "3h", "1h", "0m"]
    expect paybacks(tab) == [
      "2.5 weeks", "Mar 19, 2027", "4 weeks", "Mar 29, 2027", "6 weeks", "Apr 12, 2027",
      "No savings",
    ]
    expect not tab.received_text().contains("annika") and not tab.received_text().contains("boris")
  })
}

test "another period changes the ranking, and one that's longer than the log says so" {
  play(() => {
    tab = sample_team().lead.open_tab("/cleanups")
    expect tab.count(css(".alert")) == 0
    tab.click("2 weeks")
    expect names(tab) == ["1. Deflake", "2. Overhaul", "3. Cache", "4. Rewrite"]
    expect savings(tab) == ["2h", "3h", "1h", "0m"]
    tab.click("8 weeks")
    expect names(tab)[0] == "1. Rewrite" and paybacks(tab)[..2] == ["0.4 weeks", "Mar 4, 2027"]
    expect tab.has_text(css(".alert"), "The log only goes back to Feb 1, 2027")
  })
}
