// What the page shows, for the page's tests to read back.
import test_tabs { BrowserTab, css }

// Each surface's radius as it is now.
pub fn radii(tab: BrowserTab) -> List<Text> { tab.texts(css(".curves .now")) }

// The name of the plate on each surface that has one, however it came by it.
pub fn accepted_plates(tab: BrowserTab) -> List<Text> { tab.texts(css(".plate-status b")) }

pub fn focal_length(tab: BrowserTab) -> Text { tab.texts(css("#focal-gauge .figure")).join("") }

pub fn revised_rows(tab: BrowserTab) -> List<Text> { tab.texts(css("#revised tbody tr")) }

pub fn radii_to_make(tab: BrowserTab) -> List<Text> { tab.texts(css("#to-make b")) }

pub fn rack_plates(tab: BrowserTab) -> List<Text> { tab.texts(css(".rack li")) }

pub fn search_status(tab: BrowserTab) -> Text { tab.texts(css("#search-status")).join("") }

// The editor's focal length, or its mistake.
pub fn verdict(tab: BrowserTab) -> Text { tab.texts(css("dialog [role=status]:is(p)")).join("") }

// What's wrong with a prescription or a plate list.
pub fn problems(tab: BrowserTab) -> List<Text> { tab.texts(css(".problems li")) }
