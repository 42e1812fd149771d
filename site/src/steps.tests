// Steps that many of the page's tests take.
import test_tabs { BrowserTab, css, role }
import time

pub fn spot(place: Str) -> Text { css(".spot[data-place='{place}']") }
pub fn barricade(number: Int) -> Text { css(".handle[data-number='{number}']") }
pub fn house(address: Str) -> Text { css(".house[data-address='{address}']") }

pub fn close_wren_court(tab: BrowserTab) {
  tab.click(spot("Wren Court, 10 m north of Maple Street"))
}

pub fn close_middle_of_maple(tab: BrowserTab) {
  tab.click(spot("Maple Street, 30 m west of Wren Court"))
  tab.click(spot("Maple Street, 30 m east of Mill Lane"))
  tab.click(spot("Mill Lane, 10 m north of Maple Street"))
  tab.click(spot("Tanner Row, 10 m south of Maple Street"))
}

// How many households are affected, how many must agree, and how many have.
pub fn figures(tab: BrowserTab) -> Text { tab.texts(css(".meter dd")).join(" ") }

pub fn sign(tab: BrowserTab, name: Str, address: Str) {
  tab.click(role(:tab, "Signatures"))
  tab.type("Name", name)
  tab.type("Address", address)
  tab.press("enter")
}

pub fn days_from_now(days: Int) -> Text { "{time.date(Clock.now() + 24h * days)}" }

// A test's clock starts on March 1, 2027, so the council allows these unless a test chooses others.
pub fn set_time(
  tab: BrowserTab,
  date: Str = "2027-04-03",
  closes: Str = "14:00",
  reopens: Str = "20:00",
) {
  tab.click(role(:tab, "Party"))
  tab.type("Date", date)
  tab.type("Street closes", closes)
  tab.type("Street reopens", reopens)
}

pub fn set_rain_date(tab: BrowserTab, date: Str) {
  tab.click(role(:tab, "Party"))
  tab.type("Rain date", date)
}

pub fn mentions_rain(texts: [Text]) -> Bool { texts.any(it => it.lower_ascii().contains("rain")) }

pub fn paste(tab: BrowserTab, lines: Str) {
  tab.click(role(:tab, "Signatures"))
  tab.click("Paste a list")
  tab.type(css("textarea"), lines)
  tab.click("Add them all")
}

pub fn stamp(tab: BrowserTab) -> Text {
  tab.click("Application")
  tab.texts(css(".stamp")).join(" ")
}
