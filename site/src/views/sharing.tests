import test_tabs { css }
import ../helpers { dip, open_with }

with test_tabs

test "copying the message says where to paste it" {
  tab = open_with(dip())
  tab.click("Copy as a message")
  expect tab.is_visible("Copied. Paste it into an SMS or WhatsApp.") and tab.copied() is not none
}

test "a printout has the figures and not the buttons" {
  tab = open_with(dip())
  expect tab.is_visible("Watch it go up")

  tab.set_printing(true)
  expect not tab.is_visible("Watch it go up") and tab.texts(css(".total b")) == ["374", "374"]
}
