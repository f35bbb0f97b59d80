import test_tabs { css, open_tab }

with test_tabs

test "a request follows the sheet, and can be copied" {
  tab = open_tab("/")
  tab.click("Chana masala")
  tab.click("Save")
  tab.click("Requests")
  expect tab.count(css(".note")) == 11
  tab.click("Copy the request for Ben")
  expect tab.copied() == """
    Hi Ben! For Harvest supper, could you bring:
    • Chana masala (chickpeas, tomatoes, onion, ginger, cumin, sunflower oil) for 4, by 7:00 pm. Please keep it vegan, for Priya and Sam.
    If the ingredients change, let me know. Thank you!
    """
}
