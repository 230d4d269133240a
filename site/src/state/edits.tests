import test_tabs { css, open_tab }
import ../helpers { small, store }
import ../rules/workspace { Workspace }

with test_tabs

test "there are new calls after the largest morning number" {
  tab = open_tab("/")
  store(tab, Workspace { ..small, morning_number: Int.max_value() })
  figures = tab.texts(css(".figure"))
  tab.click("New calls")
  expect tab.texts(css(".figure")) != figures
}
