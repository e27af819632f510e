// What the page says of the link that it was opened by.
import test_tabs { wait }
import ./playing { current_title, open_trick }

with test_tabs

const notice = "That link is damaged, so this isn't the trick that you were sent."

test "a damaged link opens a new Matinee and says so, until a reload" {
  tab = open_trick("gala-3.")
  wait(1m)
  expect tab.is_visible(notice)
  expect tab.address().starts_with("/?trick=matinee-") and current_title(tab) == "Try 1"
  tab.reload()
  expect not tab.is_visible(notice)
}
