// What the page says of the link that it was opened by.
import test_tabs { wait }
import ../test_helpers/playing { current_title, open_trick, play }

with test_tabs

const notice = "That link is damaged, so this isn't the trick that you were sent."

test "a damaged link opens a new Matinee and says so, until a reload" {
  tab = open_trick("gala-3.")
  wait(1m)
  expect tab.is_visible(notice)
  expect tab.address().starts_with("/?trick=matinee-") and current_title(tab) == "Try 1"
  tab.reload()
  expect not tab.is_visible(notice)
}

test "a damaged link resumes an unfinished lesson, and says so too" {
  tab = open_trick("gala-1")
  play(tab, "HT")
  tab.visit("/?trick=gala-3.")
  expect tab.is_visible(notice)
  expect tab.address() == "/?trick=gala-1" and current_title(tab) == "Try 2"
}

test "however a link is cut or added to, the page opens just the trick it gives, or says so" {
  set_time_limit(120s)
  (tab, code) = (open_trick("gala-1"), "gala-31")
  cuts = List.filled_by(code.size + 1, size => "{code[..size]}")
  additions = [".", ")", "%20", "%E0%A4%A", "-2", "000000000"].map(extra => "{code}{extra}")
  for given in cuts + additions + ["opera-1", "Gala-31", "ala-31"] {
    address = "/?trick={given}"
    tab.visit(address)
    expect (given, tab.is_visible(notice)) == (given, tab.address() != address)
  }
}

test "an address that gives no trick gets no notice" {
  tab = open_trick("gala-1")
  for address in ["/", "/?from=friend"] {
    tab.visit(address)
    expect not tab.is_visible(notice)
  }
}
