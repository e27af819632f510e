// Which trick a link opens, and what the page says of one that's damaged.
import test_tabs { css, wait }
import ../test_helpers/playing { current_title, give_up, open_trick, play }

with test_tabs

const notice = "That link is damaged, so this isn't the trick that you were sent."

test "a damaged link opens a new Matinee and says so, until a reload" {
  tab = open_trick("gala-3.")
  wait(1m)
  expect tab.is_visible(notice)
  expect tab.address().starts_with("/?trick=matinee-") and current_title(tab) == "Try 1"
  tab.reload()
  expect not tab.is_visible(notice)
}

test "a damaged link resumes an unfinished lesson, and says so too" {
  tab = open_trick("gala-1")
  play(tab, "HT")
  tab.visit("/?trick=gala-3.")
  expect tab.is_visible(notice)
  expect tab.address() == "/?trick=gala-1" and current_title(tab) == "Try 2"
}

test "however a link is cut or added to, the page opens just the trick it gives, or says so" {
  set_time_limit(120s)
  (tab, code) = (open_trick("gala-1"), "gala-31")
  cuts = List.filled_by(code.size + 1, size => "{code[..size]}")
  additions = [".", ")", "%20", "%E0%A4%A", "-2", "000000000"].map(extra => "{code}{extra}")
  for given in cuts + additions + ["opera-1", "Gala-31", "ala-31"] {
    address = "/?trick={given}"
    tab.visit(address)
    expect (given, tab.is_visible(notice)) == (given, tab.address() != address)
  }
}

test "an address that gives no trick gets no notice" {
  tab = open_trick("gala-1")
  for address in ["/", "/?from=friend"] {
    tab.visit(address)
    expect not tab.is_visible(notice)
  }
}

test "an address that names no trick gets a new one" {
  tab = open_trick("opera-x")
  expect tab.address().starts_with("/?trick=matinee-") and current_title(tab) == "Try 1"
}

// trick.tests pins the deal as native code, and the page deals in JavaScript.
test "an address names the same routine in the browser, up to the largest number" {
  for (code, routine) in [
    ("rehearsal-0", "Step right, Header, Spin"),
    ("matinee-999999", "Bow, Step right, Spin, Bow"),
    ("gala-2147483648", "Header, Step left, Bow, Spin, Header, Bow"),
    ("gala-4294967295", "Step left, Bow, Spin, Step right, Spin, Header"),
  ] {
    tab = open_trick(code)
    give_up(tab)
    expect tab.address() == "/?trick={code}" and tab.texts(css(".comparison p")) == [routine]
    tab.close()
  }
}
