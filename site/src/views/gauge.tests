import test_tabs { css, open_tab, wait }
import ../music/speaker { Speaker }
import ../test_helpers/visits { FakeSpeaker, open_morning_seven }

with test_tabs
with Speaker = FakeSpeaker {}

test "the tooth begins three degrees over and nine cents off, toward the side that it leans to" {
  // Of the first note's pulls, the tune has 100, two whims have 7 each, and the itch has 1.
  expect open_morning_seven().texts(css(".gauge p"))
    == ["3.0° of lean", "9 cents sharp", "7% tempted"]
  leftward = open_tab("/?morning=4")
  expect leftward.texts(css(".gauge p"))[1] == "9 cents flat"
  expect leftward.attribute(css(".gauge .tooth"), "transform") == "rotate(-3.0)"
}

test "the sourness and the drawing keep up with the lean as the tooth wobbles" {
  tab = open_morning_seven()
  tab.click("Skip to Obsession")
  for _ in 0..5 {
    wait(300ms)
    figures = tab.texts(css(".gauge b")).map(text => text.replace("°", ""))
    [some(degrees), some(cents), _] = figures.map(text => text.to_float()) else panic("no figures")
    expect degrees > 12.0 and cents.is_near(3.0 * degrees, 0.66)
    expect tab.attribute(css(".gauge .tooth"), "transform") == "rotate({figures[0]})"
  }
}

test "there's no lean to measure once the tooth has gone" {
  tab = open_morning_seven()
  tab.click("Skip to Triumph")
  expect tab.texts(css(".gauge p"))[..2] == ["Omitted on site.", "Now whistles."]
  expect tab.count(css(".gauge .tooth")) == 0
}

test "“100%” leaves the space before “tempted” clear" {
  (width, height) = each((1280, 800), (390, 664))
  tab = open_morning_seven()
  tab.resize(width, height)
  tab.click("Skip to Countdown")
  wait(2s)
  expect tab.texts(css(".gauge p"))[2] == "100% tempted"
  expect not tab.overflows_horizontally(css(".gauge b", text: "100%"))
}

// The numbers are at their largest from the obsession to the pop.
test "every reading has a clear space before its words, and fits on the card" {
  set_time_limit(3m)
  (width, height) = each((1280, 800), (390, 664), (320, 454))
  tab = open_morning_seven()
  tab.resize(width, height)
  tab.click("Skip to Obsession")
  for _ in 0..22 {
    wait(600ms)
    for number in tab.texts(css(".gauge b")) {
      expect tab.texts(css(".gauge p")).any(line => line.starts_with("{number} "))
    }

    expect not tab.overflows_horizontally(css(".gauge, .gauge p, .gauge b"))
  }
}
