// The ink on a fresh page. `stet test --scripts` runs these, by site/test/ink.sh.
import test_tabs { browser_only, css }
import ../player { answer_of }
import ../rules/alphabet { Letter, points_along }
import ../rules/week { Weekday }
import ./screenshots {
  Screenshots, blur, distance, flawed_squares, open_enlarged, photograph, spots,
}

with test_tabs
with Screenshots = process("read_screenshot.mjs")

test "each day's ink is its answer up to that day's height, and nothing above" {
  browser_only()
  set_time_limit(5m)
  day = each(Weekday.all)
  (answer, top) = (answer_of(day), 7 - Int(day))
  var tops = List.filled(answer.size, top)
  if day == :saturday { tops[3] = 11 }  // Saturday's second M has extra height.
  expect flawed_squares(open_enlarged(day), "ink-{day.name}", answer, tops) == []
}

test "the alphabet's letters are gold up to the day's height, and violet above" {
  browser_only()
  set_time_limit(2m)
  tab = open_enlarged(:wednesday)
  picture = photograph(tab, ".families", "ink-alphabet")
  boxes = tab.bounding_boxes(css(".families svg"))
  for i, byte in "CGJOUAHMRITYBDELFPKNQSVWXZ".bytes {
    whole = points_along(Letter(byte))
    feet = whole.filter(point => point.1 < 5.0)
    margin = blur(boxes[i], 21.0)
    expect margin < 0.9
    wrong = spots.filter(((x, y)) => {
      (red, _, blue) = picture.color(boxes[i], (x + 1.5) / 16.0, (19.5 - y) / 21.0)
      (to_feet, to_letter) = (distance(x, y, feet), distance(x, y, whole))

      // The pen reaches 1.2 from a line of the feet, and 1.05 from the rest.
      (to_feet < 1.2 - margin and not (red > 200 and blue < 130))
        or (to_letter < 1.05 - margin and to_feet > 1.2 + margin and not (red < 200 and blue > 170))
        or (to_letter > 1.2 + margin and not (red < 80 and blue < 110))
    })

    expect (Char(byte), wrong.first()) == (Char(byte), none)
  }
}
