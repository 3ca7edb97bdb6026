import ../directory { Subject }
import ../geometry { point }
import ../samples
import ./reading
import ./typeface

// Returns the directory's entries, which have to be below the map and on the page.
pub fn lines_in(svg: Str) -> List<Text> {
  all = reading.elements(svg)
  [page, map] = all.filter(each => each.name == "svg") else panic("a page has one map")
  [panel] = all.filter(each => each.get("id") == "directory") else return []
  expect panel.place().y > map.number("y") + map.number("height")
  entries = all.filter(each => each.get("class") == "entry")
  expect entries.all(entry => panel.place().y + entry.number("y") + 20.0 < page.number("height"))
  entries.map(entry => {
    entry.text.replace("&lt;", "<").replace("&gt;", ">").replace("&#39;", "'").replace("&amp;", "&")
  })
}

// There can be 30 places, the market, 36 gates, 12 bridges and 12 churches.
type Count = Int where 1 <= it <= 91

fn expect_lines_to_fit(name: Str, count: Count) {
  subject = Subject { name, era: 0, at: point(0.0, 0.0), radius: 1.0 }
  listed = List.filled_by(count, at => Entry { number: at + 1, line: "{at + 1}. {name}", subject })
  set = reading.elements(draw(listed, 1836.0).text()).filter(each => each.get("class") == "entry")
  expect set.size == count
  for at, each in set {
    size = each.number("font-size")
    end = each.number("x") + typeface.width(listed[at].line, size)
    expect size > 0.0 and end < 1836.0 and each.number("y") + 0.3 * size < height(listed)
    expect name.size > 12 or size == 20.0
    for later in set[at + 1..] {
      is_below = later.get("x") == each.get("x") and later.number("y") > each.number("y") + 20.0
      expect is_below or later.number("x") > end
    }
  }
}

test "any directory's lines fit inside it, clear of each other" (
  name: samples.AnyName,
  count: Count,
) {
  expect_lines_to_fit(name.text(), count)
}

// These were once set at size 0. The second is about the longest option that Linux passes on.
test "a name of any length is set smaller, and never at no size" {
  expect_lines_to_fit(each(" ".repeat(5377 * 14), "W".repeat(131_000)), 1)
}
