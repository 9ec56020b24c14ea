// Fleets that are hard to chart, in Chromium.
import random
import test_tabs { BoundingBox, BrowserTab, css, open_blank_tab }
import server/scenarios
import ./main { play }
import ./helpers/account_calls { new_member, sign_in_by_form }
import ./helpers/boat_calls { details, registering }

with scenarios, test_tabs

// The Propose screen, for boats that are named by their positions in `lengths`.
fn chart_of(lengths: [Int], limit: Int, has_touch_screen: Bool = false) -> BrowserTab {
  owners = [new_member("Ann"), new_member("Bo")]  // Each may register 100.
  for i, length in lengths {
    _ = owners[i / 100].send(registering(details("No. {i}", length)))
  }

  tab = open_blank_tab()
  if has_touch_screen { tab.add_touch_screen() }
  tab.visit("/propose")
  sign_in_by_form(tab, "ann", "a-password")
  tab.type("Limit", "{limit}")
  tab
}

// Two boats at each length from 986 to 1,005 mm, and one of 10,000 mm.
fn crowded_fleet() -> List<Int> { List.filled_by(40, i => 986 + i / 2) + [10_000] }

fn middle(box: BoundingBox) -> F64 { box.x + box.width / 2.0 }

fn any_overlap(boxes: [BoundingBox]) -> Bool {
  any i, box in boxes { boxes[..i].any(other => other.overlaps(box)) }
}

test "forty close boats spread along the axis, and a far-off one is at its end" {
  set_time_limit(2m)
  play(() => {
    width = each(1_280, 390)
    tab = chart_of(crowded_fleet(), 1_000, has_touch_screen: width == 390)
    tab.resize(width, 800)
    expect tab.texts(css(".key"))[..2] == ["Newly excluded: 11", "Unaffected: 30"]

    (water, markers) = (tab.bounding_box(css(".water")), tab.bounding_boxes(css(".marker")))
    along = markers.map(box => (middle(box) - water.x) / water.width)
    expect along[along.size - 2] - along[0] >= 0.5
    expect 0.9 < along[along.size - 1] < 1.0
    expect not any_overlap(markers)
    expect tab.is_visible("1 far off, at 10,000 mm")
  })
}

// Up to three classes of boat, each more or less alike, and a few that are like no other.
fn any_fleet(edit rng: random.Rng) -> List<Int> {
  var lengths = List.filled_by(rng.below(4), _ => 1 + rng.below([100, 99_999][rng.below(2)]))
  for _ in 0..=rng.below(3) {
    (least, spread) = (500 + rng.below(1_000), [1, 5, 20, 300][rng.below(4)])
    for _ in 0..=rng.below(60) { lengths.push(least + rng.below(spread)) }
  }

  lengths
}

test "in any fleet, each boat is counted on her own side of the limit, and nothing is hidden" {
  set_time_limit(5m)
  play(() => {
    var rng = random.new(each(0..8))
    lengths = any_fleet(edit rng)
    tab = chart_of(lengths, 1)
    for limit in [lengths[0], lengths[rng.below(lengths.size)], 1 + rng.below(99_999)] {
      tab.type("Limit", "{limit}")
      for width in [390, 1_280] {
        tab.resize(width, 800)
        (water, line) = (tab.bounding_box(css(".water")), tab.bounding_box(css(".limit-line")))
        markers = tab.bounding_boxes(css(".marker"))
        expect not any_overlap(markers + [tab.bounding_box(css(".limit-line span"))])
        expect not any_overlap(tab.bounding_boxes(css(".marker > *")))
        expect not any_overlap(tab.bounding_boxes(css(".axis span")))
        expect markers.all(box => water.overlaps(box)) and water.height < 500.0

        // A label is a boat's name, or begins with a group's count.
        for (effect, side) in [("still_races", -1.0), ("newly_excluded", 1.0)] {
          drawn = css(".marker.{effect}")
          boats = lengths.count(length => (length > limit) == (side > 0.0))
          if width == 1_280 {
            expect tab.texts(drawn).sum(label => label.cut(' ').0.to_int() else 1) == boats
          }

          expect boats == 0
            or tab.bounding_boxes(drawn).all(box => (middle(box) - middle(line)) * side > -1.0)
        }
      }
    }
  })
}

test "every name in a group can be reached by touch, and by the keyboard" {
  play(() => {
    tab = chart_of(List.filled(12, 1_050) + [950], 1_000)
    group = css(".marker.newly_excluded")
    if each(true, false) {
      tab.tap(group)
    } else {
      tab.press_in("Limit", "tab")
      tab.press("tab")
      expect tab.is_focused(group)
      tab.press("enter")
    }

    expect tab.texts(css(".marked-boats li")) == List.filled_by(12, i => "No. {i} (Ann), 1,050 mm")
    tab.press("escape")
    expect tab.count(css(".marked-boats")) == 0 and tab.address() == "/propose"
  })
}
