// Fleets that are hard to chart, in Chromium.
import test_tabs { BoundingBox, BrowserTab, css }
import server/scenarios
import ./boats { details }
import ./main { play }
import ./people { new_member }

with scenarios, test_tabs

// The Propose screen, for boats that are named by their positions in `lengths`.
fn chart_of(lengths: [Int], limit: Int) -> BrowserTab {
  ann = new_member("Ann")
  for i, length in lengths {
    _ = ann.send(Server.boats.register(details("No. {i}", length)))
  }

  tab = ann.open_tab("/propose")
  tab.type("Limit", "{limit}")
  tab
}

// Two boats at each length from 986 to 1,005 mm, and one of 10,000 mm.
fn crowded_fleet() -> List<Int> { List.filled_by(40, i => 986 + i / 2) + [10_000] }

fn middle(box: BoundingBox) -> F64 { box.x + box.width / 2.0 }

fn any_overlap(boxes: [BoundingBox]) -> Bool {
  any i, box in boxes { boxes[..i].any(other => other.overlaps(box)) }
}

test "forty close boats spread along the axis, and a far-off one is at its end" {
  set_time_limit(2m)
  play(() => {
    tab = chart_of(crowded_fleet(), 1_000)
    tab.resize(each(1_280, 390), 800)
    expect tab.texts(css(".key"))[..2] == ["Newly excluded: 11", "Unaffected: 30"]

    (water, markers) = (tab.bounding_box(css(".water")), tab.bounding_boxes(css(".marker")))
    along = markers.map(box => (middle(box) - water.x) / water.width)
    expect along[along.size - 2] - along[0] >= 0.5
    expect 0.9 < along[along.size - 1] < 1.0
    expect not any_overlap(markers)
  })
}
