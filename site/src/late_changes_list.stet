// The boats that have changed since a ballot opened.
import ../../share/measurements { Measure }
import ../../src/late_changes { LateChange }

fn what_happened(change: LateChange, measure: Measure) -> Text {
  seller = change.seller else return other_news(change, measure)
  sale: Text = "Handed over since it opened, when she was owned by {seller.name}"
  is_only_sold =
    change.frozen == change.today and change.crossing is none and not change.is_unprotected
  if is_only_sold { sale } else { "{other_news(change, measure)}. {sale}" }
}

fn other_news(change: LateChange, measure: Measure) -> Text {
  today = change.today else return "Removed from the register"
  if change.crossing is some(:moved_out(class_name)) { return "Moved out, to {class_name}" }
  if change.crossing is some(:moved_in) { return "Moved in, at {measure.text(today)}" }
  frozen = change.frozen else return "Registered at {measure.text(today)}"
  if frozen == today {
    return "Altered since, and now racing at {measure.text(today)}"
  }

  "Changed from {measure.text(frozen)} to {measure.text(today)}"
}

pub view LateChanges(changes: List<LateChange>, measure: Measure) {
  if changes.is_empty() { return }

  <div class="stack tight">
    <h2>"Changed since the ballot opened"</h2>
    <p class="muted">
      "The ballot goes by the boats, owners and figures that it froze, so none of this changes whom it could exempt."
    </p>
    <ul class="list wrapping late">
      for change in changes {
        <li>
          <div>
            "{change.name} ({change.owner}) " <small>"{what_happened(change, measure)} "</small>
          </div>
          if change.is_unprotected { <span class="badge danger">"Out if this passes"</span> }
        </li>
      }
    </ul>
  </div>
}
