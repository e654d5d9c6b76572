// Parts a split or a join from the rewording beside it. A join is a split read backwards, so in
// here a difference has the whole as its `last`, and the parts as its `draft`.
import ./breaks { Break, Wording }
import ./differences { Difference, Regrouping }
import ./extent { Extent }
import ./grouping { Way }
import ./shared_stops

// Returns the changes that a difference makes, with a `regrouping` on any that has a break.
pub fn separate(found: Difference, last: Wording, draft: Wording) -> List<Difference> {
  if last.breaks.is_empty() { return around_break(found, last.text, draft, :split) }
  around_break(found.flipped(), draft.text, last, :joined).map(piece => piece.flipped())
}

fn around_break(found: Difference, whole: Str, parts: Wording, way: Way) -> List<Difference> {
  changed = shared_stops.trimmed(found, whole, parts) else return []
  inside = parts.breaks_in(found.draft)
  if inside.is_empty() { return [changed] }

  spaced = changed.with_gaps(whole, parts.text)
  if inside is [lone] and own_change(lone, spaced, whole, parts.text, way) is some(own) {
    (front, middle) = shared_stops.left_between(spaced.before(own), own, whole, parts.text)
    back = spaced.after(own)
    [front.narrowed(whole, parts.text), middle, back.narrowed(whole, parts.text)].filter_map(
      piece => piece
    )
  } else {
    [Difference { ..changed, regrouping: Regrouping { way, is_alone: false } }]
  }
}

// Returns the piece of `larger` that's just this break and its joint, if those can go back alone.
fn own_change(lone: Break, larger: Difference, whole: Str, parts: Str, way: Way) -> Difference? {
  in_whole = larger.last.text_in(whole)
  joint = try lone.joint_in(in_whole, parts[lone.extent.end..larger.draft.end])
  if joint.could_run_on(in_whole) { return none }

  Difference {
    last: joint.extent.moved_by(larger.last.start),
    draft: Extent {
      start: max(lone.extent.start, larger.draft.start),
      end: lone.extent.end + joint.next_size,
    },
    regrouping: Regrouping { way, is_alone: joint.has_closing },
  }
}
