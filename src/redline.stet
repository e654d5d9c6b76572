// The comparison as one text to read: the draft, with what it dropped written in at its place.
//
// A *place* is an offset in that text, and an *offset* is one in the draft. The caret has a place,
// so that it can pick one of several removed sentences, which all have the same offset.
import ./changes { Change }
import ./comparison { Passage }
import ./extent { Extent }
import ./gaps
import ./shift { Shift, locations }
import ./spans { Span }
import ./words

pub table Ink | is_in_draft: Bool {
  same        | true
  added       | true
  moved       | true
  removed     | false
  moved_away  | false
  break_sign  | false
  spacer      | false
  move_number | false
}

// A run of one ink. `offset` is how much of the draft comes before it.
pub data Mark { places: Extent, ink: Ink, offset: Size, passage: Size }

// Where a change is written. A jump to it lands past any white space that it begins with.
pub data Site { change: Change, places: Extent, landing: Size }

pub type Redline {
  pub readonly text: Text = "",
  pub readonly marks: List<Mark> = [],
  // These are in order of their starts, so a move comes before the changed words inside it.
  pub readonly sites: List<Site> = [],
  // The place of each shift's new term.
  pub readonly terms: List<Size> = [],
  draft_size: Size = 0,
}

pub fn Redline.new(passages: [Passage], shifts: [Shift] = []) -> Redline {
  var redline = Redline {}, offsets = List<Size>()
  for index, passage in passages {
    offsets.push(redline.draft_size)
    redline.write_passage(passage, index)
  }

  for index, term in locations(shifts, passages) {
    passage = shifts[index].passage
    offset = offsets[passage] + passages[passage].indent() + term.offset
    redline.terms.push(redline.place_of_byte(offset))
  }

  redline.sites.sort_by(site => site.places.start)
  redline
}

fn Redline.write_passage(edit self, passage: Passage, index: Size) {
  start = @text.size
  padding = match passage {
    :spacing(parts) | :kept(parts) => return @write_spans(parts, :same, index)
    :removed(sentence, own) => {
      @write(own.around(sentence), :removed, index)
      own
    }
    :added(sentence, own) => {
      @write(own.around(sentence), :added, index)
      own
    }
    :moved_away(sentence, own, number) => {
      @write(own.before, :moved_away, index)
      @write("[{number}→]", :move_number, index)
      @write(sentence + own.after, :moved_away, index)
      own
    }
    :moved_here(parts, own, number) => {
      @write(own.before, :moved, index)
      @write("[→{number}]", :move_number, index)
      @write_spans(parts, :moved, index)
      @write(own.after, :moved, index)
      own
    }
  }

  @add_site(Change { passage: index }, start, start + padding.before.size)
}

fn Redline.write_spans(edit self, parts: [Span], unchanged: Ink, passage: Size) {
  for position, span in parts {
    if not span.is_changed() {
      @write(span.draft, unchanged, passage)
      continue
    }

    start = @text.size
    @write(made_visible(span.last), :removed, passage)
    if words.is_spacing(span.draft) {
      @write("¶".repeat(gaps.line_breaks(span.draft)), :break_sign, passage)
    }

    if words.has_word(span.last) and words.has_word(span.draft) { @write(" ", :spacer, passage) }
    @write(span.draft, :added, passage)
    @add_site(Change { passage, span: position }, start, start)
  }
}

// Removed white space would look like the draft's own, so it's written as signs.
fn made_visible(removed: Str) -> Text {
  if words.is_spacing(removed) { return words.spacing_signs(removed) }
  removed.replace("\r\n", "¶").replace("\n", "¶")
}

fn Redline.write(edit self, text: Str, ink: Ink, passage: Size) {
  if text.is_empty() { return }
  places = Extent { start: @text.size, end: @text.size + text.size }
  @marks.push(Mark { places, ink, offset: @draft_size, passage })
  @text.add(text)
  if ink.is_in_draft { @draft_size += text.size }
}

fn Redline.add_site(edit self, change: Change, start: Size, landing: Size) {
  @sites.push(Site { change, places: Extent { start, end: @text.size }, landing })
}

fn Mark.offset_at(self, place: Size) -> Size {
  if @ink.is_in_draft { @offset + place - @places.start } else { @offset }
}

// Returns the mark at a place, or at the very end, the last one.
pub fn Redline.mark_at(self, place: Size) -> Mark? {
  @marks.get(@marks.partition_point(mark => mark.places.start <= place) - 1)
}

pub fn Redline.marks_in(self, places: Extent) -> [Mark] {
  rest = @marks[@marks.partition_point(mark => mark.places.end <= places.start)..]
  rest[..rest.partition_point(mark => mark.places.start < places.end)]
}

pub fn Redline.offset_at(self, place: Size) -> Size {
  if @mark_at(place) is some(mark) { mark.offset_at(place) } else { 0 }
}

// Returns the first place with this offset, so that the caret stays beside what was just typed.
pub fn Redline.place_of(self, offset: Size) -> Size {
  if offset == 0 { return 0 }
  mark = @marks[@marks.partition_point(each => each.offset_at(each.places.end) < offset)]
  mark.places.start + offset - mark.offset
}

// Returns where a byte of the draft is written, which is past any struck text at its offset.
pub fn Redline.place_of_byte(self, offset: Size) -> Size { @place_of(offset + 1) - 1 }

// Returns the innermost change that a place is in, or else one that ends there.
pub fn Redline.change_at(self, place: Size) -> Change? {
  @sites.last_where(site => site.places.start <= place <= site.places.end)?.change
}

// Returns the place of the next change or the previous one, going round at the ends.
pub fn Redline.next_change(self, place: Size, is_forward: Bool) -> Size? {
  landings = @sites.map(site => site.landing)
  if is_forward {
    landings.first_where(landing => landing > place) else landings.first()
  } else {
    landings.last_where(landing => landing < place) else landings.last()
  }
}
