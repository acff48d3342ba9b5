// Where the siblings put their stickers on, one at a time.
import extra/tui { Frame, Key, Run }
import ./game { Round }
import ./house { Kind }
import ./ink { faint, run }
import ./lots { Pick, all_lots }
import ./room_picture
import ./seen { Seen }

// The room has already been shared out, so this draws the game as it was `before`.
pub type Picking { before: Seen, round: Round, shown: Int = 1 } where 1 <= shown <= 3

pub fn Picking.new(take before: Seen, round: Round) -> Picking { Picking { before, round } }

fn Picking.is_finished(self) -> Bool { @shown == @round.picks.size }

// Returns true when the player has seen every sticker, and goes on.
pub fn Picking.press(edit self, key: Key) -> Bool {
  if key is not :enter | :char(' ') { return false }
  if @is_finished() { return true }
  @shown += 1
  false
}

pub fn Picking.draw(self, edit page: Frame) {
  division = @round.division
  room_picture.put_objects(edit page, @before, division.places.map(lot => some(lot)), none)
  for lot in all_lots {
    room_picture.put_lot(edit page, @before, lot, division.contents(lot).keys())
  }

  row = room_picture.end_row
  for turn, pick in @round.picks[..@shown] {
    room_picture.put_taker(edit page, pick.lot, pick.sibling)
    room_picture.put_sticker(edit page, division, pick)
    page.put_row(1, row + turn, narration(pick))
  }

  if @is_finished() {
    room_picture.put_taker(edit page, @round.left_over, :you)
    page.put_row(1, row + 3, [ink.name(:you), run(" keep lot {@round.left_over + 1}.")])
  } else {
    next = @round.picks[@shown].sibling
    page.put(1, row + @shown, "{next.title} is still looking…", faint)
  }

  ink.put_keys(edit page, [("Enter", "go on"), ("q", "quit")])
}

// What a sibling does only depends on the object's kind, so it gives nothing more away.
table gesture(kind: Kind) -> Str {
  :furniture => "runs a hand over"
  :music     => "starts humming at the sight of"
  :books     => "gets lost in"
  :pictures  => "looks for a long time at"
  :games     => "can't help playing with"
  :china     => "very carefully dusts"
}

fn narration(pick: Pick) -> List<Run> {
  object = pick.sticker else return [ink.name(pick.sibling), run(" take lot {pick.lot + 1}.")]
  [
    ink.name(pick.sibling),
    run(" {gesture(object.kind)} the "),
    run(object.title, ink.style_of(pick.sibling)),
    run(", and takes lot {pick.lot + 1}."),
  ]
}
