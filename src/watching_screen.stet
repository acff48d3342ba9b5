// Where the player watches the siblings put their stickers on, one at a time.
import extra/tui { Frame, Key }
import ./family { divider }
import ./ink { run }
import ./room_picture
import ./round_picture
import ./rounds { Round }
import ./seen { Seen }

// The room has already been shared out, so this draws the game as it was `before`.
pub type Replay { before: Seen, round: Round, shown_count: Int } where 1 <= shown_count <= 3

// It starts at the player's own pick, or at the first sticker if the player divided.
pub fn Replay.new(take before: Seen, round: Round) -> Replay {
  turn = round.picks.find_where(pick => pick.sibling == :you) else 0
  Replay { before, round, shown_count: turn + 1 }
}

fn Replay.is_finished(self) -> Bool { @shown_count == @round.picks.size }

// Returns true when the player has seen every sticker, and goes on.
pub fn Replay.press(edit self, key: Key) -> Bool {
  if key is not :enter | :char(' ') { return false }
  if @is_finished() { return true }
  @shown_count += 1
  false
}

pub fn Replay.draw(self, edit page: Frame, now: Seen) {
  keeper = divider(@round.division.room)
  round_picture.put(edit page, @before, @round.division, @round.picks[..@shown_count])
  if @is_finished() {
    room_picture.put_taker(edit page, @round.left_over, keeper)
    keeps = if keeper == :you { "keep" } else { "keeps" }
    page.put_row(1, round_picture.last_row, [
      ink.name(keeper),
      run(" {keeps} lot {@round.left_over + 1}."),
    ])
    if keeper != :you { ink.put_progress(edit page, now) }
  } else {
    round_picture.put_still_looking(edit page, @round.picks, @shown_count)
  }

  ink.put_keys(edit page, [("Enter", "go on"), ("q", "quit")])
}
