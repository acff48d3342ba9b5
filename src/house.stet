// What's in the house. It's the same in every game, and every sibling knows all of it.

pub const object_count = 48
pub const objects_per_room = 8
pub const pair_count = 12

// A sibling's tastes go by kind. The house has eight objects of each.
pub table Kind | symbol: Str {
  furniture    | "╥"
  music        | "♪"
  books        | "¶"
  pictures     | "▣"
  games        | "♞"
  china        | "∪"
}

// The rooms, in the order that they're cleared.
pub table Room | title: Str | mood: Str {
  hall         | "Hall"     | "Nobody has wound the clock since the funeral."
  kitchen      | "Kitchen"  | "It still smells faintly of marmalade."
  parlor       | "Parlor"   | "You were only ever allowed in here on Sundays."
  study        | "Study"    | "Everybody knocks before going in. Then feels silly."
  bedroom      | "Bedroom"  | "All four of you are suddenly very polite."
  attic        | "Attic"    | "Forty years of things that might come in useful."
}

// Each room's objects are listed together, in the order of the rooms.
pub table Object | title: Str        | kind: Kind {
  hall_clock     | "hall clock"      | :furniture
  coat_stand     | "coat stand"      | :furniture
  brass_bell     | "brass bell"      | :music
  guest_book     | "guest book"      | :books
  portrait       | "family portrait" | :pictures
  harbor_print   | "harbor print"    | :pictures
  box_kite       | "box kite"        | :games
  left_spaniel   | "left spaniel"    | :china

  pine_table     | "pine table"      | :furniture
  radio          | "old radio"       | :music
  recipe_book    | "recipe book"     | :books
  almanac        | "garden almanac"  | :books
  crayon_horse   | "crayon horse"    | :pictures
  playing_cards  | "playing cards"   | :games
  teapot         | "teapot"          | :china
  mixing_bowl    | "mixing bowl"     | :china

  armchair       | "armchair"        | :furniture
  piano          | "piano"           | :music
  record_player  | "record player"   | :music
  atlas          | "atlas"           | :books
  wedding_photo  | "wedding photo"   | :pictures
  chessboard     | "chessboard"      | :games
  jigsaw         | "jigsaw"          | :games
  teacups        | "teacups"         | :china

  desk           | "writing desk"    | :furniture
  footstool      | "footstool"       | :furniture
  sheet_music    | "sheet music"     | :music
  diaries        | "war diaries"     | :books
  encyclopedia   | "encyclopedia"    | :books
  projector      | "projector"       | :pictures
  chessmen       | "chessmen"        | :games
  inkwell        | "inkwell"         | :china

  rocking_chair  | "rocking chair"   | :furniture
  music_box      | "music box"       | :music
  love_letters   | "love letters"    | :books
  photo_album    | "photo album"     | :pictures
  watercolors    | "watercolors"     | :pictures
  dollhouse      | "dollhouse"       | :games
  wash_jug       | "wash jug"        | :china
  right_spaniel  | "right spaniel"   | :china

  pine_chairs    | "pine chairs"     | :furniture
  jazz_records   | "jazz records"    | :music
  fiddle         | "fiddle"          | :music
  fairy_tales    | "fairy tales"     | :books
  slides         | "holiday slides"  | :pictures
  train_set      | "train set"       | :games
  rag_dolls      | "rag dolls"       | :games
  best_plates    | "best plates"     | :china
}

// Objects that belong together. Which of these a sibling cares about is private.
pub table Pair | first: Object  | second: Object {
  spaniels     | :left_spaniel  | :right_spaniel
  dining       | :pine_table    | :pine_chairs
  baking       | :recipe_book   | :mixing_bowl
  tea          | :teapot        | :teacups
  fireside     | :armchair      | :footstool
  recital      | :piano         | :sheet_music
  jazz         | :record_player | :jazz_records
  wedding      | :wedding_photo | :photo_album
  chess        | :chessboard    | :chessmen
  courtship    | :diaries       | :love_letters
  slide_show   | :projector     | :slides
  dolls        | :dollhouse     | :rag_dolls
}

pub type Pile = Set<Object>

// An object's position in its room.
pub type Slot = Int where 0 <= it < objects_per_room

pub fn Object.room(self) -> Room { Room.all[Int(self) / objects_per_room] }

pub fn Object.slot(self) -> Slot { Int(self) % objects_per_room }

pub fn Object.pair(self) -> Pair? {
  Pair.all.first_where(pair => pair.first == self or pair.second == self)
}

pub fn Pair.is_in(self, pile: Pile) -> Bool { pile.has(@first) and pile.has(@second) }

pub fn Pair.other_half(self, half: Object) -> Object {
  if half == @first { @second } else { @first }
}

pub fn Room.object(self, slot: Slot) -> Object { Object.all[Int(self) * objects_per_room + slot] }

pub fn Room.objects(self) -> List<Object> { Object.all.filter(object => object.room() == self) }

pub fn Room.next(self) -> Room? { Room.all.get(Int(self) + 1) }

pub fn Room.previous(self) -> Room? { Room.all.get(Int(self) - 1) }
