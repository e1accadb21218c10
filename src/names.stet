// Counts the pieces that have each name, so that look-alikes can be told apart.
part of museum

spec fn count_named(pieces: Map<PieceId, Piece>, spelling: Text) -> Int {
  pieces.values().count(piece => plain_spelling(piece.name) == spelling)
}

fn count_name(edit counts: Frozen<Map<Text, Int>>, name: Str, change: Int) {
  spelling = plain_spelling(name)
  count = (counts.get(spelling) else 0) + change
  counts.edit_value(map => if count == 0 {
    _ = map.swap_remove(spelling)
  } else {
    map[spelling] = count
  })
}

// What the screens call a piece. Its number comes first if another piece has its name.
pub fn Museum.label(self, id: PieceId) -> Text {
  claim @pieces.get(id) is some(piece)
    and result
      == if count_named(@pieces, plain_spelling(piece.name)) > 1 {
        "#{id} {piece.name}"
      } else {
        piece.name
      }

  name = @piece(id).name
  if (@name_counts.get(plain_spelling(name)) else 0) > 1 { "#{id} {name}" } else { name }
}
