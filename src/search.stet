// Finds pieces by what the curator types.
import ./catalog { PieceId, plain_spelling }
import ./museum { Museum }

// The pieces that have every word of the query in their name, community or technique, by name.
pub fn pieces(museum: Museum, query: Str) -> List<PieceId> {
  wanted = plain_spelling(query)
  var found = List<(Text, PieceId)>()
  for id, piece in museum.pieces {
    words = plain_spelling("{piece.name} {piece.community} {piece.technique}")
    if wanted.words().all(word => words.contains(word)) { found.push((words, id)) }
  }

  found.sort()
  found.map(((_, id)) => id)
}
