// Why an address's text can be cut into its segments again.
part of printing

proof fn joined_pieces_come_apart(pieces: [[u8]]) {
  require pieces.size > 0, every piece in pieces { not piece.has('/') }
  claim pieces.join("/").parts('/') == pieces

  if pieces.size > 1 {
    joined_pieces_come_apart(pieces[..pieces.size - 1])
    parts_join(pieces[..pieces.size - 1].join("/"), '/', pieces[pieces.size - 1])
  }
}
