// The piece that's on the field, and the changes that a person can make to it.
import ./rules/piece { Piece }
import ./rules/picture { Picture }
import ./rules/starters { Starter }

pub var piece = Piece(Starter.fish.picture())

// The lineup stays, so that a coach can hear what it makes of another picture.
pub fn set_picture(picture: Picture) { @piece.picture = picture }
