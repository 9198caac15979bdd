import ./picture { Beat, Picture, Spot }
import ./piece { Piece }
import ./stats { PlayedBeat }
import ./team { Child }

// A record of beats that each lasted 400 ms.
pub fn record_of(beats: [List<Child>]) -> List<PlayedBeat> {
  beats.map(players => PlayedBeat { players, length: 400ms })
}

// A piece with these notes, each of which is a child, a first beat and a last beat. They're in the
// color that the page's brush begins with.
pub fn piece_of(notes: [(Child, Beat, Beat)]) -> Piece {
  var picture = Picture()
  for (child, first, last) in notes {
    lane = Int(child)
    picture.stroke(Spot { lane, beat: first }, Spot { lane, beat: last }, :turmeric)
  }

  Piece(picture)
}

// Asep has beats 0 to 3 and Imas 30 and 31. They trade parts for the second verse, and in the third
// Euis takes Asep's.
pub fn my_song() -> Piece {
  var song = piece_of([(:asep, 0, 3), (:imas, 30, 31)])
  for at, other in [Child.imas, :euis] { song.swap(song.edit_verses(:add, at), :asep, other) }
  song
}
