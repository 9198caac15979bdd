import ./stats { PlayedBeat }
import ./team { Child }

// A record of beats that each lasted 400 ms.
pub fn record_of(beats: [List<Child>]) -> List<PlayedBeat> {
  beats.map(players => PlayedBeat { players, length: 400ms })
}
