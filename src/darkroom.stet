// Films a run on every core. One at a time takes a few shots, and then develops them by itself.
import cores
import ./film { Film, Shot, Shutter }
import ./lzw { Compressor, pictures_at_once }
import ./motor { Seconds }
import ./report
import ./television { Television }

pub data Filming {
  set: Television,
  until: Seconds,
  lists_turns: Bool,
  shutter: Shutter = Shutter(),
}

// A few shots, and what the run had to print while they were taken.
data Reel { shots: List<Shot> = [], news: Text = "" }

fn Filming.next_reel(edit self) -> Reel? {
  var reel = Reel {}
  while reel.shots.size < pictures_at_once {
    frame = @set.next_frame(@until) else {
      if @shutter.last_shot(@set) is some(shot) { reel.shots.push(shot) }
      break
    }

    report.add_news(edit reel.news, frame, @set.viewer, @lists_turns)
    if @shutter.shoot(@set) is some(shot) { reel.shots.push(shot) }
  }

  if reel.shots.is_empty() and reel.news.is_empty() { none } else { reel }
}

// The compressors that no core is using.
type Shelf { spare: List<Compressor> = [] }

fn Shelf.borrow(edit self) -> Compressor? { @spare.pop() }
fn Shelf.put_back(edit self, take compressor: Compressor) { @spare.push(compressor) }

locked port Compressors = Shelf { borrow, put_back }

fn develop(film: Film, shots: [Shot]) -> List<u8> {
  if shots.is_empty() { return [] }
  var compressor = Compressors.borrow() else Compressor()
  frames = film.develop(shots, edit compressor)
  Compressors.put_back(compressor)
  frames
}

// Prints the run's news and writes the film's frames, both in order. Gives back `out`, and the set
// as it ended.
pub inline fn Filming.record<W: Owned, E: Copy>(
  take self,
  film: Film,
  take out: W,
  write: concurrent fn(edit W, [u8]) fails E,
) -> (W, Television) {
  with Compressors = Shelf {} {
    (written, ended) = cores.fold_stream(
      self,
      Filming.next_reel,
      :in_order,
      out,
      (take reel) => (reel.news, develop(film, reel.shots)),
      (edit writer, take developed) => {
        (news, frames) = developed
        if not news.is_empty() { Stdout.write(news) }
        write(edit writer, frames)
      },
    )

    (written, ended.set)
  }
}
