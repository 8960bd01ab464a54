// Films a run on every core. One at a time takes a few shots, and then develops them by itself.
import cores
import ./film { Film, Shot, Shutter }
import ./lzw { Compressor, pictures_at_once }
import ./motor { Seconds }
import ./report { Reporter }
import ./television { Television }

pub type Filming {
  set: Television,
  until: Seconds,
  reporter: Reporter,
  shutter: Shutter = Shutter(),
}
  // Every frame so far has been told.
  claim @reporter.told == @set.viewer.mark()

pub fn Filming.new(take set: Television, until: Seconds, lists_turns: Bool) -> Filming {
  reporter = Reporter(set.viewer, lists_turns)
  Filming { set, until, reporter }
}

// A few shots, and what the run had to print while they were taken.
data Reel { shots: List<Shot> = [], news: Text = "" }

fn Filming.next_reel(edit self) -> Reel? {
  var reel = Reel {}
  while reel.shots.size < pictures_at_once {
    frame = @set.next_frame(@until) else {
      if @shutter.last_shot(@set) is some(shot) { reel.shots.push(shot) }
      break
    }

    @reporter.add_news(edit reel.news, frame, @set.viewer)
    if @shutter.shoot(@set) is some(shot) { reel.shots.push(shot) }
  }

  if reel.shots.is_empty() and reel.news.is_empty() { none } else { reel }
}

// What no core is using. Each core's heap keeps the most that it ever held, so sharing the buffers
// takes much less memory than making new ones.
type Shelf { compressors: List<Compressor> = [], buffers: List<List<u8>> = [] }

fn Shelf.borrow(edit self) -> (Compressor?, List<u8>) {
  (@compressors.pop(), @buffers.pop() else [])
}

fn Shelf.keep_compressor(edit self, take compressor: Compressor) { @compressors.push(compressor) }
fn Shelf.keep_buffer(edit self, take buffer: List<u8>) { @buffers.push(buffer) }

locked port Spares = Shelf { borrow, keep_compressor, keep_buffer }

data Developed { news: Text, frames: List<u8> }

fn develop(film: Film, take reel: Reel) -> Developed {
  (spare, buffer) = Spares.borrow()
  var compressor = spare else Compressor(), frames = buffer
  frames.clear()
  if not reel.shots.is_empty() { frames = film.develop(reel.shots, edit compressor, frames) }
  Spares.keep_compressor(compressor)
  Developed { news: reel.news, frames }
}

// Prints the run's news and writes the film's frames, both in order. Gives back `out`, and the set
// as it ended.
pub inline fn Filming.record<W: Owned, E: Copy>(
  take self,
  film: Film,
  take out: W,
  write: concurrent fn(edit W, [u8]) fails E,
) -> (W, Television) {
  with Spares = Shelf {} {
    (written, ended) = cores.fold_stream(
      self,
      Filming.next_reel,
      :in_order,
      out,
      (take reel) => develop(film, reel),
      (edit writer, take developed) => {
        Developed { news, frames } = take developed
        if not news.is_empty() { Stdout.write(news) }
        write(edit writer, frames)
        Spares.keep_buffer(frames)
      },
    )

    (written, ended.set)
  }
}
