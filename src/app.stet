// The editor's state, and what the user can do to it. It knows nothing about keys or the screen.
import ./track { Direction, Track }

pub type App { pub readonly track: Track }

pub fn App.new() -> App { App { track: Track.new(:right) } }

// Moves Finish by one cell. Going back along the track rubs out a space.
pub fn App.draw(edit self, direction: Direction) {
  size = @track.cells.size
  if size > 2 and @track.end().toward(direction) == @track.cells[size - 2] {
    @track.shorten()
  } else {
    _ = @track.extend(direction)
  }
}
