// Saves a dance's sound and its picture, and tells its story.
import error
import io
import ./picture
import ./recording
import ./reed
import ./score { Dance }
import ./story
import ./streams
import ./tunes { Tune }
import ./wav

// A dance, with the tune that it's made from and the seed that chose that, if one did.
pub data Performance { dance: Dance, tune: Tune, seed: Int? }

// With no path, the sound goes to standard output, and the picture isn't drawn.
// This fails if the sound isn't saved. Otherwise it returns whatever went wrong after that.
pub fn Performance.give(self, sound_path: Path?, picture_path: Path?) -> List<LogLine> {
  // Only the story says how to make this dance again, so it's owed even if something then fails.
  claim after io.save_or_print(_, _) returned _ { streams.print called }

  // The story mustn't end up in the sound or the picture. Its stream is found first, since saving
  // replaces a file, which then no longer looks like the stream that was sent to it.
  var taken: List<Path?> = [sound_path]
  if picture_path is some(path) { taken.push(path) }
  story_stream = streams.first_free(taken)

  sound = wav.encode(recording.record(@dance), reed.frames_per_second)
  io.save_or_print(sound_path, add => add(sound))

  var picture_faults = List<LogLine>(), story_faults = List<LogLine>()
  if picture_path is some(path) {
    @save_picture(path, sound_path) catch e { picture_faults.push("{e}") }
  }

  streams.print(story.tell(@tune, @seed, @dance), story_stream) catch e { story_faults.push("{e}") }
  story_faults + picture_faults
}

fn Performance.save_picture(self, path: Path, sound_path: Path?) {
  drawing = picture.draw(@dance, story.title(@tune, @seed, @dance.tuning.scale))
  if streams.is_same_place(sound_path, path) {
    fail error.other("the picture would overwrite the sound, so it wasn't saved")
  }

  io.save_or_print(path, add => add(drawing))
}
