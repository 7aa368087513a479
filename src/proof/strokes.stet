// A stroke is a run of tracks that were laid end to end. The proofs about routes use strokes, so
// that they needn't look at each bend. None of this is compiled.

import ../geometry { Track }
import ../rules/ends { Pose }

// The tracks at `first..end`. There may be none, and then `from` is `to`.
pub spec data Stroke { from: Pose, to: Pose, first: Int, end: Int }

pub spec fn is_laid(stroke: Stroke, tracks: [Track]) -> Bool {
  if not 0 <= stroke.first <= stroke.end <= tracks.size { return false }
  if stroke.first == stroke.end { return stroke.from == stroke.to }
  ends.of_track(tracks[stroke.first], :start) == stroke.from
    and ends.of_track(tracks[stroke.end - 1], :finish) == stroke.to
    and every i in stroke.first + 1..stroke.end {
      ends.of_track(tracks[i - 1], :finish) == ends.of_track(tracks[i], :start)
    }
}

// The strokes have all been laid, and there's no other track.
pub spec fn make_up(strokes: [Stroke], tracks: [Track]) -> Bool {
  opaque
  (every stroke in strokes { is_laid(stroke, tracks) }) and every i in 0..tracks.size {
    any stroke in strokes { stroke.first <= i < stroke.end }
  }
}

// A stroke that has no track yet.
pub spec fn begun(at: Pose, tracks: [Track]) -> Stroke {
  Stroke { from: at, to: at, first: tracks.size, end: tracks.size }
}

pub proof fn begin(strokes: [Stroke], tracks: [Track], at: Pose) {
  require make_up(strokes, tracks) or (strokes.is_empty() and tracks.is_empty())
  claim make_up(strokes + [begun(at, tracks)], tracks)
}

pub spec fn extended(stroke: Stroke, track: Track) -> Stroke {
  Stroke { ..stroke, to: ends.of_track(track, :finish), end: stroke.end + 1 }
}

pub proof fn extend(done: [Stroke], last: Stroke, tracks: [Track], track: Track) {
  require make_up(done + [last], tracks)
  require last.end == tracks.size and last.to == ends.of_track(track, :start)
  claim make_up(done + [extended(last, track)], tracks + [track])
}
