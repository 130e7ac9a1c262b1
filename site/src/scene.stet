// The things that mislead the eye, and the eight scenes in which they're tested.
import json { Json }
import ./slope { Side }

pub table Cue | title: Str {
  ridges      | "Ridges"
  trunks      | "Tree trunks"
  tracks      | "Neighboring tracks"
}

// One value for each cue.
pub data PerCue<T> { ridges: T, trunks: T, tracks: T }

pub fn PerCue.of<T: Copy>(self, cue: Cue) -> T {
  match cue {
    :ridges => @ridges
    :trunks => @trunks
    :tracks => @tracks
  }
}

// Every cue leans by this many tenths of a degree, so that their effects can be compared.
pub const test_lean = 150

// All three cues lean in every scene, and the scenes cover every combination. So each reading
// says something about each cue, and eight of them are enough.
//
// People stop short of level on the side that they came from. The side that the track starts on is
// therefore balanced against every cue too.
pub table Scene | ridges: Side | trunks: Side | tracks: Side | start: Side {
  all_left      | :left        | :left        | :left        | :left
  all_right     | :right       | :right       | :right       | :right
  ridges_left   | :left        | :right       | :right       | :left
  ridges_right  | :right       | :left        | :left        | :right
  trunks_left   | :right       | :left        | :right       | :left
  trunks_right  | :left        | :right       | :left        | :right
  tracks_left   | :right       | :right       | :left        | :left
  tracks_right  | :left        | :left        | :right       | :right
}

pub Scene is Json

pub const scene_count = 8

pub fn Scene.lean(self, cue: Cue) -> Side {
  match cue {
    :ridges => @ridges
    :trunks => @trunks
    :tracks => @tracks
  }
}

// Each cue is tested leaning both ways: every scene has a twin in which only that cue differs.
claim every scene: Scene {
  every cue: Cue {
    any twin: Scene {
      every other: Cue { (twin.lean(other) != scene.lean(other)) == (other == cue) }
    }
  }
}

// A cue leans each way equally often, whichever side the track starts on.
claim every cue: Cue {
  every lean: Side {
    every start: Side {
      Scene.all.count(scene => scene.lean(cue) == lean and scene.start == start) == 2
    }
  }
}

expect Scene.all.size == scene_count
