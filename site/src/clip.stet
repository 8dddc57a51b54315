// A clip is a take that's played one way or the other.
import ./take { Take }

pub table Direction | label: Str {
  forward           | "Forward"
  backward          | "Backward"
}

pub fn Direction.opposite(self) -> Direction {
  if self == :forward { :backward } else { :forward }
}

// The way that some evidence points, which is what an ideal observer would call.
pub fn favored(evidence: Int) -> Direction? {
  if evidence > 0 { :forward } else if evidence < 0 { :backward } else { none }
}

// `filmed` is what really happened.
pub data Clip { filmed: Take, direction: Direction }

// What the player sees.
pub fn Clip.shown(self) -> Take {
  claim result.stills
    == if @direction == :forward { @filmed.stills } else { @filmed.stills.reversed() }

  if @direction == :forward { @filmed } else { @filmed.reversed() }
}

// The evidence that the clip runs forward. It can be worked out from what's shown, with no peeking.
pub fn Clip.evidence(self) -> Int {
  claim if @shown().evidence() returns seen { result == seen }

  if @direction == :forward { @filmed.evidence() } else { -@filmed.evidence() }
}
