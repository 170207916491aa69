// Mixes the groups into a stereo WAV. There's only one voice, and each group is a delayed copy of
// it, so no two groups can sing anything different.
import io
import ./score { Groups, Round }
import ./tune { Tempo, Tune, ticks_per_beat }
import ./voice { sample_rate }

const times_through = 2  // Twice, so that the wrap is heard.
const bytes_per_frame = 4
const header_bytes = 44
const frames_per_block = 16_384

// A WAV's sizes have 32 bits, which is enough for about 6.7 hours.
const max_frames = (0xffff_ffff - header_bytes) / bytes_per_frame

pub data TooLong {}

pub type Frames = Int where 0 <= it <= max_frames

// `gap` is the number of frames between one group's entry and the next.
pub type Recording { voice: List<i16>, groups: Groups, gap: Frames, frames: Frames }
  // It ends just as the last group does, so nobody is cut off.
  claim @frames == (@groups - 1) * @gap + 2 * @voice.size

pub spec fn frames_in_beats(song: Tune, beats: Int) -> Int {
  beats * ticks_per_beat * voice.samples_per_tick(song.tempo)
}

pub spec fn frames_needed(song: Tune, round: Round) -> Int {
  (round.groups - 1) * frames_in_beats(song, round.spacing)
    + 2 * song.ticks() * voice.samples_per_tick(song.tempo)
}

// From the first group's entry to the last one's final note.
pub fn length(song: Tune, round: Round) -> Frames {
  claim if frames_needed(song, round) <= max_frames {
    succeeds and result == frames_needed(song, round)
  } else {
    fails
  }

  ticks = round.entry(round.groups - 1) + times_through * song.ticks()
  Frames.of(ticks * voice.samples_per_tick(song.tempo)) else fail TooLong {}
}

// Whether a tune that has come this far is too long for a WAV, however it goes on and is sung.
pub fn is_past_saving(ticks: Int, tempo: Tempo) -> Bool {
  claim if result {
    44 + 4 * 2 * ticks * voice.samples_per_tick(tempo) > 0xffff_ffff
  }

  times_through * ticks * voice.samples_per_tick(tempo) > max_frames
}

pub fn Recording.new(song: Tune, round: Round) -> Recording {
  // It's refused just when the file's size wouldn't fit in 32 bits.
  claim fails == (44 + 4 * frames_needed(song, round) > 0xffff_ffff)
  claim if succeeds {
    result.voice == voice.sing(song)
      and result.groups == round.groups
      and result.gap == frames_in_beats(song, round.spacing)
  }

  frames = length(song, round)
  Recording {
    voice: voice.sing(song),
    groups: round.groups,
    gap: round.entry(1) * voice.samples_per_tick(song.tempo),
    frames,
  }
}

pub fn Recording.seconds(self) -> Int { @frames.ceil_div(sample_rate) }

// What one group is singing at a frame. It's silent before its entry and after its last note.
pub fn Recording.part(self, group: Group, frame: Frames) -> i16 {
  spec since = frame - group * @gap
  claim result
    == if 0 <= since < @voice.size {
      @voice[since]
    } else if @voice.size <= since < 2 * @voice.size {
      @voice[since - @voice.size]
    } else {
      0
    }

  since_entry = frame - group * @gap
  if 0 <= since_entry < times_through * @voice.size { @voice[since_entry % @voice.size] } else { 0 }
}

pub type Group = Int where 0 <= it < score.max_groups

pub proof fn every_group_sings_the_same(recording: Recording, group: Group, frame: Frames) {
  claim if frame < group * recording.gap {
    recording.part(group, frame) == 0
  } else {
    recording.part(group, frame) == recording.part(0, frame - group * recording.gap)
  }
}

// How loud a group is on the left and on the right. The outer groups are still faintly heard on the
// far side, which is easier on the ears in headphones.
fn gains(group: Group, groups: Groups) -> (Int, Int) {
  require group < groups
  claim result.0 > 0 and result.1 > 0  // Nobody is silenced, on either side.

  last = groups - 1
  (last + 6 * (last - group), last + 6 * group)
}

pub proof fn groups_stand_left_to_right(earlier: Group, later: Group, groups: Groups) {
  require earlier < later < groups
  claim gains(earlier, groups).0 > gains(later, groups).0
  claim gains(earlier, groups).1 < gains(later, groups).1
}

// A group's gain on one side, where side 0 is the left.
spec fn Recording.gain(self, side: Int, group: Int) -> Int {
  if not 0 <= group < @groups { return 0 }
  if side == 0 { gains(group, @groups).0 } else { gains(group, @groups).1 }
}

spec fn Recording.share(self, side: Int, group: Int, frame: Frames) -> Int {
  if 0 <= group < @groups { @gain(side, group) * @part(group, frame) } else { 0 }
}

// The weighted average of all the groups' parts.
spec fn Recording.average(self, side: Int, frame: Frames) -> Int {
  total = range_list(0, @groups).sum(group => @gain(side, group))
  if total == 0 { return 0 }
  range_list(0, @groups).sum(group => @share(side, group, frame)) / total
}

// Each side is a weighted average of the groups, so it can't clip.
fn Recording.mix(self, frame: Frames) -> (i16, i16) {
  claim never panics
  claim result.0 == @average(0, frame) and result.1 == @average(1, frame)

  var left = 0, right = 0, left_total = 0, right_total = 0
  for group in 0..@groups {
    invariant group <= left_total <= group << 23 and group <= right_total <= group << 23
    invariant -32768 * left_total <= left <= 32767 * left_total
    invariant -32768 * right_total <= right <= 32767 * right_total
    invariant left_total == range_list(0, group).sum(earlier => @gain(0, earlier))
    invariant right_total == range_list(0, group).sum(earlier => @gain(1, earlier))
    invariant left == range_list(0, group).sum(earlier => @share(0, earlier, frame))
    invariant right == range_list(0, group).sum(earlier => @share(1, earlier, frame))

    sample = Int(@part(group, frame))
    (left_gain, right_gain) = gains(group, @groups)
    left += left_gain * sample
    right += right_gain * sample
    left_total += left_gain
    right_total += right_gain
  }

  (i16(left / left_total), i16(right / right_total))
}

fn header(frames: Frames) -> List<u8> {
  data_bytes = u32(frames * bytes_per_frame)
  var out = List<u8>()
  out.extend("RIFF")
  out.put_le32(header_bytes - 8 + data_bytes)
  out.extend("WAVEfmt ")
  out.put_le32(16)  // The size of the format's fields.
  out.put_le16(1)   // Uncompressed.
  out.put_le16(2)   // Channels.
  out.put_le32(sample_rate)
  out.put_le32(sample_rate * bytes_per_frame)
  out.put_le16(bytes_per_frame)
  out.put_le16(16)  // Bits in a sample.
  out.extend("data")
  out.put_le32(data_bytes)
  out
}

// A frame is the left side's sample and then the right's, each with its low byte first.
spec fn Recording.has_frame(self, bytes: [u8], index: Int, frame: Int) -> Bool {
  0 <= frame < @frames
    and 0 <= 4 * index <= bytes.size - 4
    and is_sample(bytes[4 * index], bytes[4 * index + 1], @average(0, frame))
    and is_sample(bytes[4 * index + 2], bytes[4 * index + 3], @average(1, frame))
}

spec fn is_sample(low: Int, high: Int, sample: Int) -> Bool {
  low + 256 * high == if sample < 0 { sample + 65_536 } else { sample }
}

fn Recording.block(self, first: Frames, end: Frames) -> List<u8> {
  require first <= end <= @frames
  claim result.size == 4 * (end - first)
  claim every index in 0..end - first { @has_frame(result, index, first + index) }

  var bytes = List<u8>()
  for frame in first..end {
    invariant bytes.size == 4 * (frame - first)

    (left, right) = @mix(frame)
    bytes.put_le16(u16.wrap(left))
    bytes.put_le16(u16.wrap(right))
  }

  bytes
}

pub fn Recording.write_wav(self, add: fn([u8]) fails io.Error) {
  add(header(@frames))
  for first in 0..@frames by frames_per_block {
    add(@block(first, min(first + frames_per_block, @frames)))
  }
}
