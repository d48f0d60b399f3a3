// What the opponent has to say for itself.
import random
import ./referee { Victory }

table Mood | remarks: List<Text> {
  one_byte
    | [
      "One byte. I'd say it was close, but I don't like to lie to beginners.",
      "You left a byte lying around. I've thrown it out for you.",
      "Only one byte, you'll say. And yet you didn't find it.",
      "So nearly perfect. I expect that makes it worse.",
    ]
  several_bytes
    | [
      "I took out the parts where you were thinking aloud.",
      "A lovely first draft. Do send me the real one.",
      "I got there by guessing at random. What was your method?",
      "Were you being paid by the byte?",
    ]
  half_or_more
    | [
      "Mine would fit inside yours twice. It could sublet.",
      "In golf, the low score wins. I thought someone should tell you.",
      "I've kept your program's one idea, and let the rest go free.",
      "That wasn't a program, it was a memoir.",
    ]
  every_byte
    | [
      "I have replaced your program with nothing, and nobody can tell.",
      "Behold my solution. No, that's all of it.",
      "All that work, to hand back the byte that you started with.",
    ]
  defeated
    | [
      "Fine. Keep your bytes. I didn't want them anyway.",
      "That says more about my budget than your talent.",
      "It's adequate. Don't make me say it again.",
      "You win this hole. The seed was in my eyes.",
    ]
  nothing_to_beat
    | [
      "Zero bytes. I concede, though I'd hardly call it programming.",
      "You wrote nothing, and it's your best work. I concede.",
    ]
}

pub fn gloat(victory: Victory, seed: u64) -> Text {
  remark(winning_mood(victory.loser.size, victory.winner.size), victory.loser, seed)
}

pub fn concede(program: [u8], seed: u64) -> Text {
  remark(if program.is_empty() { :nothing_to_beat } else { :defeated }, program, seed)
}

fn winning_mood(yours: Size, mine: Size) -> Mood {
  if mine == 0 { return :every_byte }
  if yours - mine == 1 { return :one_byte }
  if 2 * mine <= yours { :half_or_more } else { :several_bytes }
}

// The program has a say, so that a golfer who never changes the seed still hears them all.
fn remark(mood: Mood, program: [u8], seed: u64) -> Text {
  var rng = random.stream(seed, program.sum(byte => Int(byte)))
  mood.remarks[rng.below(mood.remarks.size)]
}
