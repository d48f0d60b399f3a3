// What each command has to print. The claims in main.stet hold it to these, to the byte.
part of main

// The text is the reply to this command line, about the program that it gives.
spec fn has_replied(text: [u8], options: Options) -> Bool {
  any read_program(given, file, asm) returned program {
    file == options.file and asm == options.asm and match options.command {
      :beat(hex, beat) => given == hex and any read_earlier(_) returned earlier {
        is_given_by(earlier, beat.from) and has_played(text, program, earlier, beat)
      }
      :run(hex, run) => given == hex and has_run(text, program, run)
      :source(hex) => given == hex and text == disassembler.source_of(program)
    }
  }
}

// There's an earlier winner just if --from was given, and it's the program that the hex spells.
spec fn is_given_by(earlier: List<u8>?, from: Text?) -> Bool {
  match from {
    some(digits) => earlier is not none and earlier == listing.parse_hex(digits)
    none => earlier is none
  }
}

spec fn has_played(text: [u8], program: [u8], earlier: List<u8>?, options: Beat) -> Bool {
  any search.search(challenge, seed, budget, earlier_challenge) returned outcome {
    challenge.program == program
      and challenge.arity == options.inputs
      and seed == options.seed
      and budget == options.budget
      and earlier_challenge?.program == earlier
      and is_verdict(text, program, options, outcome)
      and if earlier is some(earlier_program) { keeps_ground(outcome, program, earlier_program) }
  }
}

// A winner is no longer than the earlier one, and there is one unless the golfer has caught up.
spec fn keeps_ground(outcome: search.Outcome, program: [u8], earlier: [u8]) -> Bool {
  match outcome.victory {
    some(victory) => victory.winner.size <= earlier.size
    none => program.size <= earlier.size
  }
}

// The text shows a program that beats the golfer's on the inputs that were asked for, or concedes.
spec fn is_verdict(text: [u8], program: [u8], options: Beat, outcome: search.Outcome) -> Bool {
  yours = listing.listed("Yours", program) + "\n"
  tried = decimal_with_commas(outcome.tried)
    + if outcome.tried == 1 { " candidate" } else { " candidates" }
  effort = "I tried " + tried + " with seed " + signed_decimal(options.seed)
  victory = outcome.victory else {
    concession = taunts.concede(program, options.seed) + "\n"
    return text == yours + effort + ", and found nothing shorter.\n" + concession
  }

  mine = listing.listed("Mine", victory.winner) + "\n"
  inputs = decimal_with_commas(256.power(options.inputs))
  checked = "Mine matches yours on " + inputs + " of " + inputs + " inputs.\n"
  referee.beats(victory.winner, program, options.inputs)
    and text == yours + mine + effort + ".\n" + checked + taunts.gloat(victory, options.seed) + "\n"
}

spec fn has_run(text: [u8], program: [u8], options: Run) -> Bool {
  machine.answer(program, options.x, options.y, machine.max_laps) is some(answer)
    and text == listing.listed("Yours", program) + "\nAnswer: " + signed_decimal(answer) + "\n"
}
