// Checks an encoded table by running the engine's own lookup at every instruction.
import ./code { Code }
import ./engine { Address, Engine, Landing }

// How many lookups one call to Rust makes, which bounds the memory that its answers take.
const batch_size = 65_536

// The first instruction at which the lookup gave the wrong answer.
pub data Mismatch { address: Address, expected: Landing?, found: Landing? }

pub fn verify(code: Code, encoded: [u8]) {
  // It only succeeds if the lookup was asked about every instruction, and was right about each.
  claim if succeeds {
    every address in 0..code.size() {
      any Engine.look_up(searched, first, _) returned answers {
        searched == encoded and has_right_answer(code, first, answers, address)
      }
    }
  }

  // It only fails for a wrong answer that the lookup really gave.
  claim if fails {
    any Engine.look_up(searched, first, _) returned answers {
      searched == encoded and has_wrong_answer(code, first, answers)
    }
  }

  var start: Address = 0
  while start < code.size() {
    end = min(start + batch_size, code.size())
    compare(code, start, Engine.look_up(encoded, u32(start), u32(end)))
    start = end
  }
}

spec fn has_right_answer(code: Code, start: Int, answers: [Landing?], address: Int) -> Bool {
  0 <= address - start < answers.size and code.is_right(address, answers[address - start])
}

spec fn has_wrong_answer(code: Code, start: Int, answers: [Landing?]) -> Bool {
  any offset, found in answers {
    start + offset < code.size() and not code.is_right(start + offset, found)
  }
}

// `answers` has the lookup's answer for each address from `start`.
fn compare(code: Code, start: Address, answers: [Landing?]) {
  proved require start < code.size() and start + answers.size <= code.size()
  claim if succeeds {
    every address in start..start + answers.size { has_right_answer(code, start, answers, address) }
  }

  claim if fails { has_wrong_answer(code, start, answers) }

  var run = code.run_from(start)
  for offset, found in answers {
    invariant start + offset <= run.end
    invariant every each in start + offset..run.end { code.is_right(each, run.landing) }

    address = start + offset
    if address == run.end { run = code.run_from(address) }
    if found != run.landing { fail Mismatch { address, expected: run.landing, found } }
  }
}
