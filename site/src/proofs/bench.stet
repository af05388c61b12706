part of bench

// Breath makes no difference to an opened piece. Two benches that are alike stay alike, so that
// holds for any number of steps.
pub proof fn breath_goes_through(one: Bench, other: Bench, hands: Hands, seconds: F32) {
  require are_open_and_alike(one, other)
  claim if stepped(one, hands, seconds) returns a {
    if stepped(other, without_breath(hands), seconds) returns b { are_open_and_alike(a, b) }
  }

  preparing_ignores_breath(one, other, hands, seconds)
}

// They differ only in whether someone is blowing, and in the wisp of breath that's drawn.
spec fn are_open_and_alike(one: Bench, other: Bench) -> Bool {
  hands = Hands { ..other.hands, is_blowing: one.hands.is_blowing }
  not one.piece.is_sealed() and identical(one, Bench { ..other, hands, breath: one.breath })
}

fn without_breath(hands: Hands) -> Hands { Hands { ..hands, is_blowing: false } }

proof fn preparing_ignores_breath(one: Bench, other: Bench, hands: Hands, seconds: F32) {
  require are_open_and_alike(one, other)
  claim if prepared(one, hands, seconds) returns a {
    if prepared(other, without_breath(hands), seconds) returns b {
      are_open_and_alike(a.0, b.0) and identical(a.1, b.1)
    }
  }

  tools_ignore_breath(one, other, hands, seconds)
}

proof fn tools_ignore_breath(one: Bench, other: Bench, hands: Hands, seconds: F32) {
  require are_open_and_alike(one, other)
  claim if tooled(one, hands, seconds) returns a {
    if tooled(other, without_breath(hands), seconds) returns b {
      are_open_and_alike(a.0, b.0) and identical(a.1, b.1)
    }
  }
}

// ## A claim can't make a call that edits, so these make it on a copy

fn stepped(take bench: Bench, hands: Hands, seconds: F32) -> Bench {
  bench.step(hands, seconds)
  bench
}

fn prepared(take bench: Bench, hands: Hands, seconds: F32) -> (Bench, List<ToolForce>) {
  tool_forces = bench.prepare(hands, seconds)
  (bench, tool_forces)
}

fn tooled(take bench: Bench, hands: Hands, seconds: F32) -> (Bench, List<ToolForce>) {
  tool_forces = bench.use_tool(hands, seconds)
  (bench, tool_forces)
}
